// The limits on what a request may hold.
import server/scenarios
import ./helpers { Town, both_file, is_conflict, set_up_town, with_server }

with scenarios

test "a note has up to 2,000 characters, and only a clearing's NUL is refused before a 404" {
  with_server(() => {
    Town { dee, red, blue, ann, bo, cy, .. } = set_up_town()
    _ = cy.file()
    (a, anns, _) = both_file(ann, bo)
    _ = dee.assign(a, red)

    for (note, for_red, for_blue) in [
      ("é".repeat(2001), 400, 400),
      ("a\0b", 400, 404),
      ("é".repeat(2000), 201, 404),
    ] {
      expect red.record(a, "on_site", note).status() == for_red
      expect blue.record(a, "on_site", note).status() == for_blue
    }

    expect dee.progress_count(a) == 1
    for crew in [red, blue] { expect crew.clear(a, [anns], "a\0b").status() == 400 }
  })
}

test "a body has up to 64 KiB, or 2 MB if it names reports" {
  with_server(() => {
    Town { dee, red, ann, bo, cy, .. } = set_up_town()
    c = cy.file().incident_id
    (a, _, _) = both_file(ann, bo)
    _ = dee.assign(a, red)

    expect ann.client.post("/reports", `{}`.pad_end(65_536)).status() == 201
    expect ann.client.post("/reports", `{}`.pad_end(65_537)).status() == 413
    expect dee.client.post("/incidents/{a}/merge", "\{\"into\":{c}\}".pad_end(65_537)).status()
      == 413

    requests: List<(Text, Text)> = [
      ("split", `{"report_ids":[99]}`),
      ("move", "\{\"report_ids\":[99],\"into\":{c}\}"),
      ("hazards/clear", `{"report_ids":[99],"note":"A grill"}`),
    ]
    for (action, body) in requests {
      path = "/incidents/{a}/{action}"
      expect is_conflict(dee.client.post(path, body.pad_end(2_000_000)), "report_elsewhere")
      expect dee.client.post(path, body.pad_end(2_000_001)).status() == 413
    }
  })
}
