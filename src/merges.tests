// A dispatcher merges one incident into another. kept_crew.tests has which crew that leaves.
import tasks
import server/scenarios
import ./helpers {
  Filed, Town, admin, both_file, count, ids_in, refusal_of, set_up_town, with_server,
}

with scenarios

test "a merged incident's reports move, and its feeder's new reports follow them" {
  with_server(() => {
    Town { dee, ann, bo, cy, .. } = set_up_town()
    (a, anns, bos) = both_file(ann, bo)
    Filed { id: cys, incident_id: c } = cy.file()
    merged = dee.merge(a, c)
    expect merged.json_at("feeders") == `["North","South"]` and merged.int_at("customers") == 3
    expect dee.report_ids_in(c) == [anns, bos, cys]

    emptied = dee.incident(a)
    expect emptied.text_at("status") == "merged" and emptied.int_at("reports") == 0
    expect emptied.int_at("merged_into") == c
    expect ids_in(dee.client.get("/incidents/unassigned")) == [c]
    expect ann.client.get("/reports/{anns}").int_at("incident_id") == c
    expect bo.file().incident_id == c
  })
}

test "only a dispatcher merges, and only two different open incidents" {
  with_server(() => {
    Town { dee, red, ann, bo, cy, .. } = set_up_town()
    (a, anns, bos) = both_file(ann, bo)
    c = cy.file().incident_id
    for client in [admin(), ann.client, red.client] {
      expect client.post("/incidents/{a}/merge", "\{\"into\":{c}\}").status() == 403
    }

    expect dee.merge(a, a).status() == 400
    expect dee.merge(a, 99).status() == 404 and dee.merge(99, a).status() == 404
    _ = dee.close(c)
    expect dee.merge(a, c).status() == 409 and dee.merge(c, a).status() == 409
    expect dee.report_ids_in(a) == [anns, bos]
  })
}

test "a report that races with a merge ends up in the incident that's left" {
  with_server(() => {
    Town { dee, ann, bo, cy, .. } = set_up_town()
    (a, anns, bos) = both_file(ann, bo)
    Filed { id: cys, incident_id: c } = cy.file()
    (merged, filed) =
      simulate(only: [], () => { tasks.all(() => dee.merge(a, c), () => ann.file()) })

    expect merged.status() == 200 and count("select count(*) from incident") == 2
    expect dee.report_ids_in(c) == [anns, bos, cys, filed.id]
  })
}

test "when two incidents are merged into each other at once, one is left with every report" {
  with_server(() => {
    Town { dee, ann, bo, cy, .. } = set_up_town()
    (a, _, _) = both_file(ann, bo)
    ids = [a, cy.file().incident_id]
    statuses =
      simulate(only: [], () => tasks.map_index(2, i => dee.merge(ids[i], ids[1 - i]).status()))
    expect statuses.sorted() == [200, 409]
    expect dee.report_ids_in(if statuses[0] == 200 { ids[1] } else { ids[0] }).size == 3
  })
}

test "the database refuses to leave reports in a merged incident, or move a closed one's" {
  with_server(() => {
    Town { dee, north, ann, bo, cy, .. } = set_up_town()
    (a, _, _) = both_file(ann, bo)
    c = cy.file().incident_id
    expect refusal_of(["update incident set status = 'merged', merged_into = {c} where id = {a}"])
      .contains("merged_incident_is_empty")

    _ = dee.close(a)
    next = ann.file().incident_id
    for target in [a, next] {
      expect refusal_of([
        "update report set incident_id = {target} where feeder_id = {north} and incident_id <> {target}",
      ]).contains("report_moves_while_open")
    }
  })
}

test "the database refuses to delete an incident that was merged away" {
  with_server(() => {
    Town { dee, ann, bo, cy, .. } = set_up_town()
    (a, _, _) = both_file(ann, bo)
    _ = dee.merge(a, cy.file().incident_id)
    expect refusal_of(["delete from incident where status = 'merged'"]).contains("incident_is_kept")
  })
}
