import tasks
import server/scenarios { Reply, wait }
import ./helpers {
  Filed, Person, Town, add_crew, add_customer, add_dispatcher, add_feeder, admin, both_file, count,
  ids_in, refusal_of, set_up_town, with_server,
}

with scenarios

// A write runs on after its client is cut off, so it could commit between two of a test's reads.
fn let_it_finish(reply: Reply) {
  if reply.end is not :status(_) { wait(30s) }
}

// ## Merging

test "a merged incident's reports move, and its feeder's new reports follow them" {
  with_server(() => {
    Town { dee, ann, bo, cy, .. } = set_up_town()
    (a, anns, bos) = both_file(ann, bo)
    Filed { id: cys, incident_id: c } = cy.file()
    merged = dee.merge(a, c)
    expect merged.json_at("feeders") == `["North","South"]` and merged.int_at("customers") == 3
    expect dee.reports_in(c) == [anns, bos, cys]

    emptied = dee.incident(a)
    expect emptied.text_at("status") == "merged" and emptied.int_at("reports") == 0
    expect emptied.int_at("merged_into") == c
    expect ids_in(dee.client.get("/incidents/unassigned")) == [c]
    expect ann.client.get("/reports/{anns}").int_at("incident_id") == c
    expect bo.file().incident_id == c
  })
}

test "a merge keeps the target's crew, or else the source's, and all of the progress" {
  with_server(() => {
    Town { dee, red, blue, ann, bo, cy, .. } = set_up_town()
    (a, _, _) = both_file(ann, bo)
    c = cy.file().incident_id
    east = add_customer("ed", add_feeder("East")).file().incident_id
    _ = dee.assign(a, red)
    _ = red.record(a, "on_site", "A line is down.")
    _ = dee.assign(east, blue)

    first = dee.merge(a, c)
    expect first.int_at("crew_id") == red.id and first.text_at("stage") == "on_site"

    second = dee.merge(c, east)
    expect second.int_at("crew_id") == blue.id and second.json_at("stage") == "null"
    expect blue.client.get("/incidents/{east}/progress").contains("A line is down.")
    expect red.record(c, "repairing").status() == 409
    expect red.incident(c).int_at("merged_into") == east
  })
}

test "only a dispatcher merges, and only two different open incidents" {
  with_server(() => {
    Town { dee, red, ann, bo, cy, .. } = set_up_town()
    (a, anns, bos) = both_file(ann, bo)
    c = cy.file().incident_id
    for client in [admin(), ann.client, red.client] {
      expect client.post("/incidents/{a}/merge", "\{\"into\":{c}\}").status() == 403
    }

    expect dee.merge(a, a).status() == 400
    expect dee.merge(a, 99).status() == 404 and dee.merge(99, a).status() == 404
    _ = dee.close(c)
    expect dee.merge(a, c).status() == 409 and dee.merge(c, a).status() == 409
    expect dee.reports_in(a) == [anns, bos]
  })
}

test "a report that races with a merge ends up in the incident that's left" {
  with_server(() => {
    Town { dee, ann, bo, cy, .. } = set_up_town()
    (a, anns, bos) = both_file(ann, bo)
    Filed { id: cys, incident_id: c } = cy.file()
    (merged, filed) =
      simulate(only: [], () => { tasks.all(() => dee.merge(a, c), () => ann.file()) })

    expect merged.status() == 200 and count("select count(*) from incident") == 2
    expect dee.reports_in(c) == [anns, bos, cys, filed.id]
  })
}

test "when two incidents are merged into each other at once, one is left with every report" {
  with_server(() => {
    Town { dee, ann, bo, cy, .. } = set_up_town()
    (a, _, _) = both_file(ann, bo)
    ids = [a, cy.file().incident_id]
    statuses =
      simulate(only: [], () => tasks.map_index(2, i => dee.merge(ids[i], ids[1 - i]).status()))
    expect statuses.sorted() == [200, 409]
    expect dee.reports_in(if statuses[0] == 200 { ids[1] } else { ids[0] }).size == 3
  })
}

test "whatever fails, a merge happens entirely or not at all" {
  with_server(() => {
    Town { dee, ann, bo, cy, .. } = set_up_town()
    (a, anns, bos) = both_file(ann, bo)
    Filed { id: cys, incident_id: c } = cy.file()
    reply = simulate(() => dee.merge(a, c))
    let_it_finish(reply)

    is_merged = dee.incident(a).text_at("status") == "merged"
    expect is_merged or reply.end is not :status(200)
    (left, joined) = (dee.reports_in(a), dee.reports_in(c))
    if is_merged {
      expect left.is_empty() and joined == [anns, bos, cys]
    } else {
      expect left == [anns, bos] and joined == [cys]
    }
  })
}

test "the database refuses to leave reports in a merged incident, or move a closed one's" {
  with_server(() => {
    Town { dee, north, ann, bo, cy, .. } = set_up_town()
    (a, _, _) = both_file(ann, bo)
    c = cy.file().incident_id
    expect refusal_of(["update incident set status = 'merged', merged_into = {c} where id = {a}"])
      .contains("merged_incident_is_empty")

    _ = dee.close(a)
    next = ann.file().incident_id
    for target in [a, next] {
      expect refusal_of([
        "update report set incident_id = {target} where feeder_id = {north} and incident_id <> {target}",
      ]).contains("report_moves_while_open")
    }
  })
}

test "the database refuses to delete an incident that was merged away" {
  with_server(() => {
    Town { dee, ann, bo, cy, .. } = set_up_town()
    (a, _, _) = both_file(ann, bo)
    _ = dee.merge(a, cy.file().incident_id)
    expect refusal_of(["delete from incident where status = 'merged'"]).contains("incident_is_kept")
  })
}

// ## Splitting

test "a split moves the named reports to a new incident, which needs a crew" {
  with_server(() => {
    Town { dee, red, ann, bo, .. } = set_up_town()
    (a, anns, bos) = both_file(ann, bo)
    _ = dee.assign(a, red)

    reply = dee.split(a, [bos, bos])
    expect reply.status() == 201 and reply.int_at("split_from") == a
    new_id = reply.int_at("id")
    expect dee.reports_in(a) == [anns] and dee.reports_in(new_id) == [bos]
    expect ids_in(dee.client.get("/incidents/unassigned")) == [new_id]
    expect red.reports_in(a) == [anns]
    expect bo.client.get("/reports/{bos}").json_at("has_crew") == "false"
  })
}

test "an incident leaves a feeder when its last report from there is split off" {
  with_server(() => {
    Town { dee, ann, bo, cy, .. } = set_up_town()
    (a, anns, bos) = both_file(ann, bo)
    c = cy.file().incident_id
    _ = dee.merge(a, c)
    piece = dee.split(c, [anns, bos])
    expect piece.json_at("feeders") == `["North"]`
    expect dee.incident(c).json_at("feeders") == `["South"]`

    _ = dee.close(piece.int_at("id"))
    expect ann.file().incident_id > piece.int_at("id")
  })
}

test "only a dispatcher splits, and only some of an open incident's own reports" {
  with_server(() => {
    Town { dee, red, ann, bo, cy, .. } = set_up_town()
    (a, anns, bos) = both_file(ann, bo)
    cys = cy.file().id
    for client in [admin(), ann.client, red.client] {
      expect client.post("/incidents/{a}/split", "\{\"report_ids\":[{bos}]\}").status() == 403
    }

    expect dee.split(a, []).status() == 400
    expect dee.split(99, [bos]).status() == 404
    expect dee.split(a, [anns, bos]).status() == 409
    expect dee.split(a, [bos, cys]).status() == 409
    expect dee.split(a, [bos, 99]).status() == 409
    _ = dee.close(a)
    expect dee.split(a, [bos]).status() == 409
    expect dee.reports_in(a) == [anns, bos]
    expect count("select count(*) from incident") == 2
  })
}

test "two splits at once can't empty an incident" {
  with_server(() => {
    Town { dee, ann, bo, .. } = set_up_town()
    (a, anns, bos) = both_file(ann, bo)
    reports = [anns, bos]
    statuses =
      simulate(only: [], () => { tasks.map_index(2, i => dee.split(a, [reports[i]]).status()) })

    expect statuses.sorted() == [201, 409] and dee.reports_in(a).size == 1
  })
}

fn expect_whole_split_or_none(dee: Person, a: Int, anns: Int, bos: Int, reply: Reply) {
  let_it_finish(reply)
  left = dee.reports_in(a)
  match ids_in(dee.client.get("/incidents")) {
    [_] => expect reply.end is not :status(201) and left == [anns, bos]
    [new_id, _] => expect left == [anns] and dee.reports_in(new_id) == [bos]
    else => panic("one split made several incidents")
  }
}

test "whatever fails, a split happens entirely or not at all" {
  with_server(() => {
    Town { dee, ann, bo, .. } = set_up_town()
    (a, anns, bos) = both_file(ann, bo)
    expect_whole_split_or_none(dee, a, anns, bos, simulate(() => dee.split(a, [bos])))
  })
}

// A long search found these faults, which the gate's shorter one may miss. They reset every
// connection just after the split is sent, and it still runs on and commits. They only do that
// after these exact steps, so this test can't use the town.
const reset_during_split: Str =
  "random_fault(step, 1), random_fault(step, 4), order(3248624000), dice(812156)"

test "a split whose client is cut off happens entirely or not at all" {
  with_server(() => {
    north = add_feeder("North")
    (a, anns, bos) = both_file(add_customer("ann", north), add_customer("bo", north))
    dee = add_dispatcher("dee")
    _ = (add_crew("Red"), add_crew("Blue"))

    reply = simulate(replay: reset_during_split, () => dee.split(a, [bos]))
    expect reply.end is :truncated  // If this fails, the faults no longer land where they did.
    expect_whole_split_or_none(dee, a, anns, bos, reply)
  })
}

// ## New reports after a split

test "after a split, a report joins its customer's own incident, or else the original" {
  with_server(() => {
    Town { dee, ann, bo, di, .. } = set_up_town()
    (a, _, bos) = both_file(ann, bo)
    (older, newer) = (a, dee.split(a, [bos]).int_at("id"))
    expect bo.file().incident_id == newer and ann.file().incident_id == older
    expect di.file().incident_id == older

    _ = dee.close(older)
    expect ann.file().incident_id == newer
  })
}

test "a report that races with a split is in just one of the two incidents" {
  with_server(() => {
    Town { dee, ann, bo, .. } = set_up_town()
    (a, anns, bos) = both_file(ann, bo)
    (reply, filed) =
      simulate(only: [], () => { tasks.all(() => dee.split(a, [bos]), () => bo.file()) })

    (left, moved) = (dee.reports_in(a), dee.reports_in(reply.int_at("id")))
    if filed.incident_id == a {
      expect left == [anns, filed.id] and moved == [bos]
    } else {
      expect left == [anns] and moved == [bos, filed.id]
    }
  })
}
