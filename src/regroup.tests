import tasks
import server/scenarios { Reply, wait }
import ./helpers {
  Filed, Town, add_customer, add_feeder, admin, count, ids_in, refusal_of, set_up_town, with_server,
}

with scenarios

// A write runs on after its client is cut off, so it could commit between two of a test's reads.
fn let_it_finish(reply: Reply) {
  if reply.end is not :status(_) { wait(30s) }
}

// ## Merging

fn report_from_new_feeder(name: Str) -> Filed {
  add_customer("cy of {name}", add_feeder(name)).file()
}

test "a merged incident's reports move, and its feeder's new reports follow them" {
  with_server(() => {
    town = set_up_town()
    (north, south) = (town.incident_id, report_from_new_feeder("South"))
    merged = town.dee.merge(north, south.incident_id)
    expect merged.json_at("feeders") == `["North","South"]` and merged.int_at("customers") == 3
    expect town.dee.reports_in(south.incident_id) == [town.anns, town.bos, south.id]

    emptied = town.dee.incident(north)
    expect emptied.text_at("status") == "merged" and emptied.int_at("reports") == 0
    expect emptied.int_at("merged_into") == south.incident_id
    expect ids_in(town.dee.client.get("/incidents/unassigned")) == [south.incident_id]
    expect town.ann.client.get("/reports/{town.anns}").int_at("incident_id") == south.incident_id
    expect town.bo.file().incident_id == south.incident_id
  })
}

test "a merge keeps the target's crew, or else the source's, and all of the progress" {
  with_server(() => {
    town = set_up_town()
    (south, east) =
      (report_from_new_feeder("South").incident_id, report_from_new_feeder("East").incident_id)
    _ = town.dee.assign(town.incident_id, town.red)
    _ = town.red.record(town.incident_id, "on_site", "A line is down.")
    _ = town.dee.assign(east, town.blue)

    first = town.dee.merge(town.incident_id, south)
    expect first.int_at("crew_id") == town.red.id and first.text_at("stage") == "on_site"

    second = town.dee.merge(south, east)
    expect second.int_at("crew_id") == town.blue.id and second.json_at("stage") == "null"
    expect town.blue.client.get("/incidents/{east}/progress").contains("A line is down.")
    expect town.red.record(south, "repairing").status() == 409
    expect town.red.incident(south).int_at("merged_into") == east
  })
}

test "only a dispatcher merges, and only two different open incidents" {
  with_server(() => {
    town = set_up_town()
    (north, south) = (town.incident_id, report_from_new_feeder("South").incident_id)
    for client in [admin(), town.ann.client, town.red.client] {
      expect client.post("/incidents/{north}/merge", "\{\"into\":{south}\}").status() == 403
    }

    expect town.dee.merge(north, north).status() == 400
    expect town.dee.merge(north, 99).status() == 404 and town.dee.merge(99, north).status() == 404
    _ = town.dee.close(south)
    expect town.dee.merge(north, south).status() == 409
      and town.dee.merge(south, north).status() == 409
    expect town.dee.reports_in(north) == [town.anns, town.bos]
  })
}

test "a report that races with a merge ends up in the incident that's left" {
  with_server(() => {
    town = set_up_town()
    south = report_from_new_feeder("South")
    (merged, filed) = simulate(only: [], () => {
      tasks.all(() => town.dee.merge(town.incident_id, south.incident_id), () => town.ann.file())
    })

    expect merged.status() == 200 and count("select count(*) from incident") == 2
    expect town.dee.reports_in(south.incident_id) == [town.anns, town.bos, south.id, filed.id]
  })
}

test "when two incidents are merged into each other at once, one is left with every report" {
  with_server(() => {
    town = set_up_town()
    ids = [town.incident_id, report_from_new_feeder("South").incident_id]
    statuses =
      simulate(only: [], () => tasks.map_index(2, i => town.dee.merge(ids[i], ids[1 - i]).status()))
    expect statuses.sorted() == [200, 409]
    expect town.dee.reports_in(if statuses[0] == 200 { ids[1] } else { ids[0] }).size == 3
  })
}

test "whatever fails, a merge happens entirely or not at all" {
  with_server(() => {
    town = set_up_town()
    (north, south) = (town.incident_id, report_from_new_feeder("South"))
    reply = simulate(() => town.dee.merge(north, south.incident_id))
    let_it_finish(reply)

    is_merged = town.dee.incident(north).text_at("status") == "merged"
    expect is_merged or reply.end is not :status(200)
    (left, joined) = (town.dee.reports_in(north), town.dee.reports_in(south.incident_id))
    if is_merged {
      expect left.is_empty() and joined == [town.anns, town.bos, south.id]
    } else {
      expect left == [town.anns, town.bos] and joined == [south.id]
    }
  })
}

test "the database refuses to leave reports in a merged incident, or move a closed one's" {
  with_server(() => {
    town = set_up_town()
    (north, south) = (town.incident_id, report_from_new_feeder("South").incident_id)
    expect refusal_of([
      "update incident set status = 'merged', merged_into = {south} where id = {north}",
    ]).contains("merged_incident_is_empty")

    _ = town.dee.close(north)
    next = town.ann.file().incident_id
    for target in [north, next] {
      expect refusal_of([
        "update report set incident_id = {target} where feeder_id = {town.feeder_id} and incident_id <> {target}",
      ]).contains("report_moves_while_open")
    }
  })
}

test "the database refuses to delete an incident that was merged away" {
  with_server(() => {
    town = set_up_town()
    _ = town.dee.merge(town.incident_id, report_from_new_feeder("South").incident_id)
    expect refusal_of(["delete from incident where status = 'merged'"]).contains("incident_is_kept")
  })
}

// ## Splitting

test "a split moves the named reports to a new incident, which needs a crew" {
  with_server(() => {
    town = set_up_town()
    id = town.incident_id
    _ = town.dee.assign(id, town.red)

    reply = town.dee.split(id, [town.bos, town.bos])
    expect reply.status() == 201 and reply.int_at("split_from") == id
    new_id = reply.int_at("id")
    expect town.dee.reports_in(id) == [town.anns] and town.dee.reports_in(new_id) == [town.bos]
    expect ids_in(town.dee.client.get("/incidents/unassigned")) == [new_id]
    expect town.red.reports_in(id) == [town.anns]
    expect town.bo.client.get("/reports/{town.bos}").json_at("has_crew") == "false"
  })
}

test "an incident leaves a feeder when its last report from there is split off" {
  with_server(() => {
    town = set_up_town()
    south = report_from_new_feeder("South")
    _ = town.dee.merge(town.incident_id, south.incident_id)
    north = town.dee.split(south.incident_id, [town.anns, town.bos])
    expect north.json_at("feeders") == `["North"]`
    expect town.dee.incident(south.incident_id).json_at("feeders") == `["South"]`

    _ = town.dee.close(north.int_at("id"))
    expect town.ann.file().incident_id > north.int_at("id")
  })
}

test "only a dispatcher splits, and only some of an open incident's own reports" {
  with_server(() => {
    town = set_up_town()
    (id, south) = (town.incident_id, report_from_new_feeder("South"))
    for client in [admin(), town.ann.client, town.red.client] {
      expect client.post("/incidents/{id}/split", "\{\"report_ids\":[{town.bos}]\}").status() == 403
    }

    expect town.dee.split(id, []).status() == 400
    expect town.dee.split(99, [town.bos]).status() == 404
    expect town.dee.split(id, [town.anns, town.bos]).status() == 409
    expect town.dee.split(id, [town.bos, south.id]).status() == 409
    expect town.dee.split(id, [town.bos, 99]).status() == 409
    _ = town.dee.close(id)
    expect town.dee.split(id, [town.bos]).status() == 409
    expect town.dee.reports_in(id) == [town.anns, town.bos]
    expect count("select count(*) from incident") == 2
  })
}

test "two splits at once can't empty an incident" {
  with_server(() => {
    town = set_up_town()
    reports = [town.anns, town.bos]
    statuses = simulate(only: [], () => {
      tasks.map_index(2, i => town.dee.split(town.incident_id, [reports[i]]).status())
    })

    expect statuses.sorted() == [201, 409] and town.dee.reports_in(town.incident_id).size == 1
  })
}

fn expect_whole_split_or_none(town: Town, reply: Reply) {
  let_it_finish(reply)
  left = town.dee.reports_in(town.incident_id)
  match ids_in(town.dee.client.get("/incidents")) {
    [_] => expect reply.end is not :status(201) and left == [town.anns, town.bos]
    [new_id, _] => expect left == [town.anns] and town.dee.reports_in(new_id) == [town.bos]
    else => panic("one split made several incidents")
  }
}

test "whatever fails, a split happens entirely or not at all" {
  with_server(() => {
    town = set_up_town()
    expect_whole_split_or_none(town, simulate(() => town.dee.split(town.incident_id, [town.bos])))
  })
}

test "a split whose client is cut off happens entirely or not at all" {
  with_server(() => {
    town = set_up_town()
    reply = simulate(
      replay: "random_fault(step, 1), random_fault(step, 4), order(3248624000), dice(812156)",
      () => town.dee.split(town.incident_id, [town.bos]),
    )
    expect_whole_split_or_none(town, reply)
  })
}

// ## New reports after a split

test "after a split, a report joins its customer's own incident, or else the original" {
  with_server(() => {
    town = set_up_town()
    (older, newer) = (town.incident_id, town.dee.split(town.incident_id, [town.bos]).int_at("id"))
    expect town.bo.file().incident_id == newer and town.ann.file().incident_id == older
    expect add_customer("cy", town.feeder_id).file().incident_id == older

    _ = town.dee.close(older)
    expect town.ann.file().incident_id == newer
  })
}

test "a report that races with a split is in just one of the two incidents" {
  with_server(() => {
    town = set_up_town()
    id = town.incident_id
    (reply, filed) = simulate(only: [], () => {
      tasks.all(() => town.dee.split(id, [town.bos]), () => town.bo.file())
    })

    (left, moved) = (town.dee.reports_in(id), town.dee.reports_in(reply.int_at("id")))
    if filed.incident_id == id {
      expect left == [town.anns, filed.id] and moved == [town.bos]
    } else {
      expect left == [town.anns] and moved == [town.bos, filed.id]
    }
  })
}
