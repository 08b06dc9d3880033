// A dispatcher moves some of an incident's reports to another.
import sql
import tasks
import server/scenarios { Reply }
import ./helpers {
  Filed, Town, add_customer, add_dispatcher, add_feeder, admin, both_file, ids_in, is_conflict,
  set_up_town, with_rows, with_server,
}

with scenarios

// ## What moves

test "a moved report is the same report, in the other incident" {
  with_server(() => {
    Town { dee, ann, bo, cy, .. } = set_up_town()
    (a, anns, bos) = both_file(ann, bo)
    c = cy.file().incident_id
    before = bo.client.get("/reports/{bos}")

    reply = dee.move(a, [bos], c)
    expect reply.status() == 200 and reply.body == dee.incident(c).body
    expect reply.int_at("reports") == 2 and reply.int_at("customers") == 2
    expect reply.json_at("feeders") == `["North","South"]`
    expect dee.report_ids_in(a) == [anns]
    expect ids_in(dee.client.get("/incidents/unassigned")) == [c, a]
    expect ids_in(dee.client.get("/incidents")) == [c, a]

    after = bo.client.get("/reports/{bos}")
    expect after.int_at("incident_id") == c
    for field in ["id", "description", "filed_at"] {
      expect after.json_at(field) == before.json_at(field)
    }
  })
}

test "a move leaves each incident its crew, its stage and its progress" {
  with_server(() => {
    Town { dee, red, blue, ann, bo, cy, .. } = set_up_town()
    (a, anns, bos) = both_file(ann, bo)
    Filed { id: cys, incident_id: c } = cy.file()
    jobs = [(red, a, "on_site"), (blue, c, "en_route")]
    for (crew, id, stage) in jobs {
      expect dee.assign(id, crew).status() == 200 and crew.record(id, stage).status() == 201
    }

    expect dee.move(a, [bos], c).status() == 200
    for (crew, id, stage) in jobs {
      (summary, progress) = (dee.incident(id), dee.client.get("/incidents/{id}/progress"))
      expect summary.int_at("crew_id") == crew.id and summary.text_at("stage") == stage
      expect progress.int_at("items.size") == 1 and progress.int_at("items.0.crew_id") == crew.id
    }

    expect bo.client.get("/reports/{bos}").text_at("stage") == "en_route"
    expect red.report_ids_in(a) == [anns] and blue.report_ids_in(c) == [bos, cys]
  })
}

test "live and cleared hazards move with their reports" {
  with_server(() => {
    Town { dee, red, ann, bo, cy, .. } = set_up_town()
    (a, _, bos) = both_file(ann, bo)
    c = cy.file().incident_id
    (wire, fire) = (bo.warn_of("wire_down").id, bo.warn_of("fire").id)
    _ = dee.clear(a, [fire], "A barbecue")
    _ = dee.assign(a, red)
    before = dee.client.get("/incidents/{a}/reports")
    expect before.text_at("items.3.hazard_status") == "dismissed"
    expect before.text_at("items.3.cleared_note") == "A barbecue"

    expect dee.move(a, [bos, wire, fire], c).json_at("crew_id") == "null"
    expect dee.incident(a).int_at("live_hazards") == 0 and dee.close(a).status() == 200
    expect is_conflict(dee.close(c), "hazard_live")
    expect ids_in(red.client.get("/hazards")).is_empty()

    listed = dee.client.get("/hazards")
    expect ids_in(listed) == [wire] and listed.int_at("items.0.incident_id") == c
    expect dee.client.get("/incidents/{c}/reports").json_at("items.3") == before.json_at("items.3")
  })
}

// ## Refusals

test "a move is refused for the role, and then for its body, before its incidents are looked for" {
  with_server(() => {
    Town { dee, red, ann, bo, cy, .. } = set_up_town()
    (a, anns, bos) = both_file(ann, bo)
    c = cy.file().incident_id
    for client in [bo.client, red.client, admin()] {
      expect client.post("/incidents/{a}/move", "\{\"report_ids\":[{bos}],\"into\":{c}\}").status()
        == 403
      expect client.post("/incidents/99/move", `{}`).status() == 403
    }

    for id in [a, 99] {
      expect dee.move(id, [], c).status() == 400 and dee.move(id, [bos], id).status() == 400
      for bad in [
        "",
        `{"into":2}`,
        `{"report_ids":[2]}`,
        `{"report_ids":[2],"into":null}`,
        `{"report_ids":["2"],"into":2}`,
      ] {
        expect dee.client.post("/incidents/{id}/move", bad).status() == 400
      }
    }

    expect dee.report_ids_in(a) == [anns, bos]
  })
}

test "a move names only its incident's reports, and not all of them" {
  with_server(() => {
    Town { dee, ann, bo, cy, .. } = set_up_town()
    (a, anns, bos) = both_file(ann, bo)
    Filed { id: cys, incident_id: c } = cy.file()
    expect is_conflict(dee.move(a, [anns, bos, cys], c), "report_elsewhere")
    for stray in [cys, 99, 0, -1, Int.max_value()] {
      expect is_conflict(dee.move(a, [bos, stray], c), "report_elsewhere")
    }

    expect is_conflict(dee.move(a, [anns, bos], c), "nothing_left")
    expect dee.report_ids_in(a) == [anns, bos] and dee.report_ids_in(c) == [cys]
  })
}

test "a move needs both incidents to exist, and then to be open, whichever reports it names" {
  code = each("incident_closed", "incident_merged")
  with_server(() => {
    Town { dee, ann, bo, cy, .. } = set_up_town()
    (a, anns, bos) = both_file(ann, bo)
    Filed { id: cys, incident_id: c } = cy.file()
    east = add_customer("ed", add_feeder("East")).file().incident_id
    _ = if code == "incident_closed" { dee.close(c) } else { dee.merge(c, east) }

    for id in [a, c] {
      expect dee.move(id, [bos], 99).status() == 404 and dee.move(99, [bos], id).status() == 404
    }

    lists: List<List<Int>> = [[bos], [cys], [anns, bos]]
    for named in lists {
      expect is_conflict(dee.move(a, named, c), code) and is_conflict(dee.move(c, named, a), code)
    }

    // As in a merge, the incident in the path is looked at first.
    _ = dee.close(a)
    expect dee.move(c, [cys], a).body == dee.merge(c, a).body
    expect dee.report_ids_in(a) == [anns, bos]
  })
}

test "a move that's repeated under its key gets the first reply" {
  with_server(() => {
    Town { dee, ann, bo, cy, .. } = set_up_town()
    (a, _, bos) = both_file(ann, bo)
    c = cy.file().incident_id
    keyed = dee.under_key("k")
    (first, again) = (keyed.move(a, [bos], c), keyed.move(a, [bos], c))
    expect first.status() == 200 and again.status() == 200 and again.body == first.body
    expect is_conflict(dee.move(a, [bos], c), "report_elsewhere")
  })
}

// Incident 1 is on so many feeders, with such long names, that its summary is over 1 MiB.
const wide_and_narrow: [Sql] = [
  "insert into feeder (name) select lpad(n::text, 200, 'F') from generate_series(1, 5300) n",
  "insert into account (role) select 'customer' from feeder",
  "insert into customer select id, 'name', 'address', id from feeder",
  """
    with started as (insert into incident (split_from) values (1), (1) returning id)
    insert into coverage select started.id, feeder.id from started, feeder
    where (started.id = 1 or feeder.id <= 2)
    """,
  """
    insert into report (customer_id, feeder_id, incident_id, description)
    select feeder_id, feeder_id, incident_id, '' from coverage order by incident_id desc
    """,
]

test "a move whose reply was over 1 MiB gets `already_done` when it's repeated" {
  set_time_limit(120s)
  with_rows(wide_and_narrow, () => {
    dee = add_dispatcher("dee")
    keyed = dee.under_key("k")
    (first, again) = (keyed.move(2, [1], 1), keyed.move(2, [1], 1))
    expect first.status() == 200 and first.body.size > 1 << 20
    expect is_conflict(again, "already_done") and dee.report_ids_in(2) == [2]
  })
}

// ## Two at once

test "two moves at once can't empty an incident" {
  with_server(() => {
    Town { dee, ann, bo, cy, .. } = set_up_town()
    (a, anns, bos) = both_file(ann, bo)
    c = cy.file().incident_id
    reports = [anns, bos]
    replies = simulate(only: [], () => tasks.map_index(2, i => dee.move(a, [reports[i]], c)))

    refused = if replies[0].status() == 200 { 1 } else { 0 }
    expect replies[1 - refused].status() == 200 and is_conflict(replies[refused], "nothing_left")
    expect dee.report_ids_in(a) == [reports[refused]]
  })
}

test "two moves at once in opposite directions both work" {
  with_server(() => {
    Town { dee, ann, bo, cy, .. } = set_up_town()
    (a, anns, bos) = both_file(ann, bo)
    Filed { id: cys, incident_id: c } = cy.file()
    second = cy.file().id
    (there, back) = simulate(only: [], () => {
      tasks.all(() => dee.move(a, [bos], c), () => dee.move(c, [second], a))
    })

    expect there.status() == 200 and back.status() == 200
    expect dee.report_ids_in(a) == [anns, second] and dee.report_ids_in(c) == [bos, cys]
  })
}
