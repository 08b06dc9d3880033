import tasks
import server/scenarios
import ./helpers {
  Town, add_dispatcher, admin, both_file, ids_in, is_conflict, refusal_of, set_up_town, with_server,
}

with scenarios

// ## Crews

test "a crew sees an incident only while it's assigned" {
  with_server(() => {
    Town { dee, red, blue, ann, bo, .. } = set_up_town()
    (a, anns, bos) = both_file(ann, bo)
    expect ids_in(red.client.get("/incidents")) == [] and red.incident(a).status() == 404

    expect dee.assign(a, red).int_at("crew_id") == red.id
    expect ids_in(red.client.get("/incidents")) == [a]
    expect ids_in(red.client.get("/incidents/{a}/reports")) == [anns, bos]
    expect ann.client.get("/reports/{anns}").json_at("has_crew") == "true"

    expect dee.assign(a, blue).status() == 200
    expect red.client.get("/incidents/{a}/reports").status() == 404

    expect dee.client.delete("/incidents/{a}/crew").json_at("crew_id") == "null"
    expect blue.incident(a).status() == 404
    expect ann.client.get("/reports/{anns}").json_at("has_crew") == "false"
  })
}

test "only a dispatcher assigns, and only a crew can be assigned" {
  with_server(() => {
    Town { dee, red, ann, bo, .. } = set_up_town()
    (a, _, _) = both_file(ann, bo)
    for client in [admin(), ann.client, red.client] {
      expect client.put("/incidents/{a}/crew", "\{\"crew_id\":{red.id}\}").status() == 403
      expect client.delete("/incidents/{a}/crew").status() == 403
    }

    expect dee.assign(a, ann).status() == 404
    expect dee.assign(99, red).status() == 404
  })
}

test "of two dispatchers who send a crew at once if there's none, one is told that there is" {
  with_server(() => {
    Town { dee, red, blue, ann, bo, .. } = set_up_town()
    (a, _, _) = both_file(ann, bo)
    (desks, crews) = ([dee, add_dispatcher("dan")], [red, blue])
    replies = simulate(only: [], () => {
      tasks.map_index(2, i => desks[i].assign_if_unassigned(a, crews[i]))
    })

    (first, other) = if replies[0].status() == 200 { (0, 1) } else { (1, 0) }
    expect replies[first].status() == 200 and is_conflict(replies[other], "crew_assigned")
    expect crews[first].record(a, "on_site").status() == 201

    again = desks[first].assign_if_unassigned(a, crews[first])
    expect again.int_at("crew_id") == crews[first].id and again.text_at("stage") == "on_site"
  })
}

test "a crew is only replaced if `if_unassigned` is false or left out" {
  is_left_out = each(false, true)
  with_server(() => {
    Town { dee, red, blue, ann, bo, .. } = set_up_town()
    (a, _, _) = both_file(ann, bo)
    _ = dee.assign(a, red)
    _ = red.record(a, "on_site")
    before = dee.incident(a).body
    for bad in [`"yes"`, `"true"`, "1", "null", "[]"] {
      expect dee.assign_if_unassigned(a, blue, bad).status() == 400
    }

    expect is_conflict(dee.assign_if_unassigned(a, blue), "crew_assigned")
    expect dee.incident(a).body == before

    reply = if is_left_out {
      dee.assign(a, blue)
    } else {
      dee.assign_if_unassigned(a, blue, "false")
    }

    expect reply.int_at("crew_id") == blue.id and reply.json_at("stage") == "null"
  })
}

test "an assignment's other refusals come before `crew_assigned`" {
  with_server(() => {
    Town { dee, red, blue, ann, bo, .. } = set_up_town()
    (a, _, bos) = both_file(ann, bo)
    piece = dee.split(a, [bos]).int_at("id")
    for each_id in [a, piece] { _ = dee.assign(each_id, red) }
    expect red.assign_if_unassigned(a, blue).status() == 403
    expect dee.assign_if_unassigned(a, ann).status() == 404
    expect dee.assign_if_unassigned(99, blue).status() == 404

    expect dee.merge(piece, a).status() == 200 and dee.close(a).status() == 200
    for crew in [red, blue] {
      expect is_conflict(dee.assign_if_unassigned(piece, crew), "incident_merged")
      expect is_conflict(dee.assign_if_unassigned(a, crew), "incident_closed")
    }
  })
}

// ## Closing

test "only a dispatcher closes an incident, even once it's repaired" {
  with_server(() => {
    Town { dee, red, ann, bo, .. } = set_up_town()
    (a, anns, _) = both_file(ann, bo)
    _ = dee.assign(a, red)
    _ = red.record(a, "repaired")
    for client in [admin(), ann.client, red.client] {
      expect client.post("/incidents/{a}/close", "").status() == 403
    }

    expect ann.client.get("/reports/{anns}").text_at("status") == "open"
    expect dee.close(a).int_at("closed_by") == dee.id
    expect ann.client.get("/reports/{anns}").text_at("status") == "closed"
  })
}

test "a closed incident never changes, and the next report starts another" {
  with_server(() => {
    Town { dee, red, blue, ann, bo, .. } = set_up_town()
    (a, _, _) = both_file(ann, bo)
    _ = dee.assign(a, red)
    closed = dee.close(a)
    expect dee.close(a).status() == 409
    expect dee.assign(a, blue).status() == 409
    expect red.record(a, "on_site").status() == 409

    next = ann.file().incident_id
    expect next != a and ids_in(dee.client.get("/incidents/unassigned")) == [next]
    expect ids_in(dee.client.get("/incidents?status=closed")) == [a]
    expect dee.incident(a).body == closed.body
  })
}

test "a report that races with a close is counted in it, or starts a new incident" {
  with_server(() => {
    Town { dee, ann, bo, .. } = set_up_town()
    (a, _, _) = both_file(ann, bo)
    (closed, filed) = simulate(only: [], () => tasks.all(() => dee.close(a), () => ann.file()))
    joined = filed.incident_id == a
    expect closed.int_at("reports") == if joined { 3 } else { 2 }
    expect ids_in(dee.client.get("/incidents?status=open"))
      == if joined { [] } else { [filed.incident_id] }
  })
}

test "the database refuses a close by anyone else, and a change after the close" {
  with_server(() => {
    Town { dee, red, north, ann, bo, .. } = set_up_town()
    (a, _, _) = both_file(ann, bo)
    expect refusal_of(["update incident set status = 'closed', closed_at = now()"])
      .contains("closed_by_dispatcher")
    expect refusal_of([
      "update incident set status = 'closed', closed_at = now(), closed_by = {red.id}",
    ]).contains("incident_closed_by_fkey")

    _ = dee.close(a)
    expect refusal_of(["update incident set status = 'open', closed_at = null, closed_by = null"])
      .contains("ended_incident_is_final")
    expect refusal_of([
      """
        insert into report (customer_id, feeder_id, incident_id, description)
        values ({ann.id}, {north}, {a}, '')
        """,
    ]).contains("report_joins_open_incident")
  })
}
