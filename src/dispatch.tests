import tasks
import server/scenarios
import ./helpers {
  Town, add_dispatcher, admin, ids_in, is_conflict, refusal_of, set_up_town, with_server,
}

with scenarios

// ## Crews

test "a crew sees an incident only while it's assigned" {
  with_server(() => {
    town = set_up_town()
    (id, red) = (town.incident_id, town.red.client)
    expect ids_in(red.get("/incidents")) == [] and red.get("/incidents/{id}").status() == 404

    expect town.dee.assign(id, town.red).int_at("crew_id") == town.red.id
    expect ids_in(red.get("/incidents")) == [id]
    expect ids_in(red.get("/incidents/{id}/reports")) == [town.anns, town.bos]
    expect town.ann.client.get("/reports/{town.anns}").json_at("has_crew") == "true"

    expect town.dee.assign(id, town.blue).status() == 200
    expect red.get("/incidents/{id}/reports").status() == 404

    expect town.dee.client.delete("/incidents/{id}/crew").json_at("crew_id") == "null"
    expect town.blue.incident(id).status() == 404
    expect town.ann.client.get("/reports/{town.anns}").json_at("has_crew") == "false"
  })
}

test "only a dispatcher assigns, and only a crew can be assigned" {
  with_server(() => {
    town = set_up_town()
    id = town.incident_id
    for client in [admin(), town.ann.client, town.red.client] {
      expect client.put("/incidents/{id}/crew", "\{\"crew_id\":{town.red.id}\}").status() == 403
      expect client.delete("/incidents/{id}/crew").status() == 403
    }

    expect town.dee.assign(id, town.ann).status() == 404
    expect town.dee.assign(99, town.red).status() == 404
  })
}

test "of two dispatchers who send a crew at once if there's none, one is told that there is" {
  with_server(() => {
    Town { dee, red, blue, incident_id: id, .. } = set_up_town()
    (desks, crews) = ([dee, add_dispatcher("dan")], [red, blue])
    replies = simulate(only: [], () => {
      tasks.map_index(2, i => desks[i].assign_if_unassigned(id, crews[i]))
    })

    (first, other) = if replies[0].status() == 200 { (0, 1) } else { (1, 0) }
    expect replies[first].status() == 200 and is_conflict(replies[other], "crew_assigned")
    expect crews[first].record(id, "on_site").status() == 201

    again = desks[first].assign_if_unassigned(id, crews[first])
    expect again.int_at("crew_id") == crews[first].id and again.text_at("stage") == "on_site"
  })
}

test "a crew is only replaced if `if_unassigned` is false or left out" {
  is_left_out = each(false, true)
  with_server(() => {
    Town { dee, red, blue, incident_id: id, .. } = set_up_town()
    _ = dee.assign(id, red)
    _ = red.record(id, "on_site")
    before = dee.incident(id).body
    for bad in [`"yes"`, `"true"`, "1", "null", "[]"] {
      expect dee.assign_if_unassigned(id, blue, bad).status() == 400
    }

    expect is_conflict(dee.assign_if_unassigned(id, blue), "crew_assigned")
    expect dee.incident(id).body == before

    reply = if is_left_out {
      dee.assign(id, blue)
    } else {
      dee.assign_if_unassigned(id, blue, "false")
    }

    expect reply.int_at("crew_id") == blue.id and reply.json_at("stage") == "null"
  })
}

test "an assignment's other refusals come before `crew_assigned`" {
  with_server(() => {
    Town { dee, red, blue, ann, bos, incident_id: id, .. } = set_up_town()
    piece = dee.split(id, [bos]).int_at("id")
    for each_id in [id, piece] { _ = dee.assign(each_id, red) }
    expect red.assign_if_unassigned(id, blue).status() == 403
    expect dee.assign_if_unassigned(id, ann).status() == 404
    expect dee.assign_if_unassigned(99, blue).status() == 404

    expect dee.merge(piece, id).status() == 200 and dee.close(id).status() == 200
    for crew in [red, blue] {
      expect is_conflict(dee.assign_if_unassigned(piece, crew), "incident_merged")
      expect is_conflict(dee.assign_if_unassigned(id, crew), "incident_closed")
    }
  })
}

// ## Closing

test "only a dispatcher closes an incident, even once it's repaired" {
  with_server(() => {
    town = set_up_town()
    id = town.incident_id
    _ = town.dee.assign(id, town.red)
    _ = town.red.record(id, "repaired")
    for client in [admin(), town.ann.client, town.red.client] {
      expect client.post("/incidents/{id}/close", "").status() == 403
    }

    expect town.ann.client.get("/reports/{town.anns}").text_at("status") == "open"
    expect town.dee.close(id).int_at("closed_by") == town.dee.id
    expect town.ann.client.get("/reports/{town.anns}").text_at("status") == "closed"
  })
}

test "a closed incident never changes, and the next report starts another" {
  with_server(() => {
    town = set_up_town()
    id = town.incident_id
    _ = town.dee.assign(id, town.red)
    closed = town.dee.close(id)
    expect town.dee.close(id).status() == 409
    expect town.dee.assign(id, town.blue).status() == 409
    expect town.red.record(id, "on_site").status() == 409

    next = town.ann.file().incident_id
    expect next != id and ids_in(town.dee.client.get("/incidents/unassigned")) == [next]
    expect ids_in(town.dee.client.get("/incidents?status=closed")) == [id]
    expect town.dee.incident(id).body == closed.body
  })
}

test "a report that races with a close is counted in it, or starts a new incident" {
  with_server(() => {
    town = set_up_town()
    id = town.incident_id
    (closed, filed) =
      simulate(only: [], () => tasks.all(() => town.dee.close(id), () => town.ann.file()))
    joined = filed.incident_id == id
    expect closed.int_at("reports") == if joined { 3 } else { 2 }
    expect ids_in(town.dee.client.get("/incidents?status=open"))
      == if joined { [] } else { [filed.incident_id] }
  })
}

test "the database refuses a close by anyone else, and a change after the close" {
  with_server(() => {
    town = set_up_town()
    expect refusal_of(["update incident set status = 'closed', closed_at = now()"])
      .contains("closed_by_dispatcher")
    expect refusal_of([
      "update incident set status = 'closed', closed_at = now(), closed_by = {town.red.id}",
    ]).contains("incident_closed_by_fkey")

    _ = town.dee.close(town.incident_id)
    expect refusal_of(["update incident set status = 'open', closed_at = null, closed_by = null"])
      .contains("ended_incident_is_final")
    expect refusal_of([
      """
        insert into report (customer_id, feeder_id, incident_id, description)
        values ({town.ann.id}, {town.feeder_id}, {town.incident_id}, '')
        """,
    ]).contains("report_joins_open_incident")
  })
}
