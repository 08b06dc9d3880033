// A dispatcher splits some of an incident's reports off to a new one.
import tasks
import server/scenarios
import ./helpers { Town, admin, both_file, count, ids_in, set_up_town, with_server }

with scenarios

test "a split moves the named reports to a new incident, which needs a crew" {
  with_server(() => {
    Town { dee, red, ann, bo, .. } = set_up_town()
    (a, anns, bos) = both_file(ann, bo)
    _ = dee.assign(a, red)

    reply = dee.split(a, [bos, bos])
    expect reply.status() == 201 and reply.int_at("split_from") == a
    new_id = reply.int_at("id")
    expect dee.report_ids_in(a) == [anns] and dee.report_ids_in(new_id) == [bos]
    expect ids_in(dee.client.get("/incidents/unassigned")) == [new_id]
    expect red.report_ids_in(a) == [anns]
    expect bo.client.get("/reports/{bos}").json_at("has_crew") == "false"
  })
}

test "an incident leaves a feeder when its last report from there is split off" {
  with_server(() => {
    Town { dee, ann, bo, cy, .. } = set_up_town()
    (a, anns, bos) = both_file(ann, bo)
    c = cy.file().incident_id
    _ = dee.merge(a, c)
    piece = dee.split(c, [anns, bos])
    expect piece.json_at("feeders") == `["North"]`
    expect dee.incident(c).json_at("feeders") == `["South"]`

    _ = dee.close(piece.int_at("id"))
    expect ann.file().incident_id > piece.int_at("id")
  })
}

test "only a dispatcher splits, and only some of an open incident's own reports" {
  with_server(() => {
    Town { dee, red, ann, bo, cy, .. } = set_up_town()
    (a, anns, bos) = both_file(ann, bo)
    cys = cy.file().id
    for client in [admin(), ann.client, red.client] {
      expect client.post("/incidents/{a}/split", "\{\"report_ids\":[{bos}]\}").status() == 403
    }

    expect dee.split(a, []).status() == 400
    expect dee.split(99, [bos]).status() == 404
    expect dee.split(a, [anns, bos]).status() == 409
    expect dee.split(a, [bos, cys]).status() == 409
    expect dee.split(a, [bos, 99]).status() == 409
    _ = dee.close(a)
    expect dee.split(a, [bos]).status() == 409
    expect dee.report_ids_in(a) == [anns, bos]
    expect count("select count(*) from incident") == 2
  })
}

test "two splits at once can't empty an incident" {
  with_server(() => {
    Town { dee, ann, bo, .. } = set_up_town()
    (a, anns, bos) = both_file(ann, bo)
    reports = [anns, bos]
    statuses =
      simulate(only: [], () => { tasks.map_index(2, i => dee.split(a, [reports[i]]).status()) })

    expect statuses.sorted() == [201, 409] and dee.report_ids_in(a).size == 1
  })
}

test "a report that races with a split is in just one of the two incidents" {
  with_server(() => {
    Town { dee, ann, bo, .. } = set_up_town()
    (a, anns, bos) = both_file(ann, bo)
    (reply, filed) =
      simulate(only: [], () => { tasks.all(() => dee.split(a, [bos]), () => bo.file()) })

    (left, moved) = (dee.report_ids_in(a), dee.report_ids_in(reply.int_at("id")))
    if filed.incident_id == a {
      expect left == [anns, filed.id] and moved == [bos]
    } else {
      expect left == [anns] and moved == [bos, filed.id]
    }
  })
}
