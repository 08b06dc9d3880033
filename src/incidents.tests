import server/scenarios
import ./helpers {
  Town, add_crew, add_customer, add_dispatcher, add_feeder, admin, both_file, ids_in, set_up_town,
  with_server,
}

with scenarios

test "a dispatcher sees each incident, with its feeder and its reports" {
  with_server(() => {
    (north, dee) = (add_feeder("North"), add_dispatcher("dee").client)
    (ann, bo) = (add_customer("ann", north), add_customer("bo", north))
    filed = [ann.file(), bo.file(), ann.file()]
    (id, other) = (filed[0].incident_id, add_customer("cy", add_feeder("South")).file().incident_id)
    expect ids_in(dee.get("/incidents?status=open")) == [other, id]

    shown = dee.get("/incidents/{id}")
    expect shown.json_at("feeders") == `["North"]`
    expect shown.int_at("reports") == 3 and shown.int_at("customers") == 2

    listed = dee.get("/incidents/{id}/reports")
    expect ids_in(listed) == filed.map(report => report.id)
    expect listed.text_at("items.1.address") == "bo's house"

    for path in ["/incidents/99", "/incidents/99/reports"] { expect dee.get(path).status() == 404 }
    for path in ["/incidents", "/incidents/{id}", "/incidents/{id}/reports"] {
      expect ann.client.get(path).status() == 403 and admin().get(path).status() == 403
    }
  })
}

test "incidents are listed newest first, by status and in pages" {
  with_server(() => {
    Town { dee, red, ann, bo, cy, .. } = set_up_town()
    c = cy.file().incident_id
    (a, _, bos) = both_file(ann, bo)
    _ = dee.assign(a, red)
    b = dee.split(a, [bos]).int_at("id")
    expect dee.merge(a, c).status() == 200 and dee.close(b).status() == 200

    for (status, id) in [("merged", a), ("closed", b), ("open", c)] {
      path = "/incidents?status={status}"
      expect ids_in(dee.client.get(path)) == [id]
      expect ids_in(red.client.get(path)) == if id == b { [] } else { [id] }
    }

    first = dee.client.get("/incidents?limit=1")
    expect ids_in(first) == [b]
    expect ids_in(dee.client.get("/incidents?after={first.text_at("next")}")) == [a, c]
    expect ids_in(dee.client.get("/incidents?limit=1000")) == [b, a, c]
    for bad in ["status=Open", "limit=0", "limit=1001", "after=junk"] {
      for person in [dee, red] { expect person.client.get("/incidents?{bad}").status() == 400 }
    }
  })
}

test "incidents with no crew are ranked by distinct customers, and then by the longest wait" {
  with_server(() => {
    (dee, red) = (add_dispatcher("dee"), add_crew("Red"))
    expect ids_in(dee.client.get("/incidents/unassigned")) == []

    ann = add_customer("ann", add_feeder("North"))
    (early, late) =
      (ann.file().incident_id, add_customer("bo", add_feeder("South")).file().incident_id)
    (east, west) = (add_feeder("East"), add_feeder("West"))
    busy = ["cy", "di"].map(name => add_customer(name, east).file())[0].incident_id
    pest = add_customer("ed", west)
    repeated = List.filled_by(5, _ => pest.file())[0].incident_id

    queue = dee.client.get("/incidents/unassigned")
    expect ids_in(queue) == [busy, early, late, repeated]
    expect queue.int_at("items.3.customers") == 1 and queue.int_at("items.3.reports") == 5

    _ = dee.assign(busy, red)
    expect ids_in(dee.client.get("/incidents/unassigned")) == [early, late, repeated]
    expect red.client.get("/incidents/unassigned").status() == 403
    expect ann.client.get("/incidents/unassigned").status() == 403
  })
}
