// Which incident a new report joins, once there are several on its feeder.
import server/scenarios
import ./helpers { Region, add_customer, ids_in, set_up_region, with_server }

with scenarios

test "a moved report draws its own customer's reports after it, and no neighbor's" {
  with_server(() => {
    Region { dee, red, bo, di, bos, a, c, .. } = set_up_region()
    _ = dee.assign(a, red)
    expect dee.move(a, [bos], c).status() == 200
    expect bo.file().incident_id == c

    wire = di.warn_of("wire_down")
    expect wire.incident_id == a and ids_in(red.client.get("/hazards")) == [wire.id]
  })
}

test "an incident keeps its time on a feeder when the report that started it is moved" {
  with_server(() => {
    Region { dee, di, anns, a, c, .. } = set_up_region()
    expect dee.move(a, [anns], c).status() == 200 and di.file().incident_id == a
  })
}

test "a piece that's split off and merged elsewhere draws no neighbor after it" {
  with_server(() => {
    Region { dee, di, bos, a, c, .. } = set_up_region()
    expect dee.merge(dee.split(a, [bos]).int_at("id"), c).status() == 200
    expect di.file().incident_id == a
  })
}

test "a report joins the incident that came later, once the earlier one is closed" {
  with_server(() => {
    Region { dee, di, bos, a, c, .. } = set_up_region()
    expect dee.move(a, [bos], c).status() == 200 and dee.close(a).status() == 200
    expect di.file().incident_id == c
  })
}

test "the incident that a merge leaves has been on a feeder since the earlier of the two was" {
  with_server(() => {
    Region { dee, bo, di, bos, a, .. } = set_up_region()
    second = bo.file().id
    expect dee.split(a, [bos]).status() == 201
    d = dee.split(a, [second]).int_at("id")
    expect dee.merge(a, d).status() == 200
    expect di.file().incident_id == d and bo.file().incident_id == d
  })
}

test "an incident that leaves a feeder and comes back starts its time there again" {
  with_server(() => {
    Region { dee, south, cy, di, anns, bos, a, c, .. } = set_up_region()
    expect dee.move(c, [cy.file().id], a).status() == 200
    expect dee.move(a, [anns, bos], c).status() == 200 and dee.move(c, [anns], a).status() == 200
    expect di.file().incident_id == c and add_customer("ed", south).file().incident_id == c
  })
}
