// Which incident a new report joins, once there are several on its feeder.
import sql
import server/scenarios
import ./helpers {
  Town, add_customer, add_dispatcher, both_file, ids_in, set_up_town, with_rows_before, with_server,
}

with scenarios

test "after a split, a report joins its customer's own incident, or else the one longest on the feeder" {
  with_server(() => {
    Town { dee, ann, bo, di, .. } = set_up_town()
    (a, _, bos) = both_file(ann, bo)
    b = dee.split(a, [bos]).int_at("id")
    expect bo.file().incident_id == b and ann.file().incident_id == a
    expect di.file().incident_id == a

    _ = dee.close(a)
    expect ann.file().incident_id == b
  })
}

test "a customer's new reports follow the ones that were moved" {
  with_server(() => {
    Town { dee, ann, bo, cy, .. } = set_up_town()
    (a, _, bos) = both_file(ann, bo)
    c = cy.file().incident_id
    _ = dee.move(a, [bos], c)
    second = bo.file()
    expect second.incident_id == c

    back = dee.move(c, [bos, second.id, bos], a)
    expect back.int_at("reports") == 3 and back.int_at("customers") == 2
    expect dee.incident(c).json_at("feeders") == `["South"]`
    expect bo.file().incident_id == a
  })
}

test "a moved report draws its own customer's reports after it, and no neighbor's" {
  with_server(() => {
    Town { dee, red, ann, bo, cy, di, .. } = set_up_town()
    c = cy.file().incident_id
    (a, _, bos) = both_file(ann, bo)
    _ = dee.assign(a, red)
    expect dee.move(a, [bos], c).status() == 200
    expect bo.file().incident_id == c

    wire = di.warn_of("wire_down")
    expect wire.incident_id == a and ids_in(red.client.get("/hazards")) == [wire.id]
  })
}

test "an incident keeps its time on a feeder when the report that started it is moved" {
  with_server(() => {
    Town { dee, ann, bo, cy, di, .. } = set_up_town()
    c = cy.file().incident_id
    (a, anns, _) = both_file(ann, bo)
    expect dee.move(a, [anns], c).status() == 200 and di.file().incident_id == a
  })
}

test "a piece that's split off and merged elsewhere draws no neighbor after it" {
  with_server(() => {
    Town { dee, ann, bo, cy, di, .. } = set_up_town()
    c = cy.file().incident_id
    (a, _, bos) = both_file(ann, bo)
    expect dee.merge(dee.split(a, [bos]).int_at("id"), c).status() == 200
    expect di.file().incident_id == a
  })
}

test "a report joins the incident that came later, once the earlier one is closed" {
  with_server(() => {
    Town { dee, ann, bo, cy, di, .. } = set_up_town()
    c = cy.file().incident_id
    (a, _, bos) = both_file(ann, bo)
    expect dee.move(a, [bos], c).status() == 200 and dee.close(a).status() == 200
    expect di.file().incident_id == c
  })
}

test "the incident that a merge leaves has been on a feeder since the earlier of the two was" {
  with_server(() => {
    Town { dee, ann, bo, cy, di, .. } = set_up_town()
    _ = cy.file()
    (a, _, bos) = both_file(ann, bo)
    second = bo.file().id
    expect dee.split(a, [bos]).status() == 201
    d = dee.split(a, [second]).int_at("id")
    expect dee.merge(a, d).status() == 200
    expect di.file().incident_id == d and bo.file().incident_id == d
  })
}

test "an incident that leaves a feeder and comes back starts its time there again" {
  with_server(() => {
    Town { dee, south, ann, bo, cy, di, .. } = set_up_town()
    c = cy.file().incident_id
    (a, anns, bos) = both_file(ann, bo)
    expect dee.move(c, [cy.file().id], a).status() == 200
    expect dee.move(a, [anns, bos], c).status() == 200 and dee.move(c, [anns], a).status() == 200
    expect di.file().incident_id == c and add_customer("ed", south).file().incident_id == c
  })
}

// Incident 1 is on South, and 2, 3 and 4 are on North, newest first. Each has two reports.
const rows_before_arrivals: [Sql] = [
  "insert into feeder (name) values ('North'), ('South')",
  "insert into account (role) values ('customer'), ('customer')",
  "insert into customer values (1, 'ann', 'here', 1), (2, 'cy', 'there', 2)",
  """
    with started as (insert into incident (split_from) values (1), (1), (1), (1) returning id)
    insert into coverage select id, case when id = 1 then 2 else 1 end from started order by id desc
    """,
  """
    insert into report (customer_id, feeder_id, incident_id, description)
    select feeder_id, feeder_id, incident_id, '' from coverage, generate_series(1, 2)
    """,
]

test "incidents that were already stored came onto their feeders oldest first, and before any other" {
  with_rows_before("add column arrival", rows_before_arrivals, () => {
    dee = add_dispatcher("dee")
    expect dee.move(3, [dee.report_ids_in(3)[0]], 1).status() == 200
    expect add_customer("bo", 1).file().incident_id == 2
    expect dee.merge(2, 4).status() == 200
    for next in [4, 3, 1] {
      expect add_customer("di", 1).file().incident_id == next and dee.close(next).status() == 200
    }
  })
}
