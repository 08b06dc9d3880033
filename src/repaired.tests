// Nobody who may still be in the dark is told `repaired`.
import server/scenarios { Reply }
import ./helpers { Person, add_crew, add_customer, add_dispatcher, add_feeder, with_server }

with scenarios

// Ann and Bo are on North, and Cy is on South. Ann's report has started `a`, and Cy's `c`.
data County {
  dee: Person,
  red: Person,
  blue: Person,
  ann: Person,
  bo: Person,
  cy: Person,
  a: Int,
  c: Int,
}

fn set_up_county() -> County {
  (north, south) = (add_feeder("North"), add_feeder("South"))
  (ann, cy) = (add_customer("ann", north), add_customer("cy", south))
  (a, c) = (ann.file().incident_id, cy.file().incident_id)
  County {
    dee: add_dispatcher("dee"),
    red: add_crew("Red"),
    blue: add_crew("Blue"),
    ann,
    bo: add_customer("bo", north),
    cy,
    a,
    c,
  }
}

fn County.send_crew(self, crew: Person, id: Int, stage: Str) {
  expect @dee.assign(id, crew).status() == 200 and crew.record(id, stage).status() == 201
}

fn incident(person: Person, id: Int) -> Reply { person.client.get("/incidents/{id}") }

fn progress_count(person: Person, id: Int) -> Int {
  person.client.get("/incidents/{id}/progress").int_at("items.size")
}

fn stage_at(reply: Reply, path: Str) -> Text { reply.json_at(path).replace(`"`, "") }

fn crew_and_stage(summary: Reply) -> (Int, Text) {
  (summary.int_at("crew_id"), stage_at(summary, "stage"))
}

// Returns the stage of a customer's latest report, whose incident has to have a crew.
fn told(customer: Person) -> Text {
  reports = customer.client.get("/reports")
  expect reports.json_at("items.0.has_crew") == "true"
  stage_at(reports, "items.0.stage")
}

// ## Merges

test "a crew that's at work takes over the repaired incident that its own is merged into" {
  with_server(() => {
    county = set_up_county()
    County { dee, red, blue, ann, cy, a, c, .. } = county
    county.send_crew(red, a, "on_site")
    county.send_crew(blue, c, "repaired")

    expect crew_and_stage(dee.merge(a, c)) == (red.id, "on_site")
    expect progress_count(red, c) == 2
    expect told(ann) == "on_site" and told(cy) == "on_site"
    expect incident(blue, c).status() == 404 and blue.record(c, "repaired").status() == 404
    expect red.record(c, "repairing").status() == 201
  })
}

test "a repaired incident that's merged away keeps its crew and stage to itself" {
  with_server(() => {
    county = set_up_county()
    County { dee, red, blue, a, c, .. } = county
    county.send_crew(red, a, "on_site")
    county.send_crew(blue, c, "repaired")

    expect crew_and_stage(dee.merge(c, a)) == (red.id, "on_site")
    gone = incident(dee, c)
    expect gone.text_at("status") == "merged" and crew_and_stage(gone) == (blue.id, "repaired")
  })
}

test "a merge of a repaired incident and one with no crew has that crew, and no stage" {
  is_into_repaired = each(true, false)
  with_server(() => {
    county = set_up_county()
    County { dee, blue, ann, cy, a, c, .. } = county
    county.send_crew(blue, c, "repaired")

    left = if is_into_repaired { dee.merge(a, c) } else { dee.merge(c, a) }
    expect crew_and_stage(left) == (blue.id, "null")
    expect told(ann) == "null" and told(cy) == "null"
  })
}

test "a crew that has recorded nothing takes over a repaired incident in a merge" {
  with_server(() => {
    county = set_up_county()
    County { dee, red, blue, a, c, .. } = county
    _ = dee.assign(a, red)
    county.send_crew(blue, c, "repaired")

    expect crew_and_stage(dee.merge(a, c)) == (red.id, "null")
  })
}
