// Nobody who may still be in the dark is told `repaired`. kept_crew.tests has what a merge does
// to it.
import server/scenarios
import ./helpers { Town, crew_and_stage, ids_in, set_up_town, stage_for, with_server }

with scenarios

// ## New reports

test "a report clears `repaired` for everyone, until the crew records it again" {
  with_server(() => {
    Town { dee, red, ann, bo, cy, .. } = set_up_town()
    (a, c) = (ann.file().incident_id, cy.file().incident_id)
    dee.send_crew(red, a, "repaired")

    reply = bo.client.post("/reports", `{"description":"Wire down and sparking"}`)
    expect reply.status() == 201 and reply.int_at("incident_id") == a
    expect reply.json_at("has_crew") == "true" and reply.json_at("stage") == "null"
    expect stage_for(ann) == "null"
    for person in [dee, red] {
      expect crew_and_stage(person.incident(a)) == (red.id, "null")
    }

    expect ids_in(dee.client.get("/incidents/unassigned")) == [c]
    expect dee.progress_count(a) == 1

    expect red.record(a, "repaired").status() == 201
    expect stage_for(ann) == "repaired" and stage_for(bo) == "repaired"
  })
}

test "a second report clears `repaired` too, and splitting it off doesn't bring that back" {
  with_server(() => {
    Town { dee, red, ann, bo, .. } = set_up_town()
    a = ann.file().incident_id
    dee.send_crew(red, a, "repairing")
    expect bo.client.post("/reports", `{}`).text_at("stage") == "repairing"
    _ = red.record(a, "repaired")

    second = ann.file()
    summary = dee.incident(a)
    expect crew_and_stage(summary) == (red.id, "null")
    expect summary.int_at("reports") == 3 and summary.int_at("customers") == 2

    expect dee.split(a, [second.id]).status() == 201
    expect crew_and_stage(dee.incident(a)) == (red.id, "null")
  })
}

test "a retried or a refused report clears nothing" {
  with_server(() => {
    Town { dee, red, ann, bo, .. } = set_up_town()
    a = ann.file().incident_id
    keyed = bo.under_key("k").client
    first = keyed.post("/reports", `{}`)
    dee.send_crew(red, a, "repaired")

    expect keyed.post("/reports", `{}`).body == first.body
    expect bo.client.post("/reports", `{"description":"` + "x".repeat(2001) + `"}`).status() == 400
    summary = dee.incident(a)
    expect summary.int_at("reports") == 2 and crew_and_stage(summary) == (red.id, "repaired")
  })
}

test "a report over the daily limit clears nothing" {
  with_server(() => {
    Town { dee, red, ann, .. } = set_up_town()
    a = ann.file().incident_id
    for _ in 1..100 { _ = ann.file() }
    dee.send_crew(red, a, "repaired")

    expect ann.client.post("/reports", `{}`).status() == 429 and stage_for(ann) == "repaired"
  })
}

test "of two repaired incidents on a feeder, a report only clears the one that it joins" {
  with_server(() => {
    Town { dee, red, blue, ann, bo, .. } = set_up_town()
    a = ann.file().incident_id
    bos = dee.split(a, [bo.file().id]).int_at("id")
    dee.send_crew(red, a, "repaired")
    dee.send_crew(blue, bos, "repaired")

    expect bo.file().incident_id == bos
    expect stage_for(bo) == "null" and stage_for(ann) == "repaired"
  })
}

// ## Moves

test "an unrepaired report clears `repaired` where it's moved, and taking it back doesn't undo that" {
  has_hazard = each(false, true)
  with_server(() => {
    Town { dee, blue, ann, bo, cy, .. } = set_up_town()
    (a, c) = (ann.file().incident_id, cy.file().incident_id)
    bos = if has_hazard { bo.warn_of("fire").id } else { bo.file().id }
    dee.send_crew(blue, c, "repaired")

    expect dee.move(a, [bos, 99], c).status() == 409 and stage_for(cy) == "repaired"
    expect crew_and_stage(dee.move(a, [bos], c)) == (blue.id, "null")
    expect stage_for(bo) == "null" and stage_for(cy) == "null" and blue.progress_count(c) == 1
    expect dee.move(c, [bos], a).status() == 200 and stage_for(cy) == "null"
  })
}

test "a move out of a repaired incident changes neither stage" {
  stage = each("on_site", "repaired")
  with_server(() => {
    Town { dee, red, blue, ann, bo, cy, .. } = set_up_town()
    (a, c) = (ann.file().incident_id, cy.file().incident_id)
    dee.send_crew(blue, c, stage)
    bos = bo.file().id
    dee.send_crew(red, a, "repaired")

    expect dee.move(a, [bos], c).text_at("stage") == stage
    expect stage_for(ann) == "repaired" and stage_for(bo) == stage
  })
}
