// Nobody who may still be in the dark is told `repaired`.
import sql
import server/scenarios { Reply }
import ./helpers {
  Person, Town, add_dispatcher, both_file, ids_in, set_up_town, with_rows_before, with_server,
  with_token,
}

with scenarios

fn progress_count(person: Person, id: Int) -> Int {
  person.client.get("/incidents/{id}/progress").int_at("items.size")
}

fn stage_at(reply: Reply, path: Str) -> Text { reply.json_at(path).replace(`"`, "") }

fn crew_and_stage(summary: Reply) -> (Int, Text) {
  (summary.int_at("crew_id"), stage_at(summary, "stage"))
}

// Returns the stage of a customer's latest report, whose incident has to have a crew.
fn stage_for(customer: Person) -> Text {
  reports = customer.client.get("/reports")
  expect reports.json_at("items.0.has_crew") == "true"
  stage_at(reports, "items.0.stage")
}

// ## New reports

test "a report clears `repaired` for everyone, until the crew records it again" {
  with_server(() => {
    Town { dee, red, ann, bo, cy, .. } = set_up_town()
    (a, c) = (ann.file().incident_id, cy.file().incident_id)
    dee.send_crew(red, a, "repaired")

    reply = bo.client.post("/reports", `{"description":"Wire down and sparking"}`)
    expect reply.status() == 201 and reply.int_at("incident_id") == a
    expect reply.json_at("has_crew") == "true" and reply.json_at("stage") == "null"
    expect stage_for(ann) == "null"
    for person in [dee, red] {
      expect crew_and_stage(person.incident(a)) == (red.id, "null")
    }

    expect ids_in(dee.client.get("/incidents/unassigned")) == [c]
    expect progress_count(dee, a) == 1

    expect red.record(a, "repaired").status() == 201
    expect stage_for(ann) == "repaired" and stage_for(bo) == "repaired"
  })
}

test "a second report clears `repaired` too, and splitting it off doesn't bring that back" {
  with_server(() => {
    Town { dee, red, ann, bo, .. } = set_up_town()
    a = ann.file().incident_id
    dee.send_crew(red, a, "repairing")
    expect bo.client.post("/reports", `{}`).text_at("stage") == "repairing"
    _ = red.record(a, "repaired")

    second = ann.file()
    summary = dee.incident(a)
    expect crew_and_stage(summary) == (red.id, "null")
    expect summary.int_at("reports") == 3 and summary.int_at("customers") == 2

    expect dee.split(a, [second.id]).status() == 201
    expect crew_and_stage(dee.incident(a)) == (red.id, "null")
  })
}

test "a retried or a refused report clears nothing" {
  with_server(() => {
    Town { dee, red, ann, bo, .. } = set_up_town()
    a = ann.file().incident_id
    keyed = bo.under_key("k").client
    first = keyed.post("/reports", `{}`)
    dee.send_crew(red, a, "repaired")

    expect keyed.post("/reports", `{}`).body == first.body
    expect bo.client.post("/reports", `{"description":"` + "x".repeat(2001) + `"}`).status() == 400
    summary = dee.incident(a)
    expect summary.int_at("reports") == 2 and crew_and_stage(summary) == (red.id, "repaired")
  })
}

test "a report over the daily limit clears nothing" {
  with_server(() => {
    Town { dee, red, ann, .. } = set_up_town()
    a = ann.file().incident_id
    for _ in 1..100 { _ = ann.file() }
    dee.send_crew(red, a, "repaired")

    expect ann.client.post("/reports", `{}`).status() == 429 and stage_for(ann) == "repaired"
  })
}

test "of two repaired incidents on a feeder, a report only clears the one that it joins" {
  with_server(() => {
    Town { dee, red, blue, ann, bo, .. } = set_up_town()
    a = ann.file().incident_id
    bos = dee.split(a, [bo.file().id]).int_at("id")
    dee.send_crew(red, a, "repaired")
    dee.send_crew(blue, bos, "repaired")

    expect bo.file().incident_id == bos
    expect stage_for(bo) == "null" and stage_for(ann) == "repaired"
  })
}

// ## Merges

test "a crew that's at work takes over the repaired incident that its own is merged into" {
  with_server(() => {
    Town { dee, red, blue, ann, cy, .. } = set_up_town()
    (a, c) = (ann.file().incident_id, cy.file().incident_id)
    dee.send_crew(red, a, "on_site")
    dee.send_crew(blue, c, "repaired")

    expect crew_and_stage(dee.merge(a, c)) == (red.id, "on_site")
    expect progress_count(red, c) == 2
    expect stage_for(ann) == "on_site" and stage_for(cy) == "on_site"
    expect blue.incident(c).status() == 404 and blue.record(c, "repaired").status() == 404
    expect red.record(c, "repairing").status() == 201
  })
}

test "a repaired incident that's merged away keeps its crew and stage to itself" {
  with_server(() => {
    Town { dee, red, blue, ann, cy, .. } = set_up_town()
    (a, c) = (ann.file().incident_id, cy.file().incident_id)
    dee.send_crew(red, a, "on_site")
    dee.send_crew(blue, c, "repaired")

    expect crew_and_stage(dee.merge(c, a)) == (red.id, "on_site")
    gone = dee.incident(c)
    expect gone.text_at("status") == "merged" and crew_and_stage(gone) == (blue.id, "repaired")
  })
}

test "a merge of a repaired incident and one with no crew has that crew, and no stage" {
  is_into_repaired = each(true, false)
  with_server(() => {
    Town { dee, blue, ann, cy, .. } = set_up_town()
    (a, c) = (ann.file().incident_id, cy.file().incident_id)
    dee.send_crew(blue, c, "repaired")

    left = if is_into_repaired { dee.merge(a, c) } else { dee.merge(c, a) }
    expect crew_and_stage(left) == (blue.id, "null")
    expect stage_for(ann) == "null" and stage_for(cy) == "null"
  })
}

test "a crew that has recorded nothing takes over a repaired incident in a merge" {
  with_server(() => {
    Town { dee, red, blue, ann, cy, .. } = set_up_town()
    (a, c) = (ann.file().incident_id, cy.file().incident_id)
    _ = dee.assign(a, red)
    dee.send_crew(blue, c, "repaired")

    expect crew_and_stage(dee.merge(a, c)) == (red.id, "null")
  })
}

test "a merge of two repaired incidents is repaired, until someone on either reports" {
  with_server(() => {
    Town { dee, red, blue, ann, bo, cy, .. } = set_up_town()
    (a, c) = (ann.file().incident_id, cy.file().incident_id)
    dee.send_crew(red, a, "repaired")
    dee.send_crew(blue, c, "repaired")

    expect crew_and_stage(dee.merge(a, c)) == (blue.id, "repaired")
    expect bo.file().incident_id == c
    expect crew_and_stage(dee.incident(c)) == (blue.id, "null")
  })
}

// ## Moves

test "an unrepaired report clears `repaired` where it's moved, and taking it back doesn't undo that" {
  has_hazard = each(false, true)
  with_server(() => {
    Town { dee, blue, ann, bo, cy, .. } = set_up_town()
    (a, c) = (ann.file().incident_id, cy.file().incident_id)
    bos = if has_hazard { bo.warn_of("fire").id } else { bo.file().id }
    dee.send_crew(blue, c, "repaired")

    expect dee.move(a, [bos, 99], c).status() == 409 and stage_for(cy) == "repaired"
    expect crew_and_stage(dee.move(a, [bos], c)) == (blue.id, "null")
    expect stage_for(bo) == "null" and stage_for(cy) == "null" and progress_count(blue, c) == 1
    expect dee.move(c, [bos], a).status() == 200 and stage_for(cy) == "null"
  })
}

test "a move out of a repaired incident changes neither stage" {
  stage = each("on_site", "repaired")
  with_server(() => {
    Town { dee, red, blue, ann, bo, cy, .. } = set_up_town()
    (a, c) = (ann.file().incident_id, cy.file().incident_id)
    dee.send_crew(blue, c, stage)
    bos = bo.file().id
    dee.send_crew(red, a, "repaired")

    expect dee.move(a, [bos], c).text_at("stage") == stage
    expect stage_for(ann) == "repaired" and stage_for(bo) == stage
  })
}

// ## Merges after `repaired` was cleared

test "a merge keeps the crew that hasn't finished, though the other's `repaired` was cleared" {
  (is_cleared_by_move, is_into_c) = (each(false, true), each(true, false))
  stage = each("repairing", "null")
  with_server(() => {
    Town { dee, red, blue, ann, bo, cy, .. } = set_up_town()
    c = cy.file().incident_id
    (a, _, bos) = both_file(ann, bo)
    dee.send_crew(red, c, "repaired")
    if is_cleared_by_move { _ = dee.move(a, [bos], c) } else { _ = cy.file() }
    expect crew_and_stage(dee.incident(c)) == (red.id, "null")
    _ = dee.assign(a, blue)
    if stage != "null" { _ = blue.record(a, stage) }

    left = if is_into_c { dee.merge(a, c) } else { dee.merge(c, a) }
    expect crew_and_stage(left) == (blue.id, stage)
    expect red.incident(left.int_at("id")).status() == 404
  })
}

test "a crew is unfinished again once it records another stage, or is taken off and put back" {
  is_taken_off = each(false, true)
  with_server(() => {
    Town { dee, red, blue, ann, bo, cy, .. } = set_up_town()
    c = cy.file().incident_id
    (a, _, _) = both_file(ann, bo)
    dee.send_crew(red, c, "repaired")
    _ = cy.file()
    expect crew_and_stage(dee.incident(c)) == (red.id, "null")
    _ = dee.assign(a, blue)
    _ = blue.record(a, "repairing")
    if is_taken_off {
      _ = dee.client.delete("/incidents/{c}/crew")
      _ = dee.assign(c, red)
    } else {
      _ = red.record(c, "en_route")
    }

    expect crew_and_stage(dee.merge(a, c))
      == (red.id, if is_taken_off { "null" } else { "en_route" })
  })
}

test "a crew whose `repaired` a merge cleared has still finished, at the next merge" {
  has_blue_finished = each(false, true)
  with_server(() => {
    Town { dee, red, blue, ann, bo, cy, .. } = set_up_town()
    c = cy.file().incident_id
    (a, _, bos) = both_file(ann, bo)
    _ = dee.assign(c, red)
    _ = red.record(c, "repaired")
    expect crew_and_stage(dee.merge(a, c)) == (red.id, "null")

    b = dee.split(c, [bos]).int_at("id")
    _ = dee.assign(b, blue)
    if has_blue_finished {
      expect blue.record(b, "repaired").status() == 201 and bo.file().incident_id == b
      expect crew_and_stage(dee.merge(b, c)) == (red.id, "null")
    } else {
      _ = blue.record(b, "on_site")
      expect crew_and_stage(dee.merge(b, c)) == (blue.id, "on_site")
    }
  })
}

// Red recorded `repaired` on incidents 1 and 2, but a report has cleared it on 1. Blue is
// repairing 3.
const rows_before_finishing: [Sql] = [
  "insert into feeder (name) values ('North'), ('South'), ('East')",
  """
    insert into account (role, token_hash)
    select case when n <= 3 then 'customer' else 'crew' end, sha256(('token-of-account-' || n)::bytea)
    from generate_series(1, 5) n
    """,
  "insert into customer select id, 'name', 'address', id from feeder",
  "insert into crew values (4, 'Red'), (5, 'Blue')",
  """
    with started as (
      insert into incident (crew_id, stage) values (4, null), (4, 'repaired'), (5, 'repairing')
      returning id)
    insert into coverage select id, id from started
    """,
  "insert into report (customer_id, feeder_id, incident_id, description) select id, id, id, '' from feeder",
  "insert into progress (incident_id, crew_id, stage, note) values (1, 4, 'repaired', ''), (2, 4, 'repaired', '')",
]

test "a null stage that was already stored is unfinished, and a stored `repaired` is finished" {
  (target, kept) = each((1, (4, "null")), (2, (5, "repairing")))
  with_rows_before("add column is_repair_cleared", rows_before_finishing, () => {
    expect with_token("c", "token-of-account-{target}").post("/reports", `{}`).status() == 201
    expect crew_and_stage(add_dispatcher("dee").merge(3, target)) == kept
  })
}
