// Which crew and stage a merge leaves. stories.tests also tries each pair of histories on the
// model.
import sql
import server/scenarios
import ./helpers {
  Town, add_customer, add_dispatcher, add_feeder, both_file, crew_and_stage, set_up_town, stage_for,
  with_rows_before, with_server, with_token,
}

with scenarios

// ## With no repair

test "before any repair, a merge only takes the source's crew if the target has none, and keeps all progress" {
  with_server(() => {
    Town { dee, red, blue, ann, bo, cy, .. } = set_up_town()
    (a, _, _) = both_file(ann, bo)
    c = cy.file().incident_id
    east = add_customer("ed", add_feeder("East")).file().incident_id
    _ = dee.assign(a, red)
    _ = red.record(a, "on_site", "A line is down.")
    _ = dee.assign(east, blue)

    first = dee.merge(a, c)
    expect first.int_at("crew_id") == red.id and first.text_at("stage") == "on_site"

    second = dee.merge(c, east)
    expect second.int_at("crew_id") == blue.id and second.json_at("stage") == "null"
    expect blue.client.get("/incidents/{east}/progress").contains("A line is down.")
    expect red.record(c, "repairing").status() == 409
    expect red.incident(c).int_at("merged_into") == east
  })
}

// ## With a `repaired` incident

test "a crew that's at work takes over the repaired incident that its own is merged into" {
  with_server(() => {
    Town { dee, red, blue, ann, cy, .. } = set_up_town()
    (a, c) = (ann.file().incident_id, cy.file().incident_id)
    dee.send_crew(red, a, "on_site")
    dee.send_crew(blue, c, "repaired")

    expect crew_and_stage(dee.merge(a, c)) == (red.id, "on_site")
    expect red.progress_count(c) == 2
    expect stage_for(ann) == "on_site" and stage_for(cy) == "on_site"
    expect blue.incident(c).status() == 404 and blue.record(c, "repaired").status() == 404
    expect red.record(c, "repairing").status() == 201
  })
}

test "a repaired incident that's merged away keeps its crew and stage to itself" {
  with_server(() => {
    Town { dee, red, blue, ann, cy, .. } = set_up_town()
    (a, c) = (ann.file().incident_id, cy.file().incident_id)
    dee.send_crew(red, a, "on_site")
    dee.send_crew(blue, c, "repaired")

    expect crew_and_stage(dee.merge(c, a)) == (red.id, "on_site")
    gone = dee.incident(c)
    expect gone.text_at("status") == "merged" and crew_and_stage(gone) == (blue.id, "repaired")
  })
}

test "a merge of a repaired incident and one with no crew has that crew, and no stage" {
  is_into_repaired = each(true, false)
  with_server(() => {
    Town { dee, blue, ann, cy, .. } = set_up_town()
    (a, c) = (ann.file().incident_id, cy.file().incident_id)
    dee.send_crew(blue, c, "repaired")

    left = if is_into_repaired { dee.merge(a, c) } else { dee.merge(c, a) }
    expect crew_and_stage(left) == (blue.id, "null")
    expect stage_for(ann) == "null" and stage_for(cy) == "null"
  })
}

test "a crew that has recorded nothing takes over a repaired incident in a merge" {
  with_server(() => {
    Town { dee, red, blue, ann, cy, .. } = set_up_town()
    (a, c) = (ann.file().incident_id, cy.file().incident_id)
    _ = dee.assign(a, red)
    dee.send_crew(blue, c, "repaired")

    expect crew_and_stage(dee.merge(a, c)) == (red.id, "null")
  })
}

test "a merge of two repaired incidents is repaired, until someone on either reports" {
  with_server(() => {
    Town { dee, red, blue, ann, bo, cy, .. } = set_up_town()
    (a, c) = (ann.file().incident_id, cy.file().incident_id)
    dee.send_crew(red, a, "repaired")
    dee.send_crew(blue, c, "repaired")

    expect crew_and_stage(dee.merge(a, c)) == (blue.id, "repaired")
    expect bo.file().incident_id == c
    expect crew_and_stage(dee.incident(c)) == (blue.id, "null")
  })
}

// ## After a `repaired` was cleared

test "a merge keeps the crew that hasn't finished, though the other's `repaired` was cleared" {
  (is_cleared_by_move, is_into_c) = (each(false, true), each(true, false))
  stage = each("repairing", "null")
  with_server(() => {
    Town { dee, red, blue, ann, bo, cy, .. } = set_up_town()
    c = cy.file().incident_id
    (a, _, bos) = both_file(ann, bo)
    dee.send_crew(red, c, "repaired")
    if is_cleared_by_move { _ = dee.move(a, [bos], c) } else { _ = cy.file() }
    expect crew_and_stage(dee.incident(c)) == (red.id, "null")
    _ = dee.assign(a, blue)
    if stage != "null" { _ = blue.record(a, stage) }

    left = if is_into_c { dee.merge(a, c) } else { dee.merge(c, a) }
    expect crew_and_stage(left) == (blue.id, stage)
    expect red.incident(left.int_at("id")).status() == 404
  })
}

test "a crew is unfinished again once it records another stage, or is taken off and put back" {
  is_taken_off = each(false, true)
  with_server(() => {
    Town { dee, red, blue, ann, bo, cy, .. } = set_up_town()
    c = cy.file().incident_id
    (a, _, _) = both_file(ann, bo)
    dee.send_crew(red, c, "repaired")
    _ = cy.file()
    expect crew_and_stage(dee.incident(c)) == (red.id, "null")
    _ = dee.assign(a, blue)
    _ = blue.record(a, "repairing")
    if is_taken_off {
      _ = dee.client.delete("/incidents/{c}/crew")
      _ = dee.assign(c, red)
    } else {
      _ = red.record(c, "en_route")
    }

    expect crew_and_stage(dee.merge(a, c))
      == (red.id, if is_taken_off { "null" } else { "en_route" })
  })
}

test "a crew whose `repaired` a merge cleared has still finished, at the next merge" {
  has_blue_finished = each(false, true)
  with_server(() => {
    Town { dee, red, blue, ann, bo, cy, .. } = set_up_town()
    c = cy.file().incident_id
    (a, _, bos) = both_file(ann, bo)
    _ = dee.assign(c, red)
    _ = red.record(c, "repaired")
    expect crew_and_stage(dee.merge(a, c)) == (red.id, "null")

    b = dee.split(c, [bos]).int_at("id")
    _ = dee.assign(b, blue)
    if has_blue_finished {
      expect blue.record(b, "repaired").status() == 201 and bo.file().incident_id == b
      expect crew_and_stage(dee.merge(b, c)) == (red.id, "null")
    } else {
      _ = blue.record(b, "on_site")
      expect crew_and_stage(dee.merge(b, c)) == (blue.id, "on_site")
    }
  })
}

// ## After an upgrade

// Red recorded `repaired` on incidents 1 and 2, but a report has cleared it on 1. Blue is
// repairing 3.
const rows_before_finishing: [Sql] = [
  "insert into feeder (name) values ('North'), ('South'), ('East')",
  """
    insert into account (role, token_hash)
    select case when n <= 3 then 'customer' else 'crew' end, sha256(('token-of-account-' || n)::bytea)
    from generate_series(1, 5) n
    """,
  "insert into customer select id, 'name', 'address', id from feeder",
  "insert into crew values (4, 'Red'), (5, 'Blue')",
  """
    with started as (
      insert into incident (crew_id, stage) values (4, null), (4, 'repaired'), (5, 'repairing')
      returning id)
    insert into coverage select id, id from started
    """,
  "insert into report (customer_id, feeder_id, incident_id, description) select id, id, id, '' from feeder",
  "insert into progress (incident_id, crew_id, stage, note) values (1, 4, 'repaired', ''), (2, 4, 'repaired', '')",
]

test "a null stage that was already stored is unfinished, and a stored `repaired` is finished" {
  (target, kept) = each((1, (4, "null")), (2, (5, "repairing")))
  with_rows_before("add column is_repair_cleared", rows_before_finishing, () => {
    expect with_token("c", "token-of-account-{target}").post("/reports", `{}`).status() == 201
    expect crew_and_stage(add_dispatcher("dee").merge(3, target)) == kept
  })
}
