import tasks
import server/scenarios
import ./helpers { Person, refusal_of, set_up_town, with_server }

with scenarios

test "customers see the stage of the repair, and only staff see the notes" {
  with_server(() => {
    town = set_up_town()
    id = town.incident_id
    _ = town.dee.assign(id, town.red)
    expect town.red.record(id, "en_route").status() == 201
    expect town.red.record(id, "repairing", "The gate code is 4417.").status() == 201
    expect town.red.record(id, "closed").status() == 400

    followed = town.ann.client.get("/reports/{town.anns}")
    expect followed.text_at("stage") == "repairing" and not followed.contains("gate code")
    expect town.ann.client.get("/incidents/{id}/progress").status() == 403

    history = town.dee.client.get("/incidents/{id}/progress")
    expect history.text_at("items.0.stage") == "en_route"
    expect history.text_at("items.1.note") == "The gate code is 4417."
  })
}

test "only the assigned crew records progress, and a new crew starts afresh" {
  with_server(() => {
    town = set_up_town()
    id = town.incident_id
    _ = town.dee.assign(id, town.red)
    expect town.blue.record(id, "on_site").status() == 404
    expect town.dee.record(id, "on_site").status() == 403
    expect town.ann.record(id, "on_site").status() == 403

    _ = town.red.record(id, "on_site")
    expect town.dee.assign(id, town.red).text_at("stage") == "on_site"
    expect town.dee.assign(id, town.blue).json_at("stage") == "null"
    expect town.blue.client.get("/incidents/{id}/progress").int_at("items.size") == 1
    expect town.red.client.get("/incidents/{id}/progress").status() == 404
  })
}

test "progress that races with a new assignment isn't credited to the new crew" {
  with_server(() => {
    town = set_up_town()
    id = town.incident_id
    _ = town.dee.assign(id, town.red)
    (recorded, assigned) = simulate(only: [], () => {
      tasks.all(() => town.red.record(id, "on_site"), () => town.dee.assign(id, town.blue))
    })

    expect assigned.status() == 200 and recorded.status() is 201 | 404
    expect town.dee.incident(id).json_at("stage") == "null"
    saved = town.dee.client.get("/incidents/{id}/progress").int_at("items.size")
    expect saved == if recorded.status() == 201 { 1 } else { 0 }
  })
}

test "the database refuses progress by another crew, or on an incident that has ended" {
  with_server(() => {
    town = set_up_town()
    id = town.incident_id
    _ = town.dee.assign(id, town.red)
    expect refusal_of([progress_by(town.red, id)]) == "nothing was refused"
    expect refusal_of([progress_by(town.blue, id)]).contains("progress_is_by_assigned_crew")

    _ = town.dee.close(id)
    expect refusal_of([progress_by(town.red, id)]).contains("progress_is_by_assigned_crew")
  })
}

fn progress_by(crew: Person, incident_id: Int) -> Sql {
  """
    insert into progress (incident_id, crew_id, stage, note)
    values ({incident_id}, {crew.id}, 'on_site', '')
    """
}

test "the database refuses to lose progress, or to change it except by a merge" {
  with_server(() => {
    town = set_up_town()
    id = town.incident_id
    _ = town.dee.assign(id, town.red)
    _ = town.red.record(id, "on_site")
    other = town.dee.split(id, [town.bos]).int_at("id")

    expect refusal_of(["delete from progress"]).contains("progress_is_kept")
    expect refusal_of(["update progress set note = 'x'"]).contains("progress_moves_with_merge")
    expect refusal_of(["update progress set incident_id = {other}"])
      .contains("progress_moves_with_merge")
  })
}

// Merges an incident that has progress, as another program might, and then runs `last`.
fn expect_of_merge(last: [Sql], expected: Str) {
  with_server(() => {
    town = set_up_town()
    id = town.incident_id
    _ = town.dee.assign(id, town.red)
    _ = town.red.record(id, "on_site", "A line is down.")
    other = town.dee.split(id, [town.bos]).int_at("id")

    merge: List<Sql> = [
      "update report set incident_id = {other}",
      "delete from coverage where incident_id = {id}",
      "update incident set status = 'merged', merged_into = {other} where id = {id}",
    ]
    expect refusal_of(merge + last).contains(expected)
  })
}

test "the database lets a merge move progress as it is" {
  expect_of_merge(["update progress set incident_id = 2"], "nothing was refused")
}

test "the database refuses a merge that leaves progress behind" {
  expect_of_merge([], "merged_incident_has_no_progress")
}

test "the database refuses a merge that rewrites progress" {
  rewrites: List<Sql> = [
    "update progress set incident_id = 2, id = 99",
    "update progress set incident_id = 2, crew_id = (select max(id) from crew)",
    "update progress set incident_id = 2, stage = 'repaired'",
    "update progress set incident_id = 2, note = 'All is well.'",
    "update progress set incident_id = 2, recorded_at = recorded_at - interval '1 hour'",
  ]
  expect_of_merge([rewrites[each(0..5)]], "progress_is_not_rewritten")
}
