import tasks
import server/scenarios
import ./cast { with_cast }
import ./helpers { Person, Town, both_file, refusal_of, set_up_town, with_server }

with scenarios

test "customers see the stage of the repair, and only staff see the notes" {
  with_server(() => {
    Town { dee, red, ann, bo, .. } = set_up_town()
    (a, anns, _) = both_file(ann, bo)
    _ = dee.assign(a, red)
    expect red.record(a, "en_route").status() == 201
    expect red.record(a, "repairing", "The gate code is 4417.").status() == 201
    expect red.record(a, "closed").status() == 400

    followed = ann.client.get("/reports/{anns}")
    expect followed.text_at("stage") == "repairing" and not followed.contains("gate code")
    expect ann.client.get("/incidents/{a}/progress").status() == 403

    history = dee.client.get("/incidents/{a}/progress")
    expect history.text_at("items.0.stage") == "en_route"
    expect history.text_at("items.1.note") == "The gate code is 4417."
  })
}

test "only the assigned crew records progress, and a new crew starts afresh" {
  with_server(() => {
    Town { dee, red, blue, ann, bo, .. } = set_up_town()
    (a, _, _) = both_file(ann, bo)
    _ = dee.assign(a, red)
    expect blue.record(a, "on_site").status() == 404
    expect dee.record(a, "on_site").status() == 403
    expect ann.record(a, "on_site").status() == 403

    _ = red.record(a, "on_site")
    expect dee.assign(a, red).text_at("stage") == "on_site"
    expect dee.assign(a, blue).json_at("stage") == "null"
    expect blue.client.get("/incidents/{a}/progress").int_at("items.size") == 1
    expect red.client.get("/incidents/{a}/progress").status() == 404
  })
}

test "progress that races with a new assignment isn't credited to the new crew" {
  with_server(() => {
    Town { dee, red, blue, ann, bo, .. } = set_up_town()
    (a, _, _) = both_file(ann, bo)
    _ = dee.assign(a, red)
    (recorded, assigned) = simulate(only: [], () => {
      tasks.all(() => red.record(a, "on_site"), () => dee.assign(a, blue))
    })

    expect assigned.status() == 200 and recorded.status() is 201 | 404
    expect dee.incident(a).json_at("stage") == "null"
    saved = dee.client.get("/incidents/{a}/progress").int_at("items.size")
    expect saved == if recorded.status() == 201 { 1 } else { 0 }
  })
}

// What an earlier build stored for the request below. It's sealed, and holds the reply and the name
// of the type `access.Updates`.
const store_earlier_reply: Sql = """
  update acted_once set response = decode('
    a2VwdDFxXzILeWdSp50ydMghjmPs3hRac0Q6nDFAtbC+H9ov1t6vbWqsQm1+nB5wuo+hI0aDgVlvbO5N8lSrfm/+
    cM8Zy5zkxA+OIdWbITQzWav0hdOj1yf/2FbBvOfvv5oH25L8uOe5P4ijr9ESlgAdoh9K5dmBSIRbYj7X0m403i4r
    so2E6t8aMnBHIAQ6p2mly56m0HdCVCekJ59mJdoKMQNiYhwiz6CgEHtEEWfy6ZdBo+uKcIwax2dhu+44qc5E9X30
    6SoqXjHSr2irBu08UKyYMw23o1QOEt/hy3V8MdomHqLRk8Xal6f5vNa7MdCTY5m+wfmxMkGF9vBbqoBY5PumiTf/
    6xu/SBmiz1MyhK/ZNw==', 'base64')
  """

test "progress that's retried after an upgrade gets the reply that the earlier build gave" {
  with_cast(cast => {
    a = cast.customers[0].file().incident_id
    _ = cast.dee.assign(a, cast.red)
    keyed = cast.red.under_key("k")
    _ = keyed.record(a, "on_site")
    expect refusal_of([store_earlier_reply]) == "nothing was refused"

    again = keyed.record(a, "on_site")
    expect again.status() == 201 and again.text_at("recorded_at") == "2027-03-01T09:00:00.392172Z"
  })
}

test "the database refuses progress by another crew, or on an incident that has ended" {
  with_server(() => {
    Town { dee, red, blue, ann, bo, .. } = set_up_town()
    (a, _, _) = both_file(ann, bo)
    _ = dee.assign(a, red)
    expect refusal_of([progress_by(red, a)]) == "nothing was refused"
    expect refusal_of([progress_by(blue, a)]).contains("progress_is_by_assigned_crew")

    _ = dee.close(a)
    expect refusal_of([progress_by(red, a)]).contains("progress_is_by_assigned_crew")
  })
}

fn progress_by(crew: Person, incident_id: Int) -> Sql {
  """
    insert into progress (incident_id, crew_id, stage, note)
    values ({incident_id}, {crew.id}, 'on_site', '')
    """
}

test "the database refuses to lose progress, or to change it except by a merge" {
  with_server(() => {
    Town { dee, red, ann, bo, .. } = set_up_town()
    (a, _, bos) = both_file(ann, bo)
    _ = dee.assign(a, red)
    _ = red.record(a, "on_site")
    other = dee.split(a, [bos]).int_at("id")

    expect refusal_of(["delete from progress"]).contains("progress_is_kept")
    expect refusal_of(["update progress set note = 'x'"]).contains("progress_moves_with_merge")
    expect refusal_of(["update progress set incident_id = {other}"])
      .contains("progress_moves_with_merge")
  })
}

// Merges an incident that has progress, as another program might, and then runs `last`.
fn expect_of_merge(last: [Sql], expected: Str) {
  with_server(() => {
    Town { dee, red, ann, bo, .. } = set_up_town()
    (a, _, bos) = both_file(ann, bo)
    _ = dee.assign(a, red)
    _ = red.record(a, "on_site", "A line is down.")
    other = dee.split(a, [bos]).int_at("id")

    merge: List<Sql> = [
      "update report set incident_id = {other}",
      "delete from coverage where incident_id = {a}",
      "update incident set status = 'merged', merged_into = {other} where id = {a}",
    ]
    expect refusal_of(merge + last).contains(expected)
  })
}

test "the database lets a merge move progress as it is" {
  expect_of_merge(["update progress set incident_id = 2"], "nothing was refused")
}

test "the database refuses a merge that leaves progress behind" {
  expect_of_merge([], "merged_incident_has_no_progress")
}

test "the database refuses a merge that rewrites progress" {
  rewrites: List<Sql> = [
    "update progress set incident_id = 2, id = 99",
    "update progress set incident_id = 2, crew_id = (select max(id) from crew)",
    "update progress set incident_id = 2, stage = 'repaired'",
    "update progress set incident_id = 2, note = 'All is well.'",
    "update progress set incident_id = 2, recorded_at = recorded_at - interval '1 hour'",
  ]
  expect_of_merge([rewrites[each(0..5)]], "progress_is_not_rewritten")
}
