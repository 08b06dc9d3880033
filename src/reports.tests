import tasks
import server/scenarios { move_clock }
import ./helpers {
  Town, add_crew, add_customer, add_dispatcher, add_feeder, admin, both_file, count, ids_in,
  is_conflict, refusal_of, set_up_town, with_server,
}

with scenarios

test "neighbors' reports share an incident, and another feeder's starts its own" {
  with_server(() => {
    (north, south) = (add_feeder("North"), add_feeder("South"))
    first = add_customer("ann", north).file()
    expect add_customer("bo", north).file().incident_id == first.incident_id
    expect add_customer("cy", south).file().incident_id != first.incident_id
  })
}

test "a customer follows their own reports, newest first, and nobody else's" {
  with_server(() => {
    north = add_feeder("North")
    (ann, bo) = (add_customer("ann", north), add_customer("bo", north))
    (first, second) = (ann.file(), ann.file())

    page = ann.client.get("/reports?limit=1")
    expect page.int_at("items.0.id") == second.id
    expect ann.client.get("/reports?after={page.text_at("next")}").int_at("items.0.id") == first.id
    expect ann.client.get("/reports/{first.id}").text_at("description") == "The lights are out."
    expect bo.client.get("/reports/{first.id}").status() == 404
    expect bo.client.get("/reports").int_at("items.size") == 0
  })
}

test "only a customer files a report, which needs no description" {
  with_server(() => {
    ann = add_customer("ann", add_feeder("North")).client
    for client in [admin(), add_crew("Red").client, add_dispatcher("dee").client] {
      expect client.post("/reports", `{}`).status() == 403
    }

    expect ann.post("/reports", `{}`).status() == 201
    expect ann.post("/reports", `{"description":"a\u0000b"}`).status() == 400
    expect ann.post("/reports", `{"description":"` + "é".repeat(2001) + `"}`).status() == 400
    expect count("select count(*) from report") == 1
  })
}

test "simultaneous reports start one incident" {
  with_server(() => {
    north = add_feeder("North")
    neighbors = ["ann", "bo", "cy", "di"].map(name => add_customer(name, north))
    filed = simulate(only: [], () => tasks.map_index(4, i => neighbors[i].file()))
    expect filed.all(report => report.incident_id == filed[0].incident_id)
    expect count("select count(*) from incident") == 1
  })
}

test "whatever fails, a report that's retried under its key is filed once" {
  with_server(() => {
    ann = add_customer("ann", add_feeder("North")).under_key("k").client
    _ = simulate(() => ann.post("/reports", `{}`))
    expect ann.post("/reports", `{}`).status() == 201
    expect count("select count(*) from report") == 1 and count("select count(*) from incident") == 1
  })
}

test "another report under the same key is refused" {
  with_server(() => {
    Town { ann, bo, .. } = set_up_town()
    _ = both_file(ann, bo)
    keyed = bo.under_key("k").client
    expect keyed.post("/reports", `{"description":"Dark"}`).status() == 201
    expect is_conflict(keyed.post("/reports", `{"description":"Still dark"}`), "key_reused")
    expect ids_in(bo.client.get("/reports")).size == 2
  })
}

test "a customer files at most 100 reports a day" {
  with_server(() => {
    north = add_feeder("North")
    ann = add_customer("ann", north)
    for _ in 0..100 { _ = ann.file() }
    expect ann.client.post("/reports", `{}`).status() == 429
    expect ann.client.post("/reports", `{"hazard":"fire"}`).status() == 429
    _ = add_customer("bo", north).file()

    move_clock(25h)
    _ = ann.file()
  })
}

test "each report counts toward the limit for 24 hours from when it was filed" {
  with_server(() => {
    di = set_up_town().di
    _ = di.file()
    move_clock(12h)
    for _ in 0..99 { _ = di.file() }

    move_clock(11h)
    refused = di.client.post("/reports", `{}`)
    expect refused.status() == 429 and refused.text_at("code") == "too_many_reports"

    move_clock(2h)
    _ = di.file()
    expect di.client.post("/reports", `{}`).status() == 429
  })
}

test "the database refuses to lose a report, or to start a duplicate incident" {
  with_server(() => {
    north = add_feeder("North")
    _ = add_customer("ann", north).file()
    expect refusal_of(["delete from report"]).contains("report_is_kept")
    expect refusal_of(["update report set incident_id = null"]).contains("violates incident_id")
    expect refusal_of(["update report set incident_id = 99"]).contains("feeder_id_fkey")
    expect refusal_of([
      "insert into incident (id) values (99)",
      "insert into coverage values (99, {north})",
    ]).contains("incident_is_no_duplicate")
  })
}
