// These tests find each route by themselves, including any that's added later.
import json
import server/access_test
import server/request_search
import server/scenarios
import server/test_db
import ./helpers { add_crew, add_customer, add_dispatcher, add_feeder, admin, with_server }

with scenarios

fn set_up_customer(name: Str) -> access_test.Customer {
  (customer, dee, crew) = (
    add_customer(name, add_feeder("{name} line")),
    add_dispatcher("desk of {name}"),
    add_crew("van of {name}"),
  )
  body = json.object().put("description", "{name} has no light").finish()
  filed = List.filled_by(4, _ => customer.client.post("/reports", body))
  _ = customer.client.get(
    "/reports?after={customer.client.get("/reports?limit=1").text_at("next")}"
  )

  id = filed[0].int_at("incident_id")
  _ = dee.close(dee.split(id, [filed[2].int_at("id")]).int_at("id"))
  _ = dee.assign(id, crew)
  _ = crew.record(id, "on_site", "The gate code is 4417.")

  // These get an incident of their own, so that the first can still be repaired and closed.
  fires = List.filled_by(4, _ => customer.client.post("/reports", `{"hazard":"fire"}`).int_at("id"))
  burning = dee.split(id, fires).int_at("id")
  _ = dee.assign(burning, crew)
  _ = dee.clear(burning, [fires[0]], "It was a barbecue.")
  _ = crew.clear(burning, [fires[1]], "We put the fire out.")
  _ = dee.move(burning, [fires[0]], id)
  _ = dee.merge(dee.split(id, [filed[1].int_at("id")]).int_at("id"), id)

  access_test.Customer {
    people: [customer.client],
    staff: [dee.client, crew.client, admin()],
    staff_only: ["/* except /reports/* /healthz"],
    refused: [
      (
        crew.client,
        "POST PUT DELETE /* except /incidents/:id/progress /incidents/:id/hazards/clear",
      ),
      (admin(), "/incidents/*"),
      (admin(), "/hazards"),
    ],
    never_changes: [
      (
        [customer.client, crew.client, admin()],
        "select id, status, crew_id from incident where id = {id}",
      ),
      ([customer.client, admin()], "select id, hazard_status from report where id <= {fires[3]}"),
    ],
    never_sees: [([customer.client], "select note from progress union select note from clearing")],
  }
}

test "each route keeps customers apart, and keeps each role to its own work" {
  set_time_limit(5m)
  access_test.run(with_server, set_up_customer, read_rows: test_db.rows)
}

test "no request breaks a rule or crashes" (seed: request_search.Seed) {
  set_time_limit(5m)
  request_search.run(with_server, seed, set_up_customer, requests: 300)
}
