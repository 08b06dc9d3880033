// A count, a page's cursor or a refusal can give away what no reply shows. So each scene here is
// played in two worlds that differ in a secret, and outsiders have to get the same bytes from every
// route in both.
import server/scenarios { anonymous }
import server/two_worlds { Worlds }
import ./helpers { Town, add_customer, add_feeder, admin, both_file, set_up_town, with_server }

with scenarios

// Ann and Bo report `a`, which Red is assigned. Cy reports `c`, where Blue is on site.
// Returns `(a, c, anns, bos)`.
fn start_two_repairs(edit worlds: Worlds, town: Town) -> (Int, Int, Int, Int) {
  (a, anns, bos) = both_file(town.ann, town.bo)
  c = town.cy.file().incident_id
  _ = town.dee.assign(a, town.red)
  town.dee.send_crew(town.blue, c, "on_site")
  worlds.also_get(["/reports?limit=1", "/incidents?limit=1", "/hazards?limit=1"])
  (a, c, anns, bos)
}

// ## Reports

// Ids are counted up, so the id of a customer's next report tells them how many have been filed
// (NOTES.md). The test after this one shows that the route tells them nothing more.
test "a neighbor or another crew can't tell that a customer has reported, except by filing one" {
  set_time_limit(120s)
  two_worlds.run(with_server, except: ["POST /reports"], worlds => {
    town = set_up_town()
    Town { blue, ann, bo, cy, .. } = town
    _ = start_two_repairs(edit worlds, town)
    _ = worlds.secretly(
      owner: ann.client,
      outsiders: [bo.client, cy.client, blue.client, admin()],
      () => ann.client.post("/reports", `{"description":"We are away until May."}`),
    )
  })
}

test "a neighbor can't tell who has reported, from which feeder, or what they said" {
  set_time_limit(120s)
  two_worlds.run(with_server, worlds => {
    town = set_up_town()
    Town { ann, bo, cy, .. } = town
    _ = start_two_repairs(edit worlds, town)
    _ = worlds.secretly_either(
      owner: ann.client,
      outsiders: [bo.client],
      () => ann.client.post("/reports", `{"description":"We are away until May."}`),
      () => cy.client.post("/reports", `{"description":"Our oxygen pump is off."}`),
    )
  })
}

test "a customer whose `repaired` is cleared can't tell who reported, where, or what they said" {
  set_time_limit(120s)
  two_worlds.run(with_server, worlds => {
    town = set_up_town()
    Town { dee, red, ann, bo, cy, .. } = town
    (a, c, _, _) = start_two_repairs(edit worlds, town)
    _ = dee.merge(c, a)
    _ = red.record(a, "repaired")
    _ = worlds.secretly_either(
      owner: ann.client,
      outsiders: [bo.client],
      () => ann.client.post("/reports", `{"description":"We are away until May."}`),
      () => cy.client.post("/reports", `{"description":"Our oxygen pump is off."}`),
    )
  })
}

test "an idempotency key never fetches someone else's reply" {
  with_server(() => {
    Town { ann, bo, .. } = set_up_town()
    _ = both_file(ann, bo)
    for person in [ann, bo] {
      reply = person.under_key("k").client.post("/reports", `{}`)
      expect person.client.get("/reports/{reply.int_at("id")}").status() == 200
    }
  })
}

// ## Incidents

test "a crew or a customer can't tell that someone else's incident was split or closed" {
  set_time_limit(120s)
  two_worlds.run(with_server, worlds => {
    town = set_up_town()
    Town { dee, blue, cy, .. } = town
    (a, c, _, bos) = start_two_repairs(edit worlds, town)
    split = worlds.secretly(
      owner: dee.client,
      outsiders: [blue.client, cy.client, anonymous()],
      () => {
        reply = dee.split(a, [bos])
        _ = dee.close(a)
        reply
      },
    )

    // One is closed or open, and the other is open or doesn't exist.
    for hidden in [a, split.int_at("id")] {
      _ = blue.record(hidden, "on_site")
      for outsider in [blue.client, cy.client, anonymous()] {
        _ = outsider.post("/incidents/{hidden}/hazards/clear", "\{\"report_ids\":[{bos}]\}")
        _ = outsider.post("/incidents/{hidden}/move", "\{\"report_ids\":[{bos}],\"into\":{c}\}")
      }

      for outsider in [blue, cy] { _ = outsider.merge(hidden, c) }
    }
  })
}

test "a crew that a merge has released can't tell what became of its reports" {
  set_time_limit(120s)
  two_worlds.run(with_server, worlds => {
    town = set_up_town()
    Town { dee, red, blue, ann, .. } = town
    (a, c, anns, _) = start_two_repairs(edit worlds, town)
    _ = red.record(a, "on_site")
    _ = dee.merge(a, c)
    _ = worlds.secretly(owner: blue.client, outsiders: [red.client], () => {
      _ = ann.file()
      _ = blue.record(c, "repaired", "It was a squirrel.")
      dee.close(c)
    })

    _ = red.record(c, "on_site")
    _ = red.clear(c, [anns])
  })
}

test "a crew or a neighbor can't tell where a report was moved to" {
  set_time_limit(120s)
  two_worlds.run(with_server, worlds => {
    town = set_up_town()
    Town { dee, red, ann, bo, .. } = town
    (a, c, _, _) = start_two_repairs(edit worlds, town)
    east = add_customer("ed", add_feeder("East")).file().incident_id
    fire = bo.warn_of("fire").id
    _ = worlds.secretly_either(
      owner: dee.client,
      outsiders: [red.client, ann.client],
      () => dee.move(a, [fire], c),
      () => dee.move(a, [fire], east),
    )

    for outsider in [red, ann] { _ = outsider.clear(c, [fire]) }
  })
}

test "a customer can't tell which crew is at work, or what it has noted" {
  set_time_limit(120s)
  two_worlds.run(with_server, worlds => {
    town = set_up_town()
    Town { dee, red, blue, ann, .. } = town
    (a, _, anns, _) = start_two_repairs(edit worlds, town)
    _ = worlds.secretly_either(
      owner: dee.client,
      outsiders: [ann.client],
      () => red.record(a, "on_site", "The gate code is 4417."),
      () => {
        _ = dee.assign(a, blue)
        _ = blue.record(a, "en_route")
        blue.record(a, "on_site", "Beware of the dog.")
      },
    )

    _ = ann.clear(a, [anns])
  })
}

// ## Hazards

test "a neighbor or another crew can't tell whether a report has a hazard" {
  set_time_limit(120s)
  two_worlds.run(with_server, worlds => {
    town = set_up_town()
    Town { blue, ann, bo, .. } = town
    (a, c, _, _) = start_two_repairs(edit worlds, town)
    filed = worlds.secretly_either(
      owner: ann.client,
      outsiders: [bo.client, blue.client],
      () => ann.client.post("/reports", `{"hazard":"wire_down"}`),
      () => ann.client.post("/reports", `{}`),
    )

    for id in [a, c] { _ = blue.clear(id, [filed.int_at("id")]) }
  })
}

test "a customer can't tell which crew cleared their hazard, or what it noted" {
  set_time_limit(120s)
  two_worlds.run(with_server, worlds => {
    town = set_up_town()
    Town { dee, red, blue, ann, .. } = town
    (a, _, _, _) = start_two_repairs(edit worlds, town)
    fire = ann.warn_of("fire").id
    _ = worlds.secretly_either(
      owner: dee.client,
      outsiders: [ann.client],
      () => red.clear(a, [fire], "It looks like arson."),
      () => {
        _ = dee.assign(a, blue)
        blue.clear(a, [fire])
      },
    )

    _ = ann.clear(a, [fire])
  })
}
