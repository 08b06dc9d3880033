// A count, a page's cursor or a refusal can give away what no reply shows. So each scene here is
// played in two worlds that differ in a secret, and outsiders have to get the same bytes from every
// route in both.
import server/scenarios { anonymous }
import server/two_worlds { Worlds }
import ./helpers { Person, Town, add_customer, add_feeder, admin, set_up_town, with_server }

with scenarios

// Red has the town's incident. Blue has another, which Cy reported from another feeder.
data County { town: Town, cy: Person, south: Int }

fn set_up_county(edit worlds: Worlds) -> County {
  town = set_up_town()
  cy = add_customer("cy", add_feeder("South"))
  south = cy.file().incident_id
  _ = town.dee.assign(town.incident_id, town.red)
  _ = town.dee.assign(south, town.blue)
  _ = town.blue.record(south, "on_site")
  worlds.also_get(["/reports?limit=1", "/incidents?limit=1", "/hazards?limit=1"])
  County { town, cy, south }
}

// ## Reports

// Ids are counted up, so the id of a customer's next report tells them how many have been filed
// (NOTES.md). The test after this one shows that the route tells them nothing more.
test "a neighbor or another crew can't tell that a customer has reported, except by filing one" {
  set_time_limit(120s)
  two_worlds.run(with_server, except: ["POST /reports"], worlds => {
    County { town, cy, south: _ } = set_up_county(edit worlds)
    _ = worlds.secretly(
      owner: town.ann.client,
      outsiders: [town.bo.client, cy.client, town.blue.client, admin()],
      () => town.ann.client.post("/reports", `{"description":"We are away until May."}`),
    )
  })
}

test "a neighbor can't tell who has reported, from which feeder, or what they said" {
  set_time_limit(120s)
  two_worlds.run(with_server, worlds => {
    County { town, cy, south: _ } = set_up_county(edit worlds)
    _ = worlds.secretly_either(
      owner: town.ann.client,
      outsiders: [town.bo.client],
      () => town.ann.client.post("/reports", `{"description":"We are away until May."}`),
      () => cy.client.post("/reports", `{"description":"Our oxygen pump is off."}`),
    )
  })
}

test "a customer whose `repaired` is cleared can't tell who reported, where, or what they said" {
  set_time_limit(120s)
  two_worlds.run(with_server, worlds => {
    County { town, cy, south } = set_up_county(edit worlds)
    _ = town.dee.merge(south, town.incident_id)
    _ = town.red.record(town.incident_id, "repaired")
    _ = worlds.secretly_either(
      owner: town.ann.client,
      outsiders: [town.bo.client],
      () => town.ann.client.post("/reports", `{"description":"We are away until May."}`),
      () => cy.client.post("/reports", `{"description":"Our oxygen pump is off."}`),
    )
  })
}

test "an idempotency key never fetches someone else's reply" {
  with_server(() => {
    town = set_up_town()
    for person in [town.ann, town.bo] {
      reply = person.under_key("k").client.post("/reports", `{}`)
      expect person.client.get("/reports/{reply.int_at("id")}").status() == 200
    }
  })
}

// ## Incidents

test "a crew or a customer can't tell that someone else's incident was split or closed" {
  set_time_limit(120s)
  two_worlds.run(with_server, worlds => {
    County { town, cy, south } = set_up_county(edit worlds)
    id = town.incident_id
    split = worlds.secretly(
      owner: town.dee.client,
      outsiders: [town.blue.client, cy.client, anonymous()],
      () => {
        reply = town.dee.split(id, [town.bos])
        _ = town.dee.close(id)
        reply
      },
    )

    // One is closed or open, and the other is open or doesn't exist.
    for hidden in [id, split.int_at("id")] {
      _ = town.blue.record(hidden, "on_site")
      for outsider in [town.blue.client, cy.client, anonymous()] {
        _ = outsider.post("/incidents/{hidden}/hazards/clear", "\{\"report_ids\":[{town.bos}]\}")
        _ = outsider.post(
          "/incidents/{hidden}/move",
          "\{\"report_ids\":[{town.bos}],\"into\":{south}\}",
        )
      }

      for outsider in [town.blue, cy] { _ = outsider.merge(hidden, south) }
    }
  })
}

test "a crew that a merge has released can't tell what became of its reports" {
  set_time_limit(120s)
  two_worlds.run(with_server, worlds => {
    County { town, cy: _, south } = set_up_county(edit worlds)
    _ = town.red.record(town.incident_id, "on_site")
    _ = town.dee.merge(town.incident_id, south)
    _ = worlds.secretly(owner: town.blue.client, outsiders: [town.red.client], () => {
      _ = town.ann.file()
      _ = town.blue.record(south, "repaired", "It was a squirrel.")
      town.dee.close(south)
    })

    _ = town.red.record(south, "on_site")
    _ = town.red.clear(south, [town.anns])
  })
}

test "a crew or a neighbor can't tell where a report was moved to" {
  set_time_limit(120s)
  two_worlds.run(with_server, worlds => {
    County { town, cy: _, south } = set_up_county(edit worlds)
    east = add_customer("di", add_feeder("East")).file().incident_id
    (id, fire) = (town.incident_id, town.bo.warn_of("fire").id)
    _ = worlds.secretly_either(
      owner: town.dee.client,
      outsiders: [town.red.client, town.ann.client],
      () => town.dee.move(id, [fire], south),
      () => town.dee.move(id, [fire], east),
    )

    for outsider in [town.red, town.ann] { _ = outsider.clear(south, [fire]) }
  })
}

test "a customer can't tell which crew is at work, or what it has noted" {
  set_time_limit(120s)
  two_worlds.run(with_server, worlds => {
    town = set_up_county(edit worlds).town
    id = town.incident_id
    _ = worlds.secretly_either(
      owner: town.dee.client,
      outsiders: [town.ann.client],
      () => town.red.record(id, "on_site", "The gate code is 4417."),
      () => {
        _ = town.dee.assign(id, town.blue)
        _ = town.blue.record(id, "en_route")
        town.blue.record(id, "on_site", "Beware of the dog.")
      },
    )

    _ = town.ann.clear(id, [town.anns])
  })
}

// ## Hazards

test "a neighbor or another crew can't tell whether a report has a hazard" {
  set_time_limit(120s)
  two_worlds.run(with_server, worlds => {
    County { town, cy: _, south } = set_up_county(edit worlds)
    filed = worlds.secretly_either(
      owner: town.ann.client,
      outsiders: [town.bo.client, town.blue.client],
      () => town.ann.client.post("/reports", `{"hazard":"wire_down"}`),
      () => town.ann.client.post("/reports", `{}`),
    )

    for id in [town.incident_id, south] { _ = town.blue.clear(id, [filed.int_at("id")]) }
  })
}

test "a customer can't tell which crew cleared their hazard, or what it noted" {
  set_time_limit(120s)
  two_worlds.run(with_server, worlds => {
    town = set_up_county(edit worlds).town
    (id, fire) = (town.incident_id, town.ann.warn_of("fire").id)
    _ = worlds.secretly_either(
      owner: town.dee.client,
      outsiders: [town.ann.client],
      () => town.red.clear(id, [fire], "It looks like arson."),
      () => {
        _ = town.dee.assign(id, town.blue)
        town.blue.clear(id, [fire])
      },
    )

    _ = town.ann.clear(id, [fire])
  })
}
