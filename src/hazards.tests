import sql
import server/db { Schema }
import server/scenarios { Reply }
import ./database
import ./helpers {
  Person, add_crew, add_customer, add_dispatcher, add_feeder, admin, ids_in, count, with_rows_after,
  with_server, with_token,
}

with scenarios

// Ann and Bo are on North, and Cy is on South. Nobody has reported yet.
data County { dee: Person, red: Person, blue: Person, ann: Person, bo: Person, cy: Person }

fn set_up_county() -> County {
  (north, south) = (add_feeder("North"), add_feeder("South"))
  County {
    dee: add_dispatcher("dee"),
    red: add_crew("Red"),
    blue: add_crew("Blue"),
    ann: add_customer("ann", north),
    bo: add_customer("bo", north),
    cy: add_customer("cy", south),
  }
}

fn incident(person: Person, id: Int) -> Reply { person.client.get("/incidents/{id}") }

// Returns the `hazard_status` that a customer sees.
fn told(customer: Person, report_id: Int) -> Text {
  customer.client.get("/reports/{report_id}").text_at("hazard_status")
}

fn are_null(reply: Reply, prefix: Str, fields: [Str]) -> Bool {
  fields.all(field => reply.json_at("{prefix}{field}") == "null")
}

const hazard_fields: [Str] = ["hazard", "hazard_status"]

// ## Reporting

test "a report's hazard is one of three, or none, and each is counted" {
  with_server(() => {
    County { dee, ann, bo, .. } = set_up_county()
    for body in [`{}`, `{"hazard":null}`] {
      expect are_null(bo.client.post("/reports", body), "", hazard_fields)
    }

    for bad in [
      `"flood"`,
      `""`,
      `"Fire"`,
      `0`,
      `false`,
      `["fire"]`,
      `{"fire":[]}`,
      `{"fire":null}`,
    ] {
      expect ann.client.post("/reports", "\{\"hazard\":{bad}\}").status() == 400
    }

    kinds: [Str] = ["wire_down", "pole_down", "fire", "fire"]
    a = kinds.map(kind => ann.warn_of(kind))[0].incident_id
    expect incident(dee, a).int_at("live_hazards") == 4 and incident(dee, a).int_at("reports") == 6

    listed = dee.client.get("/incidents/{a}/reports")
    expect are_null(listed, "items.0.", hazard_fields)
    expect listed.text_at("items.3.hazard") == "pole_down"
    expect listed.text_at("items.3.hazard_status") == "live"
    expect told(ann, listed.int_at("items.3.id")) == "live"
  })
}

const rows_before_hazards: [Sql] = [
  "insert into feeder (name) values ('North')",
  "insert into account (role, token_hash) values ('customer', sha256('token-of-account-1'))",
  "insert into customer values (1, 'ann', 'here', 1)",
  """
    with started as (insert into incident (status) values ('open') returning id)
    insert into coverage select id, 1 from started
    """,
  "insert into report (customer_id, feeder_id, incident_id, description) values (1, 1, 1, 'Fire!')",
]

test "a report that was stored before there were hazards has none" {
  with_rows_after(database.Migrations.steps[..19], rows_before_hazards, () => {
    dee = add_dispatcher("dee")
    expect are_null(with_token("ann", "token-of-account-1").get("/reports/1"), "", hazard_fields)
    expect are_null(dee.client.get("/incidents/1/reports"), "items.0.", hazard_fields)
    expect dee.close(1).int_at("live_hazards") == 0
  })
}

// ## Finding

// Returns the id of each unassigned incident, with its count of live hazards.
fn queue(dee: Person, query: Str) -> List<(Int, Int)> {
  reply = dee.client.get("/incidents/unassigned{query}")
  List.filled_by(reply.int_at("items.size"), at => {
    (reply.int_at("items.{at}.id"), reply.int_at("items.{at}.live_hazards"))
  })
}

test "a dispatcher finds a hazard in its own list, or at the top of the queue" {
  with_server(() => {
    County { dee, red, ann, bo, cy, .. } = set_up_county()
    a = [ann.file(), bo.file()][0].incident_id
    expect cy.client.post("/reports", `{"hazard":"flood"}`).status() == 400
    cys = cy.warn_of("wire_down")
    c = cys.incident_id
    expect queue(dee, "") == [(a, 0), (c, 1)] and queue(dee, "?hazards=first") == [(c, 1), (a, 0)]
    for bad in ["last", "First", "true", ""] {
      expect dee.client.get("/incidents/unassigned?hazards={bad}").status() == 400
    }

    listed = dee.client.get("/hazards")
    expect ids_in(listed) == [cys.id] and listed.text_at("items.0.address") == "cy's house"
    as_report = dee.client.get("/incidents/{c}/reports").json_at("items.0")
    expect listed.json_at("items.0")
      == "{as_report.trim_suffix("\}")},\"incident_id\":{c},\"crew_id\":null\}"

    expect ids_in(red.client.get("/hazards")) == []
    for client in [cy.client, admin()] { expect client.get("/hazards").status() == 403 }
  })
}

test "hazards are paged from the lowest id, and a crew sees those of the incidents that it has" {
  with_server(() => {
    County { dee, red, blue, ann, bo, cy } = set_up_county()
    (anns, cys, bos) = (ann.warn_of("fire"), cy.warn_of("fire"), bo.warn_of("fire"))
    first = dee.client.get("/hazards?limit=2")
    expect ids_in(first) == [anns.id, cys.id]
    expect ids_in(dee.client.get("/hazards?after={first.text_at("next")}")) == [bos.id]

    _ = dee.assign(anns.incident_id, red)
    reds = red.client.get("/hazards?limit=1")
    expect ids_in(reds) == [anns.id] and reds.int_at("items.0.crew_id") == red.id
    expect ids_in(red.client.get("/hazards?after={reds.text_at("next")}")) == [bos.id]

    expect dee.assign(anns.incident_id, blue).int_at("live_hazards") == 2
    expect ids_in(red.client.get("/hazards")) == []
    expect ids_in(blue.client.get("/hazards")) == [anns.id, bos.id]
  })
}
