import sql
import tasks
import server/scenarios { Reply }
import ./helpers {
  Person, Town, add_dispatcher, admin, ids_in, is_conflict, refusal_of, set_up_town,
  with_rows_before, with_server, with_token,
}

with scenarios

// Returns the `hazard_status` that a customer sees.
fn hazard_status_for(customer: Person, report_id: Int) -> Text {
  customer.client.get("/reports/{report_id}").text_at("hazard_status")
}

fn are_null(reply: Reply, prefix: Str, fields: [Str]) -> Bool {
  fields.all(field => reply.json_at("{prefix}{field}") == "null")
}

const hazard_fields: [Str] = ["hazard", "hazard_status"]
const clearing_fields: [Str] = ["cleared_by", "cleared_at", "cleared_note"]

// ## Reporting

test "a report's hazard is one of three, or none, and each is counted" {
  with_server(() => {
    Town { dee, ann, bo, .. } = set_up_town()
    for body in [`{}`, `{"hazard":null}`] {
      expect are_null(bo.client.post("/reports", body), "", hazard_fields)
    }

    for bad in [
      `"flood"`,
      `""`,
      `"Fire"`,
      `0`,
      `false`,
      `["fire"]`,
      `{"fire":[]}`,
      `{"fire":null}`,
    ] {
      expect ann.client.post("/reports", "\{\"hazard\":{bad}\}").status() == 400
    }

    kinds: [Str] = ["wire_down", "pole_down", "fire", "fire"]
    a = kinds.map(kind => ann.warn_of(kind))[0].incident_id
    expect dee.incident(a).int_at("live_hazards") == 4 and dee.incident(a).int_at("reports") == 6

    listed = dee.client.get("/incidents/{a}/reports")
    expect are_null(listed, "items.0.", hazard_fields)
    expect listed.text_at("items.3.hazard") == "pole_down"
    expect listed.text_at("items.3.hazard_status") == "live"
    expect hazard_status_for(ann, listed.int_at("items.3.id")) == "live"
  })
}

const rows_before_hazards: [Sql] = [
  "insert into feeder (name) values ('North')",
  "insert into account (role, token_hash) values ('customer', sha256('token-of-account-1'))",
  "insert into customer values (1, 'ann', 'here', 1)",
  """
    with started as (insert into incident (status) values ('open') returning id)
    insert into coverage select id, 1 from started
    """,
  "insert into report (customer_id, feeder_id, incident_id, description) values (1, 1, 1, 'Fire!')",
]

test "a report that was stored before there were hazards has none" {
  with_rows_before("add column hazard", rows_before_hazards, () => {
    dee = add_dispatcher("dee")
    expect are_null(with_token("ann", "token-of-account-1").get("/reports/1"), "", hazard_fields)
    expect are_null(
      dee.client.get("/incidents/1/reports"),
      "items.0.",
      hazard_fields + clearing_fields,
    )
    expect dee.close(1).int_at("live_hazards") == 0
  })
}

// ## Finding

// Returns the id of each unassigned incident, with its count of live hazards.
fn queue(dee: Person, query: Str) -> List<(Int, Int)> {
  reply = dee.client.get("/incidents/unassigned{query}")
  List.filled_by(reply.int_at("items.size"), at => {
    (reply.int_at("items.{at}.id"), reply.int_at("items.{at}.live_hazards"))
  })
}

test "a dispatcher finds a hazard in its own list, or at the top of the queue" {
  with_server(() => {
    Town { dee, red, ann, bo, cy, .. } = set_up_town()
    a = [ann.file(), bo.file()][0].incident_id
    expect cy.client.post("/reports", `{"hazard":"flood"}`).status() == 400
    cys = cy.warn_of("wire_down")
    c = cys.incident_id
    expect queue(dee, "") == [(a, 0), (c, 1)] and queue(dee, "?hazards=first") == [(c, 1), (a, 0)]
    for bad in ["last", "First", "true", ""] {
      expect dee.client.get("/incidents/unassigned?hazards={bad}").status() == 400
    }

    listed = dee.client.get("/hazards")
    expect ids_in(listed) == [cys.id] and listed.text_at("items.0.address") == "cy's house"
    as_report = dee.client.get("/incidents/{c}/reports").json_at("items.0")
    expect listed.json_at("items.0")
      == "{as_report.trim_suffix("\}")},\"incident_id\":{c},\"crew_id\":null\}"

    expect ids_in(red.client.get("/hazards")) == []
    for client in [cy.client, admin()] { expect client.get("/hazards").status() == 403 }
  })
}

test "hazards are paged from the lowest id, and a crew sees those of the incidents that it has" {
  with_server(() => {
    Town { dee, red, blue, ann, bo, cy, .. } = set_up_town()
    (anns, cys, bos) = (ann.warn_of("fire"), cy.warn_of("fire"), bo.warn_of("fire"))
    first = dee.client.get("/hazards?limit=2")
    expect ids_in(first) == [anns.id, cys.id]
    expect ids_in(dee.client.get("/hazards?after={first.text_at("next")}")) == [bos.id]

    _ = dee.assign(anns.incident_id, red)
    reds = red.client.get("/hazards?limit=1")
    expect ids_in(reds) == [anns.id] and reds.int_at("items.0.crew_id") == red.id
    expect ids_in(red.client.get("/hazards?after={reds.text_at("next")}")) == [bos.id]

    expect dee.assign(anns.incident_id, blue).int_at("live_hazards") == 2
    expect ids_in(red.client.get("/hazards")) == []
    expect ids_in(blue.client.get("/hazards")) == [anns.id, bos.id]
  })
}

// ## Clearing

// Returns the status of an incident's report at this position, who cleared it, and their note.
fn clearing_of(person: Person, id: Int, at: Int) -> (Text, Int, Text) {
  listed = person.client.get("/incidents/{id}/reports")
  (
    listed.text_at("items.{at}.hazard_status"),
    listed.int_at("items.{at}.cleared_by"),
    listed.text_at("items.{at}.cleared_note"),
  )
}

test "a dispatcher dismisses a false alarm with a note, which the customer doesn't see" {
  with_server(() => {
    Town { dee, ann, bo, cy, .. } = set_up_town()
    c = List.filled_by(3, _ => cy.warn_of("fire"))[0].incident_id
    (anns, a) = (ann.warn_of("pole_down").id, bo.file().incident_id)
    expect queue(dee, "?hazards=first") == [(a, 1), (c, 3)]
    expect are_null(dee.client.get("/incidents/{a}/reports"), "items.0.", clearing_fields)

    expect dee.clear(a, [anns]).status() == 400
    expect dee.clear(a, [anns], "A phone company's pole").status() == 200
    expect queue(dee, "?hazards=first") == [(c, 3), (a, 0)]
    expect clearing_of(dee, a, 0) == ("dismissed", dee.id, "A phone company's pole")

    seen = ann.client.get("/reports/{anns}")
    expect seen.text_at("hazard") == "pole_down" and seen.text_at("hazard_status") == "dismissed"
    expect not seen.contains("phone") and not seen.contains("cleared")
  })
}

test "a clearing takes all that it names or none, and is only repeated under its key" {
  with_server(() => {
    Town { dee, red, blue, ann, bo, cy, .. } = set_up_town()
    (first, bos, cys) = (ann.warn_of("fire"), bo.file().id, cy.warn_of("fire").id)
    (anns, a) = (first.id, first.incident_id)
    _ = dee.assign(a, red)

    expect is_conflict(red.clear(a, [anns, bos]), "hazard_not_live")
    elsewhere = red.clear(a, [anns, bos, cys])
    expect is_conflict(elsewhere, "report_elsewhere")
    for missing in [99, 0, -1, Int.max_value()] {
      expect red.clear(a, [anns, bos, missing]).body == elsewhere.body
    }

    expect blue.clear(a, [anns]).status() == 404 and ann.clear(a, [anns]).status() == 403
    expect hazard_status_for(ann, anns) == "live"

    keyed = red.under_key("k")
    (cleared, repeated) = (keyed.clear(a, [anns, anns]), keyed.clear(a, [anns, anns]))
    expect cleared.status() == 200 and repeated.status() == 200 and repeated.body == cleared.body
    expect is_conflict(red.clear(a, [anns, anns]), "hazard_not_live")
    expect clearing_of(red, a, 0) == ("made_safe", red.id, "")
  })
}

test "a clearing is refused for its role, then its body, its incident, and last its reports" {
  with_server(() => {
    Town { dee, red, blue, ann, cy, .. } = set_up_town()
    (a, c) = (ann.file().incident_id, cy.file().incident_id)
    _ = (dee.assign(a, red), dee.merge(a, c), dee.close(c))

    path = "/incidents/99/hazards/clear"
    for client in [ann.client, admin()] { expect client.post(path, `{`).status() == 403 }
    expect dee.clear(99, [99], " \n\t").status() == 400
    for person in [dee, red] {
      for body in [
        `{`,
        `{}`,
        `{"report_ids":[1],"note":null}`,
        `{"report_ids":[1],"note":"a\u0000"}`,
      ] {
        expect person.client.post(path, body).status() == 400
      }

      expect person.clear(99, [], "why").status() == 400
      expect person.clear(99, [99], "é".repeat(2001)).status() == 400
      expect person.clear(99, [99], "é".repeat(2000)).status() == 404
      expect is_conflict(person.clear(a, [99], "why"), "incident_merged")
      expect is_conflict(person.clear(c, [99], "why"), "incident_closed")
    }

    for id in [a, c] {
      expect blue.clear(id, [99]).body == blue.clear(99, [99]).body
    }
  })
}

test "of a crew and a dispatcher who clear a hazard at once, just one is recorded" {
  with_server(() => {
    Town { dee, red, ann, .. } = set_up_town()
    anns = ann.warn_of("fire")
    a = anns.incident_id
    _ = dee.assign(a, red)
    (reds, dees) = simulate(only: [], () => {
      tasks.all(() => red.clear(a, [anns.id], "Put out"), () => dee.clear(a, [anns.id], "A grill"))
    })

    if reds.status() == 200 {
      expect is_conflict(dees, "hazard_not_live")
      expect clearing_of(dee, a, 0) == ("made_safe", red.id, "Put out")
    } else {
      expect dees.status() == 200 and is_conflict(reds, "hazard_not_live")
      expect clearing_of(dee, a, 0) == ("dismissed", dee.id, "A grill")
    }
  })
}

test "the database refuses to drop a hazard, or to undo or rewrite its clearing" {
  with_server(() => {
    Town { dee, red, ann, .. } = set_up_town()
    a = List.filled_by(3, _ => ann.warn_of("fire"))[0].incident_id
    for id in [1, 2] { _ = dee.clear(a, [id], "A grill") }

    rewrites: List<Sql> = [
      "update report set hazard = null, hazard_status = null where id = 3",
      "update report set hazard_status = 'live', clearing_id = null where id = 1",
      "update report set hazard_status = 'made_safe' where id = 1",
      "update report set clearing_id = 2 where id = 1",
    ]
    for rewrite in rewrites {
      expect refusal_of([rewrite]).contains("hazard_is_not_rewritten")
    }

    expect refusal_of(["update report set hazard_status = null where id = 3"])
      .contains("hazard_has_status")
    expect refusal_of(["update report set hazard_status = 'dismissed'"])
      .contains("cleared_on_record")
    expect refusal_of(["update clearing set cleared_by = {red.id}"]).contains("clearing_is_final")
    expect refusal_of(["delete from clearing"]).contains("report_clearing_id_fkey")
  })
}

// ## While a hazard is live

test "an incident is neither repaired nor closed until its last hazard is cleared" {
  with_server(() => {
    Town { dee, red, blue, ann, bo, .. } = set_up_town()
    anns = ann.warn_of("wire_down")
    a = anns.incident_id
    _ = dee.assign(a, red)
    expect red.record(a, "on_site").status() == 201
    expect blue.record(a, "repaired").status() == 404
    expect is_conflict(red.record(a, "repaired"), "hazard_live")
    expect is_conflict(dee.close(a), "hazard_live")

    bos = bo.warn_of("wire_down")
    cleared = red.clear(a, [anns.id])
    expect cleared.int_at("id") == a and cleared.int_at("live_hazards") == 1
    expect cleared.text_at("stage") == "on_site"
    expect dee.client.get("/incidents/{a}/progress").int_at("items.size") == 1
    expect is_conflict(dee.close(a), "hazard_live")

    expect red.clear(a, [bos.id]).status() == 200 and red.record(a, "repaired").status() == 201
    expect dee.close(a).status() == 200
    expect hazard_status_for(ann, anns.id) == "made_safe"
      and hazard_status_for(bo, bos.id) == "made_safe"
    for at in [0, 1] { expect clearing_of(dee, a, at) == ("made_safe", red.id, "") }
  })
}

test "a hazard that's split off holds up the new incident, and leaves the old one's crew" {
  with_server(() => {
    Town { dee, red, ann, bo, .. } = set_up_town()
    (anns, a) = (ann.warn_of("wire_down").id, bo.file().incident_id)
    _ = dee.assign(a, red)
    split = dee.split(a, [anns])
    b = split.int_at("id")

    expect dee.incident(a).int_at("live_hazards") == 0 and dee.close(a).status() == 200
    expect split.int_at("live_hazards") == 1 and is_conflict(dee.close(b), "hazard_live")
    expect ids_in(red.client.get("/hazards")) == [] and red.clear(b, [anns]).status() == 404
    listed = dee.client.get("/hazards")
    expect ids_in(listed) == [anns] and listed.int_at("items.0.incident_id") == b
    expect listed.json_at("items.0.crew_id") == "null"
  })
}

test "a hazard that's merged into a repaired incident holds it up, and a cleared one stays so" {
  with_server(() => {
    Town { dee, blue, ann, cy, .. } = set_up_town()
    (anns, cys) = (ann.warn_of("pole_down"), cy.warn_of("fire"))
    (a, c) = (anns.incident_id, cys.incident_id)
    _ = dee.assign(c, blue)
    expect blue.clear(c, [cys.id]).status() == 200 and blue.record(c, "repaired").status() == 201
    before = dee.client.get("/incidents/{c}/reports")
    expect before.text_at("items.0.cleared_at") > before.text_at("items.0.filed_at")

    merged = dee.merge(a, c)
    expect merged.int_at("crew_id") == blue.id and merged.json_at("stage") == "null"
    expect merged.int_at("live_hazards") == 1 and is_conflict(dee.close(c), "hazard_live")
    expect dee.incident(a).int_at("live_hazards") == 0
    listed = blue.client.get("/hazards")
    expect ids_in(listed) == [anns.id] and listed.int_at("items.0.incident_id") == c
    expect hazard_status_for(cy, cys.id) == "made_safe"
    expect dee.client.get("/incidents/{c}/reports").json_at("items.1") == before.json_at("items.0")
  })
}

test "a hazard that races with a close stops it, or starts a new incident" {
  with_server(() => {
    Town { dee, ann, bo, .. } = set_up_town()
    a = ann.file().incident_id
    (closed, bos) =
      simulate(only: [], () => tasks.all(() => dee.close(a), () => bo.warn_of("wire_down")))
    if bos.incident_id == a {
      expect is_conflict(closed, "hazard_live")
    } else {
      expect closed.text_at("status") == "closed"
    }

    expect dee.incident(bos.incident_id).text_at("status") == "open"
  })
}
