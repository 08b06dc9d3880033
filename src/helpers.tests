// Steps that the scenes share. A scene runs the real server beside an empty database, on a
// simulated network and clock.
import json
import sql
import server/db { Schema }
import server/scenarios { Reply, TestClient, as_user }
import server/test_db
import ./database
import ./main

const admin_token: Str = "the admin's token for tests"

pub fn with_server(scene: fn()) { with_rows([], scene) }

// Starts the server on a database that has some rows already.
pub fn with_rows(inserts: [Sql], scene: fn()) {
  run_server(database.Migrations.steps, inserts, scene)
}

// The same, for rows that an earlier build stored. The server then runs the migration whose
// statement has these words, and all that follow. A step's own name can't be read.
pub fn with_rows_before(words: Str, inserts: [Sql], scene: fn()) {
  steps = database.Migrations.steps
  at = steps.find_where(step => step.statement().with_placeholders().contains(words))
    else panic("no migration has those words")
  run_server(steps[..at], inserts, scene)
}

fn run_server(steps: [db.Step], inserts: [Sql], scene: fn()) {
  settings: [Str] = ["ADMIN_TOKEN={admin_token}"]
  test_db.run(main.main, steps, settings: settings, inserts: inserts, scene)
}

pub fn with_token(name: Str, token: Str) -> TestClient {
  as_user(name).with_header("authorization", "Bearer {token}")
}

pub fn admin() -> TestClient { with_token("admin", admin_token) }

pub fn named(name: Str) -> Text { json.object().put("name", name).finish() }

pub fn add_feeder(name: Str) -> Int { admin().post("/feeders", named(name)).int_at("id") }

pub data Person { id: Int, client: TestClient }

// Returns the same person, who now sends this idempotency key.
pub fn Person.under_key(self, key: Str) -> Person {
  Person { id: @id, client: @client.with_header("idempotency-key", key) }
}

fn add_person(path: Str, name: Str, body: Str) -> Person {
  id = admin().post(path, body).int_at("id")
  Person { id, client: with_token(name, admin().post("/accounts/{id}/token", "").text_at("token")) }
}

fn customer_body(name: Str, feeder_id: Int) -> Text {
  json.object()
    .put("name", name)
    .put("address", "{name}'s house")
    .put("feeder_id", feeder_id)
    .finish()
}

pub fn add_customer(name: Str, feeder_id: Int) -> Person {
  add_person("/customers", name, customer_body(name, feeder_id))
}

pub fn add_crew(name: Str) -> Person { add_person("/crews", name, named(name)) }
pub fn add_dispatcher(name: Str) -> Person { add_person("/dispatchers", name, named(name)) }

// Ann, Bo and Di are on North, and Cy is on South. Dee is a dispatcher, and Red and Blue are crews.
// Nobody has reported, so each test shows who does. By custom, `a` is the incident that Ann starts,
// `c` is Cy's, and `anns` is Ann's report.
pub data Town {
  north: Int,
  south: Int,
  ann: Person,
  bo: Person,
  cy: Person,
  di: Person,
  dee: Person,
  red: Person,
  blue: Person,
}

pub fn set_up_town() -> Town {
  (north, south) = (add_feeder("North"), add_feeder("South"))
  town = Town {
    north,
    south,
    ann: enter("/customers", "ann", customer_body("ann", north)),
    bo: enter("/customers", "bo", customer_body("bo", north)),
    cy: enter("/customers", "cy", customer_body("cy", south)),
    di: enter("/customers", "di", customer_body("di", north)),
    dee: enter("/dispatchers", "dee", named("dee")),
    red: enter("/crews", "Red", named("Red")),
    blue: enter("/crews", "Blue", named("Blue")),
  }

  // The tokens are set by SQL, since the fewer requests a test sends, the more orders a race gets.
  expect refusal_of(["update account set token_hash = sha256(('token-of-account-' || id)::bytea)"])
    == "nothing was refused"
  town
}

fn enter(path: Str, name: Str, body: Str) -> Person {
  account(admin().post(path, body).int_at("id"), name)
}

// Someone whose token was set by SQL.
pub fn account(id: Int, name: Str) -> Person {
  Person { id, client: with_token(name, "token-of-account-{id}") }
}

pub data Filed is json.Json { id: Int, incident_id: Int }

pub fn Person.file(self) -> Filed {
  reply = @client.post("/reports", `{"description":"The lights are out."}`)
  expect reply.status() == 201
  json.decode<Filed>(reply.body)
}

// Has two neighbors report in turn. Returns their incident's id, and then each report's.
pub fn both_file(first: Person, second: Person) -> (Int, Int, Int) {
  (earlier, later) = (first.file(), second.file())
  (earlier.incident_id, earlier.id, later.id)
}

pub fn Person.warn_of(self, hazard: Str) -> Filed {
  reply = @client.post("/reports", json.object().put("hazard", hazard).finish())
  expect reply.status() == 201 and reply.text_at("status") == "open"
  expect reply.text_at("hazard") == hazard and reply.text_at("hazard_status") == "live"
  json.decode<Filed>(reply.body)
}

// Returns the one number that a query gives.
pub fn count(query: Sql) -> Int {
  text = copy test_db.rows(query)[0][0] else panic("the count is null")
  text.to_int() else panic("the count isn't a number")
}

// Sends the statements in one transaction from outside the server, and returns why the database
// refused them.
pub fn refusal_of(statements: [Sql]) -> Text {
  with db.Pool = db.new_pool(), db.Db = test_db.of_scene() {
    db.transaction(tx => {
      for statement in statements { tx.execute(db.unchecked(statement)) }
    }) catch e {
      return "{e.operator_message()}"
    }
  }

  "nothing was refused"
}

// Returns the `id` of each item in a list.
pub fn ids_in(reply: Reply) -> List<Int> {
  List.filled_by(reply.int_at("items.size"), i => reply.int_at("items.{i}.id"))
}

pub fn Person.assign(self, incident_id: Int, crew: Person) -> Reply {
  @client.put("/incidents/{incident_id}/crew", json.object().put("crew_id", crew.id).finish())
}

// `flag` is the JSON to send as `if_unassigned`.
pub fn Person.assign_if_unassigned(
  self,
  incident_id: Int,
  crew: Person,
  flag: Str = "true",
) -> Reply {
  @client.put("/incidents/{incident_id}/crew", "\{\"crew_id\":{crew.id},\"if_unassigned\":{flag}\}")
}

pub fn is_conflict(reply: Reply, code: Str) -> Bool {
  reply.status() == 409 and reply.text_at("code") == code
}

pub fn Person.record(self, incident_id: Int, stage: Str, note: Str = "") -> Reply {
  body = json.object().put("stage", stage).put("note", note)
  @client.post("/incidents/{incident_id}/progress", body.finish())
}

pub fn Person.close(self, incident_id: Int) -> Reply {
  @client.post("/incidents/{incident_id}/close", "")
}

pub fn Person.merge(self, source: Int, target: Int) -> Reply {
  @client.post("/incidents/{source}/merge", json.object().put("into", target).finish())
}

pub fn Person.incident(self, id: Int) -> Reply { @client.get("/incidents/{id}") }

pub fn Person.report_ids_in(self, incident_id: Int) -> List<Int> {
  ids_in(@client.get("/incidents/{incident_id}/reports"))
}

pub fn Person.split(self, incident_id: Int, report_ids: [Int]) -> Reply {
  body = json.object().put("report_ids", report_ids)
  @client.post("/incidents/{incident_id}/split", body.finish())
}

pub fn Person.move(self, source: Int, report_ids: [Int], target: Int) -> Reply {
  body = json.object().put("report_ids", report_ids).put("into", target)
  @client.post("/incidents/{source}/move", body.finish())
}

pub fn Person.clear(self, incident_id: Int, report_ids: [Int], note: Str? = none) -> Reply {
  var body = json.object().put("report_ids", report_ids)
  if note is some(text) { body = body.put("note", text) }
  @client.post("/incidents/{incident_id}/hazards/clear", body.finish())
}

// Assigns a crew, which then records this stage.
pub fn Person.send_crew(self, crew: Person, incident_id: Int, stage: Str) {
  expect @assign(incident_id, crew).status() == 200
  expect crew.record(incident_id, stage).status() == 201
}

pub fn Person.progress_count(self, id: Int) -> Int {
  @client.get("/incidents/{id}/progress").int_at("items.size")
}

fn stage_at(reply: Reply, path: Str) -> Text { reply.json_at(path).replace(`"`, "") }

pub fn crew_and_stage(summary: Reply) -> (Int, Text) {
  (summary.int_at("crew_id"), stage_at(summary, "stage"))
}

// Returns the stage of a customer's latest report, whose incident has to have a crew.
pub fn stage_for(customer: Person) -> Text {
  reports = customer.client.get("/reports")
  expect reports.json_at("items.0.has_crew") == "true"
  stage_at(reports, "items.0.stage")
}
