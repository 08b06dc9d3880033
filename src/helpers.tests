// Steps that the scenes share. A scene runs the real server beside an empty database, on a
// simulated network and clock.
import json
import server/db { Schema }
import server/scenarios { TestClient, as_user }
import server/test_db
import ./database
import ./main

const admin_token: Str = "the admin's token for tests"

pub fn with_server(scene: fn()) {
  test_db.run(main.main, database.Migrations.steps, settings: ["ADMIN_TOKEN={admin_token}"], scene)
}

pub fn with_token(name: Str, token: Str) -> TestClient {
  as_user(name).with_header("authorization", "Bearer {token}")
}

pub fn admin() -> TestClient { with_token("admin", admin_token) }

pub fn named(name: Str) -> Text { json.object().put("name", name).finish() }

pub fn add_feeder(name: Str) -> Int { admin().post("/feeders", named(name)).int_at("id") }

pub data Person { id: Int, client: TestClient }

fn add_person(path: Str, name: Str, body: Str) -> Person {
  id = admin().post(path, body).int_at("id")
  Person { id, client: with_token(name, admin().post("/accounts/{id}/token", "").text_at("token")) }
}

pub fn add_customer(name: Str, feeder_id: Int) -> Person {
  body =
    json.object().put("name", name).put("address", "{name}'s house").put("feeder_id", feeder_id)
  add_person("/customers", name, body.finish())
}

pub fn add_crew(name: Str) -> Person { add_person("/crews", name, named(name)) }
pub fn add_dispatcher(name: Str) -> Person { add_person("/dispatchers", name, named(name)) }
