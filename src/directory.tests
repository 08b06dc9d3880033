import json
import server/scenarios { anonymous }
import ./helpers {
  add_crew, add_customer, add_dispatcher, add_feeder, admin, is_conflict, named, with_server,
  with_token,
}

with scenarios

test "the administrator adds feeders, each under its own name" {
  with_server(() => {
    expect add_feeder("North") != add_feeder("South")
    expect admin().post("/feeders", named("North")).status() == 409
    expect admin().post("/feeders", named(" ")).status() == 400
    expect anonymous().post("/feeders", named("East")).status() == 401
  })
}

test "feeders' names differ by case, and a name or an address has 1 to 200 characters" {
  with_server(() => {
    north = add_feeder("North")
    expect admin().post("/feeders", named("north")).status() == 201
    expect is_conflict(admin().post("/feeders", named("North")), "name_taken")

    for (text, status) in [("é".repeat(200), 201), ("é".repeat(201), 400), (" ", 400)] {
      customer = json.object().put("name", "ann").put("address", text).put("feeder_id", north)
      expect admin().post("/feeders", named(text)).status() == status
      expect admin().post("/customers", customer.finish()).status() == status
    }
  })
}

test "a customer is connected to a feeder that exists" {
  with_server(() => {
    north = add_feeder("North")
    _ = add_customer("ann", north)
    expect admin().post("/customers", `{"name":"bo","address":"x","feeder_id":99}`).status() == 404

    listed = admin().get("/customers")
    expect listed.int_at("items.size") == 1 and listed.int_at("items.0.feeder_id") == north
  })
}

test "only the office looks people up, and only the administrator adds them" {
  with_server(() => {
    (ann, crew, dee) =
      (add_customer("ann", add_feeder("North")), add_crew("Red"), add_dispatcher("dee"))
    for path in ["/feeders", "/customers", "/crews", "/dispatchers"] {
      expect dee.client.get(path).int_at("items.size") == 1
      expect ann.client.get(path).status() == 403 and crew.client.get(path).status() == 403
      for person in [ann, crew, dee] { expect person.client.post(path, named("x")).status() == 403 }
    }
  })
}

test "only the administrator hands out tokens, and a new token ends the last one" {
  with_server(() => {
    dee = add_dispatcher("dee")
    expect dee.client.post("/accounts/{dee.id}/token", "").status() == 403
    expect admin().post("/accounts/99/token", "").status() == 404

    token = admin().post("/accounts/{dee.id}/token", "").text_at("token")
    expect dee.client.get("/crews").status() == 401
    expect with_token("dee", token).get("/crews").status() == 200
  })
}

test "a token that's issued again under the same idempotency key is a new one" {
  with_server(() => {
    (path, keyed) =
      ("/accounts/{add_crew("Blue").id}/token", admin().with_header("idempotency-key", "k"))
    (first, second) = (keyed.post(path, ""), keyed.post(path, ""))
    expect first.status() == 201 and second.status() == 201
    expect first.text_at("token") != second.text_at("token")
    expect with_token("Blue", first.text_at("token")).get("/incidents").status() == 401
    expect with_token("Blue", second.text_at("token")).get("/incidents").status() == 200
  })
}
