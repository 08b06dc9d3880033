import server/scenarios { anonymous }
import ./helpers {
  add_crew, add_customer, add_dispatcher, add_feeder, admin, named, with_server, with_token,
}

with scenarios

test "the administrator adds feeders, each under its own name" {
  with_server(() => {
    expect add_feeder("North") != add_feeder("South")
    expect admin().post("/feeders", named("North")).status() == 409
    expect admin().post("/feeders", named(" ")).status() == 400
    expect anonymous().post("/feeders", named("East")).status() == 401
  })
}

test "a customer is connected to a feeder that exists" {
  with_server(() => {
    north = add_feeder("North")
    _ = add_customer("ann", north)
    expect admin().post("/customers", `{"name":"bo","address":"x","feeder_id":99}`).status() == 404

    listed = admin().get("/customers")
    expect listed.int_at("items.size") == 1 and listed.int_at("items.0.feeder_id") == north
  })
}

test "only the office looks people up, and only the administrator adds them" {
  with_server(() => {
    (ann, crew, dee) =
      (add_customer("ann", add_feeder("North")), add_crew("Red"), add_dispatcher("dee"))
    for path in ["/feeders", "/customers", "/crews", "/dispatchers"] {
      expect dee.client.get(path).int_at("items.size") == 1
      expect ann.client.get(path).status() == 403 and crew.client.get(path).status() == 403
      for person in [ann, crew, dee] { expect person.client.post(path, named("x")).status() == 403 }
    }
  })
}

test "only the administrator hands out tokens, and a new token ends the last one" {
  with_server(() => {
    dee = add_dispatcher("dee")
    expect dee.client.post("/accounts/{dee.id}/token", "").status() == 403
    expect admin().post("/accounts/99/token", "").status() == 404

    token = admin().post("/accounts/{dee.id}/token", "").text_at("token")
    expect dee.client.get("/crews").status() == 401
    expect with_token("dee", token).get("/crews").status() == 200
  })
}
