import server/scenarios { anonymous }
import ./helpers { add_feeder, admin, named, with_server }

with scenarios

test "the administrator adds feeders, each under its own name" {
  with_server(() => {
    expect add_feeder("North") != add_feeder("South")
    expect admin().post("/feeders", named("North")).status() == 409
    expect admin().post("/feeders", named(" ")).status() == 400
    expect anonymous().post("/feeders", named("East")).status() == 401
  })
}
