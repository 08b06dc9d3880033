import server/scenarios
import ./helpers { admin, ids_in, set_up_town, with_server }

with scenarios

// ## Crews

test "a crew sees an incident only while it's assigned" {
  with_server(() => {
    town = set_up_town()
    (id, red) = (town.incident_id, town.red.client)
    expect ids_in(red.get("/incidents")) == [] and red.get("/incidents/{id}").status() == 404

    expect town.dee.assign(id, town.red).int_at("crew_id") == town.red.id
    expect ids_in(red.get("/incidents")) == [id]
    expect ids_in(red.get("/incidents/{id}/reports")) == [town.anns, town.bos]
    expect town.ann.client.get("/reports/{town.anns}").json_at("has_crew") == "true"

    expect town.dee.assign(id, town.blue).status() == 200
    expect red.get("/incidents/{id}/reports").status() == 404

    expect town.dee.client.delete("/incidents/{id}/crew").json_at("crew_id") == "null"
    expect town.blue.client.get("/incidents/{id}").status() == 404
    expect town.ann.client.get("/reports/{town.anns}").json_at("has_crew") == "false"
  })
}

test "only a dispatcher assigns, and only a crew can be assigned" {
  with_server(() => {
    town = set_up_town()
    id = town.incident_id
    for client in [admin(), town.ann.client, town.red.client] {
      expect client.put("/incidents/{id}/crew", "\{\"crew_id\":{town.red.id}\}").status() == 403
      expect client.delete("/incidents/{id}/crew").status() == 403
    }

    expect town.dee.assign(id, town.ann).status() == 404
    expect town.dee.assign(99, town.red).status() == 404
  })
}
