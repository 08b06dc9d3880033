// Staff find the hazards that customers have reported.
import server/db { Page }
import server/verbs { Verbs }
import ./access { LiveHazard }
import ./callers { Responder, Router }
import ./directory { Paging }
import ./incidents

pub fn add_routes(edit router: Router) { router.read("GET /hazards", list_hazards) }

// ## Finding

fn list_hazards(responder: Responder, paging: Paging) -> Page<LiveHazard> {
  claim if succeeds {
    every item in result.items { incidents.may_see(responder, item.crew_id) }
  }

  page = db.page<LiveHazard>(access.scope(responder).live_hazards(), "id", paging.page())
  for item in page.items { incidents.check_in_scope(responder, item.crew_id) }
  page
}
