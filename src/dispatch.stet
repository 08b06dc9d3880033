// What dispatchers do to incidents.
import error
import json { Json }
import server/db { Tx }
import server/verbs { Verbs }
import ./access { CrewId, IncidentId }
import ./callers { Dispatcher, Router }
import ./incidents { Summary }
import ./lifecycle { Incident }

pub fn add_routes(edit router: Router) {
  router.change("PUT /incidents/:id/crew", assign_crew)
  router.change("DELETE /incidents/:id/crew", remove_crew)
}

fn lock_incident(dispatcher: Dispatcher, edit tx: Tx, id: IncidentId) -> Incident {
  tx.find_for_update<Incident>(access.incidents_to_dispatch(dispatcher), id)
    else fail error.not_found("There's no such incident.")
}

// ## Crews

data Assignment is Json { crew_id: CrewId }

fn assign_crew(dispatcher: Dispatcher, edit tx: Tx, id: IncidentId, body: Assignment) -> Summary {
  crew = tx.one<CrewId>(
    "select id from {access.crews_to_assign(dispatcher)} where id = {body.crew_id}"
  ) else fail error.not_found("There's no such crew.")
  set_crew(dispatcher, edit tx, id, crew)
}

fn remove_crew(dispatcher: Dispatcher, edit tx: Tx, id: IncidentId) -> Summary {
  set_crew(dispatcher, edit tx, id, none)
}

fn set_crew(dispatcher: Dispatcher, edit tx: Tx, id: IncidentId, crew: CrewId?) -> Summary {
  incident = lock_incident(dispatcher, edit tx, id)
  tx.save(access.incidents_to_dispatch(dispatcher), incident, incident.assigned(crew))
  incidents.summary(dispatcher.as_responder(), edit tx, id)
}
