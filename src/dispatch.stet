// What dispatchers do to incidents.
import error
import json { Json }
import server/db { Tx }
import server/row
import server/verbs { Verbs }
import ./access { CrewId, IncidentId }
import ./callers { Dispatcher, Router }
import ./hazards
import ./incidents { Summary }
import ./locks

pub fn add_routes(edit router: Router) {
  router.change("PUT /incidents/:id/crew", assign_crew)
  router.change("DELETE /incidents/:id/crew", remove_crew)
  router.change("POST /incidents/:id/close", close)
}

// ## Crews

data Assignment is Json { crew_id: CrewId, if_unassigned: Bool = false }

fn assign_crew(dispatcher: Dispatcher, edit tx: Tx, id: IncidentId, body: Assignment) -> Summary {
  claim before set_crew(_, _, _, _, if_unassigned) { if_unassigned == body.if_unassigned }

  crew = tx.one<CrewId>(
    "select id from {access.crews_to_assign(dispatcher)} where id = {body.crew_id}"
  ) else fail error.not_found("There's no such crew.")
  set_crew(dispatcher, edit tx, id, crew, body.if_unassigned)
}

fn remove_crew(dispatcher: Dispatcher, edit tx: Tx, id: IncidentId) -> Summary {
  set_crew(dispatcher, edit tx, id, none, if_unassigned: false)
}

fn set_crew(
  dispatcher: Dispatcher,
  edit tx: Tx,
  id: IncidentId,
  crew: CrewId?,
  if_unassigned: Bool,
) -> Summary {
  claim if succeeds {
    any locks.save(_, _, _, saved) returned _ { saved.crew_id == crew }
  }

  // With `if_unassigned`, no crew is ever taken off.
  claim if if_unassigned {
    every locks.save(_, _, was, saved) returned _ { was.crew_id is none or saved == was }
  }

  incident = locks.one_incident(dispatcher, edit tx, id)
  assigned = incident.assigned(crew, if_unassigned)
  locks.save(edit tx, access.incidents_to_dispatch(dispatcher), incident, assigned)
  incidents.summary(dispatcher.as_responder(), edit tx, id)
}

// ## Closing

fn close(dispatcher: Dispatcher, edit tx: Tx, id: IncidentId) -> Summary {
  // It never succeeds without saving the incident that was asked for as closed, in their name.
  claim if succeeds {
    any locks.save(_, _, was, saved) returned _ {
      saved.status == :closed
        and saved.closed_by == some(dispatcher.id)
        and any locks.incident(_, _, asked) returned locked { asked == id and locked == was }
    }
  }

  incident = locks.one_incident(dispatcher, edit tx, id)
  has_live_hazard = hazards.any_live(dispatcher.as_responder(), edit tx, incident.id)

  // `now()` is when the transaction began, which may be before a report that it then waited for.
  now = row.required(tx.one<Moment>("select clock_timestamp()"))
  closed = incident.closed(dispatcher, now, has_live_hazard)
  locks.save(edit tx, access.incidents_to_dispatch(dispatcher), incident, closed)
  incidents.summary(dispatcher.as_responder(), edit tx, id)
}
