// Crews record how a repair is going.
import json { Json }
import sql { Row }
import server/db { Page, Tx }
import server/http { Created }
import server/row
import server/verbs { Verbs }
import ./access { CrewId, IncidentId, ProgressId }
import ./callers { Crew, Responder, Router }
import ./hazards
import ./incidents
import ./inputs { FreeText, Paging }
import ./lifecycle { Stage }
import ./locks

pub fn add_routes(edit router: Router) {
  router.change("POST /incidents/:id/progress", record_progress)
  router.query("GET /incidents/:id/progress", list_progress)
}

data NewProgress is Json { stage: Stage, note: FreeText = "" }

data ProgressEntry is Json, Row {
  id: ProgressId,
  crew_id: CrewId,
  stage: Stage,
  note: Text,
  recorded_at: Moment,
}

fn record_progress(
  crew: Crew,
  edit tx: Tx,
  id: IncidentId,
  new: NewProgress,
) -> Created<ProgressEntry> {
  // The lock keeps the incident theirs until the commit.
  incident = locks.assigned_incident(crew, edit tx, id)
  has_live_hazard = hazards.any_live(crew.as_responder(), edit tx, incident.id)
  advanced = incident.advanced(crew, new.stage, has_live_hazard)
  locks.save(edit tx, access.incidents_to_repair(crew), incident, advanced)
  Created(add_progress(crew, edit tx, incident.id, new))
}

// The default time is when the transaction began, which may be before a report that it waited for.
fn add_progress(crew: Crew, edit tx: Tx, id: IncidentId, new: NewProgress) -> ProgressEntry {
  row.required(tx.execute_one<ProgressEntry>("""
    insert into {access.own_progress(crew)} (incident_id, crew_id, stage, note, recorded_at)
    values ({id}, {crew.id}, {new.stage}, {new.note}, clock_timestamp()) returning *
    """))
}

fn list_progress(
  responder: Responder,
  edit tx: Tx,
  id: IncidentId,
  paging: Paging,
) -> Page<ProgressEntry> {
  incident = incidents.find_visible(responder, edit tx, id)
  tx.page<ProgressEntry>(access.scope(responder).progress_in(incident.id), "id", paging.page())
}
