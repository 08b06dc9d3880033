// The states of an incident, and how it may change. Nothing here touches the database.
import json { Json }
import sql { Row }
import ./access { CrewId, IncidentId }

pub type Status = open
pub Status is Json, Row

// How far the incident's crew has got. A repair can fail, so these may come in any order.
pub type Stage = en_route | on_site | repairing | repaired
pub Stage is Json, Row

pub data Incident { id: IncidentId, status: Status, crew_id: CrewId?, stage: Stage? }
pub Incident is Row

// Gives the incident to a crew, or with none, to nobody.
pub fn Incident.assigned(self, crew_id: CrewId?) -> Incident {
  claim result.crew_id == crew_id and result.id == @id and result.status == @status

  // Customers are never told that a crew is on site because the last one was.
  claim result.stage == if crew_id == @crew_id { @stage } else { none }

  if crew_id == @crew_id { self } else { Incident { ..self, crew_id, stage: none } }
}

pub fn Incident.advanced(self, stage: Stage) -> Incident { Incident { ..self, stage } }
