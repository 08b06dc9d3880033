// The states of an incident, and how it may change. Nothing here touches the database.
import json { Json }
import sql { Row }
import ./access { CrewId, IncidentId }

pub type Status = open
pub Status is Json, Row

pub data Incident { id: IncidentId, status: Status, crew_id: CrewId? }
pub Incident is Row

// Gives the incident to a crew, or with none, to nobody.
pub fn Incident.assigned(self, crew_id: CrewId?) -> Incident { Incident { ..self, crew_id } }
