// The states of an incident.
import json { Json }
import sql { Row }

pub type Status = open
pub Status is Json, Row
