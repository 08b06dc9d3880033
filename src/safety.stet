// The dangers that a report may tell of. Nothing here touches the database.
import json { Json }
import sql { Row }

pub type Hazard = wire_down | pole_down | fire
pub Hazard is Json, Row

pub type HazardStatus = live | made_safe | dismissed
pub HazardStatus is Json, Row
