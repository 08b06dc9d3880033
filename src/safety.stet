// The dangers that a report may tell of, and how they're cleared. Nothing here touches the
// database.
import error
import json { Json }
import sql { Row }
import ./access { ReportId }
import ./callers { Responder }

pub type Hazard = wire_down | pole_down | fire
pub Hazard is Json, Row

pub type HazardStatus = live | made_safe | dismissed
pub HazardStatus is Json, Row

// Returns what a clearing makes of its hazards.
pub fn outcome(by: Responder, note: Str) -> HazardStatus {
  claim succeeds == (by.who is :crew(_) or not note.is_blank())
  claim if succeeds {
    result == if by.who is :dispatcher(_) { :dismissed } else { :made_safe }
  }

  if by.who is :crew(_) { return :made_safe }
  if note.is_blank() { fail error.bad_request("Dismissing a hazard needs a note.") }
  :dismissed
}

pub data HeldReport { id: ReportId, hazard_status: HazardStatus? }
pub HeldReport is Row

// Fails unless each `named` report is among those `held` by the incident, and has a live hazard.
pub fn check_clearing(held: [HeldReport], named: [ReportId]) {
  claim succeeds == every id in named {
    any report in held { report.id == id and report.hazard_status is some(:live) }
  }

  wanted = Set.of(named)
  if not Set.of(held.map(report => report.id)).has_all(wanted) {
    fail error.conflict("One of those reports isn't in the incident.", code: "report_elsewhere")
  }

  live = held.filter(report => report.hazard_status is some(:live))
  if not Set.of(live.map(report => report.id)).has_all(wanted) {
    fail error.conflict("One of those reports has no live hazard.", code: "hazard_not_live")
  }
}
