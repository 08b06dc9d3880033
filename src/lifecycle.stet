// The states of an incident, and how it may change. Nothing here touches the database.
import error
import json { Json }
import sql { Row }
import ./access { CrewId, DispatcherId, IncidentId, ReportId }
import ./callers { Crew, Dispatcher }

pub type Status = open | closed | merged
pub Status is Json, Row

// How far the incident's crew has got. A repair can fail, so these may come in any order.
pub type Stage = en_route | on_site | repairing | repaired
pub Stage is Json, Row

pub data Incident {
  id: IncidentId,
  status: Status,
  crew_id: CrewId?,
  stage: Stage?,
  // Its crew's last word was `repaired`, and it has had more reports since.
  is_repair_cleared: Bool,
  closed_at: Moment?,
  closed_by: DispatcherId?,
  merged_into: IncidentId?,
}

pub Incident is Row

fn Incident.is_repaired(self) -> Bool { @stage is some(:repaired) }

// A crew has finished from when it records `repaired` until it records another stage or is taken
// off, even if the stage is cleared meanwhile.
pub fn Incident.has_finished(self) -> Bool {
  claim result == (@stage is some(:repaired) or @is_repair_cleared)

  @is_repaired() or @is_repair_cleared
}

pub fn Incident.check_open(self) {
  claim succeeds == (@status == :open)

  match @status {
    :open => {}
    :closed => fail error.conflict("The incident is closed.", code: "incident_closed")
    :merged => fail error.conflict("The incident has been merged.", code: "incident_merged")
  }
}

fn check_safe(has_live_hazard: Bool) {
  if has_live_hazard {
    fail error.conflict("The incident has a live hazard.", code: "hazard_live")
  }
}

// Gives the incident to a crew, or with none, to nobody. With `if_unassigned`, it won't take
// another crew off.
pub fn Incident.assigned(self, crew_id: CrewId?, if_unassigned: Bool) -> Incident {
  claim succeeds
    == (@status == :open and (not if_unassigned or @crew_id is none or @crew_id == crew_id))
  claim if succeeds { result.crew_id == crew_id and result.status == :open }

  // Customers are never told that a crew is on site because the last one was.
  claim if succeeds {
    result.stage == if crew_id == @crew_id { @stage } else { none }
  }

  claim if succeeds {
    result.has_finished() == (crew_id == @crew_id and @has_finished())
  }

  @check_open()
  if crew_id == @crew_id { return self }
  if if_unassigned and @crew_id is not none {
    fail error.conflict("The incident has another crew.", code: "crew_assigned")
  }

  Incident { ..self, crew_id, stage: none, is_repair_cleared: false }
}

pub fn Incident.advanced(self, by: Crew, stage: Stage, has_live_hazard: Bool) -> Incident {
  claim succeeds
    == (@status == :open
      and @crew_id == some(by.id)
      and not (stage == :repaired and has_live_hazard))

  // Even a finished repair leaves the incident open, for a dispatcher to close.
  claim if succeeds { result.status == :open and result.stage == stage }
  claim if succeeds { result.has_finished() == (stage == :repaired) }

  if @crew_id != some(by.id) { fail error.not_found() }
  @check_open()
  if stage == :repaired { check_safe(has_live_hazard) }
  Incident { ..self, stage, is_repair_cleared: false }
}

// Returns the incident as it is once a new report has joined it.
pub fn Incident.reported(self) -> Incident {
  claim succeeds == (@status == :open)
  claim if succeeds { result == @without_repaired() }

  @check_open()
  if @is_repaired() { Incident { ..self, stage: none, is_repair_cleared: true } } else { self }
}

// A `repaired` becomes no stage, its crew has still finished, and nothing else changes.
pub spec fn Incident.without_repaired(self) -> Incident {
  Incident {
    ..self,
    stage: if @stage is some(:repaired) { none } else { @stage },
    is_repair_cleared: @stage is some(:repaired) or @is_repair_cleared,
  }
}

pub fn Incident.closed(self, by: Dispatcher, now: Moment, has_live_hazard: Bool) -> Incident {
  claim succeeds == (@status == :open and not has_live_hazard)
  claim if succeeds { result.status == :closed and result.closed_by == by.id }

  @check_open()
  check_safe(has_live_hazard)
  Incident { ..self, status: :closed, closed_at: now, closed_by: by.id }
}

spec fn Incident.has_busy_crew(self) -> Bool { @crew_id is not none and not @has_finished() }

spec fn is_just_one_crew_busy(a: Incident, b: Incident) -> Bool {
  a.crew_id is not none and b.crew_id is not none and a.has_busy_crew() != b.has_busy_crew()
}

spec fn Incident.has_crew_of(self, other: Incident) -> Bool {
  @crew_id == other.crew_id and @has_finished() == other.has_finished()
}

pub data Merger { source: Incident, target: Incident }

// Returns the two incidents as they are once `source` has become part of `target`.
pub fn merge(source: Incident, target: Incident) -> Merger {
  claim succeeds == (source.id != target.id and source.status == :open and target.status == :open)
  claim if succeeds {
    result.source.status == :merged and result.source.merged_into == target.id
  }

  claim if succeeds {
    result.target.status == :open and result.target.id == target.id
  }

  // If both have a crew and just one has finished, the other's carries on.
  claim if succeeds and is_just_one_crew_busy(source, target) {
    busy = if source.has_busy_crew() { source } else { target }
    result.target.has_crew_of(busy) and result.target.stage == busy.stage
  }

  // Otherwise, if both are repaired, or neither is, the target keeps its crew, or else takes the
  // source's, along with how far that crew has got.
  claim if succeeds
      and not is_just_one_crew_busy(source, target)
      and (source.stage is some(:repaired)) == (target.stage is some(:repaired)) {
    kept = if target.crew_id is none { source } else { target }
    result.target.has_crew_of(kept) and result.target.stage == kept.stage
  }

  // If just one is, the other's crew carries on. If it has none, the repaired one's has no stage.
  claim if succeeds and (source.stage is some(:repaired)) != (target.stage is some(:repaired)) {
    (done, other) = if source.stage is some(:repaired) {
      (source, target)
    } else {
      (target, source)
    }

    if other.crew_id is none {
      result.target.has_crew_of(done) and result.target.stage is none
    } else {
      result.target.has_crew_of(other) and result.target.stage == other.stage
    }
  }

  claim if succeeds {
    result.source.crew_id == source.crew_id and result.source.stage == source.stage
  }

  // No customer who had a crew is left without one.
  claim if succeeds and result.target.crew_id is none {
    source.crew_id is none and target.crew_id is none
  }

  // No customer is told `repaired` because someone else's fault was.
  claim if succeeds and result.target.stage is some(:repaired) {
    source.stage is some(:repaired) and target.stage is some(:repaired)
  }

  // A crew that hasn't finished is only released in favor of another that hasn't.
  claim if succeeds and (source.has_busy_crew() or target.has_busy_crew()) {
    (source.has_busy_crew() and result.target.has_crew_of(source))
      or (target.has_busy_crew() and result.target.has_crew_of(target))
  }

  if source.id == target.id {
    fail error.bad_request("An incident can't be merged into itself.")
  }

  source.check_open()
  target.check_open()

  Incident { crew_id, stage, is_repair_cleared, .. } = carrying_on(source, target)
  Merger {
    source: Incident { ..source, status: :merged, merged_into: target.id },
    target: Incident { ..target, crew_id, stage, is_repair_cleared },
  }
}

// Returns the incident whose crew a merge keeps, with the stage that it then has.
fn carrying_on(source: Incident, target: Incident) -> Incident {
  have_crews = source.crew_id is not none and target.crew_id is not none
  if have_crews and source.has_finished() != target.has_finished() {
    return if source.has_finished() { target } else { source }
  }

  if source.is_repaired() == target.is_repaired() {
    return if target.crew_id is none { source } else { target }
  }

  (done, other) = if source.is_repaired() { (source, target) } else { (target, source) }
  if other.crew_id is none { done.reported() } else { other }
}

// Returns `target` as it is once some of `source`'s reports have been moved there. The source stays
// as it was.
pub fn move(source: Incident, target: Incident) -> Incident {
  claim succeeds == (source.status == :open and target.status == :open)

  // Only the stage can change, and only from `repaired` to none.
  claim if succeeds {
    result == if source.stage is some(:repaired) { target } else { target.without_repaired() }
  }

  // No customer is told `repaired` because someone else's fault was.
  claim if succeeds and result.stage is some(:repaired) { source.stage is some(:repaired) }

  source.check_open()
  target.check_open()
  if source.is_repaired() { target } else { target.reported() }
}

pub type Departure = split | move

// Fails unless the `named` reports may leave an incident that has those in `held`.
pub fn check_leaving(held: Set<ReportId>, named: Set<ReportId>, by: Departure) {
  claim succeeds == (every id in named { held.has(id) } and any id in held { not named.has(id) })

  if not held.has_all(named) {
    fail error.conflict("One of those reports isn't in the incident.", code: "report_elsewhere")
  }

  if named.has_all(held) {
    fail error.conflict("A {by} has to leave a report behind.", code: "nothing_left")
  }
}
