// The states of an incident, and how it may change. Nothing here touches the database.
import error
import json { Json }
import sql { Row }
import ./access { CrewId, DispatcherId, IncidentId, ReportId }
import ./callers { Crew, Dispatcher }

pub type Status = open | closed | merged
pub Status is Json, Row

// How far the incident's crew has got. A repair can fail, so these may come in any order.
pub type Stage = en_route | on_site | repairing | repaired
pub Stage is Json, Row

// An incident's row. Its crew, its stage and `is_repair_cleared` are changed together, as a `Job`.
pub type Incident {
  pub readonly id: IncidentId,
  pub readonly status: Status,
  pub readonly crew_id: CrewId?,
  pub readonly stage: Stage?,
  pub readonly is_repair_cleared: Bool,
  pub readonly closed_at: Moment?,
  pub readonly closed_by: DispatcherId?,
  pub readonly merged_into: IncidentId?,
}
  // The table's constraints `stage_has_crew` and `cleared_repair_has_crew` say the same.
  claim @stage is none or @crew_id is not none
  claim not @is_repair_cleared or (@crew_id is not none and @stage is none)

pub Incident is Row

// ## A crew's job

// Who is on an incident, and how far they've got.
type Job =
  | unassigned
  | assigned(CrewId)  // It has recorded nothing yet.
  | recorded(CrewId, Stage)
  | repair_cleared(CrewId)  // Its last word was `repaired`, but more reports have come since.

fn Incident.job(self) -> Job {
  crew = @crew_id else return :unassigned
  if @stage is some(stage) { return :recorded(crew, stage) }
  if @is_repair_cleared { :repair_cleared(crew) } else { :assigned(crew) }
}

fn Incident.with_job(self, job: Job) -> Incident {
  (crew_id, stage): (CrewId?, Stage?) = match job {
    :unassigned => (none, none)
    :assigned(crew) | :repair_cleared(crew) => (crew, none)
    :recorded(crew, recorded) => (crew, recorded)
  }

  Incident { ..self, crew_id, stage, is_repair_cleared: job is :repair_cleared(_) }
}

fn Job.is_repaired(self) -> Bool { self is :recorded(_, :repaired) }

// A `repaired` isn't true of a report that comes in unrepaired, whether it's new, moved or merged.
fn Job.with_repair_cleared(self) -> Job {
  if self is :recorded(crew, :repaired) { :repair_cleared(crew) } else { self }
}

// The claims use these two, which read the row and not its `Job`, so that a slip there can't change
// them too.

// A crew has finished from when it records `repaired` until it records another stage or is taken
// off, even if the stage is cleared meanwhile.
pub spec fn Incident.has_finished(self) -> Bool { @stage is some(:repaired) or @is_repair_cleared }

// A `repaired` becomes no stage, its crew has still finished, and nothing else changes.
pub spec fn Incident.without_repaired(self) -> Incident {
  Incident {
    ..self,
    stage: if @stage is some(:repaired) { none } else { @stage },
    is_repair_cleared: @stage is some(:repaired) or @is_repair_cleared,
  }
}

// ## Changing one incident

pub fn Incident.check_open(self) {
  claim succeeds == (@status == :open)

  match @status {
    :open => {}
    :closed => fail error.conflict("The incident is closed.", code: "incident_closed")
    :merged => fail error.conflict("The incident has been merged.", code: "incident_merged")
  }
}

fn check_safe(has_live_hazard: Bool) {
  if has_live_hazard {
    fail error.conflict("The incident has a live hazard.", code: "hazard_live")
  }
}

// Gives the incident to a crew, or with none, to nobody. With `if_unassigned`, it won't take
// another crew off.
pub fn Incident.assigned(self, crew_id: CrewId?, if_unassigned: Bool) -> Incident {
  claim succeeds
    == (@status == :open and (not if_unassigned or @crew_id is none or @crew_id == crew_id))
  claim if succeeds { result.crew_id == crew_id and result.status == :open }

  // Customers are never told that a crew is on site because the last one was.
  claim if succeeds {
    result.stage == if crew_id == @crew_id { @stage } else { none }
  }

  claim if succeeds {
    result.has_finished() == (crew_id == @crew_id and @has_finished())
  }

  @check_open()
  if crew_id == @crew_id { return self }
  if if_unassigned and @crew_id is not none {
    fail error.conflict("The incident has another crew.", code: "crew_assigned")
  }

  @with_job(if crew_id is some(crew) { :assigned(crew) } else { :unassigned })
}

pub fn Incident.advanced(self, by: Crew, stage: Stage, has_live_hazard: Bool) -> Incident {
  claim succeeds
    == (@status == :open
      and @crew_id == some(by.id)
      and not (stage == :repaired and has_live_hazard))

  // Even a finished repair leaves the incident open, for a dispatcher to close.
  claim if succeeds { result.status == :open and result.stage == stage }
  claim if succeeds { result.has_finished() == (stage == :repaired) }

  if @crew_id != some(by.id) { fail error.not_found() }
  @check_open()
  if stage == :repaired { check_safe(has_live_hazard) }
  @with_job(:recorded(by.id, stage))
}

// Returns the incident as it is once it has taken in a report that nobody has repaired.
pub fn Incident.with_unrepaired_report(self) -> Incident {
  claim succeeds == (@status == :open)
  claim if succeeds { result == @without_repaired() }

  @check_open()
  @with_job(@job().with_repair_cleared())
}

pub fn Incident.closed(self, by: Dispatcher, now: Moment, has_live_hazard: Bool) -> Incident {
  claim succeeds == (@status == :open and not has_live_hazard)
  claim if succeeds { result.status == :closed and result.closed_by == by.id }

  @check_open()
  check_safe(has_live_hazard)
  Incident { ..self, status: :closed, closed_at: now, closed_by: by.id }
}

// ## Merging

pub data Merger { source: Incident, target: Incident }

// Returns the two incidents as they are once `source` has become part of `target`.
pub fn merge(source: Incident, target: Incident) -> Merger {
  // What a merge is.
  claim succeeds == (source.id != target.id and source.status == :open and target.status == :open)
  claim if succeeds {
    result.source.status == :merged and result.source.merged_into == target.id
  }

  claim if succeeds {
    result.source.crew_id == source.crew_id and result.source.stage == source.stage
  }

  claim if succeeds {
    result.target.status == :open and result.target.id == target.id
  }

  // Which crew it keeps. This one defines the choice, so it changes if README.md's rule does.
  claim if succeeds { follows_crew_rule(source, target, result.target) }

  // The rest are promises to users, which any other rule would have to keep too.

  // No customer who had a crew is left without one.
  claim if succeeds and result.target.crew_id is none {
    source.crew_id is none and target.crew_id is none
  }

  // No customer is told `repaired` because someone else's fault was.
  claim if succeeds and result.target.stage is some(:repaired) {
    source.stage is some(:repaired) and target.stage is some(:repaired)
  }

  // A crew that hasn't finished is only released in favor of another that hasn't.
  claim if succeeds and (source.has_busy_crew() or target.has_busy_crew()) {
    (source.has_busy_crew() and result.target.has_crew_of(source))
      or (target.has_busy_crew() and result.target.has_crew_of(target))
  }

  if source.id == target.id {
    fail error.bad_request("An incident can't be merged into itself.")
  }

  source.check_open()
  target.check_open()
  Merger {
    source: Incident { ..source, status: :merged, merged_into: target.id },
    target: target.with_job(merged_job(source.job(), target.job())),
  }
}

// A merge keeps the crew that's likelier to mend whatever is still dark. In a tie that's the
// target's, as the dispatcher chose to keep that incident.
fn merged_job(source: Job, target: Job) -> Job {
  kept = if priority(source) > priority(target) { source } else { target }
  if source.is_repaired() and target.is_repaired() { kept } else { kept.with_repair_cleared() }
}

table priority(job: Job) -> Int {
  :unassigned                     => 0  // Any crew is better than none.
  :recorded(_, :repaired)         => 1  // It has finished, and nobody has said otherwise.
  :repair_cleared(_)              => 2  // It has finished, but has unrepaired reports to go back to.
  :assigned(_) or :recorded(_, _) => 3  // It's still on the job.
}

// README.md's three cases, in its order. `left` is the incident that the merge leaves.
spec fn follows_crew_rule(source: Incident, target: Incident, left: Incident) -> Bool {
  have_crews = source.crew_id is not none and target.crew_id is not none
  is_source_repaired = source.stage is some(:repaired)
  if have_crews and source.has_finished() != target.has_finished() {
    left.carries_on(if source.has_finished() { target } else { source })
  } else if is_source_repaired != (target.stage is some(:repaired)) {
    (done, other) = if is_source_repaired { (source, target) } else { (target, source) }
    if other.crew_id is none {
      left.has_crew_of(done) and left.stage is none
    } else {
      left.carries_on(other)
    }
  } else {
    left.carries_on(if target.crew_id is none { source } else { target })
  }
}

spec fn Incident.has_busy_crew(self) -> Bool { @crew_id is not none and not @has_finished() }

spec fn Incident.has_crew_of(self, other: Incident) -> Bool {
  @crew_id == other.crew_id and @has_finished() == other.has_finished()
}

spec fn Incident.carries_on(self, other: Incident) -> Bool {
  @has_crew_of(other) and @stage == other.stage
}

// ## Moving and splitting

// Returns `target` as it is once some of `source`'s reports have been moved there. The source stays
// as it was.
pub fn move(source: Incident, target: Incident) -> Incident {
  claim succeeds == (source.status == :open and target.status == :open)

  // Only the stage can change, and only from `repaired` to none.
  claim if succeeds {
    result == if source.stage is some(:repaired) { target } else { target.without_repaired() }
  }

  // No customer is told `repaired` because someone else's fault was.
  claim if succeeds and result.stage is some(:repaired) { source.stage is some(:repaired) }

  source.check_open()
  target.check_open()
  if source.job().is_repaired() { target } else { target.with_unrepaired_report() }
}

pub type Departure = split | move

// Fails unless the `named` reports may leave an incident that has those in `held`.
pub fn check_leaving(held: Set<ReportId>, named: Set<ReportId>, by: Departure) {
  claim succeeds == (every id in named { held.has(id) } and any id in held { not named.has(id) })

  if not held.has_all(named) {
    fail error.conflict("One of those reports isn't in the incident.", code: "report_elsewhere")
  }

  if named.has_all(held) {
    fail error.conflict("A {by} has to leave a report behind.", code: "nothing_left")
  }
}
