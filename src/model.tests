// A plain model of the service, for other tests to compare the server with. It's written from
// SPEC.md, README.md and NOTES.md, and calls nothing of the server's.
import json { Json }

// Customer n is on feeder n % 3.
pub type Who = Int where 0 <= it < 5
const feeder_names: List<Text> = ["A", "B", "C"]
fn feeder_of(who: Who) -> Text { feeder_names[who % 3] }

pub type Stage = en_route | on_site | repairing | repaired
pub type Status = open | closed | merged
pub type Hazard = wire_down | pole_down | fire
pub type HazardStatus = live | made_safe | dismissed
pub type Staff = dispatcher(Int) | crew(Int)

// A request that writes. Each Int is one of the server's ids.
pub type Action =
  | file(Who)
  | warn(Who, Hazard)  // a report with a hazard
  | clear(incident: Int, by: Staff, reports: List<Int>, note: Text)
  | merge(source: Int, target: Int)
  | split(incident: Int, reports: List<Int>)
  | move(source: Int, reports: List<Int>, target: Int)
  | close(incident: Int)
  | assign(incident: Int, crew: Int?)
  | offer(incident: Int, crew: Int)  // an assignment with `if_unassigned`
  | record(incident: Int, crew: Int, stage: Stage)

// The server's answer to an action. A refusal has only its status.
pub data Answer {
  status: Int,
  id: Int = 0,        // the report, the entry or the incident that it shows
  incident: Int = 0,  // where a report went
  reports: Int = 0,   // how many an incident has
  has_crew: Bool = false,
  stage: Stage? = none,
  live_hazards: Int = 0,
}

data Incident {
  id: Int,
  status: Status = :open,
  crew: Int? = none,
  stage: Stage? = none,
  has_finished: Bool = false,  // Its crew's last record there was `repaired`.
  merged_into: Int? = none,
  split_from: Int? = none,
}

data Clearing { by: Int, status: HazardStatus, note: Text }
data Report { id: Int, who: Who, incident: Int, hazard: Hazard?, cleared: Clearing? = none }

fn Report.is_live(self) -> Bool { @hazard is not none and @cleared is none }

fn Report.hazard_status(self) -> HazardStatus? {
  if @is_live() { :live } else { @cleared?.status }
}

data ProgressEntry { id: Int, crew: Int, stage: Stage, incident: Int }

data Presence { incident: Int, feeder: Text }

pub type Model {
  incidents: List<Incident> = [],
  presences: List<Presence> = [],  // The longer that one has lasted, the earlier it is.
  reports: List<Report> = [],
  progress: List<ProgressEntry> = [],
}

pub fn Model.new() -> Model { Model {} }
pub fn Model.incident_ids(self) -> List<Int> { @incidents.map(incident => incident.id).sorted() }
pub fn Model.report_ids(self) -> List<Int> { @reports.map(report => report.id) }
pub fn Model.ids_held_by(self, id: Int) -> List<Int> { @held_by(id).map(report => report.id) }

fn Model.at(self, id: Int) -> Int {
  @incidents.find_where(incident => incident.id == id) else panic("there's no such incident")
}

fn Model.incident(self, id: Int) -> Incident { @incidents[@at(id)] }
fn Model.is_open(self, id: Int) -> Bool { @incident(id).status == :open }

fn Model.held_by(self, id: Int) -> List<Report> {
  @reports.filter(report => report.incident == id).sorted_by(report => report.id)
}

fn Model.live_in(self, id: Int) -> Int { @held_by(id).count(report => report.is_live()) }

// ## Writes

// Carries out an action, and returns the answer that it should get. The server numbers new rows, so
// their ids are taken from the answer that it `gave`.
pub fn Model.apply(edit self, action: Action, gave: Answer) -> Answer {
  answer = match action {
    :file(who) => @file(who, none, gave)
    :warn(who, hazard) => @file(who, hazard, gave)
    :clear(id, by, named, note) => @clear(id, by, named, note)
    :merge(source, target) => @merge(source, target)
    :split(id, named) => @split(id, named, gave.id)
    :move(source, named, target) => @move(source, named, target)
    :close(id) => @close(id)
    :assign(id, crew) => @assign(id, crew)
    :offer(id, crew) => @offer(id, crew)
    :record(id, crew, stage) => @record(ProgressEntry { id: gave.id, crew, stage, incident: id })
  }

  @update_presences()
  answer
}

// An incident is on a feeder from when it gains a report from there, until it loses the last.
fn Model.update_presences(edit self) {
  now = @reports.map(report => Presence {
    incident: report.incident,
    feeder: feeder_of(report.who),
  })

  known = @presences.filter(presence => now.has(presence))
  @presences = []
  for presence in known + now { _ = @presences.push_unique(presence) }
}

fn Model.showing(self, status: Int, id: Int) -> Answer {
  Incident { crew, stage, .. } = @incident(id)
  Answer {
    status,
    id,
    reports: @held_by(id).size,
    has_crew: crew is not none,
    stage,
    live_hazards: @live_in(id),
  }
}

// Returns the new incident's id. If the server's isn't new, this is one that can't match it.
fn Model.start(edit self, offered_id: Int, split_from: Int?) -> Int {
  id = if @incident_ids().has(offered_id) { -1 } else { offered_id }
  @incidents.push(Incident { id, split_from })
  id
}

fn Model.file(edit self, who: Who, hazard: Hazard?, gave: Answer) -> Answer {
  on_feeder = @presences
    .filter(presence => presence.feeder == feeder_of(who) and @is_open(presence.incident))
    .map(presence => presence.incident)
  own = on_feeder.filter(id => @held_by(id).any(report => report.who == who))
  incident = (own + on_feeder).first() else @start(gave.incident, none)
  @reports.push(Report { id: gave.id, who, incident, hazard })

  at = @at(incident)
  edit joined = @incidents[at]
  if joined.stage is some(:repaired) { joined.stage = none }
  Answer {
    status: 201,
    id: gave.id,
    incident,
    has_crew: joined.crew is not none,
    stage: joined.stage,
  }
}

fn Model.merge(edit self, source: Int, target: Int) -> Answer {
  if source == target { return Answer { status: 400 } }
  if not @is_open(source) or not @is_open(target) { return Answer { status: 409 } }

  for edit report in @reports {
    if report.incident == source { report.incident = target }
  }

  for edit entry in @progress {
    if entry.incident == source { entry.incident = target }
  }

  for edit presence in @presences {
    if presence.incident == source { presence.incident = target }
  }

  (from, to) = (@at(source), @at(target))
  @incidents[from].status = :merged
  @incidents[from].merged_into = target
  both = [@incident(source), @incident(target)]
  repaired = both.filter(incident => incident.stage is some(:repaired))
  unrepaired = both.filter(incident => incident.stage is not some(:repaired))
  unfinished = both.filter(incident => not incident.has_finished)
  if both.all(incident => incident.crew is not none) and unfinished is [busy] {
    @incidents[to].take_crew_of(busy)
  } else if repaired is [done] and unrepaired is [other] {
    @incidents[to].take_crew_of(if other.crew is none { done } else { other })
    if other.crew is none { @incidents[to].stage = none }
  } else if @incidents[to].crew is none {
    @incidents[to].take_crew_of(both[0])
  }

  @showing(200, target)
}

fn Incident.take_crew_of(edit self, other: Incident) {
  @crew = other.crew
  @stage = other.stage
  @has_finished = other.has_finished
}

fn Model.can_spare(self, id: Int, named: [Int]) -> Bool {
  held = @ids_held_by(id)
  @is_open(id) and named.all(each => held.has(each)) and held.any(each => not named.has(each))
}

fn Model.split(edit self, id: Int, named: [Int], offered_id: Int) -> Answer {
  if named.is_empty() { return Answer { status: 400 } }
  if not @can_spare(id, named) { return Answer { status: 409 } }

  new_id = @start(offered_id, id)
  for edit report in @reports {
    if named.has(report.id) { report.incident = new_id }
  }

  @showing(201, new_id)
}

fn Model.move(edit self, source: Int, named: [Int], target: Int) -> Answer {
  if named.is_empty() or source == target { return Answer { status: 400 } }
  if not @is_open(target) or not @can_spare(source, named) { return Answer { status: 409 } }

  for edit report in @reports {
    if named.has(report.id) { report.incident = target }
  }

  (from, to) = (@at(source), @at(target))
  if @incidents[to].stage is some(:repaired) and @incidents[from].stage is not some(:repaired) {
    @incidents[to].stage = none
  }

  @showing(200, target)
}

fn Model.clear(edit self, id: Int, by: Staff, named: [Int], note: Str) -> Answer {
  if named.is_empty() or (by is :dispatcher(_) and note.is_blank()) {
    return Answer { status: 400 }
  }

  if by is :crew(crew) and @incident(id).crew != some(crew) { return Answer { status: 404 } }
  held = @held_by(id)
  are_live = named.all(each => held.any(report => report.id == each and report.is_live()))
  if not @is_open(id) or not are_live { return Answer { status: 409 } }

  clearing = match by {
    :dispatcher(account) => Clearing { by: account, status: :dismissed, note }
    :crew(account) => Clearing { by: account, status: :made_safe, note }
  }

  for edit report in @reports {
    if named.has(report.id) { report.cleared = clearing }
  }

  @showing(200, id)
}

fn Model.close(edit self, id: Int) -> Answer {
  if not @is_open(id) or @live_in(id) > 0 { return Answer { status: 409 } }
  at = @at(id)
  @incidents[at].status = :closed
  @showing(200, id)
}

fn Model.assign(edit self, id: Int, crew: Int?) -> Answer {
  if not @is_open(id) { return Answer { status: 409 } }
  at = @at(id)
  if @incidents[at].crew != crew { @incidents[at].take_crew_of(Incident { id, crew }) }
  @showing(200, id)
}

fn Model.offer(edit self, id: Int, crew: Int) -> Answer {
  if @incident(id).crew is some(other) and other != crew { return Answer { status: 409 } }
  @assign(id, crew)
}

fn Model.record(edit self, entry: ProgressEntry) -> Answer {
  at = @at(entry.incident)
  if @incidents[at].crew != some(entry.crew) { return Answer { status: 404 } }
  if not @is_open(entry.incident) { return Answer { status: 409 } }
  if entry.stage == :repaired and @live_in(entry.incident) > 0 { return Answer { status: 409 } }
  @incidents[at].stage = entry.stage
  @incidents[at].has_finished = entry.stage == :repaired
  @progress.push(entry)
  Answer { status: 201, id: entry.id, has_crew: true, stage: entry.stage }
}

// ## Reads
// These records are read from the server's JSON too. They leave out the times.

pub data Summary is Json {
  id: Int,
  status: Status,
  crew_id: Int?,
  stage: Stage?,
  merged_into: Int?,
  split_from: Int?,
  feeders: List<Text>,
  reports: Int,
  customers: Int,
  live_hazards: Int,
}

pub data ReportLine is Json {
  id: Int,
  customer: Text,
  feeder: Text,
  hazard: Hazard?,
  hazard_status: HazardStatus?,
  cleared_by: Int?,
  cleared_note: Text?,
}

pub data HazardLine is Json { id: Int, incident_id: Int, crew_id: Int? }
pub data ProgressLine is Json { id: Int, crew_id: Int, stage: Stage }
pub data IncidentView { summary: Summary, reports: List<ReportLine>, progress: List<ProgressLine> }

pub data OwnReport is Json {
  id: Int,
  incident_id: Int,
  status: Status,
  has_crew: Bool,
  stage: Stage?,
  hazard: Hazard?,
  hazard_status: HazardStatus?,
}

fn Model.summary(self, id: Int) -> Summary {
  (incident, held) = (@incident(id), @held_by(id))
  Summary {
    id,
    status: incident.status,
    crew_id: incident.crew,
    stage: incident.stage,
    merged_into: incident.merged_into,
    split_from: incident.split_from,
    feeders: feeder_names.filter(name => held.any(report => feeder_of(report.who) == name)),
    reports: held.size,
    customers: Set.of(held.map(report => report.who)).size,
    live_hazards: @live_in(id),
  }
}

// Returns all that a dispatcher sees, newest first.
pub fn Model.seen_by_dispatcher(self) -> List<IncidentView> {
  @incident_ids().reversed().map(id => IncidentView {
    summary: @summary(id),
    reports: @held_by(id).map(report => {
      ReportLine {
        id: report.id,
        customer: "c{report.who}",
        feeder: feeder_of(report.who),
        hazard: report.hazard,
        hazard_status: report.hazard_status(),
        cleared_by: report.cleared?.by,
        cleared_note: report.cleared?.note,
      }
    }),
    progress: @progress
      .filter(entry => entry.incident == id)
      .map(entry => ProgressLine { id: entry.id, crew_id: entry.crew, stage: entry.stage })
      .sorted_by(line => line.id),
  })
}

pub fn Model.seen_by_crew(self, crew: Int) -> List<IncidentView> {
  @seen_by_dispatcher().filter(view => view.summary.crew_id == some(crew))
}

pub fn Model.seen_by_customer(self, who: Who) -> List<OwnReport> {
  @reports.filter(report => report.who == who).sorted_by(report => -report.id).map(report => {
    incident = @incident(report.incident)
    OwnReport {
      id: report.id,
      incident_id: incident.id,
      status: incident.status,
      has_crew: incident.crew is not none,
      stage: incident.stage,
      hazard: report.hazard,
      hazard_status: report.hazard_status(),
    }
  })
}

pub fn Model.queue(self) -> List<Summary> {
  @incident_ids()
    .filter(id => @is_open(id) and @incident(id).crew is none)
    .map(id => @summary(id))
    .sorted_by(summary => (-summary.customers, @held_by(summary.id)[0].id))
}

pub fn Model.queue_with_hazards_first(self) -> List<Summary> {
  queue = @queue()
  queue.filter(item => item.live_hazards > 0) + queue.filter(item => item.live_hazards == 0)
}

pub fn Model.hazards(self) -> List<HazardLine> {
  @reports.filter(report => report.is_live()).sorted_by(report => report.id).map(report => {
    HazardLine {
      id: report.id,
      incident_id: report.incident,
      crew_id: @incident(report.incident).crew,
    }
  })
}
