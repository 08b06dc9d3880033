// What staff see of incidents.
import error
import json { Json }
import sql { Row }
import server/db { Page, Tx }
import server/http
import server/row
import server/verbs { Verbs }
import ./access { CrewId, DispatcherId, IncidentId, Report, Scope }
import ./callers { Dispatcher, Responder, Router }
import ./inputs { Paging }
import ./lifecycle { Incident, Stage, Status }

pub fn add_routes(edit router: Router) {
  router.read("GET /incidents", list_incidents)
  router.read("GET /incidents/unassigned", list_unassigned)
  router.read("GET /incidents/:id", show_incident)
  router.query("GET /incidents/:id/reports", list_reports)
}

pub data Summary {
  id: IncidentId,
  status: Status,
  opened_at: Moment,
  crew_id: CrewId?,
  stage: Stage?,
  closed_at: Moment?,
  closed_by: DispatcherId?,
  merged_into: IncidentId?,
  split_from: IncidentId?,
  feeders: List<Text>,
  reports: Int,
  customers: Int,              // Someone who has reported twice counts once.
  first_reported_at: Moment?,  // A merged incident has no reports.
  live_hazards: Int,
}

pub Summary is Row
pub Summary is Json { writes_null = true }

// A merged incident has no reports, so they aren't looked for. Each feeder's name is looked up by
// itself, since a join might read all of the feeders for each incident.
fn summaries(scope: Scope) -> sql.Rows<Summary> {
  """
    select incident.*, tally.*, array(
      select (select feeder.name from {scope.feeders} where feeder.id = coverage.feeder_id) as name
      from {scope.coverage} where coverage.incident_id = incident.id order by name
    ) as feeders
    from {scope.incidents} cross join lateral (
      select count(*) as reports, count(distinct customer_id) as customers,
        min(filed_at) as first_reported_at,
        count(*) filter (where hazard_status = 'live') as live_hazards
      from {scope.reports} where report.incident_id = incident.id and incident.status <> 'merged'
    ) tally
    """
}

// Returns an incident as this transaction has left it.
pub fn summary(responder: Responder, edit tx: Tx, id: IncidentId) -> Summary {
  row.required(tx.find<Summary>(summaries(access.scope(responder)), id))
}

// A dispatcher may see any incident, and a crew only one that it's assigned.
pub spec fn may_see(responder: Responder, assigned: CrewId?) -> Bool {
  match responder.who {
    :dispatcher(_) => true
    :crew(crew) => assigned == some(crew.id)
  }
}

// A proof can't see which rows a query leaves out, so this checks each one that it returned.
pub fn check_in_scope(responder: Responder, assigned: CrewId?) {
  if responder.who is :crew(crew) and assigned != some(crew.id) {
    panic("a crew's scope has an incident that isn't its own")
  }
}

data Filter is http.Query { status: Status? = none }

fn list_incidents(responder: Responder, filter: Filter, paging: Paging) -> Page<Summary> {
  claim if succeeds {
    every item in result.items { may_see(responder, item.crew_id) }
  }

  var rows = summaries(access.scope(responder))
  if filter.status is some(status) { rows = rows.where("status = {status}") }
  page = db.page<Summary>(rows, "id desc", paging.page())
  for item in page.items { check_in_scope(responder, item.crew_id) }
  page
}

type Precedence = first
data Ranking { hazards: Precedence? = none }
Ranking is http.Query { null_is_none = false }

data Queue is Json { items: List<Summary> }

// The queue isn't paged, since an incident whose rank rose between two pages would be missed.
fn list_unassigned(dispatcher: Dispatcher, ranking: Ranking) -> Queue {
  are_hazards_first = ranking.hazards is some(:first)
  items = db.all<Summary>("""
    select * from {summaries(access.scope(dispatcher.as_responder()))} summary
    where status = 'open' and crew_id is null
    order by ({are_hazards_first} and live_hazards > 0) desc, customers desc, first_reported_at, id
    """)
  Queue { items }
}

fn show_incident(responder: Responder, id: IncidentId) -> Summary {
  claim if succeeds { may_see(responder, result.crew_id) }

  found = error.found(db.find<Summary>(summaries(access.scope(responder)), id))
  check_in_scope(responder, found.crew_id)
  found
}

// Someone else's incident gets 404, as if it didn't exist.
pub fn find_visible(responder: Responder, edit tx: Tx, id: IncidentId) -> Incident {
  claim if succeeds { may_see(responder, result.crew_id) }

  found = error.found(tx.find<Incident>(access.scope(responder).incidents, id))
  check_in_scope(responder, found.crew_id)
  found
}

fn list_reports(responder: Responder, edit tx: Tx, id: IncidentId, paging: Paging) -> Page<Report> {
  incident = find_visible(responder, edit tx, id)
  tx.page<Report>(access.scope(responder).reports_in(incident.id), "id", paging.page())
}
