// What staff see of incidents.
import error
import json { Json }
import sql { Row }
import server/db { Page, Tx }
import server/http
import server/row
import server/verbs { Verbs }
import ./access { CrewId, DispatcherId, IncidentId, Report, Scope }
import ./callers { Dispatcher, Responder, Router }
import ./directory { Paging }
import ./lifecycle { Stage, Status }

pub fn add_routes(edit router: Router) {
  router.read("GET /incidents", list_incidents)
  router.read("GET /incidents/unassigned", list_unassigned)
  router.read("GET /incidents/:id", show_incident)
  router.query("GET /incidents/:id/reports", list_reports)
}

pub data Summary {
  id: IncidentId,
  status: Status,
  opened_at: Moment,
  crew_id: CrewId?,
  stage: Stage?,
  closed_at: Moment?,
  closed_by: DispatcherId?,
  merged_into: IncidentId?,
  split_from: IncidentId?,
  feeders: List<Text>,
  reports: Int,
  customers: Int,              // Someone who has reported twice counts once.
  first_reported_at: Moment?,  // A merged incident has no reports.
}

pub Summary is Row
pub Summary is Json { writes_null = true }

fn summaries(scope: Scope) -> sql.Rows<Summary> {
  """
    select incident.*, tally.*, array(
      select feeder.name from {scope.coverage} join {scope.feeders} on feeder.id = coverage.feeder_id
      where coverage.incident_id = incident.id order by feeder.name
    ) as feeders
    from {scope.incidents} cross join lateral (
      select count(*) as reports, count(distinct customer_id) as customers,
        min(filed_at) as first_reported_at
      from {scope.reports} where report.incident_id = incident.id
    ) tally
    """
}

// Returns an incident as this transaction has left it.
pub fn summary(responder: Responder, edit tx: Tx, id: IncidentId) -> Summary {
  row.required(tx.find<Summary>(summaries(access.scope(responder)), id))
}

data Filter is http.Query { status: Status? = none }

fn list_incidents(responder: Responder, filter: Filter, paging: Paging) -> Page<Summary> {
  var rows = summaries(access.scope(responder))
  if filter.status is some(status) { rows = rows.where("status = {status}") }
  db.page<Summary>(rows, "id desc", paging.page())
}

data Queue is Json { items: List<Summary> }

// The queue isn't paged, since an incident whose rank rose between two pages would be missed.
fn list_unassigned(dispatcher: Dispatcher) -> Queue {
  items = db.all<Summary>("""
    select * from {summaries(access.scope(dispatcher.as_responder()))} summary
    where status = 'open' and crew_id is null
    order by customers desc, first_reported_at, id
    """)
  Queue { items }
}

fn show_incident(responder: Responder, id: IncidentId) -> Summary {
  error.found(db.find<Summary>(summaries(access.scope(responder)), id))
}

// Someone else's incident gets 404, as if it didn't exist.
pub fn check_visible(scope: Scope, edit tx: Tx, id: IncidentId) {
  _ = error.found(tx.one<IncidentId>("select id from {scope.incidents} where id = {id}"))
}

fn list_reports(responder: Responder, edit tx: Tx, id: IncidentId, paging: Paging) -> Page<Report> {
  scope = access.scope(responder)
  check_visible(scope, edit tx, id)
  tx.page<Report>(scope.reports_in(id), "id", paging.page())
}
