// Customers file reports, and follow them.
import error
import json { Json }
import sql { Row }
import server/db { Page, Tx }
import server/http { Created }
import server/row
import server/verbs { Verbs }
import ./access { FeederId, IncidentId, ReportId }
import ./callers { Customer, Router }
import ./inputs { FreeText, Paging }
import ./lifecycle { Incident, Stage, Status }
import ./locks
import ./routing { Candidate }
import ./safety { Hazard, HazardStatus }

pub fn add_routes(edit router: Router) {
  router.change("POST /reports", file_report)
  router.read("GET /reports", list_reports)
  router.read("GET /reports/:id", show_report)
}

// ## Following

// A report as its customer sees it, with the state of the incident that it's now in.
data OwnReport is Row {
  id: ReportId,
  description: Text,
  filed_at: Moment,
  hazard: Hazard?,
  hazard_status: HazardStatus?,
  incident_id: IncidentId,
  status: Status,
  has_crew: Bool,
  stage: Stage?,
}

OwnReport is Json { writes_null = true }

fn own_reports(customer: Customer) -> sql.Rows<OwnReport> {
  """
    select report.id, description, filed_at, hazard, hazard_status, incident_id, status, stage,
      crew_id is not null as has_crew
    from {access.own_reports(customer)}
    join {access.incidents_to_join(customer)} on incident.id = report.incident_id
    """
}

fn list_reports(customer: Customer, paging: Paging) -> Page<OwnReport> {
  db.page<OwnReport>(own_reports(customer), "id desc", paging.page())
}

fn show_report(customer: Customer, id: ReportId) -> OwnReport {
  error.found(db.find<OwnReport>(own_reports(customer), id))
}

// ## Filing

const max_reports_a_day = 100

data NewReport is Json { description: FreeText = "", hazard: Hazard? = none }

fn file_report(customer: Customer, edit tx: Tx, new: NewReport) -> Created<OwnReport> {
  claim if succeeds { add_report.calls.size == 1 and add_report returned _ }
  claim start_incident.calls.size <= 1

  // A feeder's reports take turns from here to the commit, so each sees what the last one started.
  feeder = locks.own_feeder(customer, edit tx)
  check_quota(customer, edit tx)
  chosen = routing.choose(open_incidents(customer, edit tx, feeder))
  incident = chosen?.id else start_incident(customer, edit tx, feeder)
  if chosen?.stage is some(:repaired) { clear_repair(customer, edit tx, incident) }

  id = add_report(customer, edit tx, feeder, incident, new)
  Created(row.required(tx.find<OwnReport>(own_reports(customer), id)))
}

fn clear_repair(customer: Customer, edit tx: Tx, id: IncidentId) {
  incident = lock_incident(customer, edit tx, id)
  locks.save(
    edit tx,
    access.incidents_to_join(customer),
    incident,
    incident.with_unrepaired_report(),
  )
}

fn lock_incident(customer: Customer, edit tx: Tx, id: IncidentId) -> Incident {
  row.required(tx.find_for_update<Incident>(access.incidents_to_join(customer), id))
}

// The default time is when the transaction began, which may be before a repair that it waited for.
fn add_report(
  customer: Customer,
  edit tx: Tx,
  feeder: FeederId,
  incident: IncidentId,
  new: NewReport,
) -> ReportId {
  hazard_status = new.hazard.map(_ => HazardStatus.live)
  row.required(tx.execute_one<ReportId>("""
    insert into {access.own_reports(customer)}
      (customer_id, feeder_id, incident_id, description, hazard, hazard_status, filed_at)
    values ({customer.id}, {feeder}, {incident}, {new.description}, {new.hazard}, {hazard_status},
      clock_timestamp())
    returning id
    """))
}

fn check_quota(customer: Customer, edit tx: Tx) {
  recent = row.required(
    tx.one<Int>(
      "select count(*) from {access.own_reports(customer)} where filed_at > now() - {24h}"
    )
  )
  if recent >= max_reports_a_day {
    fail error.new(429, "You've filed too many reports in the last day.", code: "too_many_reports")
  }
}

fn open_incidents(customer: Customer, edit tx: Tx, feeder: FeederId) -> List<Candidate> {
  tx.all<Candidate>("""
    select incident.id, arrival, stage,
      incident.id in (select incident_id from {access.own_reports(customer)}) as has_own_report
    from {access.coverage_to_join(customer)}
    join {access.incidents_to_join(customer)} on incident.id = coverage.incident_id
    where feeder_id = {feeder} and status = 'open'
    """)
}

fn start_incident(customer: Customer, edit tx: Tx, feeder: FeederId) -> IncidentId {
  id = row.required(
    tx.execute_one<IncidentId>(
      "insert into {access.incidents_to_join(customer)} (status) values ('open') returning id"
    )
  )
  tx.execute("""
    insert into {access.coverage_to_join(customer)} (incident_id, feeder_id) values ({id}, {feeder})
    """)
  id
}
