// Which rows each caller may reach. A statement can't name a table, so it has to take its rows from
// one of these functions.
import format
import json { Json }
import keys
import sql { Row }
import server/auth
import server/http
import server/row_ids { Id }
import server/tables
import ./callers { Account, Admin, Crew, Customer, Dispatcher, Identity, Office, Responder }
import ./safety { Hazard, HazardStatus }

// ## Signing in

// The administrator's token is a setting. Every other is stored, as its hash.
pub fn sign_in(request: http.SignInRequest, admin_token: keys.Key) -> auth.SignIn<Identity> {
  proof = auth.verify_key("ADMIN_TOKEN", request.bearer(), admin_token) catch e {
    return auth.key_unavailable(e)
  }

  if proof is not none {
    return auth.by_proof_lookup_with_id(proof, _ => :found(Identity.admin, 0), Identity.name)
  }

  auth.by_hash_with_id(request.bearer(), find_account, Identity.name)
}

fn find_account(hash: [u8; 32]) -> auth.LookupResult<Identity> {
  account = Accounts.whole().find_by_token<Account>("token_hash", hash) else return :unknown
  :found(:account(account), 0)
}

// ## Feeders

pub type Feeders {}
pub type FeederId = Id<Feeders>
Feeders is tables.Shared { name = "feeder" }

pub Feeders is row_ids.Table {
  Key = Int
  fn column() -> row_ids.Column { Feeders.whole().ids_in("id") }
}

pub fn feeders_to_edit(_: Admin) -> sql.Writable<Feeders, sql.Everyone> { Feeders.rows() }
pub fn feeders(_: Office) -> sql.Rows<Feeders> { Feeders.rows().read_only() }

pub fn own_feeder(customer: Customer) -> sql.Writable<Feeders, sql.Everyone> {
  Feeders.rows()
    .where("id = (select c.feeder_id from {Customers.rows()} c where c.id = {customer.id})")
}

// ## People
// Each customer, crew and dispatcher has the id of the account that it signs in with.

pub type Accounts {}

Accounts is tables.Shared {
  name = "account"
  fixed = ["role"]
}

pub fn accounts_to_edit(_: Admin) -> sql.Writable<Accounts, sql.Everyone> { Accounts.rows() }

pub type Customers {}
pub type CustomerId = Id<Customers>
Customers is tables.Shared { name = "customer" }

pub Customers is row_ids.Table {
  Key = Int
  fn column() -> row_ids.Column { Customers.whole().ids_in("id") }
}

pub fn customers_to_edit(_: Admin) -> sql.Writable<Customers, sql.Everyone> { Customers.rows() }
pub fn customers(_: Office) -> sql.Rows<Customers> { Customers.rows().read_only() }

pub type Crews {}
pub type CrewId = Id<Crews>
Crews is tables.Shared { name = "crew" }

pub Crews is row_ids.Table {
  Key = Int
  fn column() -> row_ids.Column { Crews.whole().ids_in("id") }
}

pub fn crews_to_edit(_: Admin) -> sql.Writable<Crews, sql.Everyone> { Crews.rows() }
pub fn crews(_: Office) -> sql.Rows<Crews> { Crews.rows().read_only() }

pub type Dispatchers {}
pub type DispatcherId = Id<Dispatchers>
Dispatchers is tables.Shared { name = "dispatcher" }

pub Dispatchers is row_ids.Table {
  Key = Int
  fn column() -> row_ids.Column { Dispatchers.whole().ids_in("id") }
}

pub fn dispatchers_to_edit(_: Admin) -> sql.Writable<Dispatchers, sql.Everyone> {
  Dispatchers.rows()
}

pub fn dispatchers(_: Office) -> sql.Rows<Dispatchers> { Dispatchers.rows().read_only() }

// ## Incidents

pub type Incidents {}
pub type IncidentId = Id<Incidents>
Incidents is tables.Shared { name = "incident" }

pub Incidents is row_ids.Table {
  Key = Int
  fn column() -> row_ids.Column { Incidents.whole().ids_in("id") }
}

// Which feeders each incident is on, and in what order incidents came onto each.
pub type Coverage {}
Coverage is tables.Shared { name = "coverage" }

// A customer's report finds or starts its incident through these, which have nobody's words.
pub fn incidents_to_join(_: Customer) -> sql.Writable<Incidents, sql.Everyone> { Incidents.rows() }
pub fn coverage_to_join(_: Customer) -> sql.Writable<Coverage, sql.Everyone> { Coverage.rows() }

// ## Reports

pub type Reports {}
pub type ReportId = Id<Reports>

Reports is tables.Shared {
  name = "report"
  fixed = ["customer_id", "feeder_id", "description", "filed_at", "hazard"]
}

pub Reports is row_ids.Table {
  Key = Int
  fn column() -> row_ids.Column { Reports.whole().ids_in("id") }
}

pub fn own_reports(customer: Customer) -> sql.Writable<Reports, sql.Everyone> {
  Reports.rows().restrict_to("customer_id = {customer.id}")
}

// `is true` keeps this from being made a join, and the inner `select` hides the list's length.
// Between them, the ids are always hashed (test/time_grows_linearly.py).
pub fn among(ids: [ReportId]) -> sql.Where<Reports> {
  "(id in (select unnest((select {ids}::bigint[])))) is true"
}

// Who cleared some reports' hazards, when, and what they noted.
pub type Clearings {}
Clearings is tables.Shared { name = "clearing" }

// ## Progress
// Each row is one entry in an incident's history.

pub type Progress = Updates
pub type ProgressId = Id<Progress>

// A reply that's kept for a retry is stored with the name of its table's type. So this one keeps
// its first name, or a retry after an upgrade would get 409 (progress.tests).
pub type Updates {}
Updates is tables.Shared { name = "progress" }

pub Updates is row_ids.Table {
  Key = Int
  fn column() -> row_ids.Column { Progress.whole().ids_in("id") }
}

// ## What staff see

fn assigned_to(crew: CrewId) -> sql.Where<Incidents> { "crew_id = {crew}" }

// The incidents that someone may see, and the tables to join to them for their details.
pub type Scope {
  pub readonly incidents: sql.Rows<Incidents>,
  pub readonly coverage: sql.Rows<Coverage>,
  pub readonly feeders: sql.Rows<Feeders>,
  pub readonly reports: sql.Rows<Reports>,
  progress: sql.Rows<Progress>,
}

// A dispatcher sees everything. A crew sees the incidents that it's assigned, and who reported
// them.
pub fn scope(responder: Responder) -> Scope {
  claim if responder.who is :crew(crew) {
    any assigned_to(whom) returned theirs {
      whom == crew.id and any sql.Rows<Incidents>.where(_, condition) returned narrowed {
        identical(condition, theirs) and identical(narrowed, result.incidents)
      }
    }
  }

  var scope = Scope {
    incidents: Incidents.rows().read_only(),
    coverage: Coverage.rows().read_only(),
    feeders: Feeders.rows().read_only(),
    reports: Reports.rows().read_only(),
    progress: Progress.rows().read_only(),
  }

  if responder.who is :crew(crew) {
    scope.incidents = scope.incidents.where(assigned_to(crew.id))
    scope.reports = scope.reports.where("incident_id in (select i.id from {scope.incidents} i)")
    scope.progress = scope.progress.where("incident_id in (select i.id from {scope.incidents} i)")
  }

  scope
}

pub data Report {
  id: ReportId,
  customer_id: CustomerId,
  customer: Text,
  address: Text,
  feeder: Text,
  description: Text,
  filed_at: Moment,
  hazard: Hazard?,
  hazard_status: HazardStatus?,
  cleared_by: Int?,  // a crew's or a dispatcher's id
  cleared_at: Moment?,
  cleared_note: Text?,
}

pub Report is Row
pub Report is Json { writes_null = true }

data PlacedReport is Row { report: Report, incident_id: IncidentId }

// Staff reach a customer's name and address through a report that they may see.
fn Scope.placed_reports(self) -> sql.Rows<PlacedReport> {
  """
    select report.id, customer_id, customer.name as customer, address, feeder.name as feeder,
      description, filed_at, hazard, hazard_status, cleared_by, cleared_at,
      clearing.note as cleared_note, report.incident_id
    from {@reports}
    join {Customers.rows()} on customer.id = report.customer_id
    join {@feeders} on feeder.id = report.feeder_id
    left join {Clearings.rows()} on clearing.id = report.clearing_id
    """
}

pub fn Scope.reports_in(self, incident: IncidentId) -> sql.Rows<Report> {
  "select * from {@placed_reports()} report where incident_id = {incident}"
}

pub data LiveHazard { report: format.Flat<Report>, incident_id: IncidentId, crew_id: CrewId? }
pub LiveHazard is Row
pub LiveHazard is Json { writes_null = true }

pub fn Scope.live_hazards(self) -> sql.Rows<LiveHazard> {
  """
    select report.*, incident.crew_id
    from {@placed_reports()} report
    join {@incidents} on incident.id = report.incident_id
    where hazard_status = 'live'
    """
}

pub fn Scope.progress_in(self, incident: IncidentId) -> sql.Rows<Progress> {
  @progress.where("incident_id = {incident}")
}

// ## What staff change

pub fn crews_to_assign(_: Dispatcher) -> sql.Rows<Crews> { Crews.rows().read_only() }

pub fn incidents_to_dispatch(_: Dispatcher) -> sql.Writable<Incidents, sql.Everyone> {
  Incidents.rows()
}

pub fn coverage_to_dispatch(_: Dispatcher) -> sql.Writable<Coverage, sql.Everyone> {
  Coverage.rows()
}

pub fn reports_to_move(_: Dispatcher) -> sql.Writable<Reports, sql.Everyone> { Reports.rows() }
pub fn progress_to_move(_: Dispatcher) -> sql.Writable<Progress, sql.Everyone> { Progress.rows() }

pub fn feeders_to_lock(
  _: Responder,
  incidents: [IncidentId],
) -> sql.Writable<Feeders, sql.Everyone> {
  Feeders.rows().where(
    "id in (select c.feeder_id from {Coverage.rows()} c where c.incident_id = any({incidents}))"
  )
}

pub fn incidents_to_repair(crew: Crew) -> sql.Writable<Incidents, sql.Everyone> {
  Incidents.rows().restrict_to(assigned_to(crew.id))
}

pub fn own_progress(crew: Crew) -> sql.Writable<Progress, sql.Everyone> {
  Progress.rows().restrict_to("crew_id = {crew.id}")
}

pub fn reports_to_clear(
  _: Responder,
  incident: IncidentId,
  named: [ReportId],
) -> sql.Writable<Reports, sql.Everyone> {
  Reports.rows().where("incident_id = {incident}").where(among(named))
}

pub fn own_clearings(responder: Responder) -> sql.Writable<Clearings, sql.Everyone> {
  Clearings.rows().restrict_to("cleared_by = {responder.account_id()}")
}
