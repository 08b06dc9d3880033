// Staff find the hazards that customers have reported, and clear them.
import json { Json }
import server/db { Page, Tx }
import server/row
import server/verbs { Verbs }
import ./access { IncidentId, LiveHazard, ReportId }
import ./callers { Responder, Router }
import ./incidents { Summary }
import ./inputs { FreeTextWithoutNul, Paging, ReportIds, many_reports }
import ./locks
import ./safety { HazardStatus, HeldReport }

pub fn add_routes(edit router: Router) {
  router.read("GET /hazards", list_hazards)
  router.with(many_reports, group => group.change("POST /incidents/:id/hazards/clear", clear))
}

// ## Finding

fn list_hazards(responder: Responder, paging: Paging) -> Page<LiveHazard> {
  claim if succeeds {
    every item in result.items { incidents.may_see(responder, item.crew_id) }
  }

  page = db.page<LiveHazard>(access.scope(responder).live_hazards(), "id", paging.page())
  for item in page.items { incidents.check_in_scope(responder, item.crew_id) }
  page
}

// The answer only stays true while the incident's feeders are locked.
pub fn any_live(responder: Responder, edit tx: Tx, id: IncidentId) -> Bool {
  row.required(tx.one<Bool>("""
    select exists (
      select 1 from {access.scope(responder).reports}
      where incident_id = {id} and hazard_status = 'live')
    """))
}

// ## Clearing

data NewClearing is Json { report_ids: ReportIds, note: FreeTextWithoutNul = "" }

fn clear(responder: Responder, edit tx: Tx, id: IncidentId, new: NewClearing) -> Summary {
  // It clears what was asked for, once, and never succeeds without doing so.
  claim before add_clearing(_, _, _, saved, _) { saved == new }
  claim if succeeds { add_clearing.calls.size == 1 and add_clearing returned _ }

  status = safety.outcome(responder, new.note)
  incident = match responder.who {
    :dispatcher(dispatcher) => locks.one_incident(dispatcher, edit tx, id)
    :crew(crew) => locks.assigned_incident(crew, edit tx, id)
  }

  incidents.check_in_scope(responder, incident.crew_id)
  incident.check_open()
  safety.check_clearing(find_named(responder, edit tx, incident.id, new.report_ids), new.report_ids)
  add_clearing(responder, edit tx, incident.id, new, status)
  incidents.summary(responder, edit tx, id)
}

fn find_named(
  responder: Responder,
  edit tx: Tx,
  id: IncidentId,
  named: [ReportId],
) -> List<HeldReport> {
  tx.all<HeldReport>(
    "select id, hazard_status from {access.reports_to_clear(responder, id, named)}"
  )
}

// `now()` is when the transaction began, which may be before an assignment that it waited for.
fn add_clearing(
  responder: Responder,
  edit tx: Tx,
  id: IncidentId,
  new: NewClearing,
  status: HazardStatus,
) {
  clearing_id = row.required(tx.execute_one<Int>("""
    insert into {access.own_clearings(responder)} (cleared_by, cleared_at, note)
    values ({responder.account_id()}, clock_timestamp(), {new.note}) returning id
    """))
  tx.execute("""
    update {access.reports_to_clear(responder, id, new.report_ids)}
    set hazard_status = {status}, clearing_id = {clearing_id}
    """)
}
