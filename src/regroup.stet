// Dispatchers move reports between incidents. Each change is one transaction, so it happens
// entirely or not at all.
import error
import json { Json }
import server/db { Tx }
import server/http { Created }
import server/row
import server/verbs { Verbs }
import ./access { IncidentId, ReportId }
import ./callers { Dispatcher, Router }
import ./coverage
import ./incidents { Summary }
import ./inputs { ReportIds, many_reports }
import ./lifecycle { Incident }
import ./locks

pub fn add_routes(edit router: Router) {
  router.change("POST /incidents/:id/merge", merge)
  router.with(many_reports, group => {
    group.change("POST /incidents/:id/split", split)
    group.change("POST /incidents/:id/move", move)
  })
}

spec fn is_saved(incident: Incident) -> Bool {
  any locks.save(_, _, _, saved) returned _ { saved == incident }
}

data MergeRequest is Json { into: IncidentId }

fn merge(dispatcher: Dispatcher, edit tx: Tx, id: IncidentId, body: MergeRequest) -> Summary {
  // The incident in the path goes into the one in the body, whichever was locked first.
  claim before lifecycle.merge(gone, kept) {
    (any locks.incident(_, _, asked) returned found { asked == id and found == gone })
      and any locks.incident(_, _, asked) returned found { asked == body.into and found == kept }
  }

  // It never succeeds without saving both of them as it decided.
  claim if succeeds {
    any lifecycle.merge(_, _) returned decided {
      is_saved(decided.source) and is_saved(decided.target)
    }
  }

  (source, target) = locks.two_incidents(dispatcher, edit tx, id, body.into)
  merged = lifecycle.merge(source, target)

  move_reports(dispatcher, edit tx, source.id, target.id, :all)
  tx.execute("""
    update {access.progress_to_move(dispatcher)} set incident_id = {target.id}
    where incident_id = {source.id}
    """)
  locks.save(edit tx, access.incidents_to_dispatch(dispatcher), source, merged.source)
  locks.save(edit tx, access.incidents_to_dispatch(dispatcher), target, merged.target)
  incidents.summary(dispatcher.as_responder(), edit tx, target.id)
}

data SplitRequest is Json { report_ids: ReportIds }

// Moves the named reports to a new incident, which has no crew. Any others stay, including one
// that arrived after the dispatcher last looked.
fn split(
  dispatcher: Dispatcher,
  edit tx: Tx,
  id: IncidentId,
  body: SplitRequest,
) -> Created<Summary> {
  // It moves the reports that were asked for, once, and never succeeds without doing so.
  claim before move_reports(_, _, from, _, which) {
    from == id and which is :only(ids) and ids == body.report_ids
  }

  claim if succeeds { move_reports.calls.size == 1 and move_reports returned _ }

  // They go to an incident that it has just started.
  claim before move_reports(_, _, from, to, _) {
    any start_split(_, _, parent) returned started { parent == from and started == to }
  }

  locks.one_incident(dispatcher, edit tx, id).check_open()
  held = report_ids_in(dispatcher, edit tx, id)
  lifecycle.check_leaving(Set.of(held), Set.of(body.report_ids), :split)

  new_id = start_split(dispatcher, edit tx, id)
  move_reports(dispatcher, edit tx, id, new_id, :only(body.report_ids))
  Created(incidents.summary(dispatcher.as_responder(), edit tx, new_id))
}

data MoveRequest is Json { report_ids: ReportIds, into: IncidentId }

// Moves the named reports to another incident. Each keeps its crew and its progress.
fn move(dispatcher: Dispatcher, edit tx: Tx, id: IncidentId, body: MoveRequest) -> Summary {
  // It moves the reports that were asked for, once, and never succeeds without doing so.
  claim before move_reports(_, _, from, to, which) {
    from == id and to == body.into and to != from and which is :only(ids) and ids == body.report_ids
  }

  claim if succeeds { move_reports.calls.size == 1 and move_reports returned _ }

  // It starts and ends no incident, and changes no crew. It only saves the one in the body.
  claim never uses start_split
  claim before locks.save(_, _, was, now) {
    (now == was or now == was.without_repaired())
      and any locks.incident(_, _, asked) returned found { asked == body.into and found == was }
  }

  if body.into == id {
    fail error.bad_request("Reports can't be moved into their own incident.")
  }

  (source, target) = locks.two_incidents(dispatcher, edit tx, id, body.into)
  joined = lifecycle.move(source, target)
  held = report_ids_in(dispatcher, edit tx, id)
  lifecycle.check_leaving(Set.of(held), Set.of(body.report_ids), :move)

  locks.save(edit tx, access.incidents_to_dispatch(dispatcher), target, joined)
  move_reports(dispatcher, edit tx, id, body.into, :only(body.report_ids))
  incidents.summary(dispatcher.as_responder(), edit tx, body.into)
}

fn report_ids_in(dispatcher: Dispatcher, edit tx: Tx, id: IncidentId) -> List<ReportId> {
  tx.all<ReportId>("select id from {access.reports_to_move(dispatcher)} where incident_id = {id}")
}

fn start_split(dispatcher: Dispatcher, edit tx: Tx, from: IncidentId) -> IncidentId {
  row.required(tx.execute_one<IncidentId>("""
    insert into {access.incidents_to_dispatch(dispatcher)} (split_from) values ({from})
    returning id
    """))
}

// Which of an incident's reports to move. It's a plain value, so that claims can read it.
pub type Which = all | only([ReportId])

fn move_reports(
  dispatcher: Dispatcher,
  edit tx: Tx,
  from: IncidentId,
  to: IncidentId,
  which: Which,
) {
  moving = match which {
    :all => access.reports_to_move(dispatcher)
    :only(ids) => access.reports_to_move(dispatcher).where(access.among(ids))
  }

  // Only a merge passes on an incident's time on a feeder.
  match which {
    :all => coverage.inherit(dispatcher, edit tx, from, to)
    :only(_) => coverage.arrive(dispatcher, edit tx, from, to, moving)
  }

  tx.execute("update {moving} set incident_id = {to} where incident_id = {from}")
  coverage.leave(dispatcher, edit tx, from)
}
