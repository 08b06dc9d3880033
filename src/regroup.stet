// Dispatchers move reports between incidents. Each change is one transaction, so it happens
// entirely or not at all.
import json { Json }
import sql
import server/db { Tx }
import server/http { Created }
import server/row
import server/verbs { Verbs }
import ./access { IncidentId, ReportId, Reports }
import ./callers { Dispatcher, Router }
import ./incidents { Summary }
import ./lifecycle
import ./locks

pub fn add_routes(edit router: Router) {
  router.change("POST /incidents/:id/merge", merge)

  // This has room for the ids of some 200,000 reports.
  router.with(http.Options { max_body: 2_000_000 }, group => {
    group.change("POST /incidents/:id/split", split)
  })
}

data MergeRequest is Json { into: IncidentId }

fn merge(dispatcher: Dispatcher, edit tx: Tx, id: IncidentId, body: MergeRequest) -> Summary {
  (source, target) = locks.two_incidents(dispatcher, edit tx, id, body.into)
  merged = lifecycle.merge(source, target)
  locks.feeders_of(dispatcher, edit tx, [source.id, target.id])

  move_reports(dispatcher, edit tx, source.id, target.id, access.reports_to_move(dispatcher))
  tx.execute("""
    update {access.updates_to_move(dispatcher)} set incident_id = {target.id}
    where incident_id = {source.id}
    """)
  tx.save(access.incidents_to_dispatch(dispatcher), source, merged.source)
  tx.save(access.incidents_to_dispatch(dispatcher), target, merged.target)
  incidents.summary(dispatcher.as_responder(), edit tx, target.id)
}

type ReportIds = List<ReportId> where not it.is_empty(), "must name at least one report"
data SplitRequest is Json { report_ids: ReportIds }

// Moves the named reports to a new incident, which has no crew. Any others stay, including one
// that arrived after the dispatcher last looked.
fn split(
  dispatcher: Dispatcher,
  edit tx: Tx,
  id: IncidentId,
  body: SplitRequest,
) -> Created<Summary> {
  locks.incident(dispatcher, edit tx, id).check_open()
  locks.feeders_of(dispatcher, edit tx, [id])

  reports = access.reports_to_move(dispatcher)
  held = tx.all<ReportId>("select id from {reports} where incident_id = {id}")
  lifecycle.check_split(Set.of(held), Set.of(body.report_ids))

  new_id = row.required(
    tx.execute_one<IncidentId>(
      "insert into {access.incidents_to_dispatch(dispatcher)} (split_from) values ({id}) returning id"
    )
  )
  move_reports(dispatcher, edit tx, id, new_id, reports.where("id = any({body.report_ids})"))
  Created(incidents.summary(dispatcher.as_responder(), edit tx, new_id))
}

// Moves those of `from`'s reports that are among `chosen`, and leaves each incident on just the
// feeders that its reports come from.
fn move_reports(
  dispatcher: Dispatcher,
  edit tx: Tx,
  from: IncidentId,
  to: IncidentId,
  chosen: sql.Writable<Reports, sql.Everyone>,
) {
  coverage = access.coverage_to_dispatch(dispatcher)
  tx.execute("""
    insert into {coverage} (incident_id, feeder_id)
    select distinct {to}::bigint, feeder_id from {chosen} where incident_id = {from}
    on conflict do nothing
    """)
  tx.execute("update {chosen} set incident_id = {to} where incident_id = {from}")
  tx.execute("""
    delete from {coverage} where incident_id = {from} and not exists (
      select 1 from {access.reports_to_move(dispatcher)}
      where report.incident_id = coverage.incident_id and report.feeder_id = coverage.feeder_id)
    """)
}
