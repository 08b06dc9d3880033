// Keeps each incident on just the feeders that its reports come from, as those move. A report can't
// be on a feeder that its incident isn't, so an incident arrives before the move and leaves after.
//
// In a storm, Postgres may expect one report where there are thousands, and would then repeat a
// search for each row. So each subquery here is of a form that it only runs once
// (test/time_grows_linearly.py).
import sql
import server/db { Tx }
import ./access { IncidentId, Reports }
import ./callers { Dispatcher }

// Puts `to` on all of `from`'s feeders, and has it there since the earlier of the two was.
pub fn inherit(dispatcher: Dispatcher, edit tx: Tx, from: IncidentId, to: IncidentId) {
  rows = access.coverage_to_dispatch(dispatcher)
  tx.execute("""
    insert into {rows} (incident_id, feeder_id, arrival)
    select {to}::bigint, feeder_id, arrival from {rows} gone where incident_id = {from}
    on conflict (incident_id, feeder_id)
    do update set arrival = least(coverage.arrival, excluded.arrival)
    """)
}

// Puts `to` on the feeders of the `moving` reports in `from`. It's the newest on any that it gains.
pub fn arrive(
  dispatcher: Dispatcher,
  edit tx: Tx,
  from: IncidentId,
  to: IncidentId,
  moving: sql.Writable<Reports, sql.Everyone>,
) {
  tx.execute("""
    insert into {access.coverage_to_dispatch(dispatcher)} (incident_id, feeder_id)
    select distinct {to}::bigint, feeder_id from {moving} where incident_id = {from}
    on conflict do nothing
    """)
}

// Takes an incident off each feeder that it no longer has a report from.
pub fn leave(dispatcher: Dispatcher, edit tx: Tx, id: IncidentId) {
  tx.execute("""
    delete from {access.coverage_to_dispatch(dispatcher)}
    where incident_id = {id} and feeder_id <> all(array(
      select distinct report.feeder_id from {access.reports_to_move(dispatcher)}
      where report.incident_id = {id}))
    """)
}
