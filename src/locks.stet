// The locks that make writes take turns. Each lasts until the commit. They're always taken in this
// order, and each kind in order of id, so two writes can't deadlock.
//
// 1. An incident's turn keeps other staff from changing it, or the set of feeders that it's on.
// 2. A feeder's lock guards the open incidents that are on it, and where its reports are.
// 3. An incident's row is locked to be saved.
//
// A crew or a dispatcher takes all three, with every feeder that the incident is on. So a new
// report only needs its own feeder's lock to keep them out, and feeders don't wait for each other.
// It only locks the row to clear `repaired`, which a report on another feeder may be doing too.
import error
import sql
import server/db { Tx }
import server/row
import ./access { FeederId, IncidentId }
import ./callers { Crew, Customer, Dispatcher, Responder }
import ./lifecycle { Incident }

// ## For a new report

pub fn own_feeder(customer: Customer, edit tx: Tx) -> FeederId {
  row.required(tx.one<FeederId>("select id from {access.own_feeder(customer)} for no key update"))
}

// ## For staff

pub fn assigned_incident(crew: Crew, edit tx: Tx, id: IncidentId) -> Incident {
  keep_others_out(crew.as_responder(), edit tx, [id])

  // It may have gone to another crew while this one waited.
  error.found(tx.find_for_update<Incident>(access.incidents_to_repair(crew), id))
}

pub fn one_incident(dispatcher: Dispatcher, edit tx: Tx, id: IncidentId) -> Incident {
  keep_others_out(dispatcher.as_responder(), edit tx, [id])
  incident(dispatcher, edit tx, id)
}

pub fn two_incidents(
  dispatcher: Dispatcher,
  edit tx: Tx,
  a: IncidentId,
  b: IncidentId,
) -> (Incident, Incident) {
  keep_others_out(dispatcher.as_responder(), edit tx, [a, b])
  (incident(dispatcher, edit tx, a), incident(dispatcher, edit tx, b))
}

// Takes these incidents' turns in order of id, and then all of their feeders at once.
fn keep_others_out(responder: Responder, edit tx: Tx, ids: [IncidentId]) {
  claim before turn(_, _, id) {
    feeders_of never called and every turn(_, _, earlier) returned _ { earlier <= id }
  }

  claim before feeders_of(_, _, _) { feeders_of never called }

  for id in ids.sorted() { turn(responder, edit tx, id) }
  feeders_of(responder, edit tx, ids)
}

// This is an advisory lock, since one on the row would deadlock with a report that holds a feeder
// and has to clear the stage. It fails if the incident isn't there yet, as nothing is then locked.
fn turn(responder: Responder, edit tx: Tx, id: IncidentId) {
  taken = tx.one<Text>("""
    select pg_advisory_xact_lock(hashtextextended(current_schema() || '.incident', id))::text
    from {access.scope(responder).incidents} where id = {id}
    """)
  if taken is none {
    is_crew = responder.who is :crew(_)
    fail if is_crew { error.not_found() } else { error.not_found("There's no such incident.") }
  }
}

// Keeps new reports out of these incidents.
fn feeders_of(responder: Responder, edit tx: Tx, ids: [IncidentId]) {
  tx.execute(
    "select id from {access.feeders_to_lock(responder, ids)} order by id for no key update"
  )
}

fn incident(dispatcher: Dispatcher, edit tx: Tx, id: IncidentId) -> Incident {
  row.required(tx.find_for_update<Incident>(access.incidents_to_dispatch(dispatcher), id))
}

// ## Saving

// Saves an incident whose row is locked. The program's claims name this, as it's the only way to.
pub fn save(
  edit tx: Tx,
  rows: sql.Writable<access.Incidents, sql.Everyone>,
  was: Incident,
  now: Incident,
) {
  claim before Tx.save<access.Incidents, sql.Everyone, Incident>(_, _, from, to) {
    from == was and to == now
  }

  claim if succeeds { Tx.save<access.Incidents, sql.Everyone, Incident> returned _ }

  tx.save(rows, was, now)
}
