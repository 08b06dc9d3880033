// The row locks that make writes take turns. Each lasts until the commit.
//
// - An incident's lock guards its row, and the set of feeders that it's on.
// - A feeder's lock guards which open incidents are on it, and where its reports are.
//
// Incidents are always locked before feeders, and each kind in order of id, so two writes can't
// deadlock. A new report only takes its feeder's lock, so feeders don't wait for each other.
import error
import server/db { Tx }
import server/row
import ./access { FeederId, IncidentId }
import ./callers { Customer, Dispatcher }
import ./lifecycle { Incident }

pub fn own_feeder(customer: Customer, edit tx: Tx) -> FeederId {
  row.required(tx.one<FeederId>("select id from {access.own_feeder(customer)} for no key update"))
}

// The lock is the kind that doesn't hold up a foreign key's check. A stronger one would deadlock
// with a new report, which holds its feeder while it refers to the incident.
pub fn incident(dispatcher: Dispatcher, edit tx: Tx, id: IncidentId) -> Incident {
  tx.find_for_update<Incident>(access.incidents_to_dispatch(dispatcher), id)
    else fail error.not_found("There's no such incident.")
}

pub fn two_incidents(
  dispatcher: Dispatcher,
  edit tx: Tx,
  a: IncidentId,
  b: IncidentId,
) -> (Incident, Incident) {
  claim before incident(_, _, id) {
    every incident(_, _, earlier) returned _ { earlier <= id }
  }

  low = incident(dispatcher, edit tx, min(a, b))
  high = incident(dispatcher, edit tx, max(a, b))
  if a < b { (low, high) } else { (high, low) }
}

// Keeps new reports out of these incidents, which have to be locked already.
pub fn feeders_of(dispatcher: Dispatcher, edit tx: Tx, ids: [IncidentId]) {
  _ = tx.all<FeederId>("""
    select id from {access.feeders_to_lock(dispatcher)}
    where id in (
      select feeder_id from {access.coverage_to_dispatch(dispatcher)} where incident_id = any({ids}))
    order by id for no key update
    """)
}
