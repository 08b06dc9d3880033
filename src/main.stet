// A service that groups customers' outage reports into incidents. Any number of copies can share
// the database. NOTES.md has the rules that must always hold.
//
// - callers.stet has the roles, and access.stet says which rows each may reach.
// - database.stet has the tables, and locks.stet says how writes take turns.
// - lifecycle.stet, routing.stet and safety.stet make the decisions, on plain values.
// - inputs.stet has what requests share, and coverage.stet tracks each incident's feeders.
// - The other modules have the routes.
//
// This file starts the server, and then has the claims that cover every route.

import cores
import keys
import settings
import system
import server/config
import server/db { Db }
import server/http
import ./access
import ./callers { Router }
import ./database
import ./directory
import ./dispatch
import ./hazards
import ./incidents
import ./lifecycle
import ./locks
import ./progress
import ./regroup
import ./reports
import ./routing
import ./safety

// HOSTS lists the names that the server answers to, and DATABASE_URL names the database.
fn main() {
  system.private_file_modes()  // so that this machine's other users can't read what it saves
  host = settings.host("HOST") else "127.0.0.1"
  port = settings.port("PORT") else 8080
  admin_token = Keys.get("ADMIN_TOKEN") else fail config.invalid("ADMIN_TOKEN", "it isn't set")
  if not keys.has_min_size(admin_token, 16) {
    fail config.invalid("ADMIN_TOKEN", "it's under 16 bytes, so it could be guessed")
  }

  http_config = http.Config { max_body: 65_536 }

  // Check the settings first, since a migration can't be undone.
  http_config.validate(host)

  // A whole neighborhood reports at once. Serializable transactions would keep conflicting and
  // running again, so writes wait their turn at locks instead.
  var opened = db.open_from_settings(db.all_read_committed())
  opened.migrate<database.Migrations>()

  cores.each(config.core_count(port), _ => {
    with Db = opened {
      http.serve(
        host,
        port,
        http_config,
        request => access.sign_in(request, admin_token),
        http.json_errors,
        add_routes,
      )
    }
  })
}

fn add_routes(edit router: Router) {
  directory.add_routes(edit router)
  reports.add_routes(edit router)
  incidents.add_routes(edit router)
  dispatch.add_routes(edit router)
  progress.add_routes(edit router)
  regroup.add_routes(edit router)
  hazards.add_routes(edit router)
  router.health("/healthz", () => true)
}

// ## The claims on every route
// Stet needs these in the same file as `main`. Each heading gives the rules of NOTES.md that its
// claims bear on, and README.md says how much of those they prove. The claims on a single decision
// or handler, such as `lifecycle.merge`, are at the top of that function.

// ## Filing a report (rule 2)

// A report looks for an incident under its feeder's lock, and only starts one if it found none.
claim before reports.open_incidents(_, _, feeder) inside db.change {
  any locks.own_feeder(_, _) returned locked { locked == feeder }
}

claim before reports.start_incident(_, _, feeder) inside db.change {
  any reports.open_incidents(_, _, searched) returned found {
    searched == feeder and found.is_empty()
  }
}

// It's then saved in the incident that was chosen among those found, or in the one that it started.
claim before reports.add_report(_, _, feeder, incident, _) inside db.change {
  any reports.open_incidents(_, _, searched) returned found {
    searched == feeder
      and if found.is_empty() {
        any reports.start_incident(_, _, on) returned started {
          on == feeder and started == incident
        }
      } else {
        routing.choose(found) is some(chosen) and chosen.id == incident
      }
  }
}

// ## Moving reports (rules 1, 4, 9 and 14)

// Reports only leave an incident while new ones are locked out of it.
claim before regroup.move_reports(_, _, from, _, _) inside db.change { keeps_reports_out(from) }

// So none can arrive between the look at them and their move.
claim before regroup.report_ids_in(_, _, id) inside db.change {
  any locks.feeders_of(_, _, ids) returned _ { ids.has(id) }
}

// They never leave one that has ended.
claim before regroup.move_reports(_, _, from, _, _) inside db.change {
  any locks.incident(_, _, asked) returned locked {
    (asked == from or locked.id == from) and locked.status == :open
  }
}

claim never uses access.reports_to_move except [regroup.move_reports, regroup.report_ids_in]

// The next two claims are apart because the prover gives up on them as one.

// Which reports move. A split or a move takes just those that its check accepted, given the reports
// that it found in that incident.
claim before regroup.move_reports(_, _, from, _, which) inside db.change {
  if which is :only(ids) { may_leave(from, ids) }
}

// Where they go. Only a merge takes them all, from its source to its target. A split takes them to
// an incident that it has started, and a move to one that it has made ready for them.
claim before regroup.move_reports(_, _, from, to, which) inside db.change {
  match which {
    :all => any lifecycle.merge(source, target) returned _ { source.id == from and target.id == to }
    :only(_) => is_split_from(from, to) or is_ready_for(from, to)
  }
}

spec fn may_leave(from: access.IncidentId, ids: [access.ReportId]) -> Bool {
  any regroup.report_ids_in(_, _, searched) returned found {
    searched == from and any lifecycle.check_leaving(held, named, _) returned _ {
      held == Set.of(found) and named == Set.of(ids)
    }
  }
}

spec fn is_split_from(from: access.IncidentId, to: access.IncidentId) -> Bool {
  any regroup.start_split(_, _, parent) returned started { parent == from and started == to }
}

// Whether `to` was saved as open with new reports locked out, and as `repaired` only if `from` is.
spec fn is_ready_for(from: access.IncidentId, to: access.IncidentId) -> Bool {
  keeps_reports_out(to) and any locks.incident(_, _, source_id) returned source {
    source_id == from and any locks.incident(_, _, target_id) returned target {
      target_id == to and any locks.save(_, _, was, now) returned _ {
        was == target
          and now.status == :open
          and if now.stage is some(:repaired) { source.stage is some(:repaired) }
      }
    }
  }
}

// ## Saving and ending an incident (rules 1, 3 and 4)

// This lets the claims on `locks.save`, here and below, see every incident that's saved.
claim never uses db.Tx.save except [locks.save]

// An incident is only saved while it's locked and open. It's only saved as closed by a dispatcher's
// decision, and as merged once all of its reports have been moved to where it says they went.
claim before locks.save(_, _, was, now) inside db.change {
  was.status == :open
    and now.id == was.id
    and (any db.Tx.find_for_update<lifecycle.Incident>(_, _, _) returned some(locked) {
      locked == was
    })
    and match now.status {
      :open => true
      :closed => any lifecycle.Incident.closed(_, _, _, _) returned closed { closed == now }
      :merged => any regroup.move_reports(_, _, from, to, which) returned _ {
        from == was.id and now.merged_into == some(to) and which is :all
      }
    }
}

// ## Crews (rules 3, 6 and 8)

// Only a dispatcher, who alone can call `locks.incident`, changes an incident's crew. One that ends
// keeps its crew, who can then still see it.
claim before locks.save(_, _, was, now) inside db.change {
  now.crew_id == was.crew_id
    or (now.status == :open and any locks.incident(_, _, _) returned locked { locked == was })
}

// Progress is only recorded on an open incident, by the crew that's assigned to it.
claim never uses access.own_progress except [progress.add_progress]

claim before progress.add_progress(crew, _, id, _) inside db.change {
  any db.Tx.find_for_update<lifecycle.Incident>(_, _, _) returned some(locked) {
    locked.id == id and locked.status == :open and locked.crew_id == some(crew.id)
  }
}

// Only its own progress, a change of crew or a merge changes whether an incident's crew has
// finished.
claim before locks.save(_, _, was, now) inside db.change {
  now.has_finished() == (now.crew_id == was.crew_id and was.has_finished())
    or (any lifecycle.Incident.advanced(_, _, _, _) returned advanced { advanced == now })
    or any lifecycle.merge(_, _) returned merged { merged.target == now }
}

// Who reported an incident, and its crews' notes, are only read for someone who may see it.
claim before access.Scope.reports_in(_, id) inside http.run_route {
  any incidents.find_visible(_, _, _) returned found { found.id == id }
}

claim before access.Scope.progress_in(_, id) inside http.run_route {
  any incidents.find_visible(_, _, _) returned found { found.id == id }
}

// ## Saying `repaired` (rule 9)

// An incident only becomes repaired when its crew says so.
claim before locks.save(_, _, was, now) inside db.change {
  if now.stage is some(:repaired) and was.stage is not some(:repaired) {
    any lifecycle.Incident.advanced(_, _, _, _) returned advanced { advanced == now }
  }
}

// A report never joins an incident that was found repaired, until that's been saved as unrepaired.
claim before reports.add_report(_, _, _, _, _) inside db.change {
  any reports.open_incidents(_, _, _) returned found {
    if routing.choose(found) is some(chosen) and chosen.stage is some(:repaired) {
      any locks.save(_, _, was, now) returned _ {
        is_being_joined(was) and now.stage is not some(:repaired)
      }
    }
  }
}

// ## Hazards (rules 11 and 12)

// An incident is only saved as closed, or as newly repaired, if no live hazard was found in it.
claim before locks.save(_, _, was, now) inside db.change {
  if now.status == :closed or (now.stage is some(:repaired) and was.stage is not some(:repaired)) {
    any hazards.any_live(_, _, searched) returned false { searched == was.id }
  }
}

// None can arrive between that search and the commit.
claim before hazards.any_live(_, _, id) inside db.change { keeps_reports_out(id) }

// Hazards are only cleared in an open incident, by a dispatcher or the crew that it had when it was
// locked.
claim never uses access.reports_to_clear except [hazards.add_clearing, hazards.find_named]

claim before hazards.add_clearing(by, _, id, _, _) inside db.change {
  any db.Tx.find_for_update<lifecycle.Incident>(_, _, _) returned some(locked) {
    locked.id == id
      and locked.status == :open
      and if by.who is :crew(crew) { locked.crew_id == some(crew.id) }
  }
}

// Each was named, and was found live in that incident while it was locked.
claim before hazards.find_named(_, _, id, _) inside db.change { keeps_reports_out(id) }

claim before hazards.add_clearing(_, _, id, new, _) inside db.change {
  any hazards.find_named(_, _, searched, _) returned found {
    searched == id and any safety.check_clearing(held, named) returned _ {
      held == found and named == new.report_ids
    }
  }
}

// Only a crew says that a danger was made safe, and none is dismissed without a reason.
claim before hazards.add_clearing(by, _, _, new, status) inside db.change {
  match by.who {
    :crew(_) => status == :made_safe
    :dispatcher(_) => status == :dismissed and not new.note.is_blank()
  }
}

// ## The order of locks (rule 10)

// An incident's turn is taken before its feeders are locked, so that it can't come to be on others.
claim before locks.feeders_of(_, _, ids) inside db.change {
  every id in ids {
    any locks.turn(_, _, asked) returned _ { asked == id }
  }
}

// So that two writes can't wait for each other, staff take all of their turns and feeders in one
// call, which puts those in order, and only then lock rows.
claim never uses locks.turn except [locks.keep_others_out]
claim never uses locks.feeders_of except [locks.keep_others_out]

// This lists each handler that locks an incident, since `db.change` may run one again. Add a new
// one here, or `stet prove` reports that `keep_others_out` may be called outside those that are
// listed.
claim before locks.keep_others_out(_, _, _) inside regroup.merge,
    regroup.split,
    regroup.move,
    dispatch.close,
    dispatch.set_crew,
    hazards.clear,
    progress.record_progress {
  locks.keep_others_out never called and db.Tx.find_for_update<lifecycle.Incident> never called
}

claim before locks.own_feeder(_, _) inside reports.file_report {
  db.Tx.find_for_update<lifecycle.Incident> never called
}

// ## Keeping new reports out (rules 1, 4 and 9)

// Whether this incident's feeders were locked, by its own id or the one that it was found by.
spec fn keeps_reports_out(id: access.IncidentId) -> Bool {
  any locks.feeders_of(_, _, ids) returned _ {
    ids.has(id)
      or (any locks.incident(_, _, asked) returned locked { ids.has(asked) and locked.id == id })
      or any locks.assigned_incident(_, _, asked) returned locked {
        ids.has(asked) and locked.id == id
      }
  }
}

// Staff only change an incident while new reports are locked out of it. A report only changes the
// one that it joins, and only by clearing `repaired`.
claim before locks.save(_, _, was, now) inside db.change {
  keeps_reports_out(was.id) or (is_being_joined(was) and now == was.without_repaired())
}

spec fn is_being_joined(incident: lifecycle.Incident) -> Bool {
  any reports.open_incidents(_, _, _) returned found {
    any reports.lock_incident(_, _, asked) returned locked {
      locked == incident and routing.choose(found) is some(chosen) and chosen.id == asked
    }
  }
}

// An incident is only closed once new reports are locked out of it.
claim before lifecycle.Incident.closed(incident, _, _, _) inside db.change {
  keeps_reports_out(incident.id)
}
