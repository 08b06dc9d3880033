# Outage Report Merger

An HTTP service on Postgres that groups customers' power outage reports into incidents, which dispatchers merge, split and close without losing a report.

## Running it
Build it with `stet release`, and run the program in out/ with these settings. It creates its own tables, and any number of copies of one build can share a database. Stop any copies of an earlier build before you start this one, since they would lose track of which crews have finished. They can't start again afterward.

| Setting | |
|-|-|
| `DATABASE_URL` | A database on Postgres 14 or later |
| `ADMIN_TOKEN` | The administrator's token, of at least 16 bytes |
| `HOST`, `PORT`, `HOSTS` | Where it listens, 127.0.0.1:8080 by default, and the names that it answers to |

On a new database:

```sh
call() { curl -s "127.0.0.1:8080$2" -H "Authorization: Bearer $1" ${3:+-H content-type:application/json -d "$3"}; }
token() { call "$ADMIN_TOKEN" "/accounts/$1/token" '{}' | cut -d'"' -f4; }

call "$ADMIN_TOKEN" /feeders '{"name": "North"}'
call "$ADMIN_TOKEN" /customers '{"name": "Ann", "address": "1 Elm St", "feeder_id": 1}'
call "$ADMIN_TOKEN" /dispatchers '{"name": "Dee"}'
ann=$(token 1) dee=$(token 2)

call "$ann" /reports '{"description": "The whole street is dark."}'
call "$dee" /incidents/unassigned
call "$dee" /incidents/1/close '{}'
call "$ann" /reports/1
```

## Routes
| Who | Route | Body, and what it does |
|-|-|-|
| Customer | `POST /reports` | `{description?, hazard?}`. Joins an open incident on their feeder, or starts one. A hazard is `wire_down`, `pole_down` or `fire` |
| | `GET /reports`, `GET /reports/:id` | Their own reports, each with its incident's `status`, `has_crew` and `stage` |
| Dispatcher | `GET /incidents/unassigned` | Every open incident with no crew, by most distinct customers and then by earliest report. `?hazards=first` puts those with any live hazard before the rest |
| | `PUT`, `DELETE /incidents/:id/crew` | `{crew_id, if_unassigned?}` assigns a crew, and DELETE removes it |
| | `POST /incidents/:id/merge` | `{into}`. Moves every report there. Which crew it then has is below |
| | `POST /incidents/:id/split` | `{report_ids}`. Moves those to a new incident with no crew. At least one has to stay |
| | `POST /incidents/:id/move` | `{report_ids, into}`. Moves those to the incident `into`, and returns it. At least one has to stay |
| | `POST /incidents/:id/close` | Closes it for good |
| Crew | `POST /incidents/:id/progress` | `{stage, note?}`. A stage is `en_route`, `on_site`, `repairing` or `repaired` |
| Dispatcher or crew | `GET /incidents`, `GET /incidents/:id` | A crew sees just its own. `?status=` is `open`, `closed` or `merged` |
| | `GET /incidents/:id/reports`, `GET /incidents/:id/progress` | Who reported it and where, and the crews' notes |
| | `GET /hazards` | The reports with a live hazard, lowest id first, each with its `incident_id` and `crew_id`. A crew sees just those in its own incidents |
| | `POST /incidents/:id/hazards/clear` | `{report_ids, note?}`. The assigned crew makes those hazards `made_safe`. A dispatcher makes them `dismissed`, and has to give a note |
| Administrator | `POST /feeders`, `/crews`, `/dispatchers` | `{name}` |
| | `POST /customers` | `{name, address, feeder_id}` |
| | `POST /accounts/:id/token` | Issues a token for a customer, a crew or a dispatcher, and ends their last one |
| Administrator or dispatcher | `GET /feeders`, `/customers`, `/crews`, `/dispatchers` | |
| Anyone | `GET /healthz` | |

A list is `{items, next}`, and takes `?limit=` up to 1,000 and `?after=` a page's `next`. The unassigned incidents come all at once. Send an `Idempotency-Key` header with a write to make it safe to retry for a day. A retry gets the first reply, or 409 `already_done` if that was over 1 MiB. Issuing a token ignores the key, and gives a new one each time.

**When a split or a move leaves several open incidents on a feeder,** a new report prefers those that its customer has already reported. Among those, or else among all, it joins the one that has been on that feeder longest. An incident comes onto a feeder when it gains a report from there and had none, and that time is forgotten if it loses the last. The incident that a merge leaves has been on each feeder since the earlier of the two was.

**A report that joins a `repaired` incident** makes its stage null for everyone, until its crew records another. The incident keeps its crew and its progress history, so it stays out of the unassigned list. A report leaves any other stage as it is.

**An assignment replaces any other crew, unless `if_unassigned` is true.** It then gets 409 `crew_assigned` and changes nothing, after any other refusal. Send that when you take an incident from the queue, since another dispatcher may be taking it too. It has to be true or false, and is false if it's left out.

**A crew has finished** an incident from when it records `repaired` there until it records another stage or is taken off, even if a report, a move or a merge has since made the stage null.

**The incident that a merge leaves** has the crew and stage of the first of these that applies. That crew stays finished or unfinished, as it was.
1. If both have a crew and just one has finished, the other's.
2. If just one is `repaired`, the unrepaired one's. If that has no crew, the repaired one's crew, and a null stage.
3. Its own, or if it has no crew, the other's.

**A move takes all of the reports that it names, or none.** The incidents may be on different feeders. Each keeps its crew, its progress history and its stage, except that a `repaired` one's stage becomes null if it takes reports from one that isn't. A move gets the first of these refusals that applies: 403 for the role, 400 for the body or for an `into` that's the same incident, 404 if either doesn't exist, 409 if either has ended, 409 `report_elsewhere`, and 409 `nothing_left`.

**A hazard is `live` until it's cleared,** and goes with its report through merges, splits and moves. A report shows its `hazard` and `hazard_status`, and to staff also `cleared_by`, `cleared_at` and `cleared_note`. An incident shows how many `live_hazards` it has. While it has any, closing it or recording `repaired` gets 409 `hazard_live`.

**A clearing takes all of the hazards that it names, or none,** and is never undone. It gets the first of these refusals that applies: 403 for the role, 400 for the body, 404 for an incident that the caller can't see, 409 for one that has ended, 409 `report_elsewhere`, and 409 `hazard_not_live`.

**An incident may have up to a few hundred thousand reports,** and other writes may wait some seconds while it's merged or split, or they're moved or cleared. Merge the smaller incident into the larger, since a merge takes time for each report that it moves. Nothing refuses a larger incident, but a merge that moves about a million reports gets 503 after 30 s, and changes nothing.

## What's proved, and what isn't
The proofs cover what the service decides, and the order of its steps. Three gaps apply to all of them:
- They stop at the functions that build and send SQL. That those find, lock and change the right rows, and no others, is only tested.
- Most say what has to be true before something is saved. That a valid request succeeds, and which refusal a bad one gets, is only tested.
- They leave out retries under an `Idempotency-Key`. That a retry changes nothing is only tested.

Proved:
- **Filing.** A request that succeeds saves one report. It locks the customer's feeder and looks for open incidents there. It joins the one that the rule above picks, and only starts one if it found none. How long each has been on the feeder is kept by SQL, so that's only tested. So is that the report keeps the description and the hazard that were sent.
- **Saying `repaired`.** An incident only becomes `repaired` when its crew records progress. It stops being so before a new report joins it, and that's all that a report changes in it. It only stays so through a merge, or a move into it, if the other incident was `repaired` too. That the stage is the one that the crew sent, and what a customer is then told, are only tested.
- **Live hazards.** An incident is only closed, or newly `repaired`, if a search found no live hazard in it while new reports were locked out. That a `repaired` incident never gains one later is only tested.
- **Clearing.** Hazards are only cleared in an open incident, by its crew or a dispatcher, and only if every named report was found live there. A crew makes them `made_safe`, and a dispatcher makes them `dismissed`, with a note that isn't blank. A request that succeeds saves one clearing, with the reports and the note that it gave.
- **Closing.** Only a dispatcher closes an incident. A close that succeeds has closed the one that they asked for, in their name. An incident that's closed or merged away is never saved again.
- **Splitting and moving.** Either needs every named report to be found in an open incident, and one to be left behind. It never succeeds without handing just those reports to the step that moves them. A split sends them to a new incident, and a move to `into`, which has to be open. That all of them then move, and no others, is only tested.
- **What a move leaves alone.** It ends no incident and changes no crew. The only stage that it changes is a `repaired` on `into`, which becomes null. That it starts no incident is only tested.
- **Merging.** The incident in the path goes into `into`, and both have to be open. It's only marked as merged after the step that moves all of its reports, and it keeps its crew and stage. The one that's left gets the crew and stage that the rule above gives. So it has a crew if either had one, and an unfinished crew if either did.
- **Finishing.** A newly assigned crew hasn't finished, and only finishes by recording `repaired`. It stays so until it records another stage or is taken off. A merge keeps a crew as it was.
- **Crews.** Only a dispatcher changes an incident's crew, and only while it's open. An assignment with `if_unassigned` never changes an incident that had a crew when it was locked. Progress is only recorded on an open incident, by its own crew, and never closes it. That the entry is added to the history is only tested.
- **Locks.** Staff only change an incident, or move reports in or out, while its feeders are locked against new reports. Each write takes the different kinds of lock in the order that src/locks.stet gives. That writes never deadlock is only tested.
- **Roles.** Each check on a caller admits exactly the roles that it's for, under the caller's own id. A crew's reads of incidents are given a filter on that crew. That a customer sees only their own reports is only tested.

Checked on every call: a crew's read of an incident, or of its reports, progress or hazards, fails unless the incident is assigned to that crew. It's proved that those reads make this check.

Checked by the database on every write, even another program's:
- Each report is in exactly one incident, isn't deleted, and is never in one that was merged away.
- A closed or merged incident's row can't be updated, and it takes no new reports. A closed one names a dispatcher who closed it. No incident is deleted.
- Unless it comes from a split, an incident can't start on a feeder that has an open one.
- Progress is only added to an open incident, in the name of its crew. It isn't deleted or rewritten. It only moves with a merge, and can't be left behind by one.
- A report's hazard isn't changed or dropped. It only stops being live with a record of who cleared it, and that's never undone or rewritten. The database doesn't check their right to clear it, or stop another program from closing an incident with a live hazard, or marking it `repaired`.

Only tested:
- **What each SQL statement does,** which includes the locks, the filters, the moves and the ranking. After each step of a generated story, a plain model is compared with what a dispatcher, two crews and five customers see. Apart from the model's stages, each `repaired` that a customer sees has to follow a crew's record of it on the incident that then held their report. Each hazard that no clearing has named has to be in the dispatchers' list, with its incident open and unrepaired. In other stories a newcomer reports on each feeder after each step, and no move or split may change which incident that joins while it's still on the feeder.
- **Races.** Merges, splits, moves, closes, assignments, progress, clearings and new reports with or without a hazard, on incidents that span several feeders and may be repaired, have to end as the model would in some order. A sample of their timings is tried, and two real copies of the server go through a storm with no deadlock.
- **That a write happens entirely or not at all.** After a simulated crash or lost message, a merge, a split, a move or a clearing has left every row as it was, or done all that the model does. A merge, a split and a move are also made to fail at each of their tables. A sample of the faults is tried.
- **Who a token belongs to, and which role each route takes.**
- **That replies don't depend on what a customer or a crew may not see.** Nine scenes are played with a secret and without it, or with another, and outsiders have to get the same bytes. That leaves out how long a reply takes. Ids are counted up, so they do tell how many reports, incidents and progress entries there have been, and a cleared `repaired` hints that someone has reported (NOTES.md).
- **Size.** Merging or splitting an incident of 100,000 reports, moving as many, or clearing as many hazards, takes 3 to 6 s, during which reports on its feeders wait, and other writes may too (NOTES.md). test/time_grows_linearly.py times the routes on 4,000 feeders and 30,000 reports, with stale statistics and reused query plans. test/queue_quick_after_blackout.py gives the queue and the lists of incidents about a second after a blackout of 300,000 reports, and test/lists_read_few_rows.py checks that they read about as many rows as their own incidents hold. slow/huge_incident_can_regroup.py, which the gate doesn't run, clears hazards in an incident of 1,500,000 reports, splits it, and moves 300,000 reports in and out.
