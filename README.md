# Outage Report Merger

When the lights go out, many people report the same fault. This HTTP service on Postgres groups an electric utility's reports, so that dispatchers see which faults need a crew, and no report is lost.

- A **feeder** is a power line that supplies a neighborhood. Each customer is connected to one.
- A **report** is one customer's word that their power is out. It may also name a **hazard**, such as a wire that's down.
- An **incident** is a group of reports that are taken to be one fault. It's *on* every feeder that one of them comes from. A new report joins an open incident on its feeder, or starts one.

Dispatchers regroup incidents, send crews to them and close them. A crew records its progress, and its latest word is the incident's *stage*. An administrator enters the feeders and the people.

## Try it
You need `stet`, Postgres, `curl` and `jq`. Run these blocks in one shell, from the project's folder, with `DATABASE_URL` unset. The first starts the server on a new, temporary database.

```sh
stet build
export ADMIN_TOKEN=a-token-for-this-example
DATA=$(mktemp -d) kit/bin/with-database tmp/main > tmp/server.log 2>&1 &
server=$!
curl -s --retry 60 --retry-delay 1 --retry-connrefused -o /dev/null 127.0.0.1:8080/healthz

# call TOKEN METHOD PATH BODY FIELDS sends a request, and prints those fields of its reply.
call() {
  curl -s -X "$2" "127.0.0.1:8080$3" -H "Authorization: Bearer $1" \
    -H 'Content-Type: application/json' -d "$4" | jq -cr "$5"
}
add() {
  id=$(call "$ADMIN_TOKEN" POST "$1" "$2" .id)
  call "$ADMIN_TOKEN" POST "/accounts/$id/token" '' .token
}
```

The administrator adds two feeders and five people, who each get a token. From here on, a comment shows what the command above it prints.

```sh
call "$ADMIN_TOKEN" POST /feeders '{"name": "North"}' .
# {"id":1,"name":"North"}
call "$ADMIN_TOKEN" POST /feeders '{"name": "South"}' .
# {"id":2,"name":"South"}
ann=$(add /customers '{"name": "Ann", "address": "1 Elm St", "feeder_id": 1}')
bo=$(add /customers '{"name": "Bo", "address": "2 Elm St", "feeder_id": 1}')
cy=$(add /customers '{"name": "Cy", "address": "9 Oak St", "feeder_id": 2}')
dee=$(add /dispatchers '{"name": "Dee"}')
red=$(add /crews '{"name": "Red"}')
```

Ann and Bo are neighbors, so their reports share an incident, and Cy's starts another. Dee's queue puts the one with more customers first.

```sh
call "$ann" POST /reports '{"description": "The street is dark."}' '{id, incident_id}'
# {"id":1,"incident_id":1}
call "$bo" POST /reports '{"description": "A branch hit my line."}' '{id, incident_id}'
# {"id":2,"incident_id":1}
call "$cy" POST /reports '{}' '{id, incident_id}'
# {"id":3,"incident_id":2}
call "$dee" GET /incidents/unassigned '' '.items[] | {id, feeders, customers}'
# {"id":1,"feeders":["North"],"customers":2}
# {"id":2,"feeders":["South"],"customers":1}
```

Dee learns that one fault has cut both feeders, and merges the incidents. Bo's line is a separate job, so she splits his report off.

```sh
call "$dee" POST /incidents/2/merge '{"into": 1}' '{id, feeders, customers}'
# {"id":1,"feeders":["North","South"],"customers":3}
call "$dee" POST /incidents/1/split '{"report_ids": [2]}' '{id, feeders, customers}'
# {"id":3,"feeders":["North"],"customers":1}
```

She sends Red, whose id is 5, and closes the incident once it's repaired. Ann can see that, and Bo's incident is still in the queue.

```sh
call "$dee" PUT /incidents/1/crew '{"crew_id": 5, "if_unassigned": true}' '{id, crew_id}'
# {"id":1,"crew_id":5}
call "$red" POST /incidents/1/progress '{"stage": "repaired"}' '{crew_id, stage}'
# {"crew_id":5,"stage":"repaired"}
call "$dee" POST /incidents/1/close '' '{id, status}'
# {"id":1,"status":"closed"}
call "$ann" GET /reports/1 '' '{status, stage}'
# {"status":"closed","stage":"repaired"}
call "$dee" GET /incidents/unassigned '' '.items[] | {id, customers}'
# {"id":3,"customers":1}
kill $server
```

## Deploying it
Build it with `stet release`, and run the program in out/ with these settings. It creates its own tables, and any number of copies of one build can share a database.

| Setting | What it is |
|-|-|
| `DATABASE_URL` | A database on Postgres 14 or later |
| `ADMIN_TOKEN` | The administrator's token, of at least 16 bytes |
| `HOST`, `PORT`, `HOSTS` | Where it listens, 127.0.0.1:8080 by default, and the names that it answers to |

Before an upgrade, stop the earlier build's copies. Old ones would lose track of which crews have finished, and can't start again afterward.

## Routes
| Who | Route and body | What it does |
|-|-|-|
| Customer | `POST /reports` `{description?, hazard?}` | Files a report. A hazard is `wire_down`, `pole_down` or `fire`. |
| | `GET /reports`, `GET /reports/:id` | Shows their own reports, each with its incident's `status`, `has_crew` and `stage`. |
| Dispatcher | `GET /incidents/unassigned` | Shows the *queue*, which is every open incident with no crew, by most distinct customers and then by earliest report. `?hazards=first` puts those with any live hazard before the rest. |
| | `PUT /incidents/:id/crew` `{crew_id, if_unassigned?}` | Assigns a crew. |
| | `DELETE /incidents/:id/crew` | Takes the crew off. |
| | `POST /incidents/:id/merge` `{into}` | Moves every report to `into`, which may be on other feeders. |
| | `POST /incidents/:id/split` `{report_ids}` | Moves those reports to a new incident with no crew. At least one has to stay. |
| | `POST /incidents/:id/move` `{report_ids, into}` | Moves those reports to `into`, and returns it. At least one has to stay. |
| | `POST /incidents/:id/close` | Closes it for good. |
| Crew | `POST /incidents/:id/progress` `{stage, note?}` | Records `en_route`, `on_site`, `repairing` or `repaired`. |
| Dispatcher or crew | `GET /incidents`, `GET /incidents/:id` | Shows incidents, and a crew just its own. `?status=` is `open`, `closed` or `merged`. |
| | `GET /incidents/:id/reports`, `GET /incidents/:id/progress` | Shows who reported it and where, and the crews' notes. |
| | `GET /hazards` | Lists the reports with a live hazard, lowest id first, each with its `incident_id` and `crew_id`. A crew sees just those in its own incidents. |
| | `POST /incidents/:id/hazards/clear` `{report_ids, note?}` | The assigned crew makes those hazards `made_safe`. A dispatcher makes them `dismissed`, and has to give a note that isn't blank. |
| Administrator | `POST /feeders`, `/crews`, `/dispatchers` `{name}` | Adds one. |
| | `POST /customers` `{name, address, feeder_id}` | Adds a customer. |
| | `POST /accounts/:id/token` | Issues a token for a customer, a crew or a dispatcher, and ends their last one. |
| Administrator or dispatcher | `GET /feeders`, `/customers`, `/crews`, `/dispatchers` | Lists them. |
| Anyone | `GET /healthz` | Says that the server is up. |

A list is `{items, next}`, and takes `?limit=` up to 1,000 and `?after=` a page's `next`. The queue comes all at once.

Send an `Idempotency-Key` header with a write to make it safe to retry for a day. A retry gets the first reply, even if that's now out of date, or 409 `already_done` if it was over 1 MiB. Issuing a token ignores the key, and gives a new one each time.

## Rules
NOTES.md has the rules that must always hold, and the finer points.

### Where a report goes
A split or a move can leave several open incidents on a feeder. A new report then prefers those that its customer has already reported. Among those, or else among all, it joins the one that has been on that feeder longest.

An incident comes onto a feeder when it gains its first report from there, and that time is forgotten if it loses the last. The incident that a merge leaves has been on each feeder since the earlier of the two was.

### Crews and stages
An assignment replaces any other crew. If `if_unassigned` is true, it instead gets 409 `crew_assigned`, after any other refusal, and changes nothing. Send that when you take an incident from the queue, since another dispatcher may be taking it too. It has to be true or false, and is false if it's left out.

A `repaired` stage becomes null for everyone when a new report joins the incident, or when reports are moved in from one that isn't `repaired`. It stays null until the crew records another. The incident keeps its crew and its progress history, so those reports are in no queue. No other stage changes in that way.

A crew has *finished* an incident from when it records `repaired` there until it records another stage or is taken off, even if a report, a move or a merge has since made the stage null.

### Merges and moves
The first of these that applies gives the crew and stage of the incident that a merge leaves. That crew stays finished or unfinished, as it was.
1. If both have a crew and just one has finished, it gets the other's.
2. If just one is `repaired`, it gets the unrepaired one's. If that has no crew, it gets the repaired one's crew, and a null stage.
3. It keeps its own, or gets the other's if it has no crew.

A move takes all of the reports that it names, or none. The incidents may be on different feeders, and each keeps its crew, its progress history and, except as above, its stage. A move gets the first of these refusals that applies: 403 for the role, 400 for the body or for an `into` that's the same incident, 404 if either doesn't exist, 409 if either is closed or merged, 409 `report_elsewhere`, and 409 `nothing_left`.

### Hazards
A hazard is `live` until it's cleared, and goes with its report through merges, splits and moves. A report shows its `hazard` and `hazard_status`, and to staff also `cleared_by`, `cleared_at` and `cleared_note`. An incident shows how many `live_hazards` it has. While it has any, closing it or recording `repaired` gets 409 `hazard_live`.

A clearing takes all of the hazards that it names, or none, and is never undone. It gets the first of these refusals that applies: 403 for the role, 400 for the body, 404 for an incident that the caller can't see, 409 for one that's closed or merged, 409 `report_elsewhere`, and 409 `hazard_not_live`.

### Size
An incident may have up to a few hundred thousand reports. Merging, splitting, moving or clearing 100,000 takes 3 to 6 s. Reports on its feeders wait meanwhile, and other writes may too, even on other feeders. A merge takes time for each report that it moves, so merge the smaller incident into the larger. Nothing refuses a larger incident, but a merge that moves about a million reports gets 503 after 30 s, and changes nothing.

## What's proved, and what's only tested
The proofs cover what the service decides, and the order of its steps. They stop at the functions that build and send SQL, and leave out retries under an `Idempotency-Key`. Most say what has to be true before something is saved.

### Proved
- A request that files a report saves just one, in the incident that the rule picks from those found under its feeder's lock. It only starts one if none was found.
- An incident only becomes `repaired` when its crew records progress. It stops being so before a new report joins it, and only stays so through a merge, or a move into it, if the other incident was `repaired` too.
- An incident is only closed, or newly `repaired`, if a search found no live hazard in it while new reports were locked out.
- Hazards are only cleared in an open incident, if all that were named were found live there. Its crew makes them `made_safe`, or a dispatcher dismisses them with a note.
- Only a dispatcher closes an incident or changes its crew, and `if_unassigned` never takes a crew off. Only its own crew records progress. An incident that's closed or merged away is never saved again.
- A split or a move needs every named report to be found in an open incident, and one to stay. It hands just those to the step that moves them. A move ends no incident and changes no crew.
- An incident is only marked as merged after the step that moves all of its reports. The one that's left gets the crew and stage that the rule gives, so it has a crew if either had one, and an unfinished crew if either did. A crew only finishes as the rule says.
- Staff only change an incident, or move its reports, while new reports are locked out. Writes take their kinds of lock in one order.
- Each check on a caller admits exactly the roles that it's for, under the caller's own id.

### Checked as it runs
On every call, a crew's read of an incident, or of its reports, progress or hazards, fails unless the incident is assigned to that crew. It's proved that those reads make this check.

The database checks these on every write, even another program's:
- Each report is in exactly one incident, isn't deleted, and is never in one that was merged away.
- A closed or merged incident's row can't be updated, and it takes no new reports. A closed one names a dispatcher who closed it. No incident is deleted.
- Unless it comes from a split, an incident can't start on a feeder that has an open one.
- Progress is only added to an open incident, in the name of its crew. It isn't deleted or rewritten. It only moves with a merge, which can't leave it behind.
- A report's hazard isn't changed or dropped. It only stops being live with a record of who cleared it, and that's never undone or rewritten.

The database doesn't check anyone's right to clear a hazard. Nor does it stop another program from closing an incident with a live hazard, marking it `repaired`, or rewriting a report's description or customer.

### Only tested
- What the SQL finds, locks, ranks, stores and moves is only tested, including how long an incident has been on a feeder. Generated stories compare what each person sees with a plain model. They also check that no `repaired` is false, or stands beside a live hazard.
- Tests check that a valid request succeeds, which refusal a bad one gets, that a move starts no incident, and that a retry changes nothing.
- Writes that race have to end as the model would in some order, for a sample of timings. Two real servers go through a storm with no deadlock.
- A merge, a split, a move or a clearing has to happen entirely or not at all, under a sample of crashes and lost messages.
- Tests check who a token belongs to, which role each route takes, and that customers see only their own reports. Outsiders have to get the same bytes with and without a secret. That leaves out timing, and what ids and a cleared `repaired` give away (NOTES.md).
- The scripts in test/ time the routes on 4,000 feeders, and give the queue about a second after a blackout of 300,000 reports. The one in slow/, which the gate doesn't run, regroups an incident of 1,500,000.
