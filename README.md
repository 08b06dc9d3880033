# Outage Report Merger

An HTTP service on Postgres that groups customers' power outage reports into incidents, which dispatchers merge, split and close without losing a report.

## Running it
Build it with `stet release`, and run the program in out/ with these settings. It creates its own tables, and any number of copies can share a database.

| Setting | |
|-|-|
| `DATABASE_URL` | A database on Postgres 14 or later |
| `ADMIN_TOKEN` | The administrator's token, of at least 16 bytes |
| `HOST`, `PORT`, `HOSTS` | Where it listens, 127.0.0.1:8080 by default, and the names that it answers to |

On a new database:

```sh
call() { curl -s "127.0.0.1:8080$2" -H "Authorization: Bearer $1" ${3:+-H content-type:application/json -d "$3"}; }
token() { call "$ADMIN_TOKEN" "/accounts/$1/token" '{}' | cut -d'"' -f4; }

call "$ADMIN_TOKEN" /feeders '{"name": "North"}'
call "$ADMIN_TOKEN" /customers '{"name": "Ann", "address": "1 Elm St", "feeder_id": 1}'
call "$ADMIN_TOKEN" /dispatchers '{"name": "Dee"}'
ann=$(token 1) dee=$(token 2)

call "$ann" /reports '{"description": "The whole street is dark."}'
call "$dee" /incidents/unassigned
call "$dee" /incidents/1/close '{}'
call "$ann" /reports/1
```

## Routes
| Who | Route | Body, and what it does |
|-|-|-|
| Customer | `POST /reports` | `{description?}`. Joins an open incident on their feeder, or starts one |
| | `GET /reports`, `GET /reports/:id` | Their own reports, each with its incident's `status`, `has_crew` and `stage` |
| Dispatcher | `GET /incidents/unassigned` | Every open incident with no crew, by most distinct customers and then by earliest report |
| | `PUT`, `DELETE /incidents/:id/crew` | `{crew_id}` assigns a crew, and DELETE removes it |
| | `POST /incidents/:id/merge` | `{into}`. Moves every report there. That incident keeps its crew, or else takes this one's |
| | `POST /incidents/:id/split` | `{report_ids}`. Moves those to a new incident with no crew. At least one has to stay |
| | `POST /incidents/:id/close` | Closes it for good |
| Crew | `POST /incidents/:id/progress` | `{stage, note?}`. A stage is `en_route`, `on_site`, `repairing` or `repaired` |
| Dispatcher or crew | `GET /incidents`, `GET /incidents/:id` | A crew sees just its own. `?status=` is `open`, `closed` or `merged` |
| | `GET /incidents/:id/reports`, `GET /incidents/:id/progress` | Who reported it and where, and the crews' notes |
| Administrator | `POST /feeders`, `/crews`, `/dispatchers` | `{name}` |
| | `POST /customers` | `{name, address, feeder_id}` |
| | `POST /accounts/:id/token` | Issues a token for a customer, a crew or a dispatcher, and ends their last one |
| Administrator or dispatcher | `GET /feeders`, `/customers`, `/crews`, `/dispatchers` | |
| Anyone | `GET /healthz` | |

A list is `{items, next}`, and takes `?limit=` up to 1,000 and `?after=` a page's `next`. The unassigned incidents come all at once. Send an `Idempotency-Key` header with a write to make it safe to retry.

**When a split leaves several open incidents on a feeder,** a new report joins the oldest of those that its customer has already reported, or else the oldest of all.

## What's proved, and what isn't
Proved:
- A report starts an incident only if a search of its feeder found none open. That search follows the call that locks the feeder, in the same transaction.
- The choice among the incidents that were found follows the rule above. That the report is then saved there is only tested.
- Closing an incident, or moving reports out of it, follows the call that locks its feeders, in the same transaction.
- The check for dispatchers admits exactly the accounts with that role.
- The decisions to assign a crew, record progress, close and merge accept only open incidents. Progress leaves an incident open, and a merge leaves it a crew if either had one.
- The check on a split accepts it only if every named report is among those found in the incident, and one is left.

Checked by the database on every write, even another program's:
- Each report is in exactly one incident, isn't deleted, and is never in one that was merged away.
- A closed or merged incident's row can't be updated, and it takes no new reports. A closed one names a dispatcher who closed it.
- Unless it comes from a split, an incident can't start on a feeder that has an open one.

Only tested: what each SQL statement does, which includes the locks, finding open incidents and the ranking; which role each route takes, and who sees what; and that a merge or a split happens entirely or not at all. The tests use simulated races, crashes and lost replies, a plain model, two real copies of the server in a storm, and an incident of 100,000 reports. Merging or splitting that many takes about 3 s, during which reports on its feeders wait.
