#!/usr/bin/env python3
"""The lists stay quick after a new database's first storm was a blackout, whether or not it's over."""
import seed
from measure import seconds_for, timer
from service import ADMIN, psql, servers

FEEDERS, CUSTOMERS, PIECES = 2000, 300_000, 200

# Report n is customer n's.
BLACKOUT = [
    seed.feeders(FEEDERS),
    seed.customers(CUSTOMERS, feeder=f"(id - 1) % {FEEDERS} + 1"),
    seed.first_incident(),
    seed.merged_into_first(),
    seed.first_on_every_feeder(),
    seed.reports("select id, feeder_id, 1 from customer order by id", "The whole street is dark."),
    "analyze report",
]

# Over HTTP, this many splits of so large an incident would take over a minute.
SPLITS = [seed.pieces_of_first(PIECES), f"update report set incident_id = {FEEDERS} + id where id <= {PIECES}"]

MERGES = f"""
  update report set incident_id = 1 where id <= {PIECES};
  delete from coverage where incident_id <> 1;
  update incident set status = 'merged', merged_into = 1 where split_from = 1"""

with servers(1) as [server]:
    timed = timer(server, max(1, seconds_for(*BLACKOUT) / 15))  # a second, unless the machine is slow or busy
    dee = server.add_person("/dispatchers", name="dee")

    def listed(token, path, field="id"):
        return [item[field] for item in timed(token, "GET", path)["items"]]

    psql(*SPLITS)
    assert listed(dee, "/incidents/unassigned", "customers") == [CUSTOMERS - PIECES] + [1] * PIECES

    psql(MERGES)
    assert server.ok(dee, "POST", "/incidents/1/close")["customers"] == CUSTOMERS
    started = [
        server.ok(server.token_for(n), "POST", "/reports", {"hazard": "fire" if n == 100 else None})["incident_id"]
        for n in range(1, FEEDERS + 1)
    ]

    def expect_queues(waiting):
        assert listed(dee, "/incidents/unassigned") == waiting
        assert listed(dee, "/incidents/unassigned?hazards=first") == [waiting[99]] + waiting[:99] + waiting[100:]

    expect_queues(started)
    crew_id = server.ok(ADMIN, "POST", "/crews", {"name": "Red"})["id"]
    for incident in started[100:200]:
        server.ok(dee, "PUT", f"/incidents/{incident}/crew", {"crew_id": crew_id})

    expect_queues(started[:100] + started[200:])
    for path in ["/incidents", "/incidents?status=open"]:
        assert listed(dee, path) == started[::-1][:1000]
    assert listed(server.token_for(crew_id), "/incidents") == started[100:200][::-1]
