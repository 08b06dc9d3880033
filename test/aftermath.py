#!/usr/bin/env python3
"""The lists stay quick after a new database's first storm was a blackout, whether or not it's over."""
import time

from service import ADMIN, psql, servers

FEEDERS, CUSTOMERS, PIECES = 2000, 300_000, 200

# Each feeder's own incident has been merged into the first. Report n is customer n's.
BLACKOUT = f"""
  insert into feeder (name) select 'F' || n from generate_series(1, {FEEDERS}) n;
  insert into account (role) select 'customer' from generate_series(1, {CUSTOMERS});
  insert into customer select id, 'name', 'address', (id - 1) % {FEEDERS} + 1 from account;
  insert into incident (status) values ('open');
  insert into incident (status, merged_into) select 'merged', 1 from feeder where id > 1;
  insert into coverage select 1, id from feeder;
  insert into report (customer_id, feeder_id, incident_id, description)
    select id, feeder_id, 1, 'The whole street is dark.' from customer order by id;
  analyze report"""

# Over HTTP, this many splits of so large an incident would take over a minute.
SPLITS = f"""
  insert into incident (split_from) select 1 from generate_series(1, {PIECES});
  insert into coverage select {FEEDERS} + n, n from generate_series(1, {PIECES}) n;
  update report set incident_id = {FEEDERS} + id where id <= {PIECES}"""

MERGES = f"""
  update report set incident_id = 1 where id <= {PIECES};
  delete from coverage where incident_id <> 1;
  update incident set status = 'merged', merged_into = 1 where split_from = 1"""

with servers(1) as [server]:
    began = time.monotonic()
    psql(BLACKOUT)
    allowed = max(1, (time.monotonic() - began) / 15)  # a second, unless the machine is slow or busy
    dee = server.add_person("/dispatchers", name="dee")

    def listed(token, path, field="id"):
        began = time.monotonic()
        items = server.ok(token, "GET", path)["items"]
        took = time.monotonic() - began
        print(f"{took:6.2f} s of {allowed:.2f}  GET {path}", flush=True)
        assert took <= allowed
        return [item[field] for item in items]

    psql(SPLITS)
    assert listed(dee, "/incidents/unassigned", "customers") == [CUSTOMERS - PIECES] + [1] * PIECES

    psql(MERGES)
    assert server.ok(dee, "POST", "/incidents/1/close")["customers"] == CUSTOMERS
    started = [
        server.ok(server.token_for(n), "POST", "/reports", {"hazard": "fire" if n == 100 else None})["incident_id"]
        for n in range(1, FEEDERS + 1)
    ]

    def expect_queues(waiting):
        assert listed(dee, "/incidents/unassigned") == waiting
        assert listed(dee, "/incidents/unassigned?hazards=first") == [waiting[99]] + waiting[:99] + waiting[100:]

    expect_queues(started)
    crew_id = server.ok(ADMIN, "POST", "/crews", {"name": "Red"})["id"]
    for incident in started[100:200]:
        server.ok(dee, "PUT", f"/incidents/{incident}/crew", {"crew_id": crew_id})

    expect_queues(started[:100] + started[200:])
    for path in ["/incidents", "/incidents?status=open"]:
        assert listed(dee, path) == started[::-1][:1000]
    assert listed(server.token_for(crew_id), "/incidents") == started[100:200][::-1]
