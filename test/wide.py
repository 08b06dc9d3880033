#!/usr/bin/env python3
"""No route's time grows faster than the rows that it handles, however Postgres plans it.

A storm outruns the planner's statistics, and a busy connection reuses a plan that was made without
its values. So this calls the routes on an incident that's on thousands of feeders, in each of those
states. It compares each call's time with that of inserting the reports, to suit any machine.

For a harder run than the gate's, set REPORTS.
"""
import itertools
import os
import time

from service import ADMIN, psql, servers, use_new_schema

FEEDERS, REPORTS = 4000, int(os.environ.get("REPORTS", 30_000))

# Each feeder's own incident has been merged into the first.
SEED = f"""
  alter table incident set (autovacuum_enabled = false);
  alter table coverage set (autovacuum_enabled = false);
  alter table report set (autovacuum_enabled = false);
  insert into feeder (name) select 'F' || n from generate_series(1, {FEEDERS}) n;
  insert into account (role) select 'customer' from feeder;
  insert into customer select id, 'name', 'address', id from feeder;
  analyze feeder, account, customer;
  insert into incident (status) values ('open');
  insert into incident (status, merged_into) select 'merged', 1 from feeder where id > 1;
  insert into coverage values (1, 1)"""


def add_reports(count):
    """Returns how long it took."""
    began = time.monotonic()
    psql(f"""
      insert into report (customer_id, feeder_id, incident_id, description, hazard, hazard_status)
      select n % {FEEDERS} + 1, n % {FEEDERS} + 1, 1, 'Dark.', 'fire', 'live'
      from generate_series(1, {count}) n""")
    return time.monotonic() - began


def slow_calls(server, analyzed):
    psql(SEED)
    psql("insert into coverage select 1, id from feeder where id > 1")
    add_reports(3)
    psql("analyze incident, coverage, report")
    allowed = 5 * add_reports(REPORTS - 3)
    if analyzed == "after the storm":
        psql("analyze report")

    slow = []

    def timed(token, method, path, body=None):
        began = time.monotonic()
        if method == "LIST":
            reply = server.everything(token, path)
        else:
            reply = server.ok(token, method, path, body)
        took = time.monotonic() - began
        line = f"{took:6.2f} s of {allowed:.2f}  {method} {path}"
        print(line, flush=True)
        if took > allowed:
            slow.append(line)
        return reply

    dee, customer = server.add_person("/dispatchers", name="dee"), server.token_for(1)
    crew_id = server.ok(ADMIN, "POST", "/crews", {"name": "Red"})["id"]
    crew = server.token_for(crew_id)

    assert len(timed(dee, "LIST", "/incidents")) == FEEDERS
    assert timed(dee, "GET", "/incidents/unassigned")["items"][0]["customers"] == FEEDERS
    assert timed(dee, "GET", "/incidents/unassigned?hazards=first")["items"][0]["live_hazards"] == REPORTS
    timed(dee, "PUT", "/incidents/1/crew", {"crew_id": crew_id})
    timed(crew, "POST", "/incidents/1/progress", {"stage": "on_site"})
    assert timed(crew, "LIST", "/incidents")[0]["reports"] == REPORTS
    for token in [dee, crew]:
        assert len(timed(token, "GET", "/incidents/1/reports")["items"]) == 1000
        assert len(timed(token, "GET", "/hazards")["items"]) == 1000

    split = timed(dee, "POST", "/incidents/1/split", {"report_ids": list(range(1, REPORTS))})
    assert len(timed(dee, "GET", "/incidents/1")["feeders"]) == 1

    # Each of the first two takes nearly every feeder from one incident to the other.
    for source, named, target, left_on in [
        (split["id"], range(2, REPORTS), 1, 1),
        (1, range(2, REPORTS - 1), split["id"], 2),
        (1, [REPORTS - 1], split["id"], 1),
    ]:
        moved = timed(dee, "POST", f"/incidents/{source}/move", {"report_ids": list(named), "into": target})
        assert len(moved["feeders"]) == FEEDERS
        assert len(server.ok(dee, "GET", f"/incidents/{source}")["feeders"]) == left_on

    timed(customer, "POST", "/reports", {})
    timed(customer, "LIST", "/reports")
    whole = timed(dee, "POST", f"/incidents/{split['id']}/merge", {"into": 1})
    assert (whole["reports"], len(whole["feeders"])) == (REPORTS + 1, FEEDERS)
    timed(crew, "POST", "/incidents/1/hazards/clear", {"report_ids": list(range(1, REPORTS + 1))})
    timed(crew, "POST", "/incidents/1/progress", {"stage": "repaired"})
    assert timed(customer, "POST", "/reports", {})["stage"] is None
    timed(dee, "POST", "/incidents/1/close")
    return slow


too_slow = []
for analyzed, plans in itertools.product(["before the storm", "after the storm"], ["generic", "custom"]):
    print(f"Analyzed {analyzed}, with {plans} plans:", flush=True)
    schema = use_new_schema(f"{analyzed.split()[0]}_{plans}")
    with servers(1, f"{schema}&options=-c%20plan_cache_mode%3Dforce_{plans}_plan") as [server]:
        too_slow += slow_calls(server, analyzed)
assert not too_slow, too_slow
