#!/usr/bin/env python3
"""Clears, splits off and moves the most reports that fit in a request, in an incident of 1,500,000.

It takes over a minute, so the gate leaves it out. After `stet build`, run it on a new database:

    DATA=$(mktemp -d) PROGRAM=tmp/main PORT=8080 kit/bin/with-database slow/huge_incident_can_regroup.py
"""
import os
import sys

sys.path.insert(0, os.path.join(os.path.dirname(__file__), "..", "test"))
import seed
from service import psql, servers

REPORTS, NAMED = 1_500_000, 299_999

BLACKOUT = [
    seed.feeders(1),
    seed.customers(REPORTS // 100, feeder="1"),
    seed.first_incident(),
    seed.reports("select id, 1, 1 from customer, generate_series(1, 100)", "Dark.", has_fire="true"),
    "analyze report",
]

with servers(1) as [server]:
    psql(*BLACKOUT)
    dee = server.add_person("/dispatchers", name="dee")
    named = {"report_ids": list(range(1, NAMED + 1))}
    cleared = server.ok(dee, "POST", "/incidents/1/hazards/clear", dict(named, note="x" * 2000))
    assert cleared["live_hazards"] == REPORTS - NAMED
    split = server.ok(dee, "POST", "/incidents/1/split", named)
    assert split["reports"] == NAMED
    assert server.ok(dee, "GET", "/incidents/1")["reports"] == REPORTS - NAMED

    # All but one go back to the large incident, and then leave it again.
    most = {"report_ids": named["report_ids"][1:]}
    assert server.ok(dee, "POST", f"/incidents/{split['id']}/move", dict(most, into=1))["reports"] == REPORTS - 1
    assert server.ok(dee, "POST", "/incidents/1/move", dict(most, into=split["id"]))["reports"] == NAMED
