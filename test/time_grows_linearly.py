#!/usr/bin/env python3
"""No route's time grows faster than the rows that it handles, however Postgres plans it.

A storm outruns the planner's statistics, and a busy connection reuses a plan that was made without
its values. So this calls the routes on an incident that's on thousands of feeders, in each of those
states. It compares each call's time with that of inserting the reports, to suit any machine.

For a harder run than the gate's, set REPORTS.
"""
import os

import seed
from measure import seconds_for, timer, under_each_plan
from service import ADMIN, psql

FEEDERS, REPORTS = 4000, int(os.environ.get("REPORTS", 30_000))

SEED = [
    seed.no_autovacuum("incident", "coverage", "report"),
    seed.feeders(FEEDERS),
    seed.customers(FEEDERS),
    "analyze feeder, account, customer",
    seed.first_incident(),
    seed.merged_into_first(),
]


def fires(count):
    return seed.reports(seed.each_feeder_in_turn(count, FEEDERS), "Dark.", has_fire="true")


def check(server, analyzed_after):
    psql(*SEED)
    psql(seed.first_on_every_feeder())  # In the same transaction, the database's rules take 15 s to check this.
    psql(fires(3))
    psql("analyze incident, coverage, report")
    timed = timer(server, 5 * seconds_for(fires(REPORTS - 3)))
    if analyzed_after == "storm":
        psql("analyze report")

    dee, customer = server.add_person("/dispatchers", name="dee"), server.token_for(1)
    crew_id = server.ok(ADMIN, "POST", "/crews", {"name": "Red"})["id"]
    crew = server.token_for(crew_id)

    assert len(timed(dee, "LIST", "/incidents")) == FEEDERS
    assert timed(dee, "GET", "/incidents/unassigned")["items"][0]["customers"] == FEEDERS
    assert timed(dee, "GET", "/incidents/unassigned?hazards=first")["items"][0]["live_hazards"] == REPORTS
    timed(dee, "PUT", "/incidents/1/crew", {"crew_id": crew_id})
    timed(crew, "POST", "/incidents/1/progress", {"stage": "on_site"})
    assert timed(crew, "LIST", "/incidents")[0]["reports"] == REPORTS
    for token in [dee, crew]:
        assert len(timed(token, "GET", "/incidents/1/reports")["items"]) == 1000
        assert len(timed(token, "GET", "/hazards")["items"]) == 1000

    split = timed(dee, "POST", "/incidents/1/split", {"report_ids": list(range(1, REPORTS))})
    assert len(timed(dee, "GET", "/incidents/1")["feeders"]) == 1

    # Each of the first two takes nearly every feeder from one incident to the other.
    for source, named, target, left_on in [
        (split["id"], range(2, REPORTS), 1, 1),
        (1, range(2, REPORTS - 1), split["id"], 2),
        (1, [REPORTS - 1], split["id"], 1),
    ]:
        moved = timed(dee, "POST", f"/incidents/{source}/move", {"report_ids": list(named), "into": target})
        assert len(moved["feeders"]) == FEEDERS
        assert len(server.ok(dee, "GET", f"/incidents/{source}")["feeders"]) == left_on

    timed(customer, "POST", "/reports", {})
    timed(customer, "LIST", "/reports")
    whole = timed(dee, "POST", f"/incidents/{split['id']}/merge", {"into": 1})
    assert (whole["reports"], len(whole["feeders"])) == (REPORTS + 1, FEEDERS)
    timed(crew, "POST", "/incidents/1/hazards/clear", {"report_ids": list(range(1, REPORTS + 1))})
    timed(crew, "POST", "/incidents/1/progress", {"stage": "repaired"})
    assert timed(customer, "POST", "/reports", {})["stage"] is None
    timed(dee, "POST", "/incidents/1/close")


under_each_plan(["first_reports", "storm"], check)
