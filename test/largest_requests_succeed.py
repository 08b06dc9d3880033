#!/usr/bin/env python3
"""Calls each route that grows with the data, in a storm of 5,000 incidents, one of them huge."""
import time
from concurrent.futures import ThreadPoolExecutor

import seed
from measure import timer
from service import ADMIN, psql, servers

FEEDERS, HUGE, OTHERS = 5000, 100_000, 100_000

# The first HUGE customers are on feeder 1, and report a hazard.
STORM = [
    seed.feeders(FEEDERS),
    seed.incident_on_each_feeder(),
    seed.customers(HUGE + OTHERS, feeder=f"case when id <= {HUGE} then 1 else 2 + id % {FEEDERS - 1} end"),
    seed.reports(
        "select id, feeder_id, feeder_id from customer order by id", "The lights are out.", has_fire="feeder_id = 1"
    ),
    "analyze feeder, incident, coverage, account, customer, report",
]

with servers(1) as [server]:
    psql(*STORM)
    dispatcher, customer = server.add_person("/dispatchers", name="dee"), server.token_for(1)
    crew_id = server.ok(ADMIN, "POST", "/crews", {"name": "Red"})["id"]
    crew = server.token_for(crew_id)
    timed = timer(server)

    queue = timed(dispatcher, "GET", "/incidents/unassigned")["items"]
    assert len(queue) == FEEDERS and queue[0]["customers"] == HUGE
    assert timed(dispatcher, "GET", "/incidents/unassigned?hazards=first")["items"] == queue
    assert len(timed(dispatcher, "GET", "/incidents")["items"]) == 1000
    assert len(timed(ADMIN, "GET", "/customers")["items"]) == 1000
    assert timed(customer, "POST", "/reports", {"description": "🕯" * 2000})["incident_id"] == 1
    assert len(timed(customer, "GET", "/reports")["items"]) == 2

    timed(dispatcher, "PUT", "/incidents/1/crew", {"crew_id": crew_id})
    timed(crew, "POST", "/incidents/1/progress", {"stage": "on_site", "note": "🕯" * 2000})
    for token in [dispatcher, crew]:
        assert len(timed(token, "GET", "/incidents/1/reports")["items"]) == 1000
        assert len(timed(token, "GET", "/hazards")["items"]) == 1000

    most_that_fit = {"report_ids": list(range(1, 300_000))}
    assert server.call(dispatcher, "POST", "/incidents/1/split", most_that_fit)[0] == 409
    assert server.call(dispatcher, "POST", "/incidents/1/move", dict(most_that_fit, into=2))[0] == 409
    assert server.call(crew, "POST", "/incidents/1/hazards/clear", most_that_fit)[0] == 409
    moved = timed(dispatcher, "POST", "/incidents/1/split", {"report_ids": list(range(1, HUGE + 1))})
    assert moved["reports"] == HUGE

    # Neighbors go on reporting while a merge or a move holds their feeder.
    neighbors = [server.token_for(n) for n in range(2, 42)]

    def amid_reports(path, body):
        with ThreadPoolExecutor(1 + len(neighbors)) as pool:
            write = pool.submit(timed, dispatcher, "POST", path, body)
            time.sleep(0.2)
            list(pool.map(lambda token: server.ok(token, "POST", "/reports", {}), neighbors))
            return write.result()

    amid_reports(f"/incidents/{moved['id']}/merge", {"into": 1})
    whole = server.ok(dispatcher, "GET", "/incidents/1")
    assert (whole["reports"], whole["customers"]) == (HUGE + 1 + len(neighbors), HUGE)

    clearing = {"report_ids": list(range(1, HUGE + 1)), "note": "🕯" * 2000}
    assert timed(crew, "POST", "/incidents/1/hazards/clear", clearing)["live_hazards"] == 0
    assert timed(crew, "GET", "/incidents/1/reports")["items"][999]["cleared_note"] == clearing["note"]

    # The neighbors' later reports aren't named, so their next ones join those, whenever they come.
    other = server.ok(dispatcher, "GET", "/incidents/2")["reports"]
    joined = amid_reports("/incidents/1/move", {"report_ids": clearing["report_ids"], "into": 2})
    assert (joined["reports"], joined["customers"]) == (HUGE + other, HUGE + other)

    assert timed(dispatcher, "POST", "/incidents/2/close")["reports"] == HUGE + other
    rest = server.ok(dispatcher, "GET", "/incidents/1")
    assert (rest["reports"], rest["customers"]) == (1 + 2 * len(neighbors), 1 + len(neighbors))
