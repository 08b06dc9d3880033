#!/usr/bin/env python3
"""Two copies of the server take a storm of reports, while dispatchers merge, split and close."""
import collections
import random
import threading
from concurrent.futures import ThreadPoolExecutor

from service import ADMIN, servers

FEEDERS, CUSTOMERS, ROUNDS = 4, 120, 10


def file_reports(copies, tokens):
    def file(at):
        return copies[at // FEEDERS % 2].ok(tokens[at], "POST", "/reports", {})

    with ThreadPoolExecutor(48) as pool:
        return list(pool.map(file, range(len(tokens))))


def dispatch(server, token, seed, stop):
    """Acts on what may be a stale view, so a 409 is fair. Returns a count of what worked."""
    rng, done = random.Random(seed), collections.Counter()
    while not stop.is_set():
        ids = [item["id"] for item in server.ok(token, "GET", "/incidents?status=open")["items"]]
        if not ids:
            continue
        rng.shuffle(ids)
        action = rng.choice(["merge", "merge", "split", "split", "close"])
        body = None
        if action == "merge":
            if len(ids) < 2:
                continue
            body = {"into": ids[1]}
        elif action == "split":
            reports = server.ok(token, "GET", f"/incidents/{ids[0]}/reports")["items"]
            if not reports:
                continue
            body = {"report_ids": [item["id"] for item in rng.sample(reports, (len(reports) + 1) // 2)]}
        status, reply = server.call(token, "POST", f"/incidents/{ids[0]}/{action}", body)
        assert status in (200, 201, 409), (action, status, reply)
        done[action] += status != 409
    return done


with servers(2) as copies:
    first = copies[0]
    dispatcher = first.add_person("/dispatchers", name="dee")
    feeders = [first.ok(ADMIN, "POST", "/feeders", {"name": f"F{n}"})["id"] for n in range(FEEDERS)]
    customers = [
        first.add_person("/customers", name=f"c{n}", address="here", feeder_id=feeders[n % FEEDERS])
        for n in range(CUSTOMERS)
    ]

    filed = file_reports(copies, customers)
    queue = first.ok(dispatcher, "GET", "/incidents/unassigned")["items"]
    assert [item["customers"] for item in queue] == [CUSTOMERS // FEEDERS] * FEEDERS, queue

    stop = threading.Event()
    with ThreadPoolExecutor(4) as pool:
        desks = [pool.submit(dispatch, copies[n % 2], dispatcher, n, stop) for n in range(4)]
        try:
            filed += file_reports(copies, customers * ROUNDS)
        finally:
            stop.set()
        done = sum((desk.result() for desk in desks), collections.Counter())
    print(len(filed), "reports,", dict(done))

    found = []
    for incident in first.everything(dispatcher, "/incidents"):
        reports = first.everything(dispatcher, f"/incidents/{incident['id']}/reports")
        assert (incident["status"] == "merged") == (not reports), incident
        assert set(incident["feeders"]) == {report["feeder"] for report in reports}, incident
        found += [report["id"] for report in reports]
    assert sorted(found) == sorted(report["id"] for report in filed), "a report was lost or doubled"
