#!/usr/bin/env python3
"""Two copies of the server take a storm of reports, while staff change their incidents."""
import collections
import random
import threading
from concurrent.futures import ThreadPoolExecutor

from service import ADMIN, psql, servers

FEEDERS, CUSTOMERS, ROUNDS = 4, 120, 10
CLEAR = "hazards/clear"


def file_reports(copies, tokens, hazard=None):
    def file(at):
        body = {"hazard": hazard if at % 29 == 0 else None}
        return copies[at // FEEDERS % 2].ok(tokens[at], "POST", "/reports", body)

    with ThreadPoolExecutor(48) as pool:
        return list(pool.map(file, range(len(tokens))))


def repair(server, dispatcher, crew, incident):
    """Returns whether it worked. The incident may end, or go to another crew, in between."""
    crew_id, token = crew
    status, reply = server.call(dispatcher, "PUT", f"/incidents/{incident}/crew", {"crew_id": crew_id})
    assert status in (200, 409), (status, reply)
    status, reply = server.call(token, "POST", f"/incidents/{incident}/progress", {"stage": "repaired"})
    assert status in (201, 404, 409), (status, reply)
    return status == 201


def dispatch(server, token, crews, seed, stop):
    """Acts on what may be a stale view, so a 409 is fair. Returns a count of what worked."""
    rng, done = random.Random(seed), collections.Counter()
    while not stop.is_set():
        items = server.ok(token, "GET", "/incidents?status=open")["items"]
        assert not any(item["live_hazards"] and item["stage"] == "repaired" for item in items), items
        ids = [item["id"] for item in items]
        if not ids:
            continue
        rng.shuffle(ids)
        action = rng.choice(["merge", "split", "move", "repair", CLEAR] * 2 + ["close"])
        if action in ("merge", "move") and len(ids) < 2:
            continue
        body = None
        if action == "merge":
            body = {"into": ids[1]}
        elif action in ("split", "move"):
            reports = server.ok(token, "GET", f"/incidents/{ids[0]}/reports")["items"]
            if not reports:
                continue
            body = {"report_ids": [item["id"] for item in rng.sample(reports, (len(reports) + 1) // 2)]}
            if action == "move":
                body["into"] = ids[1]
        elif action == CLEAR:
            live = [item["id"] for item in server.everything(token, "/hazards") if item["incident_id"] == ids[0]]
            if not live:
                continue
            body = {"report_ids": live, "note": "A false alarm."}
        elif action == "repair":
            done[action] += repair(server, token, rng.choice(crews), ids[0])
            continue
        status, reply = server.call(token, "POST", f"/incidents/{ids[0]}/{action}", body)
        assert status in (200, 201, 409), (action, status, reply)
        done[action] += status != 409
        if action == CLEAR and status == 200:
            done["hazards cleared"] += len(live)
    return done


with servers(2) as copies:
    first = copies[0]
    dispatcher = first.add_person("/dispatchers", name="dee")
    crew_ids = [first.ok(ADMIN, "POST", "/crews", {"name": name})["id"] for name in ["Red", "Blue"]]
    crews = [(crew_id, first.token_for(crew_id)) for crew_id in crew_ids]
    feeders = [first.ok(ADMIN, "POST", "/feeders", {"name": f"F{n}"})["id"] for n in range(FEEDERS)]
    customers = [
        first.add_person("/customers", name=f"c{n}", address="here", feeder_id=feeders[n % FEEDERS])
        for n in range(CUSTOMERS)
    ]

    filed = file_reports(copies, customers)
    queue = first.ok(dispatcher, "GET", "/incidents/unassigned")["items"]
    assert [item["customers"] for item in queue] == [CUSTOMERS // FEEDERS] * FEEDERS, queue

    stop = threading.Event()
    with ThreadPoolExecutor(4) as pool:
        desks = [pool.submit(dispatch, copies[n % 2], dispatcher, crews, n, stop) for n in range(4)]
        try:
            filed += file_reports(copies, customers * ROUNDS)

            # These come second, since few repairs and closes get past them.
            filed += file_reports(copies, customers * ROUNDS, "fire")
        finally:
            stop.set()
        done = sum((desk.result() for desk in desks), collections.Counter())
    print(len(filed), "reports,", dict(done))
    assert all(report["stage"] != "repaired" for report in filed)

    found, dismissed = [], []
    for incident in first.everything(dispatcher, "/incidents"):
        reports = first.everything(dispatcher, f"/incidents/{incident['id']}/reports")
        assert (incident["status"] == "merged") == (not reports), incident
        assert set(incident["feeders"]) == {report["feeder"] for report in reports}, incident
        assert incident["status"] == "open" or not incident["live_hazards"], incident
        dismissed += [report["id"] for report in reports if report["hazard_status"] == "dismissed"]
        found += [report["id"] for report in reports]
    assert sorted(found) == sorted(report["id"] for report in filed), "a report was lost or doubled"

    live = [item["id"] for item in first.everything(dispatcher, "/hazards")]
    assert sorted(live + dismissed) == sorted(report["id"] for report in filed if report["hazard"])
    assert len(dismissed) == done["hazards cleared"], "a hazard was cleared twice, or by nobody"

# The server hides a deadlock by trying again, so only Postgres can say that there was none.
psql("""do $$ begin
  assert (select deadlocks = 0 from pg_stat_database where datname = current_database()), 'a deadlock';
  assert not exists (
    select from report join incident on incident.id = incident_id
    where stage = 'repaired' and not exists (
      select from progress
      where progress.incident_id = incident.id and progress.stage = 'repaired' and recorded_at > filed_at)
  ), 'a report is told of a repair that came before it';
end $$""")
