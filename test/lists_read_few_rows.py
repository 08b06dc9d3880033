#!/usr/bin/env python3
"""Showing incidents reads about as many rows as they hold, however large another is or was.

This tries each moment at which Postgres may last have gathered statistics, each thing that may have
become of the large incident, and both kinds of plan. It counts rows, so it's as strict on any machine.
"""
import time

import seed
from measure import under_each_plan
from service import psql

# With fewer feeders, some tables would be so small that scanning them is as quick as an index.
FEEDERS, HUGE, SMALL = 2000, 20_000, 200
DEE, RED = FEEDERS + 1, FEEDERS + 2
REDS = FEEDERS + 2  # one of the small incidents that Red is assigned

# A read of one incident may scan the small tables, and a page may tally every incident before it's cut.
SPARE = 10 * FEEDERS + HUGE

DIRECTORY = [
    seed.no_autovacuum("feeder", "incident", "coverage", "report"),
    seed.feeders(FEEDERS),
    seed.customers(FEEDERS),
    "insert into account (role) values ('dispatcher'), ('crew')",
    f"insert into dispatcher values ({DEE}, 'dee')",
    f"insert into crew values ({RED}, 'Red')",
]

STORY = {
    "first_report": [seed.first_incident(), seed.reports("select 1, 1, 1")],
    "blackout": [
        seed.merged_into_first(),
        seed.first_on_every_feeder(),
        seed.reports(seed.each_feeder_in_turn(HUGE, FEEDERS)),
    ],
    "small_faults": [
        seed.pieces_of_first(SMALL, crew=f"case when n % 2 = 0 then {RED} end"),
        seed.reports("select feeder_id, feeder_id, incident_id from coverage where incident_id > 1"),
    ],
}

FATES = {
    "waiting": "crew_id = null",
    "assigned": f"crew_id = {RED}",
    "closed": f"crew_id = null, status = 'closed', closed_at = now(), closed_by = {DEE}",
}

LISTS = [
    (DEE, "/incidents/unassigned"),
    (DEE, "/incidents/unassigned?hazards=first"),
    (DEE, f"/incidents?limit={SMALL // 2}"),
    (DEE, "/incidents?status=open"),
    (RED, "/incidents"),
]


def rows_read():
    """Returns the total so far, once all other sessions have ended, and so have handed in their counts."""
    while psql("""
      select pid from pg_stat_activity
      where datname = current_database() and usename = current_user and pid <> pg_backend_pid()"""):
        time.sleep(0.02)
    return int(psql("""
      select (select sum(seq_tup_read) from pg_stat_user_tables where schemaname = current_schema())
        + (select sum(idx_tup_read) from pg_stat_user_indexes where schemaname = current_schema())"""))


def rows_read_and_held(server, tokens):
    before = rows_read()
    server.start()
    server.wait_until_ready()
    items = [item for account, path in LISTS for item in server.ok(tokens[account], "GET", path)["items"]]
    for token in tokens.values():
        items.append(server.ok(token, "GET", f"/incidents/{REDS}"))
        assert len(server.ok(token, "GET", f"/incidents/{REDS}/reports")["items"]) == 1
    server.kill()
    return rows_read() - before, sum(1 + len(item["feeders"]) + item["reports"] for item in items)


def check(server, analyzed_after):
    psql(*DIRECTORY)
    tokens = {account: server.token_for(account) for account in [DEE, RED]}
    server.kill()
    for event, statements in STORY.items():
        psql(*statements)
        if event == analyzed_after:
            psql("analyze feeder, incident, coverage, report")

    for fate, change in FATES.items():
        psql(f"update incident set {change} where id = 1")
        read, held = rows_read_and_held(server, tokens)
        line = f"{read:8} rows read for {held:5}: {fate}"
        print(line, flush=True)
        assert held / 2 <= read <= 2 * held + SPARE, line  # Too few would mean that they weren't counted.


under_each_plan(["nothing", *STORY], check)
