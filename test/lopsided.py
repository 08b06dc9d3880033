#!/usr/bin/env python3
"""Showing incidents reads about as many rows as they hold, however large another is or was.

This tries each moment at which Postgres may last have gathered statistics, each thing that may have
become of the large incident, and both kinds of plan. It counts rows, so it's as strict on any machine.
"""
import itertools
import time

from service import psql, servers, use_new_schema

# With fewer feeders, some tables would be so small that scanning them is as quick as an index.
FEEDERS, HUGE, SMALL = 2000, 20_000, 200
DEE, RED = FEEDERS + 1, FEEDERS + 2
REDS = FEEDERS + 2  # one of the small incidents that Red is assigned

# A read of one incident may scan the small tables, and a page may tally every incident before it's cut.
SPARE = 10 * FEEDERS + HUGE

# Customer n is on feeder n.
DIRECTORY = f"""
  alter table feeder set (autovacuum_enabled = false);
  alter table incident set (autovacuum_enabled = false);
  alter table coverage set (autovacuum_enabled = false);
  alter table report set (autovacuum_enabled = false);
  insert into feeder (name) select 'F' || n from generate_series(1, {FEEDERS}) n;
  insert into account (role) select 'customer' from feeder;
  insert into customer select id, 'name', 'address', id from feeder;
  insert into account (role) values ('dispatcher'), ('crew');
  insert into dispatcher values ({DEE}, 'dee');
  insert into crew values ({RED}, 'Red')"""

STORY = {
    "first_report": """
      insert into incident (status) values ('open');
      insert into coverage values (1, 1);
      insert into report (customer_id, feeder_id, incident_id, description) values (1, 1, 1, '')""",
    "blackout": f"""
      insert into incident (status, merged_into) select 'merged', 1 from feeder where id > 1;
      insert into coverage select 1, id from feeder where id > 1;
      insert into report (customer_id, feeder_id, incident_id, description)
        select n % {FEEDERS} + 1, n % {FEEDERS} + 1, 1, '' from generate_series(1, {HUGE}) n""",
    "small_faults": f"""
      insert into incident (split_from, crew_id)
        select 1, case when n % 2 = 0 then {RED} end from generate_series(1, {SMALL}) n;
      insert into coverage select id, id - {FEEDERS} from incident where split_from = 1;
      insert into report (customer_id, feeder_id, incident_id, description)
        select feeder_id, feeder_id, incident_id, '' from coverage where incident_id > 1""",
}

FATES = {
    "waiting": "crew_id = null",
    "assigned": f"crew_id = {RED}",
    "closed": f"crew_id = null, status = 'closed', closed_at = now(), closed_by = {DEE}",
}

LISTS = [
    (DEE, "/incidents/unassigned"),
    (DEE, "/incidents/unassigned?hazards=first"),
    (DEE, f"/incidents?limit={SMALL // 2}"),
    (DEE, "/incidents?status=open"),
    (RED, "/incidents"),
]


def rows_read():
    """Returns the total so far, once all other sessions have ended, and so have handed in their counts."""
    while psql("""
      select pid from pg_stat_activity
      where datname = current_database() and usename = current_user and pid <> pg_backend_pid()"""):
        time.sleep(0.02)
    return int(psql("""
      select (select sum(seq_tup_read) from pg_stat_user_tables where schemaname = current_schema())
        + (select sum(idx_tup_read) from pg_stat_user_indexes where schemaname = current_schema())"""))


def rows_read_and_held(server, tokens):
    before = rows_read()
    server.start()
    server.wait_until_ready()
    items = [item for account, path in LISTS for item in server.ok(tokens[account], "GET", path)["items"]]
    for token in tokens.values():
        items.append(server.ok(token, "GET", f"/incidents/{REDS}"))
        assert len(server.ok(token, "GET", f"/incidents/{REDS}/reports")["items"]) == 1
    server.kill()
    return rows_read() - before, sum(1 + len(item["feeders"]) + item["reports"] for item in items)


wasteful = []
for analyzed_after, plans in itertools.product(["nothing", *STORY], ["generic", "custom"]):
    schema = use_new_schema(f"{analyzed_after}_{plans}")
    with servers(1, f"{schema}&options=-c%20plan_cache_mode%3Dforce_{plans}_plan") as [server]:
        psql(DIRECTORY)
        tokens = {account: server.token_for(account) for account in [DEE, RED]}
        server.kill()
        for event, statements in STORY.items():
            psql(statements)
            if event == analyzed_after:
                psql("analyze feeder, incident, coverage, report")

        for fate, change in FATES.items():
            psql(f"update incident set {change} where id = 1")
            read, held = rows_read_and_held(server, tokens)
            line = f"{read:8} rows read for {held:5}: {fate}, analyzed after {analyzed_after}, with {plans} plans"
            print(line, flush=True)

            if not held / 2 <= read <= 2 * held + SPARE:  # Too few would mean that they weren't counted.
                wasteful.append(line)
assert not wasteful, wasteful
