#!/usr/bin/env python3
"""A dispatcher splits an incident that's on thousands of feeders, and then undoes that."""
from service import psql, servers

FEEDERS, REPORTS = 4000, 80_000

SEED = f"""
  insert into feeder (name) select 'F' || n from generate_series(1, {FEEDERS}) n;
  insert into account (role) select 'customer' from feeder;
  insert into customer select id, 'name', 'address', id from feeder;
  insert into incident (status) values ('open');
  insert into coverage select 1, id from feeder;
  insert into report (customer_id, feeder_id, incident_id, description)
    select n % {FEEDERS} + 1, n % {FEEDERS} + 1, 1, 'Dark.' from generate_series(1, {REPORTS}) n;
  analyze incident, coverage, report"""

with servers(1) as [server]:
    psql(SEED)
    dee = server.add_person("/dispatchers", name="dee")
    split = server.ok(dee, "POST", "/incidents/1/split", {"report_ids": list(range(1, REPORTS))})
    whole = server.ok(dee, "POST", f"/incidents/{split['id']}/merge", {"into": 1})
    assert (whole["reports"], len(whole["feeders"])) == (REPORTS, FEEDERS)
