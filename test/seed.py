"""Statements that fill a new database, far faster than requests could.

Each function returns SQL, for a script to pass to `psql` along with its own `analyze`. An incident has
to be on a feeder by the time that it's committed. Ids count up from 1.
"""


def no_autovacuum(*tables):
    return ";".join(f"alter table {table} set (autovacuum_enabled = false)" for table in tables)


def feeders(count):
    return f"insert into feeder (name) select 'F' || n from generate_series(1, {count}) n"


def customers(count, feeder="id"):
    """`feeder` is SQL that gives a customer's feeder from their id."""
    return f"""
      insert into account (role) select 'customer' from generate_series(1, {count});
      insert into customer select id, 'name', 'address', {feeder} from account"""


def incident_on_each_feeder():
    """Each has its feeder's id."""
    return "insert into incident (status) select 'open' from feeder; insert into coverage select id, id from feeder"


def first_incident():
    """It's on feeder 1."""
    return "insert into incident (status) values ('open'); insert into coverage values (1, 1)"


def merged_into_first():
    """An incident for each other feeder, which has been merged away."""
    return "insert into incident (status, merged_into) select 'merged', 1 from feeder where id > 1"


def first_on_every_feeder():
    return "insert into coverage select 1, id from feeder where id > 1"


def pieces_of_first(count, crew="null"):
    """Comes after `merged_into_first`. Piece n is on feeder n, and `crew` is SQL that gives its crew from n."""
    return f"""
      insert into incident (split_from, crew_id) select 1, {crew} from generate_series(1, {count}) n;
      insert into coverage select id, id - (select count(*) from feeder) from incident where split_from = 1"""


def reports(rows, description="", has_fire="false"):
    """`rows` selects each one's customer, feeder and incident. `has_fire` is a condition on `feeder_id`."""
    return f"""
      insert into report (customer_id, feeder_id, incident_id, description, hazard, hazard_status)
      select *, '{description}', case when {has_fire} then 'fire' end, case when {has_fire} then 'live' end
      from ({rows}) placed (customer_id, feeder_id, incident_id)"""


def each_feeder_in_turn(count, feeder_count):
    """Rows for `reports` in the first incident, where customer n is on feeder n."""
    return f"select n % {feeder_count} + 1, n % {feeder_count} + 1, 1 from generate_series(1, {count}) n"
