// The tables, and the rules that the database itself keeps.
import server/db
import server/db_rules
import server/idempotency_sql

pub type Migrations {}

// At startup the server runs any of these that it hasn't run before. To change a table, add a step
// at the end, and never edit one that has run.
pub Migrations is db.Schema {
  steps = [
    db.app_id("b89c40a995a86638"),
    idempotency_sql.create_table,
    db.step(
      "create_feeder",
      "create table feeder (id bigserial primary key, name text not null unique)",
    ),
    db.step(
      "create_people",
      """
        create table account (
          id bigserial primary key,
          role text not null check (role in ('customer', 'crew', 'dispatcher')),
          token_hash bytea unique);
        create table customer (
          id bigint primary key references account,
          name text not null,
          address text not null,
          feeder_id bigint not null references feeder);
        create table crew (id bigint primary key references account, name text not null);
        create table dispatcher (id bigint primary key references account, name text not null)
        """,
    ),
    db.step(
      "create_incident",
      """
        create table incident (
          id bigserial primary key,
          status text not null default 'open' check (status in ('open', 'closed', 'merged')),
          opened_at timestamptz not null default now(),
          crew_id bigint references crew,
          stage text check (stage in ('en_route', 'on_site', 'repairing', 'repaired')),
          closed_at timestamptz,
          closed_by bigint references dispatcher,
          merged_into bigint references incident check (merged_into <> id),
          split_from bigint references incident,
          constraint merged_somewhere check ((status = 'merged') = (merged_into is not null)),
          constraint stage_has_crew check (stage is null or crew_id is not null),
          constraint closed_by_dispatcher check ((status = 'closed') = (closed_by is not null)),
          constraint closed_at_a_time check ((status = 'closed') = (closed_at is not null)));
        create index incident_by_crew on incident (crew_id, id);
        create index incident_by_status on incident (status, id);
        create table coverage (
          incident_id bigint not null references incident,
          feeder_id bigint not null references feeder,
          primary key (incident_id, feeder_id));
        create index coverage_by_feeder on coverage (feeder_id, incident_id)
        """,
    ),

    // A report has exactly one incident, which is on the report's feeder.
    db.step(
      "create_report",
      """
        create table report (
          id bigserial primary key,
          customer_id bigint not null references customer,
          feeder_id bigint not null,
          incident_id bigint not null,
          description text not null,
          filed_at timestamptz not null default now(),
          foreign key (incident_id, feeder_id) references coverage);
        create index report_by_customer on report (customer_id, id);
        create index report_by_incident on report (incident_id, id);
        create index report_by_coverage on report (incident_id, feeder_id)
        """,
    ),
    db.step(
      "create_progress",
      """
        create table progress (
          id bigserial primary key,
          incident_id bigint not null references incident,
          crew_id bigint not null references crew,
          stage text not null,
          note text not null,
          recorded_at timestamptz not null default now());
        create index progress_by_incident on progress (incident_id, id)
        """,
    ),
    db_rules.on_delete("report_is_kept", "report", "false"),

    // A report needs its incident to be on a feeder, so none can be left behind in a merged one.
    db_rules.always(
      "merged_incident_is_empty",
      "incident",
      "(status = 'merged') = (not exists (select 1 from coverage where incident_id = incident.id))",
    ),
    db_rules.on_update(
      "report_moves_while_open",
      "report",
      """
        exists (select 1 from incident where incident.id = new.incident_id and status = 'open')
        and exists (select 1 from incident where incident.id = old.incident_id and status <> 'closed')
        """,
    ),
    db_rules.on_update("ended_incident_is_final", "incident", "old.status = 'open'"),
    db_rules.on_insert(
      "report_joins_open_incident",
      "report",
      "exists (select 1 from incident where incident.id = new.incident_id and status = 'open')",
    ),
    db_rules.on_insert(
      "incident_is_no_duplicate",
      "incident",
      """
        new.split_from is not null or not exists (
          select 1 from coverage mine
          join coverage theirs on theirs.feeder_id = mine.feeder_id
          join incident other on other.id = theirs.incident_id
          where mine.incident_id = new.id and other.id <> new.id and other.status = 'open')
        """,
    ),
    db_rules.on_delete("incident_is_kept", "incident", "false"),
    db_rules.on_delete("progress_is_kept", "progress", "false"),
    db_rules.on_insert(
      "progress_is_by_assigned_crew",
      "progress",
      """
        exists (
          select 1 from incident
          where incident.id = new.incident_id and status = 'open' and incident.crew_id = new.crew_id)
        """,
    ),
    db_rules.on_update(
      "progress_moves_with_merge",
      "progress",
      """
        exists (
          select 1 from incident
          where incident.id = old.incident_id and merged_into = new.incident_id)
        """,
    ),
    db_rules.on_update(
      "progress_is_not_rewritten",
      "progress",
      """
        new.id = old.id and new.crew_id = old.crew_id and new.stage = old.stage
        and new.note = old.note and new.recorded_at = old.recorded_at
        """,
    ),
    db_rules.always(
      "merged_incident_has_no_progress",
      "incident",
      "status <> 'merged' or not exists (select 1 from progress where incident_id = incident.id)",
    ),

    // A hazard is in its report's row, and so goes wherever that does. An older build would close
    // its incident, so it mustn't start.
    db.step(
      "add_report_hazard",
      """
        alter table report
          add column hazard text,
          add column hazard_status text,
          add constraint hazard_has_status check (
            (hazard is null) = (hazard_status is null)
            and hazard in ('wire_down', 'pole_down', 'fire')
            and hazard_status in ('live', 'made_safe', 'dismissed')) not valid
        """,
    ).block_rollback(),
    db.step("validate_hazard", "alter table report validate constraint hazard_has_status"),
    db.step(
      "index_live_hazards",
      "create index concurrently if not exists live_hazard on report (id) where hazard_status = 'live'",
    ),

    // One clearing may name 200,000 reports, so they share a row for its note.
    db.step(
      "create_clearing",
      """
        create table clearing (
          id bigserial primary key,
          cleared_by bigint not null references account,
          cleared_at timestamptz not null,
          note text not null)
        """,
    ),
    db.step(
      "add_report_clearing",
      """
        alter table report
          add column clearing_id bigint references clearing,
          add constraint cleared_on_record check (
            (clearing_id is null) = (hazard_status is null or hazard_status = 'live')) not valid
        """,
    ),
    db.step("validate_clearing", "alter table report validate constraint cleared_on_record"),
    db_rules.on_update("clearing_is_final", "clearing", "false"),

    // A subquery here would be paid for by each report that a merge moves.
    db_rules.on_update(
      "hazard_is_not_rewritten",
      "report",
      """
        new.hazard is not distinct from old.hazard
        and (old.clearing_id is null
          or (new.clearing_id = old.clearing_id and new.hazard_status = old.hazard_status))
        """,
    ),

    // Even if it has only seen one blackout, Postgres is to expect about ten reports and one feeder
    // in an incident, and so look them up by index. That takes effect when it analyzes a table. It
    // isn't to do so while one is tiny, or a plan to scan that would be kept as a storm fills it.
    db.step(
      "expect_small_incidents",
      """
        alter table report alter column incident_id set (n_distinct = -0.1),
          set (autovacuum_analyze_threshold = 2000, autovacuum_vacuum_threshold = 2000);
        alter table coverage alter column incident_id set (n_distinct = -1),
          set (autovacuum_analyze_threshold = 2000, autovacuum_vacuum_threshold = 2000);
        do $$ begin if exists (select from report) then analyze report, coverage; end if; end $$
        """,
    ),

    // Of two incidents on a feeder, the one with the lower `arrival` has been there longer. It's
    // numbered under the feeder's lock. Those that are already stored arrived in order of id.
    db.step(
      "add_coverage_arrival",
      """
        alter table coverage add column arrival bigint;
        create sequence coverage_arrival owned by coverage.arrival;
        select setval('coverage_arrival', max(incident_id)) from coverage;
        alter table coverage alter column arrival set default nextval('coverage_arrival')
        """,
    ),
    db.step("fill_arrival", "update coverage set arrival = incident_id where arrival is null"),
    db.step("require_arrival", "alter table coverage alter column arrival set not null"),

    // An older build would leave this set for the next crew, so it mustn't start.
    db.step(
      "add_is_repair_cleared",
      """
        alter table incident
          add column is_repair_cleared boolean not null default false,
          add constraint cleared_repair_has_crew check (
            not is_repair_cleared or (crew_id is not null and stage is null)) not valid
        """,
    ).block_rollback(),
    db.step(
      "validate_cleared_repair",
      "alter table incident validate constraint cleared_repair_has_crew",
    ),
  ]
}
