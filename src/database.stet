// The tables, and the rules that the database itself keeps.
import server/db
import server/idempotency_sql

pub type Migrations {}

// At startup the server runs any of these that it hasn't run before. To change a table, add a step
// at the end, and never edit one that has run.
pub Migrations is db.Schema {
  steps = [
    db.app_id("b89c40a995a86638"),
    idempotency_sql.create_table,
    db.step(
      "create_feeder",
      "create table feeder (id bigserial primary key, name text not null unique)",
    ),
    db.step(
      "create_people",
      """
        create table account (
          id bigserial primary key,
          role text not null check (role in ('customer', 'crew', 'dispatcher')),
          token_hash bytea unique);
        create table customer (
          id bigint primary key references account,
          name text not null,
          address text not null,
          feeder_id bigint not null references feeder);
        create table crew (id bigint primary key references account, name text not null);
        create table dispatcher (id bigint primary key references account, name text not null)
        """,
    ),
  ]
}
