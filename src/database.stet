// The tables. `stet test` checks every statement in the program against them.
import server/db
import server/idempotency_sql

pub type Migrations {}

// At startup the server runs any of these that it hasn't run before. To change a table, add a step
// at the end, and never edit one that has run. For a rule that spans rows, such as a total, add a
// step from server/db_rules (`stet doc SQL-RULES.checked`).
pub Migrations is db.Schema {
  steps = [
    // Another app has another id, so neither starts on the other's database. Only change it if you
    // copy this project to begin a new app.
    db.app_id("c1cf5d6dc305a5b3"),
    idempotency_sql.create_table,
    db.step(
      "create_account",
      """
        create table account (
          id bigserial primary key,
          name text not null,
          role text not null,
          token_hash bytea unique);
        insert into account (name, role) values ('admin', 'admin')
        """,
    ),
    db.step(
      "create_contest",
      """
        create table contest (
          id bigserial primary key,
          name text not null unique,
          candidates text[] not null check (cardinality(candidates) >= 2))
        """,
    ),
    db.step(
      "create_station",
      """
        create table station (
          contest_id bigint not null references contest,
          code text not null,
          name text not null,
          registered_voters integer not null check (registered_voters >= 0),
          primary key (contest_id, code))
        """,
    ),
  ]
}
