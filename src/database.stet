// The tables. `stet test` checks every statement in the program against them.
import server/db
import server/idempotency_sql

pub type Migrations {}

// At startup the server runs any of these that it hasn't run before. To change a table, add a step
// at the end, and never edit one that has run. For a rule that spans rows, such as a total, add a
// step from server/db_rules (`stet doc SQL-RULES.checked`).
pub Migrations is db.Schema {
  steps = [
    // Another app has another id, so neither starts on the other's database. Only change it if you
    // copy this project to begin a new app.
    db.app_id("f2284c19e5c81d2b"),
    idempotency_sql.create_table,
    db.step(
      "create_account",
      """
        create table account (
          id bigserial primary key,
          name text not null,
          role text not null,
          token_hash bytea unique);
        insert into account (name, role) values ('admin', 'manager')
        """,
    ),
    db.step(
      "create_product",
      """
        create table product (
          id bigserial primary key,
          name text not null unique,
          fat_percent numeric(6, 3) not null check (fat_percent between 0 and 100))
        """,
    ),
    db.step(
      "create_tank",
      """
        create table tank (
          id bigserial primary key,
          name text not null unique,
          kind text not null,
          capacity bigint not null check (capacity > 0),
          grams bigint not null default 0,
          fat bigint not null default 0,
          protein bigint not null default 0,
          constraint contents_are_real check (fat >= 0 and protein >= 0 and fat + protein <= grams),
          constraint contents_fit check (grams <= capacity))
        """,
    ),
    db.step(
      "create_collection",
      """
        create table collection (
          id bigserial primary key,
          farm text not null,
          kg numeric(10, 3) not null check (kg > 0),
          status text not null,
          driver_id bigint not null references account,
          recorded_at timestamptz not null default now(),
          fat_percent numeric(6, 3),
          protein_percent numeric(6, 3),
          tested_by bigint references account);
        create index collection_by_status on collection (status, id)
        """,
    ),
  ]
}
