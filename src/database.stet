// The tables. `stet test` checks every statement in the program against them.
import server/db
import server/db_rules
import server/idempotency_sql

pub type Migrations {}

// At startup the server runs any of these that it hasn't run before. To change a table, add a step
// at the end, and never edit one that has run. For a rule that spans rows, such as a total, add a
// step from server/db_rules (`stet doc SQL-RULES.checked`).
pub Migrations is db.Schema {
  steps = [
    // Another app has another id, so neither starts on the other's database. Only change it if you
    // copy this project to begin a new app.
    db.app_id("f2284c19e5c81d2b"),
    idempotency_sql.create_table,
    db.step(
      "create_account",
      """
        create table account (
          id bigserial primary key,
          name text not null,
          role text not null,
          token_hash bytea unique);
        insert into account (name, role) values ('admin', 'manager')
        """,
    ),
    db.step(
      "create_product",
      """
        create table product (
          id bigserial primary key,
          name text not null unique,
          fat_percent numeric(6, 3) not null check (fat_percent between 0 and 100))
        """,
    ),
    db.step(
      "create_tank",
      """
        create table tank (
          id bigserial primary key,
          name text not null unique,
          kind text not null,
          capacity bigint not null check (capacity > 0),
          grams bigint not null default 0,
          fat bigint not null default 0,
          protein bigint not null default 0,
          constraint contents_are_real check (fat >= 0 and protein >= 0 and fat + protein <= grams),
          constraint contents_fit check (grams <= capacity))
        """,
    ),
    db.step(
      "create_collection",
      """
        create table collection (
          id bigserial primary key,
          farm text not null,
          kg numeric(10, 3) not null check (kg > 0),
          status text not null,
          driver_id bigint not null references account,
          recorded_at timestamptz not null default now(),
          fat_percent numeric(6, 3),
          protein_percent numeric(6, 3),
          tested_by bigint references account);
        create index collection_by_status on collection (status, id)
        """,
    ),
    db.step(
      "create_books",
      """
        create table movement (
          id bigserial primary key,
          day date not null,
          recorded_at timestamptz not null,
          author_id bigint not null references account,
          kind text not null,
          tank_id bigint references tank,
          collection_id bigint references collection);
        create index movement_by_day on movement (day, id);
        create index movement_by_collection on movement (collection_id);
        create table entry (
          id bigserial primary key,
          movement_id bigint not null references movement,
          account text not null check (account in ('intake', 'tank', 'products', 'loss')),
          tank_id bigint references tank,
          grams bigint not null,
          fat bigint not null,
          protein bigint not null,
          check ((account = 'tank') = (tank_id is not null)));
        create index entry_by_movement on entry (movement_id);
        create index entry_by_tank on entry (tank_id, movement_id) include (grams, fat, protein)
        """,
    ),
    db_rules.always(
      "movement_balances",
      "movement",
      """
        (select coalesce(sum(grams) = 0 and sum(fat) = 0 and sum(protein) = 0, true)
         from entry where movement_id = movement.id)
        """,
    ),
    db_rules.always(
      "tank_holds_its_entries",
      "tank",
      """
        (select coalesce(sum(entry.grams), 0) = tank.grams
            and coalesce(sum(entry.fat), 0) = tank.fat
            and coalesce(sum(entry.protein), 0) = tank.protein
         from entry where entry.tank_id = tank.id)
        """,
    ),
    db_rules.always(
      "collection_is_unloaded_once",
      "collection",
      """
        (select -coalesce(sum(entry.grams), 0)
         from movement join entry on entry.movement_id = movement.id
         where movement.collection_id = collection.id and entry.account = 'intake')
        = case when status = 'unloaded' then kg * 1000 else 0 end
        """,
    ),
    db_rules.on_update("movement_is_final", "movement", "false"),
    db_rules.on_update("entry_is_final", "entry", "false"),
    db_rules.on_delete("entry_is_kept", "entry", "false"),
    db.step("add_movement_note", "alter table movement add column note text"),
    db.step(
      "add_batches",
      """
        alter table movement
          add column product_id bigint references product,
          add column target_fat_percent numeric(6, 3)
        """,
    ),
    db.step(
      "add_batch_tests",
      """
        alter table movement add column batch_id bigint references movement;
        create index movement_by_batch on movement (batch_id)
        """,
    ),
    db.step(
      "add_undo",
      "alter table movement add column undoes_id bigint unique references movement",
    ),
    db.step(
      "create_plans",
      """
        create table plan_order (
          day date not null,
          position integer not null,
          product_id bigint not null references product,
          grams bigint not null check (grams > 0),
          primary key (day, product_id));
        create table plan_separator (
          day date primary key,
          skim_tank_id bigint not null references tank,
          skim_fat_percent numeric(6, 3) not null,
          cream_tank_id bigint not null references tank,
          cream_fat_percent numeric(6, 3) not null,
          check (skim_fat_percent < cream_fat_percent))
        """,
    ),
    db.step(
      "create_plan_steps",
      "create table plan_steps (day date primary key, accepted jsonb not null)",
    ),
    db_rules.on_delete("movement_is_kept", "movement", "false"),
    db.step(
      "admin_has_no_stored_token",
      """
        update account set token_hash = null where id = 1;
        alter table account
          add constraint admin_has_no_stored_token check (id <> 1 or token_hash is null)
        """,
    ),
    db.step("add_found_steps", "alter table plan_steps add column found jsonb"),
    db.step(
      "create_delivery",
      """
        create table delivery (
          day date not null,
          position integer not null,
          farm text not null,
          kg numeric(10, 3) not null check (kg > 0),
          fat_percent numeric(6, 3) not null check (fat_percent between 0 and 100),
          tank_id bigint not null references tank,
          primary key (day, farm));
        create index collection_by_time on collection (recorded_at)
        """,
    ),
    db.step(
      "add_packing_allowance",
      """
        alter table product add column packing_allowance_percent numeric(4, 3) not null default 0
          check (packing_allowance_percent between 0 and 5)
        """,
    ),
    db.step(
      "add_replaces",
      """
        alter table movement add column replaces bigint references movement;
        create index movement_by_replaced on movement (replaces)
        """,
    ),
    db.step(
      "create_plan_lists",
      """
        create table plan_list (
          day date not null,
          id bigint not null,
          record jsonb not null,
          primary key (day, id));
        create table plan_showing (
          id bigserial primary key,
          day date not null,
          list_id bigint not null,
          starts_from bigint);
        create index plan_showing_by_day on plan_showing (day, id)
        """,
    ),
    db.step("add_starts_from", "alter table plan_steps add column starts_from bigint"),
    db.step(
      "add_showing_movement",
      "alter table plan_showing add column movement_id bigint references movement",
    ),
    db.step("add_list_outline", "alter table plan_list add column outline bytea"),
  ]
}
