// The tables. `stet test` checks every statement in the program against them.
import server/db
import server/idempotency_sql

pub type Migrations {}

// At startup the server runs any of these that it hasn't run before. To change a table, add a step
// at the end, and never edit one that has run.
pub Migrations is db.Schema {
  steps = [
    // Another app has another id, so neither starts on the other's database. Only change it if you
    // copy this project to begin a new app.
    db.app_id("36d39e1f3595c3c4"),
    idempotency_sql.create_table,
    db.step(
      "create_account",
      """
        create table account (
          id bigserial primary key,
          name text not null,
          role text not null,
          token_hash bytea unique);
        insert into account (name, role) values ('admin', 'manager')
        """,
    ),
    db.step(
      "create_material",
      """
        create table material (
          id bigserial primary key,
          name text not null unique,
          kind text not null,
          moisture_percent numeric(5, 2) not null,
          carbon_percent numeric(5, 2) not null,
          nitrogen_percent numeric(5, 2) not null);
        insert into material (name, kind, moisture_percent, carbon_percent, nitrogen_percent) values
          ('food scraps', 'food', 75, 48, 3),
          ('wood chips', 'woody', 30, 50, 0.5),
          ('leaves', 'woody', 35, 48, 0.9),
          ('coarse leftovers', 'coarse', 40, 45, 1)
        """,
    ),
    db.step(
      "create_yard",
      """
        create table yard (
          id bigint primary key check (id = 1),
          min_moisture_percent numeric(5, 2) not null,
          max_moisture_percent numeric(5, 2) not null,
          min_carbon_ratio bigint not null,
          max_carbon_ratio bigint not null,
          max_row_kg bigint not null,
          capacity_kg bigint not null);
        insert into yard values (1, 50, 60, 25, 35, 50000, 1000000)
        """,
    ),
  ]
}
