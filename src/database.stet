// The tables.
import server/db
import server/idempotency_sql

pub type Migrations {}

// At startup the server runs any of these that it hasn't run before. To change a table, add a step
// at the end, and never edit one that has run.
pub Migrations is db.Schema {
  steps = [
    // Another app has another id, so neither starts on the other's database.
    db.app_id("f5dbdad25c7c7179"),
    idempotency_sql.create_table,
    db.step(
      "create_account",
      """
        create table account (
          id bigserial primary key,
          name text not null,
          role text not null,
          token_hash bytea unique);
        insert into account (name, role) values ('admin', 'keeper')
        """,
    ),
    db.step(
      "create_incubator",
      """
        create table incubator (
          id bigserial primary key,
          name text not null unique,
          capacity bigint not null check (capacity >= 0))
        """,
    ),
    db.step(
      "create_reading",
      """
        create table reading (
          incubator_id bigint not null references incubator,
          day date not null,
          celsius numeric(3, 1) not null,
          primary key (incubator_id, day))
        """,
    ),
  ]
}
