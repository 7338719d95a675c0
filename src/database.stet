// The tables.
import server/db
import server/db_rules
import server/idempotency_sql

pub type Migrations {}

// At startup the server runs any of these that it hasn't run before. To change a table, add a step
// at the end, and never edit one that has run.
pub Migrations is db.Schema {
  steps = [
    // Another app has another id, so neither starts on the other's database.
    db.app_id("f5dbdad25c7c7179"),
    idempotency_sql.create_table,
    db.step(
      "create_account",
      """
        create table account (
          id bigserial primary key,
          name text not null,
          role text not null,
          token_hash bytea unique);
        insert into account (name, role) values ('admin', 'keeper')
        """,
    ),
    db.step(
      "create_incubator",
      """
        create table incubator (
          id bigserial primary key,
          name text not null unique,
          capacity bigint not null check (capacity >= 0))
        """,
    ),
    db.step(
      "create_reading",
      """
        create table reading (
          incubator_id bigint not null references incubator,
          day date not null,
          celsius numeric(3, 1) not null,
          primary key (incubator_id, day))
        """,
    ),
    db.step(
      "create_batch",
      """
        create table batch (
          id bigserial primary key,
          collected_on date not null,
          eggs bigint not null check (eggs > 0));
        create table tray (
          id bigserial primary key,
          batch_id bigint not null references batch on delete cascade,
          started_on date not null,
          unique (batch_id, id));
        create table stay (
          tray_id bigint not null references tray on delete cascade,
          since date not null,
          incubator_id bigint not null references incubator,
          primary key (tray_id, since));
        create table cohort (
          batch_id bigint not null,
          tray_id bigint not null,
          emerged_on date,
          living bigint not null check (living >= 0),
          foreign key (batch_id, tray_id) references tray (batch_id, id) on delete cascade);
        create unique index cohort_key on cohort (tray_id, coalesce(emerged_on, 'infinity'));
        create index cohort_by_batch on cohort (batch_id)
        """,
    ),
    db.step(
      "create_entry",
      """
        create table entry (
          id bigserial primary key,
          batch_id bigint not null,
          tray_id bigint not null,
          day date not null,
          kind text not null,
          count bigint not null check (count > 0),
          stage text,
          emerged_on date check (emerged_on <= day),
          foreign key (batch_id, tray_id) references tray (batch_id, id));
        create index entry_by_batch on entry (batch_id, id)
        """,
    ),
    db_rules.always(
      "batch_adds_up",
      "batch",
      """
        eggs = (select coalesce(sum(living), 0) from cohort where batch_id = batch.id)
          + (select coalesce(sum(count), 0) from entry
            where batch_id = batch.id and kind in ('bred', 'flown', 'died', 'transferred'))
        """,
    ),
    db.step(
      "add_splits",
      """
        alter table tray add parent_id bigint,
          add foreign key (batch_id, parent_id) references tray (batch_id, id);
        alter table entry add new_tray_id bigint,
          add foreign key (batch_id, new_tray_id) references tray (batch_id, id),
          add check ((kind = 'split') = (new_tray_id is not null))
        """,
    ),
    // The first settings are rough ones for the tobacco hawkmoth, Manduca sexta.
    db.step(
      "create_colony",
      """
        create table colony (
          id bigint primary key default 1 check (id = 1),
          base_celsius numeric(3, 1) not null default 10,
          peak_celsius numeric(3, 1) not null default 32,
          egg_degree_days numeric(6, 1) not null default 60,
          larva_degree_days numeric(6, 1) not null default 270,
          pupa_degree_days numeric(6, 1) not null default 300,
          egg numeric(5, 4) not null default 0.8,
          larva numeric(5, 4) not null default 0.75,
          pupa numeric(5, 4) not null default 0.9,
          adult_per_day numeric(5, 4) not null default 0.98,
          min_celsius numeric(3, 1) not null default 18,
          max_celsius numeric(3, 1) not null default 30,
          rearing_celsius numeric(3, 1) not null default 25,
          breeders_per_week bigint not null default 20,
          min_age bigint not null default 1,
          max_age bigint not null default 5,
          margin_percent bigint not null default 10);
        insert into colony default values
        """,
    ),
    db.step(
      "create_experiment",
      """
        create table experiment (
          id bigserial primary key,
          title text not null,
          day date not null,
          moths bigint not null check (moths > 0),
          min_age bigint not null,
          max_age bigint not null check (max_age >= min_age),
          booked_by bigint not null references account);
        create index experiment_by_day on experiment (day, id)
        """,
    ),
    db.step(
      "index_for_plans",
      """
        create index cohort_living on cohort (tray_id) where living > 0;
        create index entry_bred on entry (day) where kind = 'bred';
        create index batch_by_day on batch (collected_on)
        """,
    ),
    db.step(
      "add_flights",
      """
        alter table entry add experiment_id bigint references experiment,
          add check ((kind = 'flown') = (experiment_id is not null));
        create index entry_by_experiment on entry (experiment_id) where experiment_id is not null
        """,
    ),
    // Whatever its first stage, a batch's starting count is in the column `eggs`.
    db.step(
      "add_first_stage",
      """
        alter table batch add first_stage text not null default 'egg'
          check (first_stage in ('egg', 'larva', 'pupa'))
        """,
    ),
    db.step(
      "add_spread",
      "alter table colony add spread_degree_days numeric(6, 1) not null default 0",
    ),
    db.step(
      "add_first_celsius",
      """
        alter table incubator add first_celsius numeric(3, 1);
        update incubator set first_celsius =
          (select celsius from reading where incubator_id = incubator.id order by day limit 1);
        alter table incubator alter first_celsius set not null
        """,
    ),
  ]
}
