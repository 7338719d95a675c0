// A batch is the eggs, larvae or pupae that were entered together, and all that becomes of them.
import error
import format
import json { Json }
import sql { Row, Rows }
import time { Date }
import server/db { Page, Tx }
import server/http { Created }
import server/owned
import server/row
import server/verbs { Verbs }
import ./access { Keeper, Member }
import ./calendar
import ./census { Census, Cohort, Count, PositiveCount }
import ./development { DegreeDays, FirstStage, Stage }
import ./learning
import ./ledger { Entry }
import ./trays { NewTray, Tray }

pub fn add_routes(edit router: http.Router<Text>) {
  router.read("GET /batches", list_batches)

  // Estimates go by what the whole lab teaches.
  router.with(http.Options { cpu: 10s }, group => {
    group.change("POST /batches", add_batch)
    group.query("GET /batches/:id", show_batch)
    group.change("PATCH /batches/:id", correct_batch)
  })

  router.change("DELETE /batches/:id", delete_batch)
  router.query("GET /batches/:id/entries", list_entries)
}

// In JSON, a starting count is the one field that's named for its stage.
data StartingCount is Json {
  eggs: PositiveCount? = none,
  larvae: PositiveCount? = none,
  pupae: PositiveCount? = none,
}

// Returns none unless there's exactly one field.
fn StartingCount.stage_and_count(self) -> (FirstStage, PositiveCount)? {
  match (@eggs, @larvae, @pupae) {
    (some(count), none, none) => (:egg, count)
    (none, some(count), none) => (:larva, count)
    (none, none, some(count)) => (:pupa, count)
    else => none
  }
}

// The same for a request's body, which gets 400 unless it has exactly one.
fn StartingCount.required(self) -> (FirstStage, PositiveCount) {
  @stage_and_count() else fail error.bad_request("Give exactly one of eggs, larvae and pupae.")
}

data Batch is Row {
  id: Int,
  collected_on: Date,
  first_stage: FirstStage,
  starting_count: PositiveCount,
  living: Count,
}

fn Batch.began_with(self) -> StartingCount {
  claim result.stage_and_count() == (@first_stage, @starting_count)

  StartingCount {
    eggs: if @first_stage == :egg { @starting_count } else { none },
    larvae: if @first_stage == :larva { @starting_count } else { none },
    pupae: if @first_stage == :pupa { @starting_count } else { none },
  }
}

fn current() -> Rows<Batch> {
  """
    select id, collected_on, first_stage, eggs as starting_count,
      (select coalesce(sum(living), 0)::bigint from {access.cohorts()}
        where cohort.batch_id = batch.id) as living
    from {access.batches()}
    """
}

fn find(edit tx: Tx, id: Int) -> Batch {
  tx.find<Batch>(current(), id) else fail error.new(404, "There's no such batch.")
}

data ListedBatch is Json {
  id: Int,
  collected_on: Date,
  began_with: format.Flat<StartingCount>,
  living: Count,
}

fn list_batches(_: Member, paging: owned.Wanted<100>) -> Page<ListedBatch> {
  page = db.page<Batch>(current(), "id desc", paging.page())
  items = page.items.map(batch => ListedBatch {
    id: batch.id,
    collected_on: batch.collected_on,
    began_with: format.Flat(batch.began_with()),
    living: batch.living,
  })

  Page { items, next: page.next }
}

// For larvae or pupae, the day is the one that they hatched or pupated on.
data NewBatch is Json { insects: format.Flat<StartingCount>, incubator_id: Int, day: Date? = none }

fn add_batch(keeper: Keeper, edit tx: Tx, new: NewBatch) -> Created<BatchView> {
  (first_stage, count) = new.insects.value.required()
  day = calendar.day_of_record(new.day)
  id = row.required(tx.execute_one<Int>("""
    insert into {access.batches_to_change(keeper)} (collected_on, first_stage, eggs)
    values ({day}, {first_stage}, {count}) returning id
    """))
  tray = NewTray { batch_id: id, parent_id: none, day, incubator_id: new.incubator_id }
  tray_id = trays.start(edit tx, keeper, tray)
  ledger.open(edit tx, keeper, id, tray_id, count)
  Created(view(edit tx, id))
}

fn show_batch(_: Member, edit tx: Tx, id: Int) -> BatchView { view(edit tx, id) }

// This is for a batch that was miscounted. It gives the right count, and not the difference.
fn correct_batch(keeper: Keeper, edit tx: Tx, id: Int, right: StartingCount) -> BatchView {
  (stage, count) = right.required()
  if stage != find(edit tx, id).first_stage {
    fail error.bad_request("Give the one of eggs, larvae and pupae that the batch began with.")
  }

  ledger.correct(edit tx, keeper, id, count)
  view(edit tx, id)
}

// This is for a batch that was entered by mistake.
fn delete_batch(keeper: Keeper, edit tx: Tx, id: Int) {
  if tx.one<Int>("select id from {access.entries()} where batch_id = {id} limit 1") is not none {
    fail error.conflict("Undo the batch's entries first.", code: "has_entries")
  }

  tx.must_change("delete from {access.batches_to_change(keeper)} where id = {id}")
}

fn list_entries(_: Member, edit tx: Tx, id: Int, paging: owned.Wanted<100>) -> Page<Entry> {
  _ = find(edit tx, id)
  tx.page<Entry>(access.entries().where("batch_id = {id}"), "id", paging.page())
}

// ## How a batch is shown

data BatchView is Json {
  id: Int,
  collected_on: Date,
  began_with: format.Flat<StartingCount>,
  living: Count,
  used: Count,
  dead: Count,
  transferred: Count,
  trays: List<TrayView>,
}

data TrayView is Json {
  id: Int,
  incubator_id: Int,
  developing: Count,
  estimate: Estimate?,
  adults: List<AdultsView>,
}

// There's no `due_on` if the tray is overdue, or too cold to emerge within a year.
data Estimate is Json {
  stage: Stage,
  degree_days: DegreeDays,
  due_on: Date?,
  is_overdue: Bool,
  emergence: List<ForecastDayView>,
}

data ForecastDayView is Json { day: Date, moths: Int }

data AdultsView is Json { emerged_on: Date, count: Count }

fn view(edit tx: Tx, id: Int) -> BatchView {
  batch = find(edit tx, id)
  counts = ledger.census_of(edit tx, id)
  adults = adults_by_tray(counts)
  estimates = estimates_by_tray(edit tx, id)
  its_trays = tx.all<Tray>("select * from {trays.current()} tray where batch_id = {id} order by id")

  BatchView {
    id,
    collected_on: batch.collected_on,
    began_with: format.Flat(batch.began_with()),
    living: batch.living,
    used: counts.used,
    dead: counts.dead,
    transferred: counts.transferred,
    trays: its_trays.map(tray => TrayView {
      id: tray.id,
      incubator_id: tray.incubator_id,
      developing: counts.count(:alive(Cohort { tray_id: tray.id, emerged_on: none })),
      estimate: estimates.get(tray.id),
      adults: adults.get(tray.id) else [],
    }),
  }
}

fn estimates_by_tray(edit tx: Tx, batch_id: Int) -> Map<Int, Estimate> {
  today = calendar.today()
  learned = learning.load(edit tx, today)
  Map.of(learned.broods.filter(brood => brood.batch_id == batch_id), brood => {
    expected = brood.forecast(learned.colony, learned.rates, learned.timing)
    estimate = Estimate {
      stage: learned.colony.growth.stage_at(brood.heat),
      degree_days: brood.heat,
      due_on: expected.spread.due_day().map(days => calendar.after(today, days)),
      is_overdue: brood.is_overdue,
      emergence: expected.lots()
        .filter(lot => lot.moths > 0)
        .map(lot => ForecastDayView { day: calendar.after(today, lot.day), moths: lot.moths }),
    }

    (brood.tray_id, estimate)
  })
}

fn adults_by_tray(counts: Census) -> Map<Int, List<AdultsView>> {
  var adults = Map<Int, List<AdultsView>>()
  for cohort, count in counts.living {
    if cohort.emerged_on is some(emerged_on) and count > 0 {
      adults.get_or_insert(cohort.tray_id, []).push(AdultsView { emerged_on, count })
    }
  }

  adults
}
