// The entries that say what became of each batch's insects. All changes to a count are made here.
import error
import json { Json }
import sql { Row }
import time { Date }
import server/db { Tx }
import server/row
import ./access { Keeper }
import ./census { Census, Cohort, Count, Place, PositiveCount }
import ./development { FirstStage, Stage }
import ./trays { Tray }

pub type Kind = emerged | split | died | transferred | bred | flown
pub Kind is Json, Row

// Something that happened to some of a tray's insects. Adults have the day that they emerged on.
pub data Entry is Json, Row {
  id: Int,
  batch_id: Int,
  tray_id: Int,
  day: Date,
  kind: Kind,
  count: Count,
  stage: Stage?,
  emerged_on: Date?,
  new_tray_id: Int?,
  experiment_id: Int?,
}

// Returns where the entry takes its insects from, and where it puts them.
fn Entry.places(self) -> (Place, Place) {
  // Insects always come from the living in the entry's own tray.
  claim result.0 is :alive(from)
    and from.tray_id == @tray_id
    and from.emerged_on == if @kind == :emerged { none } else { @emerged_on }

  // Each kind goes to one count, which is the one that `census_of` adds it to.
  claim (result.1 == :used) == (@kind == :bred or @kind == :flown)
  claim (result.1 == :dead) == (@kind == :died)
  claim (result.1 == :transferred) == (@kind == :transferred)

  // The others stay alive. Only a split changes their tray, and it doesn't change their age.
  claim if result.1 is :alive(to) {
    to.emerged_on == @emerged_on
      and if @kind == :split { @new_tray_id == to.tray_id } else { to.tray_id == @tray_id }
  }

  cohort: Place = :alive(Cohort { tray_id: @tray_id, emerged_on: @emerged_on })
  match @kind {
    :emerged => (:alive(Cohort { tray_id: @tray_id, emerged_on: none }), cohort)
    :split => {
      tray_id = @new_tray_id else panic("the database gives each split a new tray")
      (cohort, :alive(Cohort { tray_id, emerged_on: @emerged_on }))
    }
    :died => (cohort, :dead)
    :transferred => (cohort, :transferred)
    :bred | :flown => (cohort, :used)
  }
}

pub data NewEntry {
  kind: Kind,
  day: Date,
  count: Count,
  stage: Stage?,
  emerged_on: Date?,
  new_tray_id: Int? = none,
  experiment_id: Int? = none,
}

// Fails with 409 if the tray doesn't hold the insects.
pub fn record(edit tx: Tx, keeper: Keeper, tray: Tray, new: NewEntry) -> Entry {
  if new.emerged_on is some(emerged_on) and new.day < emerged_on {
    fail error.conflict("That day is before those adults emerged.", code: "too_early")
  }

  if new.stage is some(stage) and stage.is_before(first_stage_of(edit tx, tray.batch_id)) {
    fail error.conflict("The batch began after that stage.", code: "before_first_stage")
  }

  var counts = census_of(edit tx, tray.batch_id)
  entry = row.required(tx.execute_one<Entry>("""
    insert into {access.entries_to_change(keeper)}
      (batch_id, tray_id, day, kind, count, stage, emerged_on, new_tray_id, experiment_id)
    values ({tray.batch_id}, {tray.id}, {new.day}, {new.kind}, {new.count}, {new.stage},
      {new.emerged_on}, {new.new_tray_id}, {new.experiment_id})
    returning *
    """))

  (from, to) = entry.places()
  if not counts.shift(from, to, entry.count) {
    fail error.conflict("The tray holds only {counts.count(from)} of those.", code: "too_few")
  }

  save_places(edit tx, keeper, tray.batch_id, counts, [from, to])
  entry
}

fn first_stage_of(edit tx: Tx, batch_id: Int) -> FirstStage {
  row.required(
    tx.one<FirstStage>("select first_stage from {access.batches()} where id = {batch_id}")
  )
}

// Takes back an entry that was a mistake. Fails with 409 if its insects have since gone elsewhere.
pub fn undo(edit tx: Tx, keeper: Keeper, id: Int) {
  entry = error.found(tx.find<Entry>(access.entries(), id))
  var counts = census_of(edit tx, entry.batch_id)
  (from, to) = entry.places()
  if not counts.shift(to, from, entry.count) {
    fail error.conflict("Later entries have taken some of those insects.", code: "too_few")
  }

  tx.delete(access.entries_to_change(keeper), entry)
  save_places(edit tx, keeper, entry.batch_id, counts, [from, to])
}

// Puts a new batch's insects in its first tray.
pub fn open(edit tx: Tx, keeper: Keeper, batch_id: Int, tray_id: Int, count: Count) {
  save_cohort(edit tx, keeper, batch_id, Cohort { tray_id, emerged_on: none }, count)
}

// Corrects a batch's starting count, and gives the difference to its first tray. Fails with 409 if
// more insects than that have already emerged there, or been taken from it.
pub fn correct(edit tx: Tx, keeper: Keeper, batch_id: Int, count: PositiveCount) {
  first = Cohort { tray_id: trays.first_of(edit tx, batch_id), emerged_on: none }
  var counts = census_of(edit tx, batch_id)
  if not counts.correct(first, count) {
    fail error.conflict(
      "The first tray's entries already account for {counts.gone_from(first)} insects.",
      code: "too_few",
    )
  }

  tx.must_change("""
    update {access.batches_to_change(keeper)} set eggs = {counts.starting_count}
    where id = {batch_id}
    """)
  save_places(edit tx, keeper, batch_id, counts, [:alive(first)])
}

data Totals is Row { starting_count: Count, used: Count, dead: Count, transferred: Count }
data Counted is Row { cohort: Cohort, living: Count }

pub fn census_of(edit tx: Tx, batch_id: Int) -> Census {
  totals = row.required(tx.one<Totals>("""
    select eggs as starting_count,
      coalesce(sum(count) filter (where kind in ('bred', 'flown')), 0)::bigint as used,
      coalesce(sum(count) filter (where kind = 'died'), 0)::bigint as dead,
      coalesce(sum(count) filter (where kind = 'transferred'), 0)::bigint as transferred
    from {access.batches()} left join {access.entries()} on entry.batch_id = batch.id
    where batch.id = {batch_id} group by eggs
    """))
  cohorts = tx.all<Counted>(
    "select * from {access.cohorts()} where batch_id = {batch_id} order by emerged_on"
  )

  living = Map.of(cohorts, counted => (counted.cohort, counted.living))
  Census.of(totals.starting_count, living, totals.used, totals.dead, totals.transferred)
    else panic("the database keeps each batch adding up")
}

// Only the living have rows of their own. The other counts are sums of entries.
fn save_places(edit tx: Tx, keeper: Keeper, batch_id: Int, counts: Census, places: [Place]) {
  for place in places {
    if place is :alive(cohort) {
      save_cohort(edit tx, keeper, batch_id, cohort, counts.count(place))
    }
  }
}

fn save_cohort(edit tx: Tx, keeper: Keeper, batch_id: Int, cohort: Cohort, living: Count) {
  tx.execute("""
    insert into {access.cohorts_to_change(keeper)} (batch_id, tray_id, emerged_on, living)
    values ({batch_id}, {cohort.tray_id}, {cohort.emerged_on}, {living})
    on conflict (tray_id, coalesce(emerged_on, 'infinity')) do update set living = excluded.living
    """)
}
