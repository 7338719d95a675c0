// Loads and saves each batch's census.
import sql { Row }
import server/db { Tx }
import ./access { Keeper }
import ./census { Census, Cohort, Count }

data Counted is Row { cohort: Cohort, living: Count }

pub fn census_of(edit tx: Tx, batch_id: Int) -> Census {
  eggs = tx.one<Count>("select eggs from {access.batches()} where id = {batch_id}")
    else panic("the caller has found this batch")
  cohorts = tx.all<Counted>(
    "select * from {access.cohorts()} where batch_id = {batch_id} order by emerged_on"
  )

  living = Map.of(cohorts, counted => (counted.cohort, counted.living))
  Census.of(eggs, living, 0, 0, 0) else panic("the database keeps each batch adding up")
}

// Puts a new batch's eggs in its first tray.
pub fn open(edit tx: Tx, keeper: Keeper, batch_id: Int, tray_id: Int, eggs: Count) {
  save_cohort(edit tx, keeper, batch_id, Cohort { tray_id, emerged_on: none }, eggs)
}

fn save_cohort(edit tx: Tx, keeper: Keeper, batch_id: Int, cohort: Cohort, living: Count) {
  tx.execute("""
    insert into {access.cohorts_to_change(keeper)} (batch_id, tray_id, emerged_on, living)
    values ({batch_id}, {cohort.tray_id}, {cohort.emerged_on}, {living})
    on conflict (tray_id, coalesce(emerged_on, 'infinity')) do update set living = excluded.living
    """)
}
