// Loads the trays that have developing insects, and works out the heat that each has had.
import sql { Row }
import time { Date }
import server/db { Tx }
import ./access
import ./census { Count }
import ./development { Growth, Reading, Stay }
import ./forecast { Brood }

data Developing is Row {
  batch_id: Int,
  tray_id: Int,
  living: Count,
  emerged: Count,
  last_emerged_on: Date?,
}

// Returns the broods of one batch, or else of all of them.
pub fn load(edit tx: Tx, growth: Growth, today: Date, batch_id: Int? = none) -> List<Brood> {
  var cohorts = access.cohorts().where("emerged_on is null and living > 0")
  if batch_id is some(id) { cohorts = cohorts.where("batch_id = {id}") }
  developing = tx.all<Developing>("""
    select cohort.batch_id, cohort.tray_id, living,
      coalesce(sum(count), 0)::bigint as emerged, max(day) as last_emerged_on
    from {cohorts} left join {access.entries()}
      on entry.batch_id = cohort.batch_id and entry.tray_id = cohort.tray_id and kind = 'emerged'
    group by cohort.batch_id, cohort.tray_id, living order by cohort.tray_id
    """)

  histories = load_stays(edit tx, developing.map(tray => tray.batch_id))
  earliest = histories.map((_, stays) => stays[0].since).min() else return []
  readings = load_readings(edit tx, earliest)

  developing.map(tray => {
    stays = histories.get(tray.tray_id) else panic("every tray has a stay")
    incubator_id = stays[stays.size - 1].incubator_id
    latest = readings.get(incubator_id)?.last() else panic("every incubator has a reading")
    Brood {
      batch_id: tray.batch_id,
      tray_id: tray.tray_id,
      incubator_id,
      celsius: latest.celsius,
      count: tray.living,
      emerged: tray.emerged,
      heat: growth.heat_before(today, stays, readings),
      is_overdue: forecast.is_overdue(growth, today, tray.last_emerged_on, day => {
        growth.heat_before(day, stays, readings)
      }),
    }
  })
}

data TrayStay is Row { tray_id: Int, parent_id: Int?, stay: Stay }

// Returns each tray's stays since its eggs were collected. Those before a split are looked up and
// not copied, so that a move which is recorded late reaches the trays that were split off after it.
fn load_stays(edit tx: Tx, batch_ids: [Int]) -> Map<Int, List<Stay>> {
  rows = tx.all<TrayStay>("""
    select tray_id, parent_id, since, incubator_id
    from {access.trays()} join {access.stays()} on stay.tray_id = tray.id
    where batch_id = any({batch_ids}) order by tray_id, since
    """)

  var histories = Map<Int, List<Stay>>()
  for tray in rows.chunks_by(row => row.tray_id) {
    var stays = tray.map(row => row.stay)
    if tray[0].parent_id is some(parent_id) {
      parent = histories.get(parent_id) else panic("a parent is older, so it has a lower id")
      stays = development.stays_with_parent(parent, stays)
    }

    histories[tray[0].tray_id] = stays
  }

  histories
}

data IncubatorReading is Row { incubator_id: Int, reading: Reading }

// Returns each incubator's readings, from the one that was in force on the day `since`.
fn load_readings(edit tx: Tx, since: Date) -> Map<Int, List<Reading>> {
  rows = tx.all<IncubatorReading>("""
    select incubator_id, day, celsius from {access.readings()} where day > {since}
    union all
    (select distinct on (incubator_id) incubator_id, day, celsius from {access.readings()}
      where day <= {since} order by incubator_id, day desc)
    order by day
    """)

  var readings = Map<Int, List<Reading>>()
  for row in rows {
    readings.get_or_insert(row.incubator_id, []).push(row.reading)
  }

  readings
}
