// Loads the trays that have developing insects, and works out the heat that each has had.
import sql { Row }
import time { Date }
import server/db { Tx }
import ./access
import ./census { Count, PositiveCount }
import ./development { Celsius, DegreeDays, FirstStage, Growth, Logbook, Reading, Stay }
import ./emergence { Departure, History, Way }
import ./forecast { Brood, Turnout, Turnouts }
import ./ledger { Kind }
import ./timing { Timing }

data Developing is Row { batch_id: Int, tray_id: Int, living: Count, first_stage: FirstStage }

pub fn load(edit tx: Tx, growth: Growth, timing: Timing, today: Date) -> List<Brood> {
  cohorts = access.cohorts().where("emerged_on is null and living > 0")
  developing = tx.all<Developing>("""
    select batch_id, tray_id, living, first_stage
    from {cohorts} join {access.batches()} on batch.id = cohort.batch_id order by tray_id
    """)

  past = load_temperatures(edit tx, developing.map(tray => tray.batch_id)) else return []
  emergences = load_emergences(edit tx, developing)

  developing.map(tray => {
    stay = past.stays.get(tray.tray_id)?.last() else panic("every tray has a stay")
    incubator_id = stay.incubator_id
    latest =
      past.logs.get(incubator_id)?.readings.last() else panic("every incubator has a reading")
    history = emergences.get(tray.tray_id) else History {}
    first_heat = growth.heat_to_begin(tray.first_stage)
    turnouts = history.diary.days.sorted_by(((day, _)) => day).map(((day, adults)) => {
      Turnout { heat: first_heat + past.heat_before(growth, tray.tray_id, day), adults }
    })

    Brood {
      batch_id: tray.batch_id,
      tray_id: tray.tray_id,
      incubator_id,
      celsius: latest.celsius,
      count: tray.living,
      emerged: history.emerged,
      turnouts: Turnouts { count: history.diary.count, days: turnouts },
      has_begun_to_emerge: history.last_emerged_on is not none,
      heat: first_heat + past.heat_before(growth, tray.tray_id, today),
      is_overdue: forecast.is_overdue(timing, today, history.last_emerged_on, day => {
        first_heat + past.heat_before(growth, tray.tray_id, day)
      }),
    }
  })
}

data DepartureRow is Row {
  tray_id: Int,
  day: Date,
  count: PositiveCount,
  kind: Kind,
  new_tray_id: Int?,
}

fn DepartureRow.departure(self) -> Departure {
  way: Way = match @kind {
    :emerged => :emergence
    :split => :split(@new_tray_id else panic("the database gives each split a new tray"))
    :died | :transferred | :bred | :flown => :loss
  }

  Departure { tray_id: @tray_id, day: @day, count: @count, way }
}

// It leaves out the batches that no adult has come out of.
fn load_emergences(edit tx: Tx, developing: [Developing]) -> Map<Int, History> {
  batch_ids = developing.map(tray => tray.batch_id)
  rows = tx.all<DepartureRow>("""
    select tray_id, day, count, kind, new_tray_id
    from {access.entries()}
    where (kind = 'emerged' or emerged_on is null) and batch_id in (
      select batch_id from {access.entries()} where kind = 'emerged' and batch_id = any({batch_ids}))
    order by tray_id, id
    """)

  departures = rows.map(row => row.departure())
  emergence.histories(departures, Map.of(developing, tray => (tray.tray_id, tray.living)))
}

// Where some batches' trays have been, and how warm it was there.
pub type Temperatures { stays: Map<Int, List<Stay>>, logs: Map<Int, Logbook> }

// Returns none if there are no batches.
pub fn load_temperatures(edit tx: Tx, batch_ids: [Int]) -> Temperatures? {
  stays = load_stays(edit tx, batch_ids)
  earliest = try stays.map((_, its_stays) => its_stays[0].since).min()
  Temperatures { stays, logs: load_logs(edit tx, earliest) }
}

// Returns the heat that a tray had from the start of its batch, before the day `until`.
pub fn Temperatures.heat_before(self, growth: Growth, tray_id: Int, until: Date) -> DegreeDays {
  stays = @stays.get(tray_id) else panic("every tray has a stay")
  growth.heat_before(until, stays, @logs)
}

data TrayStay is Row { tray_id: Int, parent_id: Int?, stay: Stay }

// Returns each tray's stays since its batch began. Those before a split are looked up and
// not copied, so that a move which is recorded late reaches the trays that were split off after it.
fn load_stays(edit tx: Tx, batch_ids: [Int]) -> Map<Int, List<Stay>> {
  rows = tx.all<TrayStay>("""
    select tray_id, parent_id, since, incubator_id
    from {access.trays()} join {access.stays()} on stay.tray_id = tray.id
    where batch_id = any({batch_ids}) order by tray_id, since
    """)

  var histories = Map<Int, List<Stay>>()
  for tray in rows.chunks_by(row => row.tray_id) {
    var stays = tray.map(row => row.stay)
    if tray[0].parent_id is some(parent_id) {
      parent = histories.get(parent_id) else panic("a parent is older, so it has a lower id")
      stays = development.stays_with_parent(parent, stays)
    }

    histories[tray[0].tray_id] = stays
  }

  histories
}

data FirstTemperature is Row { id: Int, first_celsius: Celsius }
data IncubatorReading is Row { incubator_id: Int, reading: Reading }

// Returns each incubator's logbook, without the readings that had ended by the day `since`.
fn load_logs(edit tx: Tx, since: Date) -> Map<Int, Logbook> {
  firsts = tx.all<FirstTemperature>("select id, first_celsius from {access.incubators()}")
  rows = tx.all<IncubatorReading>("""
    select incubator_id, day, celsius from {access.readings()} where day > {since}
    union all
    (select distinct on (incubator_id) incubator_id, day, celsius from {access.readings()}
      where day <= {since} order by incubator_id, day desc)
    order by day
    """)

  var logs = Map.of(firsts, first => (first.id, Logbook { first_celsius: first.first_celsius }))
  for row in rows {
    edit log = logs.get(row.incubator_id) else panic("every reading has an incubator")
    log.readings.push(row.reading)
  }

  logs
}
