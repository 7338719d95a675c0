// Works out which adults have come out of each tray's brood. Insects that are split off take their
// share of that history with them, so that it doesn't matter which cage they wait in.
import sql { Row }
import time { Date }
import ./census { Count, PositiveCount }

// A number of adults, which a split may have divided.
pub type Emerged = Decimal(6) where 0 <= it <= 1_000_000

pub data History { emerged: Emerged = 0, last_emerged_on: Date? = none }

// An entry that took developing insects from a tray. Only a split has a new tray.
pub data Departure {
  tray_id: Int,
  day: Date,
  count: PositiveCount,
  is_emergence: Bool,
  new_tray_id: Int?,
}

pub Departure is Row

// Returns the history of each tray that the departures name. They're in order of their trays' ids,
// so a parent comes first, and then as they were recorded. A tray with none left isn't in `living`.
pub fn histories(departures: [Departure], living: Map<Int, Count>) -> Map<Int, History> {
  var by_tray = Map<Int, History>()
  for recorded in departures.chunks_by(departure => departure.tray_id) {
    tray_id = recorded[0].tray_id
    var history = by_tray.get(tray_id) else History {}
    var count = (living.get(tray_id) else 0) + recorded.sum(departure => departure.count)
    for departure in in_order(recorded) {
      if departure.is_emergence { history.add_adults(departure.count, departure.day) }
      if departure.new_tray_id is some(new_tray_id) {
        taken = share_of(history.emerged, departure.count, count)
        by_tray[new_tray_id] = History { ..history, emerged: taken }
        history.emerged -= taken
      }

      count -= departure.count
    }

    by_tray[tray_id] = history
  }

  by_tray
}

// A tray's entries go by day, and then as they were recorded. But a split never goes before one
// that was recorded earlier, or dating it in the past would change the forecast.
fn in_order(recorded: [Departure]) -> List<Departure> {
  var departures = copy recorded, latest = recorded[0].day
  for edit departure in departures {
    latest = max(latest, departure.day)
    if departure.new_tray_id is not none { departure.day = latest }
  }

  departures.sorted_by(departure => departure.day)
}

fn History.add_adults(edit self, count: Count, day: Date) {
  @emerged += Emerged.units(count * 1_000_000)
  @last_emerged_on = max(@last_emerged_on else day, day)
}

// Returns the share that goes with `taken` of a tray's `count` developing insects.
pub fn share_of(emerged: Emerged, taken: PositiveCount, count: Count) -> Emerged {
  require taken <= count

  Emerged.units(emerged.units * taken / count)
}
