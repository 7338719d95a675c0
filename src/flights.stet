// Records the moths that an experiment takes, which count as used.
import error
import json { Json }
import time { Date }
import server/db { Tx }
import server/http { Created }
import server/verbs { Verbs }
import ./access { Keeper }
import ./calendar
import ./census { PositiveCount }
import ./experiments
import ./flight_check { Reservation }
import ./lab { Adults }
import ./ledger { Entry, NewEntry }
import ./plan_routes
import ./trays { Tray }

pub fn add_routes(edit router: http.Router<Text>) {
  router.with(http.Options { cpu: 10s }, group => {
    group.change("POST /trays/:id/flights", record_flight)
  })
}

data Flight is Json { experiment_id: Int, count: PositiveCount, emerged_on: Date }

fn record_flight(keeper: Keeper, edit tx: Tx, id: Int, new: Flight) -> Created<Entry> {
  tray = trays.find(edit tx, id)
  experiment = experiments.find(edit tx, new.experiment_id)
  day = tray.day_of_record(experiment.day)
  if not experiment.ages.allow(time.days_between(new.emerged_on, day)) {
    fail error.conflict("Those moths are the wrong age for the experiment.", code: "wrong_age")
  }

  // Moths that flew on an earlier day are gone. Refusing to say so would hide a lack of breeders.
  if day == calendar.today() { refuse_breeders(edit tx, day, tray, new) }

  entry = NewEntry {
    kind: :flown,
    day,
    count: new.count,
    stage: :adult,
    emerged_on: new.emerged_on,
    experiment_id: new.experiment_id,
  }

  Created(ledger.record(edit tx, keeper, tray, entry))
}

fn refuse_breeders(edit tx: Tx, today: Date, tray: Tray, flight: Flight) {
  state = plan_routes.load_lab(edit tx, today)
  day = time.days_between(today, flight.emerged_on)
  flown = Adults { batch_id: tray.batch_id, tray_id: tray.id, day, count: flight.count }
  objection = flight_check.objection_to_flight(state, flown) else return
  fail match objection {
    :reserved(Reservation { reserved, spare }) => error.conflict(
      "{reserved} of those moths are reserved as breeders, which leaves {spare}.",
      code: "reserved_for_breeding",
    )
    :moves_come_first => error.conflict(
      "Make and record the plan's moves for the breeders first.",
      code: "moves_come_first",
    )
  }
}
