// The routes by which keepers record what has happened to a tray's insects.
import error
import json { Json }
import time { Date }
import server/db { Tx }
import server/http { Created }
import server/verbs { Verbs }
import ./access { Keeper }
import ./census { PositiveCount }
import ./development { Stage }
import ./ledger { Entry, Kind, NewEntry }
import ./trays { NewTray }

pub fn add_routes(edit router: http.Router<Text>) {
  router.change("POST /trays/:id/emergences", record_emergence)
  router.change("POST /trays/:id/splits", record_split)
  router.change("POST /trays/:id/deaths", record_deaths)
  router.change("POST /trays/:id/transfers", record_transfer)
  router.change("POST /trays/:id/breeders", record_breeders)
  router.change("DELETE /entries/:id", undo_entry)
}

data NewEmergence is Json { count: PositiveCount, day: Date? = none }

fn record_emergence(keeper: Keeper, edit tx: Tx, id: Int, new: NewEmergence) -> Created<Entry> {
  tray = trays.find(edit tx, id)
  day = tray.day_of_record(new.day)
  entry = NewEntry { kind: :emerged, day, count: new.count, stage: :adult, emerged_on: day }
  Created(ledger.record(edit tx, keeper, tray, entry))
}

// With `emerged_on` it takes adults, and otherwise insects that are still developing.
data Split is Json {
  count: PositiveCount,
  emerged_on: Date? = none,
  incubator_id: Int? = none,
  day: Date? = none,
}

fn record_split(keeper: Keeper, edit tx: Tx, id: Int, new: Split) -> Created<Entry> {
  tray = trays.find(edit tx, id)
  day = tray.day_of_record(new.day)
  incubator_id = new.incubator_id else trays.incubator_on(edit tx, id, day)
  new_tray = NewTray { batch_id: tray.batch_id, parent_id: id, day, incubator_id }
  entry = NewEntry {
    kind: :split,
    day,
    count: new.count,
    stage: none,
    emerged_on: new.emerged_on,
    new_tray_id: trays.start(edit tx, keeper, new_tray),
  }

  Created(ledger.record(edit tx, keeper, tray, entry))
}

data Removal is Json {
  count: PositiveCount,
  stage: Stage,
  emerged_on: Date? = none,
  day: Date? = none,
}

fn record_deaths(keeper: Keeper, edit tx: Tx, id: Int, new: Removal) -> Created<Entry> {
  remove(edit tx, keeper, id, :died, new)
}

fn record_transfer(keeper: Keeper, edit tx: Tx, id: Int, new: Removal) -> Created<Entry> {
  remove(edit tx, keeper, id, :transferred, new)
}

data Breeders is Json { count: PositiveCount, emerged_on: Date, day: Date? = none }

// Adults that go into the mating cage count as used.
fn record_breeders(keeper: Keeper, edit tx: Tx, id: Int, new: Breeders) -> Created<Entry> {
  removal = Removal { count: new.count, stage: :adult, emerged_on: new.emerged_on, day: new.day }
  remove(edit tx, keeper, id, :bred, removal)
}

fn remove(edit tx: Tx, keeper: Keeper, id: Int, kind: Kind, removal: Removal) -> Created<Entry> {
  Removal { count, stage, emerged_on, day } = removal
  if (stage == :adult) != (emerged_on is not none) {
    fail error.bad_request("Give emerged_on for adults, and for no other stage.")
  }

  tray = trays.find(edit tx, id)
  entry = NewEntry { kind, day: tray.day_of_record(day), count, stage, emerged_on }
  Created(ledger.record(edit tx, keeper, tray, entry))
}

fn undo_entry(keeper: Keeper, edit tx: Tx, id: Int) { ledger.undo(edit tx, keeper, id) }
