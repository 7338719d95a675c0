// Trays, and the incubators that they've been in. A tray holds insects from just one batch.
import error
import json { Json }
import sql { Row, Rows }
import time { Date }
import server/db { Tx }
import server/http
import server/row
import server/verbs { Verbs }
import ./access { Keeper }
import ./calendar
import ./incubators

pub fn add_routes(edit router: http.Router<Text>) { router.change("POST /trays/:id/moves", move) }

pub data Tray is Json, Row { id: Int, batch_id: Int, started_on: Date, incubator_id: Int }

// Each tray, with the incubator that it's in now.
pub fn current() -> Rows<Tray> {
  """
    select id, batch_id, started_on,
      (select incubator_id from {access.stays()} where stay.tray_id = tray.id
        order by since desc limit 1) as incubator_id
    from {access.trays()}
    """
}

pub fn find(edit tx: Tx, id: Int) -> Tray {
  tx.find<Tray>(current(), id) else fail error.new(404, "There's no such tray.")
}

// Returns the id of the tray that a batch began in.
pub fn first_of(edit tx: Tx, batch_id: Int) -> Int {
  row.required(
    tx.one<Int>("select id from {access.trays()} where batch_id = {batch_id} and parent_id is null")
  )
}

// Returns the day of something that has happened to this tray.
pub fn Tray.day_of_record(self, given: Date?) -> Date {
  day = calendar.day_of_record(given)
  if day < @started_on {
    fail error.conflict("That day is before the tray was started.", code: "too_early")
  }

  day
}

// A tray that's split from another has that one as its parent.
pub data NewTray { batch_id: Int, parent_id: Int?, day: Date, incubator_id: Int }

// Returns the new tray's id.
pub fn start(edit tx: Tx, keeper: Keeper, new: NewTray) -> Int {
  id = row.required(tx.execute_one<Int>("""
    insert into {access.trays_to_change(keeper)} (batch_id, parent_id, started_on)
    values ({new.batch_id}, {new.parent_id}, {new.day}) returning id
    """))
  put_in(edit tx, keeper, id, new.incubator_id, new.day)
  id
}

// Returns the id of the incubator that a tray was in, on a day since it was started.
pub fn incubator_on(edit tx: Tx, tray_id: Int, day: Date) -> Int {
  row.required(tx.one<Int>("""
    select incubator_id from {access.stays()} where tray_id = {tray_id} and since <= {day}
    order by since desc limit 1
    """))
}

data NewStay is Json { incubator_id: Int, day: Date? = none }

fn move(keeper: Keeper, edit tx: Tx, id: Int, made: NewStay) -> Tray {
  day = find(edit tx, id).day_of_record(made.day)
  put_in(edit tx, keeper, id, made.incubator_id, day)
  find(edit tx, id)
}

// A tray spends each day in one incubator, so a second move on the same day corrects the first.
fn put_in(edit tx: Tx, keeper: Keeper, tray_id: Int, incubator_id: Int, day: Date) {
  _ = incubators.find(edit tx, incubator_id)
  tx.execute("""
    insert into {access.stays_to_change(keeper)} (tray_id, since, incubator_id)
    values ({tray_id}, {day}, {incubator_id})
    on conflict (tray_id, since) do update set incubator_id = excluded.incubator_id
    """)
}
