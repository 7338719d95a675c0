// Incubators, each of which has one temperature at a time and room for so many trays.
import error
import json { Json }
import sql { Row, Rows }
import time { Date }
import server/db { Page, Tx }
import server/http { Created }
import server/owned
import server/row_ids { Id }
import server/verbs { Verbs }
import ./access { Incubators, Keeper, Member }
import ./calendar
import ./development { Celsius, Reading }

pub fn add_routes(edit router: http.Router<Text>) {
  router.read("GET /incubators", list_incubators)
  router.change("POST /incubators", add_incubator)
  router.change("PATCH /incubators/:id", change_incubator)
  router.query("GET /incubators/:id/temperatures", list_temperatures)
  router.change("POST /incubators/:id/temperatures", record_temperature)
}

type Name = Text where 1 <= it.char_count() <= 100

// How many trays an incubator has room for.
pub type Capacity = Int where 0 <= it <= 100_000

pub data Incubator is Json, Row {
  id: Id<Incubators>,
  name: Name,
  capacity: Capacity,
  celsius: Celsius,
  first_celsius: Celsius,  // This covers all the days before its earliest reading.
}

// Each incubator as it is now. It gets its first reading when it's added, so it always has one.
pub fn current() -> Rows<Incubator> {
  """
    select id, name, capacity, first_celsius,
      (select celsius from {access.readings()} where reading.incubator_id = incubator.id
        order by day desc limit 1) as celsius
    from {access.incubators()}
    """
}

pub fn find(edit tx: Tx, id: Int) -> Incubator {
  tx.find<Incubator>(current(), id) else fail error.new(404, "There's no such incubator.")
}

fn list_incubators(_: Member, paging: owned.Wanted<100>) -> Page<Incubator> {
  db.page<Incubator>(current(), "id", paging.page())
}

data NewIncubator is Json { name: Name, capacity: Capacity, celsius: Celsius }

fn add_incubator(keeper: Keeper, edit tx: Tx, new: NewIncubator) -> Created<Incubator> {
  id = tx.execute_one<Int>("""
    insert into {access.incubators_to_change(keeper)} (name, capacity, first_celsius)
    values ({new.name}, {new.capacity}, {new.celsius})
    on conflict (name) do nothing returning id
    """)
    else fail error.conflict("Another incubator has that name.", code: "name_taken")

  save_reading(edit tx, keeper, id, Reading { day: calendar.today(), celsius: new.celsius })
  Created(find(edit tx, id))
}

data Changes is Json { name: Name, capacity: Capacity, first_celsius: Celsius }

fn change_incubator(keeper: Keeper, edit tx: Tx, id: Int, patch: http.Patch<Changes>) -> Incubator {
  Incubator { name, capacity, first_celsius, .. } = find(edit tx, id)
  after = patch.applied_to(Changes { name, capacity, first_celsius })
  tx.must_change("""
    update {access.incubators_to_change(keeper)}
    set name = {after.name}, capacity = {after.capacity}, first_celsius = {after.first_celsius}
    where id = {id}
    """)
  find(edit tx, id)
}

// ## Temperatures

fn list_temperatures(_: Member, edit tx: Tx, id: Int, paging: owned.Wanted<100>) -> Page<Reading> {
  _ = find(edit tx, id)
  tx.page<Reading>(access.readings().where("incubator_id = {id}"), "day desc", paging.page())
}

data NewReading is Json { celsius: Celsius, day: Date? = none }

fn record_temperature(keeper: Keeper, edit tx: Tx, id: Int, new: NewReading) -> Created<Reading> {
  _ = find(edit tx, id)
  reading = Reading { day: calendar.day_of_record(new.day), celsius: new.celsius }
  save_reading(edit tx, keeper, id, reading)
  Created(reading)
}

// A second reading for the same day corrects the first.
fn save_reading(edit tx: Tx, keeper: Keeper, id: Int, reading: Reading) {
  tx.execute("""
    insert into {access.readings_to_change(keeper)} (incubator_id, day, celsius)
    values ({id}, {reading.day}, {reading.celsius})
    on conflict (incubator_id, day) do update set celsius = excluded.celsius
    """)
}
