// A scene runs the real server beside an empty database, on a simulated network and clock. This
// file has those about the service as a whole, and scenes/ has the others, by subject.
import error
import json
import sql
import server/access_test { Customer }
import server/db { Schema }
import server/test_db
import ./scenes/helpers {
  add_incubator, add_researcher, correct, enter, keeper, move, record, today, tray_of, try_booking,
}

with main

// The scene starts on Monday 2027-03-01.
pub fn with_server(scene: fn()) { test_db.run(main, database.Migrations.steps, scene) }

// ## The lab's time zone

test "the day is that of the lab's time zone" {
  test_db.run(main, database.Migrations.steps, settings: ["TZ=HST10"], () => {
    path = "/incubators/{add_incubator("A", 25)}/temperatures"
    expect keeper().get(path).text_at("items.0.day") == "2027-02-28"
  })
}

// ## The database

test "the database itself refuses a batch that doesn't add up" {
  with_server(() => {
    _ = enter("eggs", 10, today(), add_incubator("A", 25))
    with db.Pool = db.new_pool(), db.Db = test_db.of_scene() {
      expect db.execute(db.unchecked("update cohort set living = 9")) fails error.Error { .. }
      expect db.execute(db.unchecked("update batch set eggs = 11")) fails error.Error { .. }
      expect db.execute(db.unchecked("update batch set eggs = 10")) == 1
    }
  })
}

test "an incubator from before there was a first temperature has that of its earliest reading" {
  inserts: List<sql.Sql> = [
    "insert into incubator (name, capacity) values ('A', 5), ('B', 5)",
    """
      insert into reading values
        (1, '2027-02-27', 25), (1, '2027-02-10', 21.5), (1, '2027-02-20', 19), (2, '2027-02-01', 30)
      """,
  ]

  test_db.run(main, database.Migrations.steps[..15], inserts: inserts, () => {
    listed = keeper().get("/incubators")
    expect [0, 1].map(at => listed.json_at("items.{at}.first_celsius")) == ["21.5", "30.0"]
    expect listed.json_at("items.0.celsius") == "25.0"
  })
}

// ## Roles on every route

test "a researcher can't change the colony's records" {
  with_server(() => {
    ann = add_researcher("ann")
    tray = tray_of(enter("eggs", 10, today(), add_incubator("A", 25)))
    _ = record(tray, "emergences", `{"count":1}`)
    for what in ["moves", "splits", "emergences", "deaths", "transfers", "breeders", "flights"] {
      expect ann.post("/trays/1/{what}", `{}`).status() == 403
    }

    for path in ["/accounts", "/batches", "/incubators/1/temperatures"] {
      expect ann.post(path, `{}`).status() == 403
    }

    for path in ["/colony", "/incubators/1", "/batches/1"] {
      expect ann.patch(path, `{}`).status() == 403
    }

    for path in ["/entries/1", "/batches/1"] { expect ann.delete(path).status() == 403 }
  })
}

fn set_up_group(name: Str) -> Customer {
  researcher = add_researcher(name)
  incubator = add_incubator(name, 25)
  tray = tray_of(enter("eggs", 500, "2027-01-15", incubator))
  _ = record(tray, "emergences", `{"count":400,"day":"2027-02-26"}`)
  _ = record(tray, "splits", `{"count":1}`)
  for what in ["deaths", "transfers"] {
    _ = record(tray, what, `{"count":1,"stage":"pupa"}`)
    _ = record(tray, what, `{"count":1,"stage":"adult","emerged_on":"2027-02-26"}`)
  }

  _ = record(tray, "breeders", `{"count":1,"emerged_on":"2027-02-26"}`)
  _ = (move(tray, incubator, "2027-03-01"), enter("eggs", 10, today(), incubator))
  for field in ["eggs", "larvae", "pupae"] {
    _ = correct(field, 20, batch_id: enter(field, 10, today()).int_at("id"))
  }

  experiment_id = try_booking(researcher, 10, "2027-03-01").int_at("id")
  flight = json.object().put("experiment_id", experiment_id).put("count", 1)
  _ = record(tray, "flights", flight.put("emerged_on", "2027-02-26").finish())
  _ = try_booking(researcher, 10, "2027-05-03")

  Customer {
    people: [keeper(), researcher],
    refused: [(researcher, "POST PUT PATCH DELETE /* except /experiments/*")],
  }
}

// The whole group shares one lab, so this only keeps roles apart. It finds new routes by itself.
test "the only routes that a researcher can write to are those for bookings" {
  set_time_limit(5m)
  access_test.run(with_server, set_up_group, [:shared("/*")])
}
