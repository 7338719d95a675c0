// A keeper follows the plan for eight weeks, from an empty lab.
import json
import /src/fixtures
import /src/main { with_server }
import ./helpers {
  add_incubator, book, enter, keeper, plan, record, skip_days, take_moths, tray_of,
}

with main

// The insects do just as the first settings guess. Returns how many are still developing.
fn tend(tray: Int, living: Int, days_old: Int) -> Int {
  (stage, percent) = match days_old {
    4 => ("egg", 20)
    13 => ("larva", 25)
    42 => ("pupa", 10)
    else => return living
  }

  dead = living * percent / 100
  if dead > 0 {
    _ = record(tray, "deaths", json.object().put("count", dead).put("stage", stage).finish())
  }

  if days_old == 42 {
    _ = record(tray, "emergences", json.object().put("count", living - dead).finish())
  }

  living - dead
}

test "a keeper who follows the plan from the first eggs flies every experiment, and breeds each week" {
  set_time_limit(120s)
  with_server(() => {
    incubator = add_incubator("A", 25, capacity: 100)
    for day in ["2027-04-16", "2027-04-20", "2027-04-21"] { book(30, day) }

    var living = Map<(Int, Int), Int>()
    for number in 0..56 {
      today = fixtures.day(number)
      for (tray, started) in living.keys() {
        living[(tray, started)] = tend(tray, living[(tray, started)], number - started)
      }

      planned = json.parse(plan().body)
      for due in planned.at("eggs_to_start").item(0).at("days").items() {
        if due.at("day").text() != "{today}" { continue }
        eggs = due.at("eggs").int()
        living[(tray_of(enter("eggs", eggs, "{today}", incubator)), number)] = eggs
      }

      take_moths(today, planned.at("breeders").item(0), 1, none)
      for experiment in planned.at("experiments").items() {
        if experiment.at("day").text() == "{today}" {
          take_moths(today, experiment, 2, experiment.at("id").int())
        }
      }

      // The first moths emerge in the seventh week, and from then on each Sunday is done breeding.
      if number >= 42 and number % 7 == 6 { expect plan().int_at("breeders.0.wanted") == 0 }

      skip_days(1)
    }

    for id in 1..=3 {
      expect keeper().get("/experiments/{id}").int_at("flown") == 30
    }
  })
}
