// Scenes about splitting a tray whose adults are emerging.
import json
import /src/main
import ./helpers {
  add_incubator, book, days_ago, emerge, emergence, enter, estimates, in_days, keeper,
  moths_forecast, on_saturday, plan, provided, record, set_spread, skip_days, split, today,
}
import ./rounds { Round, SpreadAge, TestTray, play }

with main

// Tray 1 has 100 insects at 25 °C, and an experiment would take every moth that they give.
fn set_up_pupae(days_old: Int) {
  _ = enter("eggs", 100, days_ago(days_old), add_incubator("A", 25))
  book(200, in_days(2), ages: (0, 5))
}

test "the pupae that a spent tray leaves aren't counted on in a new tray" {
  on_saturday(() => {
    set_up_pupae(42)
    emerge(1, 85, today())
    expect moths_forecast() == 0
    split(1, 15, today())
    expect moths_forecast() == 0
  })
}

test "a split shares out what's left of the forecast, and undoing it brings that back" {
  on_saturday(() => {
    set_up_pupae(42)
    emerge(1, 50, today())
    expect moths_forecast() == 31
    split(1, 45, today())
    expect 30 <= moths_forecast() <= 31
    expect keeper().delete("/entries/2").status() == 204
    expect moths_forecast() == 31
  })
}

test "adults that leave a tray don't take any of its history with them" {
  on_saturday(() => {
    set_up_pupae(42)
    emerge(1, 50, today())
    adults = json.object().put("count", 40).put("emerged_on", today())
    expect record(1, "splits", adults.finish()).status() == 201
    expect moths_forecast() == 31
  })
}

test "a split of a split allows for the adults of both trays" {
  on_saturday(() => {
    set_up_pupae(42)
    emerge(1, 30, today())
    split(1, 70, today())
    emerge(2, 30, today())
    split(2, 40, today())
    expect 19 <= moths_forecast() <= 21
  })
}

test "late pupae in a new tray are overdue when they would have been in the old one" {
  on_saturday(() => {
    set_up_pupae(47)
    emerge(1, 40, days_ago(1))
    split(1, 60, today())
    expect 40 <= moths_forecast() <= 41 and plan().json_at("overdue_trays") == "[]"
    skip_days(2)
    expect plan().json_at("overdue_trays") == "[]"
    skip_days(1)
    expect plan().json_at("overdue_trays") == "[2]"
  })
}

test "a split before any adult has emerged keeps the forecast" {
  on_saturday(() => {
    set_up_pupae(42)
    expect moths_forecast() == 81
    split(1, 40, today())
    expect 80 <= moths_forecast() <= 81
  })
}

// ## Which adults came out before a split

test "adults came out before a split if they're dated earlier, or were recorded earlier" {
  // Each has the days ago of the split and of the adults, and whether the split is recorded first.
  (split_on, emerged_on, is_split_first, moths) =
    each((1, 1, false, 0), (1, 1, true, 12), (0, 1, true, 0), (1, 0, true, 12), (1, 0, false, 0))

  on_saturday(() => {
    set_up_pupae(42)
    if is_split_first { split(1, 15, days_ago(split_on)) }
    emerge(1, 85, days_ago(emerged_on))
    if not is_split_first { split(1, 15, days_ago(split_on)) }
    expect moths_forecast() == moths
  })
}

test "an unrelated entry doesn't make later adults come out before a split" {
  (what, position) = (each("deaths", "transfers"), each(0..3))
  on_saturday(() => {
    _ = (add_incubator("A", 25, capacity: 20), add_incubator("B", 18, capacity: 20))
    _ = enter("pupae", 200, days_ago(21))
    into_b = json.object().put("count", 100).put("incubator_id", 2).put("day", days_ago(8))
    var records: List<(Text, Text)> = [
      ("splits", into_b.finish()),
      ("emergences", json.object().put("count", 90).put("day", days_ago(1)).finish()),
    ]

    records.insert(position, (what, `{"count":1,"stage":"pupa"}`))
    for (route, body) in records { expect record(1, route, body).status() == 201 }
    expect emergence(1, 0).is_empty() and emergence(1, 1) == [(6, 81)]

    book(74, today(), ages: (1, 3))
    book(20, in_days(5), ages: (0, 2))
    expect provided(0)[0] == 69 and provided(1)[2] == 0
    flight = json.object().put("experiment_id", 1).put("count", 74).put("emerged_on", days_ago(1))
    expect record(1, "flights", flight.finish()).text_at("code") == "reserved_for_breeding"

    planned = plan()
    expect planned.int_at("moves.size") == 1 and planned.json_at("moves.0.is_split") == "true"
    expect ["tray_id", "count", "to_incubator_id"].map(field => planned.int_at("moves.0.{field}"))
      == [2, 26, 1]
  })
}

// ## After any history

type PupaeAge = Int where 42 <= it <= 50

fn is_overdue(tray_id: Int) -> Bool {
  json.parse(plan().body).at("overdue_trays").decode<List<Int>>().has(tray_id)
}

test "whatever a tray has been through, a split changes neither the forecast nor what's overdue" (
  days_old: PupaeAge,
  rounds: [Round; 4],
) {
  set_time_limit(120s)
  on_saturday(() => {
    set_up_pupae(days_old)
    var before = 0, was_overdue = false
    play(
      TestTray { id: 1, developing: 100, days_old },
      rounds,
      least_split: 1,
      pause => match pause {
        :between_rounds(_) => {}
        :before_split(id) => (before, was_overdue) = (moths_forecast(), is_overdue(id))
        :after_split(id) =>
          expect before - 1 <= moths_forecast() <= before and is_overdue(id) == was_overdue
        :after_undoing => expect moths_forecast() == before
      },
    )
  })
}

// Returns the moths of all of batch 1's trays, on each of the next five days.
fn moths_by_day() -> List<Int> {
  var days = List.filled(5, 0)
  for at, shown in estimates(1) {
    if shown is none { continue }
    for (day, moths) in emergence(1, at) { days[day] += moths }
  }

  days
}

test "whatever a spread tray has been through, a split adds no moth to any day" (
  days_old: SpreadAge,
  rounds: [Round; 4],
) {
  set_time_limit(120s)
  on_saturday(() => {
    set_spread()
    set_up_pupae(days_old)
    kept = rounds.map(round => Round { ..round, is_undone: false })
    var before = List<Int>()
    play(TestTray { id: 1, developing: 100, days_old }, kept, least_split: 1, pause => match pause {
      :between_rounds(_) | :after_undoing => {}
      :before_split(_) => before = moths_by_day()
      :after_split(_) => for day, moths in moths_by_day() {
        expect before[day] - 1 <= moths <= before[day]
      }
    })
  })
}
