// Scenes about the moves that a plan suggests.
import json
import /src/main { with_server }
import ./helpers {
  add_incubator, assigned_days, book, days_ago, emergence, enter, follow_plan, in_days, keeper,
  lab_today, move, on_saturday, on_sunday, plan, provided, record, set_aside_and_short, set_spread,
  skip_days, splits_into_b, take_moths, today, tray_of,
}

with main

// ## With no spread

// Tray 1 has 200 young pupae that are due on March 21, which is five days too late for the
// experiment.
fn set_up_late_pupae() {
  _ = enter("eggs", 200, "2027-02-07", add_incubator("A", 25))
  _ = keeper().patch("/colony", `{"breeders_per_week":1}`)
  book(30, "2027-03-18")
}

test "a suggested split, once it's made, provides for the experiment" {
  with_server(() => {
    set_up_late_pupae()
    expect plan().int_at("experiments.0.short") == 33
    _ = add_incubator("Warm", 30)
    expect plan().int_at("experiments.0.from_moves") == 33
    expect plan().json_at("moves")
      == `[{"tray_id":1,"count":44,"is_split":true,"from_incubator_id":1,"to_incubator_id":2,`
        + `"to_celsius":30.0,"emerge_on":"2027-03-16",`
        + `"helps":[{"breeders_of":"2027-03-15","moths":2},{"experiment_id":1,"moths":33}]}]`

    _ = record(1, "splits", `{"count":44,"incubator_id":2}`)
    expect plan().int_at("experiments.0.assigned") == 33 and plan().int_at("moves.size") == 0
  })
}

test "no move is suggested past the keeper's limits, or to an incubator that's full" {
  with_server(() => {
    set_up_late_pupae()
    warm = add_incubator("Warm", 30, capacity: 1)
    _ = keeper().patch("/colony", `{"limits":{"max_celsius":29.9}}`)
    expect plan().int_at("moves.size") == 0
    expect plan().json_at("incubators.1.is_within_limits") == "false"
    _ = keeper().patch("/colony", `{"limits":{"max_celsius":30}}`)

    // A tray takes up space for as long as anything in it is alive.
    blocker = tray_of(enter("eggs", 5, "2026-12-01", warm))
    expect plan().json_at("overdue_trays") == "[{blocker}]"
    expect plan().int_at("moves.size") == 0 and plan().int_at("incubators.1.trays") == 1
    _ = record(blocker, "deaths", `{"count":5,"stage":"pupa"}`)
    expect plan().int_at("moves.size") == 1
  })
}

test "every tray takes a place, even if it shares a batch or has only adults" {
  with_server(() => {
    set_up_late_pupae()
    other = tray_of(enter("eggs", 5, "2026-12-01", add_incubator("Warm", 30, capacity: 2)))
    expect plan().int_at("moves.size") == 1
    _ = record(other, "emergences", `{"count":2,"day":"2027-01-01"}`)
    _ = record(other, "splits", `{"count":2,"emerged_on":"2027-01-01"}`)
    expect plan().int_at("incubators.1.trays") == 2 and plan().int_at("moves.size") == 0
  })
}

test "a tray that's needed whole is moved, and not split" {
  with_server(() => {
    _ = (add_incubator("A", 25), add_incubator("Fridge", 4))
    _ = move(tray_of(enter("eggs", 10, "2027-02-01")), 2, "2027-02-23")
    planned = plan()
    expect planned.int_at("moves.0.count") == 10 and planned.json_at("moves.0.is_split") == "false"
    expect planned.int_at("moves.0.from_incubator_id") == 2
  })
}

test "a tray that's split from one that has begun to emerge isn't suggested for a move" {
  with_server(() => {
    set_up_late_pupae()
    _ = add_incubator("Warm", 30)
    _ = record(1, "emergences", `{"count":1}`)
    _ = (record(1, "splits", `{"count":150}`), record(2, "splits", `{"count":100}`))
    expect plan().int_at("moves.size") == 0

    expect keeper().delete("/entries/1").status() == 204
    expect plan().int_at("moves.size") == 1
  })
}

// ## With a spread

test "a move takes just enough for the moths of the right age" {
  on_sunday(() => {
    set_spread()
    _ = (add_incubator("A", 25), add_incubator("Warm", 30), enter("pupae", 400, days_ago(10)))
    book(40, in_days(8), ages: (0, 0))
    expect plan().json_at("moves")
      == `[{"tray_id":1,"count":165,"is_split":true,"from_incubator_id":1,"to_incubator_id":2,`
        + `"to_celsius":30.0,"emerge_on":"2027-03-15","helps":[{"experiment_id":1,"moths":40}]}]`
    expect set_aside_and_short("experiments.0") == (40, 0)

    _ = record(1, "splits", `{"count":165,"incubator_id":2}`)
    expect emergence(1, 1) == [(7, 46), (8, 40), (9, 46)] and assigned_days() == [(8, 40)]
  })
}

// Tray 1 is in A, where 400 pupae would give 48 and 32 moths in turn, in 12 to 19 days. At 30 °C
// they would emerge in 9 to 15 days, and be due in 12.
fn set_up_spread_pupae(pupae: Int = 400, b_celsius: Int = 30, b_room: Int = 10) {
  set_spread(57)
  _ = (add_incubator("A", 25), add_incubator("B", b_celsius, b_room))
  _ = enter("pupae", pupae, days_ago(5))
}

// The weeks that begin in 8, 15 and 22 days have their breeders, both before and after.
fn record_splits_into_b() {
  expect [2, 3, 4].map(week => plan().int_at("breeders.{week}.assigned")) == [23, 23, 23]
  for (tray, count, _) in splits_into_b() {
    body = json.object().put("count", count).put("incubator_id", 2)
    expect record(tray, "splits", body.finish()).status() == 201
  }

  expect [2, 3, 4].map(week => plan().int_at("breeders.{week}.assigned")) == [23, 23, 23]
}

test "a split fills a booking from its first days, though it's due too late for it" {
  on_sunday(() => {
    set_up_spread_pupae()
    book(30, in_days(13))
    expect splits_into_b() == [(1, 91, 12)] and provided() == [0, 33, 0]

    record_splits_into_b()
    expect assigned_days() == [(9, 11), (10, 11), (11, 11)] and splits_into_b().is_empty()
  })
}

test "a split into a cooler incubator fills a booking from its last days" {
  on_sunday(() => {
    set_up_spread_pupae(pupae: 600, b_celsius: 20)
    book(30, in_days(28))
    expect splits_into_b().map(((_, _, due)) => due) == [23] and provided() == [0, 33, 0]

    record_splits_into_b()
    expect provided() == [33, 0, 0]
  })
}

test "a split gives a booking what it can, if only its first day suits" {
  on_sunday(() => {
    set_up_spread_pupae()
    book(100, in_days(11))
    short = provided()[2]
    expect splits_into_b().size == 1 and 61 < short < 109

    record_splits_into_b()
    expect provided()[2] <= short
  })
}

test "no split is suggested if no moth could be ready, or it would be too warm or have no room" {
  (days, b_celsius, b_room) = each((10, 30, 10), (13, 31, 10), (13, 30, 0))
  on_sunday(() => {
    set_up_spread_pupae(b_celsius: b_celsius, b_room: b_room)
    book(30, in_days(days))
    expect splits_into_b().is_empty() and provided() == [0, 0, 33]
    record_splits_into_b()
  })
}

test "a split takes insects that a booking was assigned, if it then has more in all" {
  on_sunday(() => {
    set_up_spread_pupae()
    book(60, in_days(14))
    expect splits_into_b() == [(1, 66, 12)] and set_aside_and_short("experiments.0") == (66, 0)
    expect provided() == [40, 26, 0] and assigned_days() == [(12, 40)]
    expect plan().json_at("moves.0.helps") == `[{"experiment_id":1,"moths":26}]`

    record_splits_into_b()
    expect provided() == [66, 0, 0]
  })
}

test "a week takes the day that a booking gives up, if the split leaves too few on its own" {
  on_sunday(() => {
    set_up_spread_pupae()
    book(90, in_days(14))
    expect splits_into_b().size == 1 and provided()[2] == 0

    record_splits_into_b()
    expect provided() == [98, 0, 0]
  })
}

test "a split doesn't take the insects that another booking is assigned" {
  on_sunday(() => {
    set_up_spread_pupae()
    for moths in [44, 30] { book(moths, in_days(14)) }
    expect provided() == [48, 0, 0]

    record_splits_into_b()
    expect provided() == [48, 0, 0]
  })
}

test "nothing is split for a booking that its tray fills where it is" {
  on_sunday(() => {
    set_up_spread_pupae()
    book(30, in_days(14))
    expect splits_into_b().is_empty() and assigned_days() == [(12, 33)]
    record_splits_into_b()
  })
}

// ## Moves that need eggs too

// Tray 1 is due in 29 days. In incubator 2 it would take 37, which suits the experiment, but also
// the breeders of the week that begins on that day.
fn set_up_early_larvae(room: Int) {
  _ = (add_incubator("A", 25, capacity: 12), add_incubator("B", 22, capacity: room))
  _ = enter("eggs", 85, days_ago(13))
  book(30, in_days(39))
}

// Returns the experiment's shortfall, and then those of three weeks' breeders.
fn shortfalls() -> List<Int> {
  planned = json.parse(plan().body)
  var found: List<Int> = [planned.at("experiments").item(0).at("short").int()]
  for week in planned.at("breeders").items() {
    if ["2027-04-05", "2027-04-12", "2027-04-19"].has(week.at("week_of").text()) {
      found.push(week.at("short").int())
    }
  }

  found
}

test "moths that are moved for an experiment aren't lost to breeders who are waiting for eggs" {
  room = each(12, 1)
  on_saturday(() => {
    set_up_early_larvae(room)
    expect plan().int_at("moves.0.count") == 47 and plan().int_at("eggs_to_start.0.eggs") == 80
    for _ in 0..=10 {
      expect shortfalls() == [0, 0, 0, 0]
      follow_plan()
      expect shortfalls() == [0, 0, 0, 0]
      expect plan().int_at("experiments.0.assigned") == 33
      expect plan().int_at("incubators.1.trays") <= room
      skip_days(1)
    }
  })
}

test "a keeper who has made the move is still told to start all the eggs that it needs" {
  on_saturday(() => {
    set_up_early_larvae(1)
    _ = record(1, "splits", `{"count":47,"incubator_id":2}`)
    expect shortfalls() == [0, 0, 0, 0] and plan().int_at("eggs_to_start.0.eggs") == 80
    _ = enter("eggs", 40, today())
    expect shortfalls() == [0, 0, 0, 0] and plan().int_at("eggs_to_start.0.eggs") == 40
  })
}

// ## Places for the breeders' later moves

// Records the adults that are forecast for today, and their trays' other pupae as dead.
fn emerge_as_forecast() {
  for listed in json.parse(keeper().get("/batches").body).at("items").items() {
    batch = json.parse(keeper().get("/batches/{listed.at("id").int()}").body)
    for tray in batch.at("trays").items() {
      due = tray.at("estimate").at("emergence").item(0)
      if due.at("day").opt_text() != today() { continue }

      (id, moths) = (tray.at("id").int(), due.at("moths").int())
      dead = json.object().put("count", tray.at("developing").int() - moths).put("stage", "pupa")
      expect record(id, "emergences", json.object().put("count", moths).finish()).status() == 201
      expect record(id, "deaths", dead.finish()).status() == 201
    }
  }
}

test "a booking's move leaves the place that the breeders will need in five days" {
  set_time_limit(120s)
  b_room = each(1, 20)
  on_saturday(() => {
    _ = (add_incubator("A", 25, capacity: 20), add_incubator("B", 18, capacity: b_room))
    _ = (
      enter("pupae", 100, days_ago(3)),
      enter("pupae", 60, days_ago(12)),
      enter("pupae", 60, days_ago(15)),
    )
    _ = (enter("eggs", 60, days_ago(12)), enter("eggs", 60, days_ago(5)))
    book(20, in_days(20), ages: (4, 5))
    expect splits_into_b() == if b_room == 1 { [] } else { [(2, 29, 15)] }
    expect provided()[2] == if b_room == 1 { 23 } else { 0 }

    for day in 0..=29 {
      if day > 0 { skip_days(1) }

      emerge_as_forecast()
      if day == 5 { expect splits_into_b() == [(1, 29, 23)] }

      follow_plan()
      planned = json.parse(plan().body)
      take_moths(lab_today(), planned.at("breeders").item(0), 1, none)
      if day == 20 {
        take_moths(lab_today(), planned.at("experiments").item(0), 4, 1)
      }
    }

    expect plan().text_at("breeders.0.week_of") == "2027-03-29"
    expect plan().int_at("breeders.0.wanted") == 0
    expect keeper().get("/experiments/1").int_at("flown") == if b_room == 1 { 0 } else { 20 }
  })
}
