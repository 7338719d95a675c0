// A scene runs the real server beside an empty database, on a simulated network and clock. This
// file has those about the service as a whole, and scenes/ has the others, by subject.
import error
import json
import sql
import tasks
import server/access_test { Customer }
import server/db { Schema }
import server/test_db
import ./fixtures
import ./scenes/helpers {
  add_incubator, add_researcher, after_days, assigned_days, book, correct, counts, days_ago, emerge,
  emergence, enter, fly, follow_plan, in_days, keeper, lab_today, move, on_saturday, on_sunday,
  plan, provided, record, set_aside_and_short, set_spread, skip_days, splits_into_b, take_moths,
  today, tray_of, try_booking,
}

with main

// The scene starts on Monday 2027-03-01.
pub fn with_server(scene: fn()) { test_db.run(main, database.Migrations.steps, scene) }

// ## Incubators

test "the day is that of the lab's time zone" {
  test_db.run(main, database.Migrations.steps, settings: ["TZ=HST10"], () => {
    path = "/incubators/{add_incubator("A", 25)}/temperatures"
    expect keeper().get(path).text_at("items.0.day") == "2027-02-28"
  })
}

// ## Counts

test "the database itself refuses a batch that doesn't add up" {
  with_server(() => {
    _ = enter("eggs", 10, today(), add_incubator("A", 25))
    with db.Pool = db.new_pool(), db.Db = test_db.of_scene() {
      expect db.execute(db.unchecked("update cohort set living = 9")) fails error.Error { .. }
      expect db.execute(db.unchecked("update batch set eggs = 11")) fails error.Error { .. }
      expect db.execute(db.unchecked("update batch set eggs = 10")) == 1
    }
  })
}

// ## Development

test "an incubator from before there was a first temperature has that of its earliest reading" {
  inserts: List<sql.Sql> = [
    "insert into incubator (name, capacity) values ('A', 5), ('B', 5)",
    """
      insert into reading values
        (1, '2027-02-27', 25), (1, '2027-02-10', 21.5), (1, '2027-02-20', 19), (2, '2027-02-01', 30)
      """,
  ]

  test_db.run(main, database.Migrations.steps[..15], inserts: inserts, () => {
    listed = keeper().get("/incubators")
    expect [0, 1].map(at => listed.json_at("items.{at}.first_celsius")) == ["21.5", "30.0"]
    expect listed.json_at("items.0.celsius") == "25.0"
  })
}

// ## Emerging day by day

test "a booking is only assigned the days of a tray that are of its ages" {
  on_sunday(() => {
    set_spread()
    _ = (add_incubator("A", 25), enter("pupae", 200, days_ago(10)))
    book(100, in_days(10), ages: (0, 1))
    expect assigned_days() == [(9, 40), (10, 40)]
    expect set_aside_and_short("experiments.0") == (103, 23)
  })
}

test "a move takes just enough for the moths of the right age" {
  on_sunday(() => {
    set_spread()
    _ = (add_incubator("A", 25), add_incubator("Warm", 30), enter("pupae", 400, days_ago(10)))
    book(40, in_days(8), ages: (0, 0))
    expect plan().json_at("moves")
      == `[{"tray_id":1,"count":165,"is_split":true,"from_incubator_id":1,"to_incubator_id":2,`
        + `"to_celsius":30.0,"emerge_on":"2027-03-15","helps":[{"experiment_id":1,"moths":40}]}]`
    expect set_aside_and_short("experiments.0") == (40, 0)

    _ = record(1, "splits", `{"count":165,"incubator_id":2}`)
    expect emergence(1, 1) == [(7, 46), (8, 40), (9, 46)] and assigned_days() == [(8, 40)]
  })
}

// Records all the eggs that the plan asks for today, as one batch.
fn start_todays_eggs() {
  due = json.parse(plan().body).at("eggs_to_start").item(0).at("days").item(0)
  expect due.at("day").text() == today()
  _ = enter("eggs", due.at("eggs").int(), today())
}

test "a start has enough moths of the right age, even once the breeders have taken theirs" {
  weekday = each(0..7)
  after_days(weekday, () => {
    set_spread()
    _ = add_incubator("A", 25)
    book(30, in_days(45))
    if weekday == 0 {
      expect plan().json_at("experiments.0.start") == `{"day":"2027-03-01","eggs":91}`
    }

    start_todays_eggs()
    expect set_aside_and_short("experiments.0") == (33, 0)
    expect assigned_days().sum(((_, moths)) => moths) == 33
    expect assigned_days().all(((day, _)) => 41 <= day <= 43)
  })
}

test "a flight may take the breeders that a tray's first day can replace, and no more" {
  with_server(() => {
    // Tray 2 is due on Sunday, which is too late for this week.
    set_up_flight_day()
    _ = enter("pupae", 80, days_ago(14))
    expect fly(30).text_at("code") == "reserved_for_breeding"

    set_spread()
    expect emergence(2) == [(5, 16), (6, 16), (7, 16), (8, 16)]
    expect fly(46).text_at("error") == "5 of those moths are reserved as breeders, which leaves 45."
    expect fly(45).status() == 201
  })
}

// ## Experiments

test "a booking is changed or canceled by whoever made it, or by a keeper" {
  with_server(() => {
    (ann, bo) = (add_researcher("ann"), add_researcher("bo"))
    _ = (try_booking(ann, 30, "2027-05-03"), try_booking(ann, 30, "2027-04-05"))
    expect bo.get("/experiments").int_at("items.0.id") == 2
    expect bo.get("/experiments?from=2027-04-06").int_at("items.size") == 1

    expect bo.patch("/experiments/1", `{"moths":1}`).status() == 404
    expect bo.delete("/experiments/1").status() == 404
    expect bo.get("/experiments/1").int_at("moths") == 30
    expect ann.patch("/experiments/1", `{"moths":25}`).int_at("moths") == 25
    expect ann.delete("/experiments/1").status() == 204
    expect keeper().delete("/experiments/2").status() == 204
  })
}

test "a booking needs a day to come, some moths and ages in order" {
  with_server(() => {
    expect try_booking(keeper(), 30, "2027-02-28").text_at("code") == "in_the_past"
    expect try_booking(keeper(), 0, "2027-03-01").status() == 400
    expect try_booking(keeper(), 30, "2027-03-01").status() == 201
    expect keeper().patch("/experiments/1", `{"ages":{"min_age":5}}`).status() == 400
    expect keeper().patch("/experiments/1", `{"day":"2027-02-28"}`).status() == 400

    // One that has passed can still be corrected.
    skip_days(1)
    expect keeper().patch("/experiments/1", `{"moths":20}`).int_at("moths") == 20
  })
}

test "a researcher can't change the colony's records" {
  with_server(() => {
    ann = add_researcher("ann")
    _ = record(
      tray_of(enter("eggs", 10, today(), add_incubator("A", 25))),
      "emergences",
      `{"count":1}`,
    )
    for what in ["moves", "splits", "emergences", "deaths", "transfers", "breeders", "flights"] {
      expect ann.post("/trays/1/{what}", `{}`).status() == 403
    }

    for path in ["/accounts", "/batches", "/incubators/1/temperatures"] {
      expect ann.post(path, `{}`).status() == 403
    }

    for path in ["/colony", "/incubators/1", "/batches/1"] {
      expect ann.patch(path, `{}`).status() == 403
    }

    for path in ["/entries/1", "/batches/1"] { expect ann.delete(path).status() == 403 }
  })
}

// ## The plan

test "the plan says how many eggs to start for an experiment, and assigns them once they are" {
  with_server(() => {
    _ = try_booking(add_researcher("ann"), 30, "2027-04-15")

    // 33 adults leave 30 after four days. Of the eggs 54% become adults, less a margin of 10%.
    before = plan()
    expect before.int_at("experiments.0.to_set_aside") == 33
    expect before.json_at("experiments.0.start") == `{"day":"2027-03-01","eggs":68}`
    expect before.json_at("eggs_to_start.0")
      == `{"week_of":"2027-03-01","eggs":116,"days":[{"day":"2027-03-01","eggs":116}]}`
    expect before.int_at("eggs_to_start.1.eggs") == 48 and before.int_at("eggs_to_start.size") == 26

    _ = enter("eggs", 116, today(), add_incubator("A", 25))
    after = plan()
    expect after.int_at("eggs_to_start.0.eggs") == 0
    expect after.int_at("breeders.6.assigned") == 23 and after.int_at("experiments.0.short") == 0
    expect after.json_at("experiments.0.trays")
      == `[{"batch_id":1,"tray_id":1,"emerge_on":"2027-04-12","is_forecast":true,"moths":33}]`

    // Deaths come out of the experiment's moths, and not the breeders'.
    _ = record(1, "deaths", `{"count":50,"stage":"egg"}`)
    expect plan().int_at("breeders.6.assigned") == 23
    expect plan().int_at("experiments.0.assigned") == 9
  })
}

test "eggs that are kept cooler than the rearing temperature are asked for again" {
  on_saturday(() => {
    _ = add_incubator("A", 22, capacity: 20)
    book(30, in_days(45))
    todays_eggs = `[{"day":"2027-03-06","eggs":164}]`
    expect plan().json_at("eggs_to_start.0.days") == todays_eggs

    _ = enter("eggs", 164, today())
    expect emergence(1) == [(53, 79)]
    expect plan().json_at("eggs_to_start.0.days") == todays_eggs
    expect plan().int_at("experiments.0.assigned") == 0
      and plan().int_at("experiments.0.short") == 0
  })
}

test "poor survival in one batch raises the eggs for the next" {
  with_server(() => {
    tray = tray_of(enter("eggs", 180, "2027-02-24", add_incubator("A", 25)))
    _ = record(tray, "deaths", `{"count":116,"stage":"egg"}`)
    expect keeper().get("/survival").json_at("rates.egg") == "0.4000"
    expect plan().int_at("eggs_to_start.2.eggs") == 95
  })
}

test "eggs are listed in their week, whichever day of it they're for" {
  weekday = each(0..7)
  with_server(() => {
    book(30, "{fixtures.day(weekday + 7 + 45)}")
    planned = plan()
    expect planned.text_at("experiments.0.start.day") == "{fixtures.day(weekday + 7)}"

    // From Wednesday on, the next week's breeders could take its moths, so their eggs come forward.
    expect planned.int_at("eggs_to_start.1.eggs") == 48 + 68 + if weekday >= 2 { 48 } else { 0 }
  })
}

test "only the breeders that were caged since Monday count for this week" {
  with_server(() => {
    tray = tray_of(enter("eggs", 50, "2024-01-15", add_incubator("A", 25)))
    _ = record(tray, "emergences", `{"count":50,"day":"2027-02-26"}`)
    _ = record(tray, "breeders", `{"count":7,"emerged_on":"2027-02-26","day":"2027-02-28"}`)
    _ = record(tray, "breeders", `{"count":5,"emerged_on":"2027-02-26"}`)
    planned = plan()
    expect planned.int_at("breeders.0.wanted") == 15
      and planned.int_at("breeders.0.to_set_aside") == 16
    expect planned.int_at("breeders.1.wanted") == 20
  })
}

test "breeders of any age count for the week, though the plan doesn't assign them" {
  on_saturday(() => {
    _ = (add_incubator("A", 25, capacity: 20), enter("pupae", 20, days_ago(60)))
    emerge(1, 20, days_ago(40))
    expect plan().int_at("breeders.0.assigned") == 0 and plan().int_at("breeders.0.short") == 21

    caged = json.object().put("count", 20).put("emerged_on", days_ago(40))
    expect record(1, "breeders", caged.finish()).status() == 201
    expect plan().int_at("breeders.0.wanted") == 0 and plan().int_at("breeders.0.short") == 0
  })
}

test "breeders are set aside for the wait until they can first be caged" {
  (weekday, min_age, max_age, moths) = each(
    (0, 1, 5, [21, 23, 23]),
    (4, 1, 5, [21, 22, 23]),
    (6, 1, 5, [20, 21, 23]),
    (0, 3, 7, [22, 24, 24]),
    (6, 3, 7, [20, 22, 24]),
  )

  after_days(weekday, () => {
    ages = json.object().put("min_age", min_age).put("max_age", max_age)
    _ = keeper().patch("/colony", json.object().object("breeder_ages", ages).finish())
    expect [0, 1, 2].map(week => plan().int_at("breeders.{week}.to_set_aside")) == moths
  })
}

test "the plan lists experiments by their days" {
  with_server(() => {
    for day in ["2027-05-03", "2027-04-05"] { book(30, day) }
    expect plan().int_at("experiments.0.id") == 2
  })
}

test "an experiment on the last day of the calendar can be planned" {
  with_server(() => {
    book(30, "9999-12-31")
    expect plan().text_at("experiments.0.start.day") == "9999-11-16"
  })
}

// ## Moves

// Tray 1 has 200 young pupae that are due on March 21, which is five days too late for the
// experiment.
fn set_up_late_pupae() {
  _ = enter("eggs", 200, "2027-02-07", add_incubator("A", 25))
  _ = keeper().patch("/colony", `{"breeders_per_week":1}`)
  book(30, "2027-03-18")
}

test "a suggested split, once it's made, provides for the experiment" {
  with_server(() => {
    set_up_late_pupae()
    expect plan().int_at("experiments.0.short") == 33
    _ = add_incubator("Warm", 30)
    expect plan().int_at("experiments.0.from_moves") == 33
    expect plan().json_at("moves")
      == `[{"tray_id":1,"count":44,"is_split":true,"from_incubator_id":1,"to_incubator_id":2,`
        + `"to_celsius":30.0,"emerge_on":"2027-03-16",`
        + `"helps":[{"breeders_of":"2027-03-15","moths":2},{"experiment_id":1,"moths":33}]}]`

    _ = record(1, "splits", `{"count":44,"incubator_id":2}`)
    expect plan().int_at("experiments.0.assigned") == 33 and plan().int_at("moves.size") == 0
  })
}

test "no move is suggested past the keeper's limits, or to an incubator that's full" {
  with_server(() => {
    set_up_late_pupae()
    warm = add_incubator("Warm", 30, capacity: 1)
    _ = keeper().patch("/colony", `{"limits":{"max_celsius":29.9}}`)
    expect plan().int_at("moves.size") == 0
    expect plan().json_at("incubators.1.is_within_limits") == "false"
    _ = keeper().patch("/colony", `{"limits":{"max_celsius":30}}`)

    // A tray takes up space for as long as anything in it is alive.
    blocker = tray_of(enter("eggs", 5, "2026-12-01", warm))
    expect plan().json_at("overdue_trays") == "[{blocker}]"
    expect plan().int_at("moves.size") == 0 and plan().int_at("incubators.1.trays") == 1
    _ = record(blocker, "deaths", `{"count":5,"stage":"pupa"}`)
    expect plan().int_at("moves.size") == 1
  })
}

test "every tray takes a place, even if it shares a batch or has only adults" {
  with_server(() => {
    set_up_late_pupae()
    other = tray_of(enter("eggs", 5, "2026-12-01", add_incubator("Warm", 30, capacity: 2)))
    expect plan().int_at("moves.size") == 1
    _ = record(other, "emergences", `{"count":2,"day":"2027-01-01"}`)
    _ = record(other, "splits", `{"count":2,"emerged_on":"2027-01-01"}`)
    expect plan().int_at("incubators.1.trays") == 2 and plan().int_at("moves.size") == 0
  })
}

test "a tray that's needed whole is moved, and not split" {
  with_server(() => {
    _ = (add_incubator("A", 25), add_incubator("Fridge", 4))
    _ = move(tray_of(enter("eggs", 10, "2027-02-01")), 2, "2027-02-23")
    planned = plan()
    expect planned.int_at("moves.0.count") == 10 and planned.json_at("moves.0.is_split") == "false"
    expect planned.int_at("moves.0.from_incubator_id") == 2
  })
}

// ## Moves that go by each day's moths

// Tray 1 is in A, where 400 pupae would give 48 and 32 moths in turn, in 12 to 19 days. At 30 °C
// they would emerge in 9 to 15 days, and be due in 12.
fn set_up_spread_pupae(pupae: Int = 400, b_celsius: Int = 30, b_room: Int = 10) {
  set_spread(57)
  _ = (add_incubator("A", 25), add_incubator("B", b_celsius, b_room))
  _ = enter("pupae", pupae, days_ago(5))
}

// The weeks that begin in 8, 15 and 22 days have their breeders, both before and after.
fn record_splits_into_b() {
  expect [2, 3, 4].map(week => plan().int_at("breeders.{week}.assigned")) == [23, 23, 23]
  for (tray, count, _) in splits_into_b() {
    body = json.object().put("count", count).put("incubator_id", 2)
    expect record(tray, "splits", body.finish()).status() == 201
  }

  expect [2, 3, 4].map(week => plan().int_at("breeders.{week}.assigned")) == [23, 23, 23]
}

test "a split fills a booking from its first days, though it's due too late for it" {
  on_sunday(() => {
    set_up_spread_pupae()
    book(30, in_days(13))
    expect splits_into_b() == [(1, 91, 12)] and provided() == [0, 33, 0]

    record_splits_into_b()
    expect assigned_days() == [(9, 11), (10, 11), (11, 11)] and splits_into_b().is_empty()
  })
}

test "a split into a cooler incubator fills a booking from its last days" {
  on_sunday(() => {
    set_up_spread_pupae(pupae: 600, b_celsius: 20)
    book(30, in_days(28))
    expect splits_into_b().map(((_, _, due)) => due) == [23] and provided() == [0, 33, 0]

    record_splits_into_b()
    expect provided() == [33, 0, 0]
  })
}

test "a split gives a booking what it can, if only its first day suits" {
  on_sunday(() => {
    set_up_spread_pupae()
    book(100, in_days(11))
    short = provided()[2]
    expect splits_into_b().size == 1 and 61 < short < 109

    record_splits_into_b()
    expect provided()[2] <= short
  })
}

test "no split is suggested if no moth could be ready, or it would be too warm or have no room" {
  (days, b_celsius, b_room) = each((10, 30, 10), (13, 31, 10), (13, 30, 0))
  on_sunday(() => {
    set_up_spread_pupae(b_celsius: b_celsius, b_room: b_room)
    book(30, in_days(days))
    expect splits_into_b().is_empty() and provided() == [0, 0, 33]
    record_splits_into_b()
  })
}

test "a split takes insects that a booking was assigned, if it then has more in all" {
  on_sunday(() => {
    set_up_spread_pupae()
    book(60, in_days(14))
    expect splits_into_b() == [(1, 66, 12)] and set_aside_and_short("experiments.0") == (66, 0)
    expect provided() == [40, 26, 0] and assigned_days() == [(12, 40)]
    expect plan().json_at("moves.0.helps") == `[{"experiment_id":1,"moths":26}]`

    record_splits_into_b()
    expect provided() == [66, 0, 0]
  })
}

test "a week takes the day that a booking gives up, if the split leaves too few on its own" {
  on_sunday(() => {
    set_up_spread_pupae()
    book(90, in_days(14))
    expect splits_into_b().size == 1 and provided()[2] == 0

    record_splits_into_b()
    expect provided() == [98, 0, 0]
  })
}

test "a split doesn't take the insects that another booking is assigned" {
  on_sunday(() => {
    set_up_spread_pupae()
    for moths in [44, 30] { book(moths, in_days(14)) }
    expect provided() == [48, 0, 0]

    record_splits_into_b()
    expect provided() == [48, 0, 0]
  })
}

test "nothing is split for a booking that its tray fills where it is" {
  on_sunday(() => {
    set_up_spread_pupae()
    book(30, in_days(14))
    expect splits_into_b().is_empty() and assigned_days() == [(12, 33)]
    record_splits_into_b()
  })
}

// ## Following the plan

// Tray 1 is due in 29 days. In incubator 2 it would take 37, which suits the experiment, but also
// the breeders of the week that begins on that day.
fn set_up_early_larvae(room: Int) {
  _ = (add_incubator("A", 25, capacity: 12), add_incubator("B", 22, capacity: room))
  _ = enter("eggs", 85, days_ago(13))
  book(30, in_days(39))
}

// Returns the experiment's shortfall, and then those of three weeks' breeders.
fn shortfalls() -> List<Int> {
  planned = json.parse(plan().body)
  var found: List<Int> = [planned.at("experiments").item(0).at("short").int()]
  for week in planned.at("breeders").items() {
    if ["2027-04-05", "2027-04-12", "2027-04-19"].has(week.at("week_of").text()) {
      found.push(week.at("short").int())
    }
  }

  found
}

test "moths that are moved for an experiment aren't lost to breeders who are waiting for eggs" {
  room = each(12, 1)
  on_saturday(() => {
    set_up_early_larvae(room)
    expect plan().int_at("moves.0.count") == 47 and plan().int_at("eggs_to_start.0.eggs") == 80
    for _ in 0..=10 {
      expect shortfalls() == [0, 0, 0, 0]
      follow_plan()
      expect shortfalls() == [0, 0, 0, 0]
      expect plan().int_at("experiments.0.assigned") == 33
      expect plan().int_at("incubators.1.trays") <= room
      skip_days(1)
    }
  })
}

test "a keeper who has made the move is still told to start all the eggs that it needs" {
  on_saturday(() => {
    set_up_early_larvae(1)
    _ = record(1, "splits", `{"count":47,"incubator_id":2}`)
    expect shortfalls() == [0, 0, 0, 0] and plan().int_at("eggs_to_start.0.eggs") == 80
    _ = enter("eggs", 40, today())
    expect shortfalls() == [0, 0, 0, 0] and plan().int_at("eggs_to_start.0.eggs") == 40
  })
}

// ## Splitting a tray whose adults are emerging

test "a tray that's split from one that has begun to emerge isn't suggested for a move" {
  with_server(() => {
    set_up_late_pupae()
    _ = add_incubator("Warm", 30)
    _ = record(1, "emergences", `{"count":1}`)
    _ = (record(1, "splits", `{"count":150}`), record(2, "splits", `{"count":100}`))
    expect plan().int_at("moves.size") == 0

    expect keeper().delete("/entries/1").status() == 204
    expect plan().int_at("moves.size") == 1
  })
}

// ## Flights

// Tray 1 has 50 adults that are 3 days old, and experiment 1 wants 40 of them today. The week's 20
// breeders need 21 set aside.
fn set_up_flight_day() {
  tray = tray_of(enter("eggs", 50, "2024-01-15", add_incubator("A", 25)))
  _ = record(tray, "emergences", `{"count":50,"day":"2027-02-26"}`)
  book(40, "2027-03-01")
}

test "an experiment can't take the breeders" {
  with_server(() => {
    set_up_flight_day()
    expect plan().int_at("experiments.0.assigned") == 29
    expect fly(30).text_at("error")
      == "21 of those moths are reserved as breeders, which leaves 29."
    expect fly(29).status() == 201
    expect fly(1).text_at("code") == "reserved_for_breeding"

    // Once the week's breeders are in their cage, the rest are free.
    _ = record(1, "breeders", `{"count":20,"emerged_on":"2027-02-26"}`)
    expect fly(2).text_at("code") == "too_few"
    expect fly(1).status() == 201
    expect counts(1) == [0, 50, 0, 0] and plan().int_at("experiments.0.short") == 10
  })
}

test "a flight leaves this week's breeders if the pupae that could stand in are to be moved" {
  with_server(() => {
    set_up_flight_day()

    // These are due tomorrow, in time for this week. At 18 °C they would suit next week.
    _ = enter("eggs", 29, "2027-01-19")
    expect fly(51).text_at("code") == "too_few"
    _ = add_incubator("Cool", 18)
    expect plan().int_at("breeders.1.from_moves") == 23
    expect fly(30).text_at("code") == "reserved_for_breeding"
    expect fly(29).status() == 201
    expect plan().int_at("breeders.0.short") == 0 and plan().int_at("breeders.1.short") == 0
  })
}

// Trays 2 to 4 are due in 3, 5 and 7 days. Only tray 3 could be slowed enough for the third week,
// in the one place that's left in the cool incubator.
fn set_up_move_for_breeders() {
  set_up_flight_day()
  cool = add_incubator("Cool", 18, capacity: 2)
  _ = (
    enter("eggs", 29, "2027-01-21"),
    enter("eggs", 29, "2027-01-23"),
    enter("eggs", 29, "2026-12-19", cool),
  )
}

test "the breeders still have their move after a flight that the plan assigned" {
  with_server(() => {
    set_up_move_for_breeders()
    expect plan().int_at("experiments.0.assigned") == 40
    expect plan().int_at("breeders.2.from_moves") == 23

    expect fly(40).status() == 201
    expect [0, 1, 2].map(week => plan().int_at("breeders.{week}.short")) == [0, 0, 0]
  })
}

test "a flight has to wait for the breeders' move, if the next plan would choose a worse one" {
  with_server(() => {
    set_up_move_for_breeders()
    _ = enter("eggs", 17, "2027-01-26")  // This small tray could take the place instead.
    expect fly(40).text_at("code") == "moves_come_first"

    follow_plan()
    expect fly(40).status() == 201
    expect [0, 1, 2].map(week => plan().int_at("breeders.{week}.short")) == [0, 0, 0]
  })
}

test "a flight can't take what's held for a short week, even if the incubator for it is full" {
  on_saturday(() => {
    _ = (add_incubator("A", 25, capacity: 20), add_incubator("B", 18, capacity: 1))
    _ = enter("pupae", 50, days_ago(22))
    emerge(1, 50, days_ago(2))
    adults = json.object().put("emerged_on", days_ago(2))
    expect record(1, "breeders", adults.put("count", 20).finish()).status() == 201
    _ = enter("pupae", 30, days_ago(17))
    _ = enter("pupae", 10, days_ago(60), incubator_id: 2)
    book(30, today())
    expect plan().int_at("experiments.0.assigned") == 9

    flight = adults.put("experiment_id", 1)
    for count in [30, 10] {
      refusal = record(1, "flights", flight.put("count", count).finish())
      expect refusal.status() == 409 and refusal.text_at("code") == "reserved_for_breeding"
    }

    expect record(1, "flights", flight.put("count", 9).finish()).status() == 201
    _ = record(3, "deaths", `{"count":10,"stage":"pupa"}`)
    expect splits_into_b() == [(2, 26, 6)]
    expect plan().text_at("breeders.2.week_of") == in_days(9)
    expect plan().int_at("breeders.2.from_moves") == 21 and plan().int_at("breeders.2.short") == 0
  })
}

// These are learned from at once, since their day is over.
fn record_yesterdays_dead(tray_id: Int, count: Int, emerged_on: Str) {
  body = json.object().put("count", count).put("stage", "adult").put("emerged_on", emerged_on)
  expect record(tray_id, "deaths", body.put("day", days_ago(1)).finish()).status() == 201
}

test "a flight that the plan covered is allowed, after the deaths that it expected" {
  after_days(2, () => {
    _ = keeper().patch("/colony", `{"breeders_per_week":100}`)
    book(30, "2027-03-07")
    tray = tray_of(enter("eggs", 246, "2027-01-20", add_incubator("A", 25)))
    _ = record(tray, "emergences", `{"count":102,"day":"2027-03-02"}`)
    record_yesterdays_dead(tray, 2, "2027-03-02")
    _ = record(tray, "breeders", `{"count":100,"emerged_on":"2027-03-02"}`)
    _ = record(tray, "emergences", `{"count":144}`)
    expect set_aside_and_short("breeders.1") == (111, 0)
    expect set_aside_and_short("experiments.0") == (33, 0)

    // These are Thursday to Sunday.
    wednesdays = json.object().put("emerged_on", "2027-03-03")
    for (died, breeders, fliers) in [(2, 107, 32), (3, 106, 32), (3, 104, 31), (3, 103, 30)] {
      skip_days(1)
      record_yesterdays_dead(tray, died, "2027-03-03")
      expect set_aside_and_short("breeders.1") == (breeders, 0)
      expect set_aside_and_short("experiments.0") == (fliers, 0)
    }

    flight = wednesdays.put("experiment_id", 1)
    expect record(tray, "flights", flight.put("count", 32).finish()).text_at("code")
      == "reserved_for_breeding"
    expect record(tray, "flights", flight.put("count", 30).finish()).status() == 201

    // The breeders are there on Monday. Until they're caged, a day's wait is still allowed for.
    skip_days(1)
    record_yesterdays_dead(tray, 2, "2027-03-03")
    expect set_aside_and_short("breeders.0") == (102, 1)
    expect record(tray, "breeders", wednesdays.put("count", 100).finish()).status() == 201
    expect set_aside_and_short("breeders.0") == (0, 0)
  })
}

test "experiments that take moths at once leave the breeders, even from different batches" {
  with_server(() => {
    set_up_flight_day()
    _ = record(
      tray_of(enter("eggs", 50, "2024-01-15")),
      "emergences",
      `{"count":50,"day":"2027-02-26"}`,
    )
    body = `{"experiment_id":1,"count":40,"emerged_on":"2027-02-26"}`
    statuses = tasks.map_index(2, at => record(at + 1, "flights", body).status())
    expect statuses.sorted() == [201, 409]
  })
}

test "a flight is on its experiment's day, with moths of its ages, and then the booking stays" {
  with_server(() => {
    set_up_flight_day()
    book(10, "2027-03-02")
    expect fly(5, experiment_id: 2).text_at("code") == "in_the_future"
    _ = keeper().patch("/experiments/2", `{"day":"2027-03-01","ages":{"min_age":4}}`)
    expect fly(5, experiment_id: 2).text_at("code") == "wrong_age"

    _ = fly(5)
    expect keeper().get("/experiments/1").int_at("flown") == 5
    expect keeper().patch("/experiments/1", `{"day":"2027-03-05"}`).text_at("code")
      == "already_flown"
    expect keeper().patch("/experiments/1", `{"ages":{"min_age":4}}`).text_at("code")
      == "already_flown"
    expect keeper().delete("/experiments/1").text_at("code") == "already_flown"
  })
}

test "a booking can be canceled once its flight is undone" {
  on_saturday(() => {
    _ = (add_incubator("A", 25, capacity: 20), enter("pupae", 100, days_ago(22)))
    emerge(1, 100, days_ago(2))
    book(30, today())
    flight = json.object().put("experiment_id", 1).put("count", 30)
    entry = record(1, "flights", flight.put("emerged_on", days_ago(2)).finish())
    refused = keeper().delete("/experiments/1")
    expect refused.status() == 409 and refused.text_at("code") == "already_flown"

    expect keeper().delete("/entries/{entry.int_at("id")}").status() == 204
    expect keeper().get("/experiments/1").int_at("flown") == 0 and counts(1) == [100, 0, 0, 0]
    expect keeper().delete("/experiments/1").status() == 204
  })
}

test "a flight that's recorded late is believed, and the lack of breeders shows" {
  with_server(() => {
    set_up_flight_day()
    skip_days(1)
    expect fly(40).text_at("day") == "2027-03-01"
    expect plan().int_at("breeders.0.short") == 11 and plan().int_at("experiments.size") == 0
  })
}

test "a late record of a flight goes by the moths' age on the experiment's day" {
  with_server(() => {
    set_up_flight_day()
    book(10, "2027-03-03")
    skip_days(2)
    expect fly(5).status() == 201
    expect fly(5, experiment_id: 2).text_at("code") == "wrong_age"
  })
}

test "an experiment that has flown more than it booked wants no more" {
  with_server(() => {
    set_up_flight_day()
    book(10, "2027-03-01")
    expect fly(12, experiment_id: 2).status() == 201
    expect plan().int_at("experiments.1.wanted") == 0 and plan().int_at("experiments.1.short") == 0
  })
}

// ## A season

// The insects do just as the first settings guess. Returns how many are still developing.
fn tend(tray: Int, living: Int, days_old: Int) -> Int {
  (stage, percent) = match days_old {
    4 => ("egg", 20)
    13 => ("larva", 25)
    42 => ("pupa", 10)
    else => return living
  }

  dead = living * percent / 100
  if dead > 0 {
    _ = record(tray, "deaths", json.object().put("count", dead).put("stage", stage).finish())
  }

  if days_old == 42 {
    _ = record(tray, "emergences", json.object().put("count", living - dead).finish())
  }

  living - dead
}

test "a keeper who follows the plan from the first eggs flies every experiment, and breeds each week" {
  set_time_limit(120s)
  with_server(() => {
    incubator = add_incubator("A", 25, capacity: 100)
    for day in ["2027-04-16", "2027-04-20", "2027-04-21"] { book(30, day) }

    var living = Map<(Int, Int), Int>()
    for number in 0..56 {
      today = fixtures.day(number)
      for (tray, started) in living.keys() {
        living[(tray, started)] = tend(tray, living[(tray, started)], number - started)
      }

      planned = json.parse(plan().body)
      for due in planned.at("eggs_to_start").item(0).at("days").items() {
        if due.at("day").text() != "{today}" { continue }
        eggs = due.at("eggs").int()
        living[(tray_of(enter("eggs", eggs, "{today}", incubator)), number)] = eggs
      }

      take_moths(today, planned.at("breeders").item(0), 1, none)
      for experiment in planned.at("experiments").items() {
        if experiment.at("day").text() == "{today}" {
          take_moths(today, experiment, 2, experiment.at("id").int())
        }
      }

      // The first moths emerge in the seventh week, and from then on each Sunday is done breeding.
      if number >= 42 and number % 7 == 6 { expect plan().int_at("breeders.0.wanted") == 0 }

      skip_days(1)
    }

    for id in 1..=3 {
      expect keeper().get("/experiments/{id}").int_at("flown") == 30
    }
  })
}

// ## Places for the breeders' later moves

// Records the adults that are forecast for today, and their trays' other pupae as dead.
fn emerge_as_forecast() {
  for listed in json.parse(keeper().get("/batches").body).at("items").items() {
    batch = json.parse(keeper().get("/batches/{listed.at("id").int()}").body)
    for tray in batch.at("trays").items() {
      due = tray.at("estimate").at("emergence").item(0)
      if due.at("day").opt_text() != today() { continue }

      (id, moths) = (tray.at("id").int(), due.at("moths").int())
      dead = json.object().put("count", tray.at("developing").int() - moths).put("stage", "pupa")
      expect record(id, "emergences", json.object().put("count", moths).finish()).status() == 201
      expect record(id, "deaths", dead.finish()).status() == 201
    }
  }
}

test "a booking's move leaves the place that the breeders will need in five days" {
  set_time_limit(120s)
  b_room = each(1, 20)
  on_saturday(() => {
    _ = (add_incubator("A", 25, capacity: 20), add_incubator("B", 18, capacity: b_room))
    _ = (
      enter("pupae", 100, days_ago(3)),
      enter("pupae", 60, days_ago(12)),
      enter("pupae", 60, days_ago(15)),
    )
    _ = (enter("eggs", 60, days_ago(12)), enter("eggs", 60, days_ago(5)))
    book(20, in_days(20), ages: (4, 5))
    expect splits_into_b() == if b_room == 1 { [] } else { [(2, 29, 15)] }
    expect provided()[2] == if b_room == 1 { 23 } else { 0 }

    for day in 0..=29 {
      if day > 0 { skip_days(1) }

      emerge_as_forecast()
      if day == 5 { expect splits_into_b() == [(1, 29, 23)] }

      follow_plan()
      planned = json.parse(plan().body)
      take_moths(lab_today(), planned.at("breeders").item(0), 1, none)
      if day == 20 {
        take_moths(lab_today(), planned.at("experiments").item(0), 4, 1)
      }
    }

    expect plan().text_at("breeders.0.week_of") == "2027-03-29"
    expect plan().int_at("breeders.0.wanted") == 0
    expect keeper().get("/experiments/1").int_at("flown") == if b_room == 1 { 0 } else { 20 }
  })
}

// ## Roles on every route

// The whole group shares one lab, so this only keeps roles apart. It finds new routes by itself.
test "the only routes that a researcher can write to are those for bookings" {
  set_time_limit(5m)
  access_test.run(with_server, set_up_group, [:shared("/*")])
}

fn set_up_group(name: Str) -> Customer {
  researcher = add_researcher(name)
  incubator = add_incubator(name, 25)
  tray = tray_of(enter("eggs", 500, "2027-01-15", incubator))
  _ = record(tray, "emergences", `{"count":400,"day":"2027-02-26"}`)
  _ = record(tray, "splits", `{"count":1}`)
  for what in ["deaths", "transfers"] {
    _ = record(tray, what, `{"count":1,"stage":"pupa"}`)
    _ = record(tray, what, `{"count":1,"stage":"adult","emerged_on":"2027-02-26"}`)
  }

  _ = record(tray, "breeders", `{"count":1,"emerged_on":"2027-02-26"}`)
  _ = (move(tray, incubator, "2027-03-01"), enter("eggs", 10, today(), incubator))
  for field in ["eggs", "larvae", "pupae"] {
    _ = correct(field, 20, batch_id: enter(field, 10, today()).int_at("id"))
  }

  experiment_id = try_booking(researcher, 10, "2027-03-01").int_at("id")
  flight = json.object().put("experiment_id", experiment_id).put("count", 1)
  _ = record(tray, "flights", flight.put("emerged_on", "2027-02-26").finish())
  _ = try_booking(researcher, 10, "2027-05-03")

  Customer {
    people: [keeper(), researcher],
    refused: [(researcher, "POST PUT PATCH DELETE /* except /experiments/*")],
  }
}
