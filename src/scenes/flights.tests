// Scenes about recording the moths that an experiment flies.
import json
import tasks
import /src/main { with_server }
import ./helpers {
  add_incubator, after_days, book, counts, days_ago, emerge, emergence, enter, fly, follow_plan,
  in_days, keeper, on_saturday, plan, record, set_aside_and_short, set_spread, skip_days,
  splits_into_b, today, tray_of,
}

with main

// Tray 1 has 50 adults that are 3 days old, and experiment 1 wants 40 of them today. The week's 20
// breeders need 21 set aside.
fn set_up_flight_day() {
  tray = tray_of(enter("eggs", 50, "2024-01-15", add_incubator("A", 25)))
  _ = record(tray, "emergences", `{"count":50,"day":"2027-02-26"}`)
  book(40, "2027-03-01")
}

// ## The breeders come first

test "an experiment can't take the breeders" {
  with_server(() => {
    set_up_flight_day()
    expect plan().int_at("experiments.0.assigned") == 29
    expect fly(30).text_at("error")
      == "21 of those moths are reserved as breeders, which leaves 29."
    expect fly(29).status() == 201
    expect fly(1).text_at("code") == "reserved_for_breeding"

    // Once the week's breeders are in their cage, the rest are free.
    _ = record(1, "breeders", `{"count":20,"emerged_on":"2027-02-26"}`)
    expect fly(2).text_at("code") == "too_few"
    expect fly(1).status() == 201
    expect counts(1) == [0, 50, 0, 0] and plan().int_at("experiments.0.short") == 10
  })
}

test "a flight may take the breeders that a tray's first day can replace, and no more" {
  with_server(() => {
    // Tray 2 is due on Sunday, which is too late for this week.
    set_up_flight_day()
    _ = enter("pupae", 80, days_ago(14))
    expect fly(30).text_at("code") == "reserved_for_breeding"

    set_spread()
    expect emergence(2) == [(5, 16), (6, 16), (7, 16), (8, 16)]
    expect fly(46).text_at("error") == "5 of those moths are reserved as breeders, which leaves 45."
    expect fly(45).status() == 201
  })
}

test "a flight leaves this week's breeders if the pupae that could stand in are to be moved" {
  with_server(() => {
    set_up_flight_day()

    // These are due tomorrow, in time for this week. At 18 °C they would suit next week.
    _ = enter("eggs", 29, "2027-01-19")
    expect fly(51).text_at("code") == "too_few"
    _ = add_incubator("Cool", 18)
    expect plan().int_at("breeders.1.from_moves") == 23
    expect fly(30).text_at("code") == "reserved_for_breeding"
    expect fly(29).status() == 201
    expect plan().int_at("breeders.0.short") == 0 and plan().int_at("breeders.1.short") == 0
  })
}

// Trays 2 to 4 are due in 3, 5 and 7 days. Only tray 3 could be slowed enough for the third week,
// in the one place that's left in the cool incubator.
fn set_up_move_for_breeders() {
  set_up_flight_day()
  cool = add_incubator("Cool", 18, capacity: 2)
  _ = (
    enter("eggs", 29, "2027-01-21"),
    enter("eggs", 29, "2027-01-23"),
    enter("eggs", 29, "2026-12-19", cool),
  )
}

test "the breeders still have their move after a flight that the plan assigned" {
  with_server(() => {
    set_up_move_for_breeders()
    expect plan().int_at("experiments.0.assigned") == 40
    expect plan().int_at("breeders.2.from_moves") == 23

    expect fly(40).status() == 201
    expect [0, 1, 2].map(week => plan().int_at("breeders.{week}.short")) == [0, 0, 0]
  })
}

test "a flight has to wait for the breeders' move, if the next plan would choose a worse one" {
  with_server(() => {
    set_up_move_for_breeders()
    _ = enter("eggs", 17, "2027-01-26")  // This small tray could take the place instead.
    expect fly(40).text_at("code") == "moves_come_first"

    follow_plan()
    expect fly(40).status() == 201
    expect [0, 1, 2].map(week => plan().int_at("breeders.{week}.short")) == [0, 0, 0]
  })
}

test "a flight can't take what's held for a short week, even if the incubator for it is full" {
  on_saturday(() => {
    _ = (add_incubator("A", 25, capacity: 20), add_incubator("B", 18, capacity: 1))
    _ = enter("pupae", 50, days_ago(22))
    emerge(1, 50, days_ago(2))
    adults = json.object().put("emerged_on", days_ago(2))
    expect record(1, "breeders", adults.put("count", 20).finish()).status() == 201
    _ = enter("pupae", 30, days_ago(17))
    _ = enter("pupae", 10, days_ago(60), incubator_id: 2)
    book(30, today())
    expect plan().int_at("experiments.0.assigned") == 9

    flight = adults.put("experiment_id", 1)
    for count in [30, 10] {
      refusal = record(1, "flights", flight.put("count", count).finish())
      expect refusal.status() == 409 and refusal.text_at("code") == "reserved_for_breeding"
    }

    expect record(1, "flights", flight.put("count", 9).finish()).status() == 201
    _ = record(3, "deaths", `{"count":10,"stage":"pupa"}`)
    expect splits_into_b() == [(2, 26, 6)]
    expect plan().text_at("breeders.2.week_of") == in_days(9)
    expect plan().int_at("breeders.2.from_moves") == 21 and plan().int_at("breeders.2.short") == 0
  })
}

// These are learned from at once, since their day is over.
fn record_yesterdays_dead(tray_id: Int, count: Int, emerged_on: Str) {
  body = json.object().put("count", count).put("stage", "adult").put("emerged_on", emerged_on)
  expect record(tray_id, "deaths", body.put("day", days_ago(1)).finish()).status() == 201
}

test "a flight that the plan covered is allowed, after the deaths that it expected" {
  after_days(2, () => {
    _ = keeper().patch("/colony", `{"breeders_per_week":100}`)
    book(30, "2027-03-07")
    tray = tray_of(enter("eggs", 246, "2027-01-20", add_incubator("A", 25)))
    _ = record(tray, "emergences", `{"count":102,"day":"2027-03-02"}`)
    record_yesterdays_dead(tray, 2, "2027-03-02")
    _ = record(tray, "breeders", `{"count":100,"emerged_on":"2027-03-02"}`)
    _ = record(tray, "emergences", `{"count":144}`)
    expect set_aside_and_short("breeders.1") == (111, 0)
    expect set_aside_and_short("experiments.0") == (33, 0)

    // These are Thursday to Sunday.
    wednesdays = json.object().put("emerged_on", "2027-03-03")
    for (died, breeders, fliers) in [(2, 107, 32), (3, 106, 32), (3, 104, 31), (3, 103, 30)] {
      skip_days(1)
      record_yesterdays_dead(tray, died, "2027-03-03")
      expect set_aside_and_short("breeders.1") == (breeders, 0)
      expect set_aside_and_short("experiments.0") == (fliers, 0)
    }

    flight = wednesdays.put("experiment_id", 1)
    expect record(tray, "flights", flight.put("count", 32).finish()).text_at("code")
      == "reserved_for_breeding"
    expect record(tray, "flights", flight.put("count", 30).finish()).status() == 201

    // The breeders are there on Monday. Until they're caged, a day's wait is still allowed for.
    skip_days(1)
    record_yesterdays_dead(tray, 2, "2027-03-03")
    expect set_aside_and_short("breeders.0") == (102, 1)
    expect record(tray, "breeders", wednesdays.put("count", 100).finish()).status() == 201
    expect set_aside_and_short("breeders.0") == (0, 0)
  })
}

test "experiments that take moths at once leave the breeders, even from different batches" {
  with_server(() => {
    set_up_flight_day()
    tray = tray_of(enter("eggs", 50, "2024-01-15"))
    _ = record(tray, "emergences", `{"count":50,"day":"2027-02-26"}`)
    body = `{"experiment_id":1,"count":40,"emerged_on":"2027-02-26"}`
    statuses = tasks.map_index(2, at => record(at + 1, "flights", body).status())
    expect statuses.sorted() == [201, 409]
  })
}

// ## The booking and its day

test "a flight is on its experiment's day, with moths of its ages, and then the booking stays" {
  with_server(() => {
    set_up_flight_day()
    book(10, "2027-03-02")
    expect fly(5, experiment_id: 2).text_at("code") == "in_the_future"
    _ = keeper().patch("/experiments/2", `{"day":"2027-03-01","ages":{"min_age":4}}`)
    expect fly(5, experiment_id: 2).text_at("code") == "wrong_age"

    _ = fly(5)
    expect keeper().get("/experiments/1").int_at("flown") == 5
    expect keeper().patch("/experiments/1", `{"day":"2027-03-05"}`).text_at("code")
      == "already_flown"
    expect keeper().patch("/experiments/1", `{"ages":{"min_age":4}}`).text_at("code")
      == "already_flown"
    expect keeper().delete("/experiments/1").text_at("code") == "already_flown"
  })
}

test "a booking can be canceled once its flight is undone" {
  on_saturday(() => {
    _ = (add_incubator("A", 25, capacity: 20), enter("pupae", 100, days_ago(22)))
    emerge(1, 100, days_ago(2))
    book(30, today())
    flight = json.object().put("experiment_id", 1).put("count", 30)
    entry = record(1, "flights", flight.put("emerged_on", days_ago(2)).finish())
    refused = keeper().delete("/experiments/1")
    expect refused.status() == 409 and refused.text_at("code") == "already_flown"

    expect keeper().delete("/entries/{entry.int_at("id")}").status() == 204
    expect keeper().get("/experiments/1").int_at("flown") == 0 and counts(1) == [100, 0, 0, 0]
    expect keeper().delete("/experiments/1").status() == 204
  })
}

test "a flight that's recorded late is believed, and the lack of breeders shows" {
  with_server(() => {
    set_up_flight_day()
    skip_days(1)
    expect fly(40).text_at("day") == "2027-03-01"
    expect plan().int_at("breeders.0.short") == 11 and plan().int_at("experiments.size") == 0
  })
}

test "a late record of a flight goes by the moths' age on the experiment's day" {
  with_server(() => {
    set_up_flight_day()
    book(10, "2027-03-03")
    skip_days(2)
    expect fly(5).status() == 201
    expect fly(5, experiment_id: 2).text_at("code") == "wrong_age"
  })
}

test "an experiment that has flown more than it booked wants no more" {
  with_server(() => {
    set_up_flight_day()
    book(10, "2027-03-01")
    expect fly(12, experiment_id: 2).status() == 201
    expect plan().int_at("experiments.1.wanted") == 0 and plan().int_at("experiments.1.short") == 0
  })
}
