// Scenes about booking experiments, and what the plan assigns and starts for them and the breeders.
import json
import /src/fixtures
import /src/main { with_server }
import ./helpers {
  add_incubator, add_researcher, after_days, assigned_days, book, days_ago, emerge, emergence,
  enter, in_days, keeper, on_saturday, on_sunday, plan, record, set_aside_and_short, set_spread,
  skip_days, today, tray_of, try_booking,
}

with main

// ## Booking

test "a booking is changed or canceled by whoever made it, or by a keeper" {
  with_server(() => {
    (ann, bo) = (add_researcher("ann"), add_researcher("bo"))
    _ = (try_booking(ann, 30, "2027-05-03"), try_booking(ann, 30, "2027-04-05"))
    expect bo.get("/experiments").int_at("items.0.id") == 2
    expect bo.get("/experiments?from=2027-04-06").int_at("items.size") == 1

    expect bo.patch("/experiments/1", `{"moths":1}`).status() == 404
    expect bo.delete("/experiments/1").status() == 404
    expect bo.get("/experiments/1").int_at("moths") == 30
    expect ann.patch("/experiments/1", `{"moths":25}`).int_at("moths") == 25
    expect ann.delete("/experiments/1").status() == 204
    expect keeper().delete("/experiments/2").status() == 204
  })
}

test "a booking needs a day to come, some moths and ages in order" {
  with_server(() => {
    expect try_booking(keeper(), 30, "2027-02-28").text_at("code") == "in_the_past"
    expect try_booking(keeper(), 0, "2027-03-01").status() == 400
    expect try_booking(keeper(), 30, "2027-03-01").status() == 201
    expect keeper().patch("/experiments/1", `{"ages":{"min_age":5}}`).status() == 400
    expect keeper().patch("/experiments/1", `{"day":"2027-02-28"}`).status() == 400

    // One that has passed can still be corrected.
    skip_days(1)
    expect keeper().patch("/experiments/1", `{"moths":20}`).int_at("moths") == 20
  })
}

test "the plan lists experiments by their days" {
  with_server(() => {
    for day in ["2027-05-03", "2027-04-05"] { book(30, day) }
    expect plan().int_at("experiments.0.id") == 2
  })
}

test "an experiment on the last day of the calendar can be planned" {
  with_server(() => {
    book(30, "9999-12-31")
    expect plan().text_at("experiments.0.start.day") == "9999-11-16"
  })
}

// ## Assigning moths

test "a booking is only assigned the days of a tray that are of its ages" {
  on_sunday(() => {
    set_spread()
    _ = (add_incubator("A", 25), enter("pupae", 200, days_ago(10)))
    book(100, in_days(10), ages: (0, 1))
    expect assigned_days() == [(9, 40), (10, 40)]
    expect set_aside_and_short("experiments.0") == (103, 23)
  })
}

test "only the breeders that were caged since Monday count for this week" {
  with_server(() => {
    tray = tray_of(enter("eggs", 50, "2024-01-15", add_incubator("A", 25)))
    _ = record(tray, "emergences", `{"count":50,"day":"2027-02-26"}`)
    _ = record(tray, "breeders", `{"count":7,"emerged_on":"2027-02-26","day":"2027-02-28"}`)
    _ = record(tray, "breeders", `{"count":5,"emerged_on":"2027-02-26"}`)
    planned = plan()
    expect planned.int_at("breeders.0.wanted") == 15
      and planned.int_at("breeders.0.to_set_aside") == 16
    expect planned.int_at("breeders.1.wanted") == 20
  })
}

test "breeders of any age count for the week, though the plan doesn't assign them" {
  on_saturday(() => {
    _ = (add_incubator("A", 25, capacity: 20), enter("pupae", 20, days_ago(60)))
    emerge(1, 20, days_ago(40))
    expect plan().int_at("breeders.0.assigned") == 0 and plan().int_at("breeders.0.short") == 21

    caged = json.object().put("count", 20).put("emerged_on", days_ago(40))
    expect record(1, "breeders", caged.finish()).status() == 201
    expect plan().int_at("breeders.0.wanted") == 0 and plan().int_at("breeders.0.short") == 0
  })
}

test "breeders are set aside for the wait until they can first be caged" {
  (weekday, min_age, max_age, moths) = each(
    (0, 1, 5, [21, 23, 23]),
    (4, 1, 5, [21, 22, 23]),
    (6, 1, 5, [20, 21, 23]),
    (0, 3, 7, [22, 24, 24]),
    (6, 3, 7, [20, 22, 24]),
  )

  after_days(weekday, () => {
    ages = json.object().put("min_age", min_age).put("max_age", max_age)
    _ = keeper().patch("/colony", json.object().object("breeder_ages", ages).finish())
    expect [0, 1, 2].map(week => plan().int_at("breeders.{week}.to_set_aside")) == moths
  })
}

// ## Eggs to start

test "the plan says how many eggs to start for an experiment, and assigns them once they are" {
  with_server(() => {
    _ = try_booking(add_researcher("ann"), 30, "2027-04-15")

    // 33 adults leave 30 after four days. Of the eggs 54% become adults, less a margin of 10%.
    before = plan()
    expect before.int_at("experiments.0.to_set_aside") == 33
    expect before.json_at("experiments.0.start") == `{"day":"2027-03-01","eggs":68}`
    expect before.json_at("eggs_to_start.0")
      == `{"week_of":"2027-03-01","eggs":116,"days":[{"day":"2027-03-01","eggs":116}]}`
    expect before.int_at("eggs_to_start.1.eggs") == 48 and before.int_at("eggs_to_start.size") == 26

    _ = enter("eggs", 116, today(), add_incubator("A", 25))
    after = plan()
    expect after.int_at("eggs_to_start.0.eggs") == 0
    expect after.int_at("breeders.6.assigned") == 23 and after.int_at("experiments.0.short") == 0
    expect after.json_at("experiments.0.trays")
      == `[{"batch_id":1,"tray_id":1,"emerge_on":"2027-04-12","is_forecast":true,"moths":33}]`

    // Deaths come out of the experiment's moths, and not the breeders'.
    _ = record(1, "deaths", `{"count":50,"stage":"egg"}`)
    expect plan().int_at("breeders.6.assigned") == 23
    expect plan().int_at("experiments.0.assigned") == 9
  })
}

test "eggs that are kept cooler than the rearing temperature are asked for again" {
  on_saturday(() => {
    _ = add_incubator("A", 22, capacity: 20)
    book(30, in_days(45))
    todays_eggs = `[{"day":"2027-03-06","eggs":164}]`
    expect plan().json_at("eggs_to_start.0.days") == todays_eggs

    _ = enter("eggs", 164, today())
    expect emergence(1) == [(53, 79)]
    expect plan().json_at("eggs_to_start.0.days") == todays_eggs
    expect plan().int_at("experiments.0.assigned") == 0
      and plan().int_at("experiments.0.short") == 0
  })
}

test "poor survival in one batch raises the eggs for the next" {
  with_server(() => {
    tray = tray_of(enter("eggs", 180, "2027-02-24", add_incubator("A", 25)))
    _ = record(tray, "deaths", `{"count":116,"stage":"egg"}`)
    expect keeper().get("/survival").json_at("rates.egg") == "0.4000"
    expect plan().int_at("eggs_to_start.2.eggs") == 95
  })
}

test "eggs are listed in their week, whichever day of it they're for" {
  weekday = each(0..7)
  with_server(() => {
    book(30, "{fixtures.day(weekday + 7 + 45)}")
    planned = plan()
    expect planned.text_at("experiments.0.start.day") == "{fixtures.day(weekday + 7)}"

    // From Wednesday on, the next week's breeders could take its moths, so their eggs come forward.
    expect planned.int_at("eggs_to_start.1.eggs") == 48 + 68 + if weekday >= 2 { 48 } else { 0 }
  })
}

// Records all the eggs that the plan asks for today, as one batch.
fn start_todays_eggs() {
  due = json.parse(plan().body).at("eggs_to_start").item(0).at("days").item(0)
  expect due.at("day").text() == today()
  _ = enter("eggs", due.at("eggs").int(), today())
}

test "a start has enough moths of the right age, even once the breeders have taken theirs" {
  weekday = each(0..7)
  after_days(weekday, () => {
    set_spread()
    _ = add_incubator("A", 25)
    book(30, in_days(45))
    if weekday == 0 {
      expect plan().json_at("experiments.0.start") == `{"day":"2027-03-01","eggs":91}`
    }

    start_todays_eggs()
    expect set_aside_and_short("experiments.0") == (33, 0)
    expect assigned_days().sum(((_, moths)) => moths) == 33
    expect assigned_days().all(((day, _)) => 41 <= day <= 43)
  })
}
