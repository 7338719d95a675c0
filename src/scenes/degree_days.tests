// Scenes about the heat that a tray has had, and the day that it's due.
import json
import /src/main { with_server }
import ./helpers {
  add_incubator, add_researcher, days_ago, enter, estimate, in_days, keeper, move, on_saturday,
  record, split, today, tray_of, whole_estimate,
}

with main

// ## Trays

test "each tray's estimate follows its own temperatures, and its parent's before a split" {
  with_server(() => {
    (a, b) = (add_incubator("A", 25), add_incubator("B", 20))
    tray = tray_of(enter("eggs", 100, "2027-02-19", a))
    _ = record(tray, "splits", `{"count":40,"incubator_id":2,"day":"2027-02-25"}`)
    expect estimate(1, 0)
      == `{"stage":"larva","degree_days":150.0,"due_on":"2027-04-02","is_overdue":false}`
    expect estimate(1, 1)
      == `{"stage":"larva","degree_days":130.0,"due_on":"2027-04-20","is_overdue":false}`

    // These are recorded late. The parent spent two days in B, and B was broken for one of them.
    _ = (move(tray, b, "2027-02-21"), move(tray, a, "2027-02-23"))
    for (day, celsius) in [
      ("2027-01-01", 5),
      ("2027-02-01", 20),
      ("2027-02-22", 4),
      ("2027-02-23", 20),
    ] {
      body = json.object().put("day", day).put("celsius", celsius).finish()
      _ = keeper().post("/incubators/{b}/temperatures", body)
    }

    expect estimate(1, 0).contains(`"degree_days":130.0`)
    expect estimate(1, 1).contains(`"degree_days":110.0`)
  })
}

test "a move that's recorded late doesn't take along a tray that was split off afterwards" {
  on_saturday(() => {
    _ = (add_incubator("A", 25, capacity: 20), add_incubator("B", 18))
    _ = enter("eggs", 200, days_ago(30))
    split(1, 100, days_ago(20))
    _ = move(1, 2, days_ago(25))

    batch = keeper().get("/batches/1")
    for (at, incubator_id, degree_days, due_in) in [(0, 2, "275.0", 45), (1, 1, "415.0", 15)] {
      expect batch.int_at("trays.{at}.incubator_id") == incubator_id
      expect batch.json_at("trays.{at}.estimate.degree_days") == degree_days
      expect batch.text_at("trays.{at}.estimate.due_on") == in_days(due_in)
    }
  })
}

test "a tray is due by its incubator's latest temperature" {
  with_server(() => {
    _ = enter("eggs", 100, "2027-02-19", add_incubator("A", 20))
    _ = keeper().post("/incubators/1/temperatures", `{"celsius":25,"day":"2027-02-01"}`)

    // It has had 150 degree-days, and the other 480 take 48 days at today's 20 °C.
    expect estimate(1)
      == `{"stage":"larva","degree_days":150.0,"due_on":"2027-04-18","is_overdue":false}`
  })
}

test "a tray that's overdue or kept in the cold has no date" {
  with_server(() => {
    tray = tray_of(enter("eggs", 100, "2027-01-14", add_incubator("A", 25)))
    expect estimate(1) == `{"stage":"pupa","degree_days":690.0,"is_overdue":true}`
    _ = record(tray, "emergences", `{"count":1}`)
    expect estimate(1).contains(`"due_on":"2027-03-01"`)

    _ = enter("eggs", 100, "2026-01-01", add_incubator("Fridge", 4))
    expect estimate(2) == `{"stage":"egg","degree_days":0.0,"is_overdue":false}`
  })
}

// ## An incubator's readings

fn record_celsius(celsius: Int, day: Str) {
  body = json.object().put("celsius", celsius).put("day", day)
  expect keeper().post("/incubators/1/temperatures", body.finish()).status() == 201
}

// Whether batch 1 is pupae with so many degree-days, which are due in so many days.
fn has_pupae(degree_days: Int, due_in: Int) -> Bool {
  shown = json.parse(whole_estimate(1))
  shown.at("stage").text() == "pupa"
    and shown.at("degree_days").json() == "{degree_days}.0"
    and shown.at("due_on").text() == in_days(due_in)
}

test "a reading for yesterday's power cut only takes yesterday's heat" {
  on_saturday(() => {
    _ = (add_incubator("A", 25), enter("eggs", 200, days_ago(30)))
    expect has_pupae(450, due_in: 12)
    record_celsius(5, days_ago(1))
    expect has_pupae(435, due_in: 13)
    expect keeper().get("/incubators").json_at("items.0.celsius") == "25.0"
    expect keeper().get("/incubators").json_at("items.0.first_celsius") == "25.0"
  })
}

test "a reading for the day that an incubator was added leaves the days before, which a keeper corrects" {
  on_saturday(() => {
    _ = (add_incubator("A", 25), enter("eggs", 200, days_ago(30)))
    record_celsius(18, today())
    expect has_pupae(450, due_in: 23)

    corrected = keeper().patch("/incubators/1", `{"first_celsius":22}`)
    expect corrected.json_at("celsius") == "18.0" and corrected.json_at("first_celsius") == "22.0"
    expect keeper().get("/incubators/1/temperatures").json_at("items")
      == `[{"day":"2027-03-06","celsius":18.0}]`

    expect keeper().patch("/incubators/1", `{"first_celsius":61}`).status() == 400
    expect add_researcher("ann").patch("/incubators/1", `{"first_celsius":20}`).status() == 403
    expect keeper().patch("/incubators/1", `{"capacity":3}`).status() == 200
    expect has_pupae(360, due_in: 34)
  })
}

type PastDays = Int where 0 <= it <= 8
type Warmth = Int where 5 <= it <= 32

test "a reading only changes the heat from its own day until the next reading" (
  added_at: Warmth,
  days_old: PastDays,
  readings: [(PastDays, Warmth); 5],
) {
  set_time_limit(120s)
  with_server(() => {
    _ = (add_incubator("A", added_at), enter("eggs", 10, days_ago(days_old)))

    // These are by days ago. Adding the incubator gave it today's reading.
    var temperatures = List<Int>.filled(9, added_at), read_on = Set<Int>.of([0])
    for (ago, celsius) in readings {
      record_celsius(celsius, days_ago(ago))
      read_on.add(ago)
      for day in reverse 0..ago + 1 {
        if day < ago and read_on.has(day) { break }
        temperatures[day] = celsius
      }

      heat = temperatures[1..days_old + 1].sum(that_day => max(that_day - 10, 0))
      expect json.parse(whole_estimate(1)).at("degree_days").json() == "{heat}.0"
    }
  })
}
