// Scenes about the heat that insects need to emerge, and the days that a tray's adults come on.
import json
import server/scenarios { anonymous }
import /src/main { with_server }
import ./helpers {
  add_incubator, add_researcher, days_ago, emerge, emergence, enter, estimate, in_days, keeper,
  on_saturday, plan, record, set_spread, skip_days, today, whole_estimate,
}

with main

// ## Learning the timing

// Each run is some degree-days, and how many twentieths need them.
fn has_timing(adults: Int, runs: [(Str, Int)]) -> Bool {
  listed = runs.flat_map(((needed, twentieths)) => List.filled(twentieths, needed)).join(",")
  keeper().get("/timing").body == "\{\"degree_days\":[{listed}],\"adults\":{adults}\}"
}

test "the timing starts as the keeper's guess, whose spread has to fit in the pupal stage" {
  with_server(() => {
    expect has_timing(0, [("630.0", 20)])
    set_spread()
    shown = json.parse(add_researcher("ann").get("/timing").body)
    expect shown.at("degree_days").decode<List<F64>>()
      == List.filled_by(20, at => 601.5 + F64(at * 3))
    expect anonymous().get("/timing").status() == 401

    for body in [
      `{"growth":{"spread_degree_days":-1}}`,
      `{"growth":{"spread_degree_days":300}}`,
      `{"growth":{"pupa_degree_days":28}}`,
    ] {
      expect keeper().patch("/colony", body).status() == 400
    }
  })
}

test "a batch of eggs teaches the timing once nothing in it is developing" {
  with_server(() => {
    _ = (add_incubator("A", 25), enter("eggs", 100, days_ago(50)))
    for (count, days_old) in [(20, 44), (40, 45), (20, 46)] {
      emerge(1, count, days_ago(50 - days_old))
    }

    expect has_timing(0, [("630.0", 20)])

    _ = record(1, "deaths", `{"count":20,"stage":"pupa"}`)
    expect has_timing(80, [("630.0", 4), ("652.5", 4), ("667.5", 8), ("682.5", 4)])
    expect enter("eggs", 100, today()).text_at("trays.0.estimate.due_on") == in_days(45)

    expect keeper().delete("/entries/4").status() == 204
    expect has_timing(0, [("630.0", 20)])
    expect keeper().get("/batches/2").text_at("trays.0.estimate.due_on") == in_days(42)
  })
}

test "the timing isn't learned from larvae, or from adults that are far too early or late" {
  with_server(() => {
    _ = (
      add_incubator("A", 25),
      enter("larvae", 100, days_ago(50)),
      enter("eggs", 100, days_ago(70)),
    )
    for (tray, count, ago) in [(1, 100, 5), (2, 50, 60), (2, 50, 7)] {
      emerge(tray, count, days_ago(ago))
    }

    expect has_timing(0, [("630.0", 20)])
  })
}

test "adults teach their own tray's heat, by the current settings, for two years" {
  with_server(() => {
    _ = (add_incubator("A", 25), add_incubator("B", 20), enter("eggs", 20, days_ago(730)))
    _ = record(1, "splits", `{"count":10,"incubator_id":2,"day":"2025-04-10"}`)
    emerge(1, 10, days_ago(730 - 44))
    expect has_timing(0, [("630.0", 20)])

    // The new tray had 40 days in A, and then 4 in B.
    emerge(2, 10, days_ago(730 - 44))
    expect has_timing(20, [("630.0", 10), ("635.0", 5), ("652.5", 5)])
    _ = keeper().patch("/colony", `{"growth":{"base_celsius":11}}`)
    expect has_timing(20, [("591.5", 5), ("609.0", 5), ("630.0", 10)])

    skip_days(1)
    expect has_timing(0, [("630.0", 20)])
  })
}

test "correcting an incubator's first temperature changes the timing that it taught" {
  on_saturday(() => {
    _ = (add_incubator("A", 25, capacity: 20), enter("eggs", 100, days_ago(42)))
    emerge(1, 100, today())
    expect enter("eggs", 100, today()).text_at("trays.0.estimate.due_on") == in_days(42)
    expect has_timing(100, [("622.5", 17), ("630.0", 3)])

    _ = keeper().patch("/incubators/1", `{"first_celsius":24}`)
    expect has_timing(100, [("581.0", 17), ("630.0", 3)])
    expect keeper().get("/batches/2").text_at("trays.0.estimate.due_on") == in_days(39)
  })
}

test "once timing has been learned, the larvae's degree-days move the due day of pupae" {
  with_server(() => {
    _ = (add_incubator("A", 25), enter("eggs", 100, days_ago(42)))
    emerge(1, 100, today())
    expect enter("pupae", 100, today()).text_at("trays.0.estimate.due_on") == in_days(20)
    _ = keeper().patch("/colony", `{"growth":{"larva_degree_days":360}}`)
    expect keeper().get("/batches/2").text_at("trays.0.estimate.due_on") == in_days(14)
  })
}

// ## Emerging day by day

test "a tray emerges over several days, and a split shares each of them" {
  with_server(() => {
    set_spread()
    _ = add_incubator("A", 25)
    expect enter("pupae", 200, days_ago(10)).text_at("trays.0.estimate.due_on") == in_days(10)
    expect emergence(1) == [(9, 40), (10, 40), (11, 40), (12, 40)]

    _ = record(1, "splits", `{"count":50}`)
    expect emergence(1, 0) == [(9, 30), (10, 30), (11, 30), (12, 30)]
    expect emergence(1, 1) == [(9, 10), (10, 10), (11, 10), (12, 10)]
    expect enter("pupae", 4, days_ago(10)).json_at("trays.0.estimate.emergence") == "[]"
  })
}

test "adults that only make up the margin don't lower a later day, and any more do" {
  with_server(() => {
    set_spread()
    _ = (add_incubator("A", 25), enter("pupae", 200, days_ago(20)))
    expect emergence(1) == [(0, 81), (1, 40), (2, 40)]
    emerge(1, 45, days_ago(1))
    expect emergence(1) == [(0, 40), (1, 40), (2, 40)]
    emerge(1, 45, today())
    expect emergence(1) == [(1, 40), (2, 40)]
    emerge(1, 20, today())
    expect emergence(1) == [(1, 30), (2, 30)]

    _ = record(1, "splits", `{"count":30}`)
    expect emergence(1, 0) == [(1, 20), (2, 20)] and emergence(1, 1) == [(1, 10), (2, 10)]
  })
}

test "late adults are expected today, until the last twentieth is overdue" {
  with_server(() => {
    set_spread()
    _ = (
      add_incubator("A", 25),
      enter("pupae", 200, days_ago(25)),
      enter("pupae", 200, days_ago(26)),
    )
    expect emergence(1) == [(0, 162)] and estimate(1).contains(`"due_on":"2027-03-01"`)
    expect whole_estimate(2)
      == `{"stage":"pupa","degree_days":720.0,"is_overdue":true,"emergence":[]}`
    expect plan().json_at("overdue_trays") == "[2]"
  })
}
