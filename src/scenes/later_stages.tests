// Scenes about batches that are entered as larvae or pupae.
import json
import /src/main { with_server }
import ./helpers {
  Handful, add_incubator, book, counts, days_ago, emergence, enter, estimate, estimates,
  finish_batch, keeper, moths_forecast, outcomes, plan, record, stage_rates, tray_of,
  without_emergence,
}

with main

test "pupae that were bought don't change the eggs that the colony needs" {
  with_server(() => {
    _ = add_incubator("A", 25)
    _ = enter("pupae", 200, days_ago(10))
    expect stage_rates() == ["0.8000", "0.7500", "0.9000"]
    expect plan().int_at("eggs_to_start.10.eggs") == 48
  })
}

test "a batch has exactly one starting count, and is shown with it" {
  field = each("eggs", "larvae", "pupae")
  with_server(() => {
    _ = add_incubator("A", 25)
    for body in [
      `{"eggs":5,"pupae":5,"incubator_id":1}`,
      `{"eggs":5,"larvae":5,"incubator_id":1}`,
      `{"larvae":5,"pupae":5,"incubator_id":1}`,
      `{"incubator_id":1}`,
      `{"larvae":0,"incubator_id":1}`,
      `{"pupae":1000001,"incubator_id":1}`,
      `{"pupae":5,"adults":5,"incubator_id":1}`,
    ] {
      expect keeper().post("/batches", body).status() == 400
    }

    shown = `{"id":1,"collected_on":"2027-02-19","` + field + `":1000000,"living":1000000`
    expect enter(field, 1_000_000, days_ago(10)).body.starts_with(shown)
    expect keeper().get("/batches/1").body.starts_with(shown)
    expect keeper().get("/batches").json_at("items") == "[{shown}\}]"
  })
}

test "pupae begin with the degree-days of the earlier stages, by the current settings" {
  with_server(() => {
    _ = (add_incubator("A", 25), enter("pupae", 200, days_ago(10)))
    expected = `{"stage":"pupa","degree_days":480.0,"due_on":"2027-03-11","is_overdue":false}`
    expect estimate(1) == expected

    book(500, "2027-03-11", ages: (0, 0))  // This takes all that emerge on the day.
    expect moths_forecast() == 162

    _ = record(1, "splits", `{"count":50}`)
    expect estimate(1, 0) == expected and estimate(1, 1) == expected
    _ = keeper().patch("/colony", `{"growth":{"larva_degree_days":300}}`)
    for tray in [0, 1] { expect estimate(1, tray) == expected.replace("480", "510") }
  })
}

test "larvae are forecast with the losses that are still to come" {
  with_server(() => {
    _ = (add_incubator("A", 25), enter("larvae", 100, days_ago(6)))
    expect estimate(1)
      == `{"stage":"larva","degree_days":150.0,"due_on":"2027-04-02","is_overdue":false}`
    book(500, "2027-04-02", ages: (0, 0))  // This takes all that emerge on the day.
    expect moths_forecast() == 67 and emergence(1) == [(32, 67)]
  })
}

test "larvae teach the survival of pupae, and not their own" {
  with_server(() => {
    _ = (add_incubator("A", 25), enter("larvae", 100, days_ago(38)))
    _ = record(1, "deaths", `{"count":20,"stage":"larva"}`)
    _ = record(1, "deaths", `{"count":16,"stage":"pupa"}`)
    _ = record(1, "emergences", `{"count":64}`)
    expect keeper().get("/batches/1").int_at("larvae") == 100 and counts(1) == [64, 0, 36, 0]
    expect stage_rates() == ["0.8000", "0.7500", "0.8200"]
  })
}

test "a death or transfer is refused in a stage before the batch began, in any of its trays" {
  (field, refused) = each(("eggs", 0), ("larvae", 1), ("pupae", 2))
  with_server(() => {
    _ = (add_incubator("A", 25), enter(field, 200, days_ago(20)))
    _ = record(1, "splits", `{"count":50}`)
    for tray in [1, 2] {
      for what in ["deaths", "transfers"] {
        for at, stage in ["egg", "larva", "pupa"] {
          reply = record(tray, what, json.object().put("count", 1).put("stage", stage).finish())
          expect reply.status() == if at < refused { 409 } else { 201 }
          if at < refused { expect reply.text_at("code") == "before_first_stage" }
        }
      }
    }

    taken = (3 - refused) * 2
    expect counts(1) == [200 - taken * 2, 0, taken, taken]
  })
}

test "adults are entered as pupae that then emerged, and teach nothing about earlier stages" {
  with_server(() => {
    _ = (add_incubator("A", 25), enter("pupae", 200, days_ago(20)))
    expect record(1, "deaths", `{"count":1,"stage":"larva"}`).status() == 409
    expect record(1, "transfers", `{"count":1,"stage":"egg"}`).status() == 409
    expect keeper().get("/batches/1/entries").int_at("items.size") == 0

    expect record(1, "emergences", `{"count":200}`).status() == 201
    expect stage_rates() == ["0.8000", "0.7500", "0.9000"]
  })
}

// ## Against a batch of eggs

type LaterStage = larva | pupa
type DaysSince = Int where 0 <= it <= 45
type Deed = move | split | death | transfer | emergence | adult_death

type Percent = Int where 0 <= it <= 100

// `percent` of the days since the batch was entered have passed when it's done.
data Event { deed: Deed, tray: u8, is_pupa: Bool, count: Handful, percent: Percent }

// Records what it can of a history, in the batch whose first tray this is. Returns each status.
fn record_history(first_tray: Int, stage: LaterStage, days_old: Int, events: [Event]) -> List<Int> {
  var tray_ids: List<Int> = [first_tray], statuses = List<Int>()
  for Event { deed, tray, is_pupa, count, percent } in events {
    day = days_ago(days_old - days_old * percent / 100)
    (dated, counted) = (json.object().put("day", day), json.object().put("count", count))
    staged = counted.put("stage", if is_pupa { "pupa" } else { stage.name })
    (what, body) = match deed {
      :move => ("moves", dated.put("incubator_id", 2))
      :split => ("splits", dated.put("count", count * 3))
      :death => ("deaths", staged.put("day", day))
      :transfer => ("transfers", staged.put("day", day))
      :emergence => ("emergences", counted.put("day", days_ago(min(days_old, 2))))
      :adult_death =>
        ("deaths", counted.put("stage", "adult").put("emerged_on", days_ago(min(days_old, 2))))
    }

    reply = record(tray_ids[Int(tray) % tray_ids.size], what, body.finish())
    if deed == :split and reply.status() == 201 { tray_ids.push(reply.int_at("new_tray_id")) }
    statuses.push(reply.status())
  }

  statuses
}

test "larvae or pupae develop as eggs of their age would, and teach just the later stages" (
  stage: LaterStage,
  days_old: DaysSince,
  events: [Event; 6],
  is_finished: Bool,
) {
  set_time_limit(120s)
  (field, days_before, untaught) = match stage {
    :larva => ("larvae", 4, 4)
    :pupa => ("pupae", 22, 6)
  }

  with_server(() => {
    _ = (add_incubator("A", 25), add_incubator("B", 20))
    statuses =
      record_history(tray_of(enter(field, 100, days_ago(days_old))), stage, days_old, events)
    estimated = estimates(1).map(shown => shown.map(without_emergence))
    if is_finished { finish_batch(1) }
    taught = outcomes()
    expect taught[..untaught].all(count => count == 0)

    // The same happens to a batch of eggs, which adds as much again to the later stages.
    twin = tray_of(enter("eggs", 100, days_ago(days_old + days_before)))
    expect record_history(twin, stage, days_old, events) == statuses
    expect estimates(2).map(shown => shown.map(without_emergence)) == estimated
    if is_finished { finish_batch(2) } else { expect estimates(2) == estimates(1) }
    expect outcomes()[untaught..] == taught[untaught..].map(count => count * 2)
  })
}
