// Scenes about the survival that's learned from batches.
import json
import /src/fixtures
import /src/main { with_server }
import ./helpers {
  DaysAgo, EarlyStage, Handful, add_incubator, book, counts, days_ago, emerge, enter, in_days,
  keeper, on_saturday, outcomes, plan, record, skip_days, today, tray_of,
}

with main

// ## Eggs, larvae and pupae

test "survival starts at the keeper's guess, and is learned from the stages that batches finish" {
  with_server(() => {
    expect keeper().get("/survival").json_at("egg_to_adult") == "0.5400"

    a = add_incubator("A", 25)
    finished = tray_of(enter("eggs", 180, "2027-01-10", a))
    _ = record(finished, "deaths", `{"count":90,"stage":"egg"}`)
    _ = record(finished, "deaths", `{"count":30,"stage":"larva"}`)
    _ = record(finished, "transfers", `{"count":10,"stage":"larva"}`)
    _ = record(finished, "deaths", `{"count":10,"stage":"pupa"}`)
    _ = record(finished, "emergences", `{"count":40,"day":"2027-02-24"}`)
    _ = record(
      finished,
      "deaths",
      `{"count":5,"stage":"adult","emerged_on":"2027-02-24","day":"2027-02-26"}`,
    )
    _ = record(finished, "breeders", `{"count":15,"emerged_on":"2027-02-24","day":"2027-02-26"}`)

    // These are larvae, so they only tell of eggs. The next are too young, and the last too old.
    for (day, deaths) in [
      ("2027-02-20", `{"count":10,"stage":"larva"}`),
      ("2027-03-01", `{"count":50,"stage":"egg"}`),
      ("2024-01-01", `{"count":100,"stage":"egg"}`),
    ] {
      _ = record(tray_of(enter("eggs", 100, day, a)), "deaths", deaths)
    }

    learned = keeper().get("/survival")
    expect learned.json_at("evidence.egg") == `{"survived":190,"died":90}`
    expect learned.json_at("evidence.larva") == `{"survived":50,"died":25}`
    expect learned.json_at("evidence.pupa") == `{"survived":40,"died":10}`
    expect learned.json_at("evidence.adult_days") == `{"survived":140,"died":5}`
    expect learned.json_at("rates")
      == `{"egg":0.6866,"larva":0.6842,"pupa":0.8285,"adult_per_day":0.9672}`
  })
}

test "giving away the larvae that survived doesn't make the stage look deadlier" {
  given_away = each(0, 600, 750)
  with_server(() => {
    // These are pupae by now. They did just as the first settings guess.
    tray = tray_of(enter("eggs", 1250, "2027-02-04", add_incubator("A", 25)))
    _ = record(tray, "deaths", `{"count":250,"stage":"egg","day":"2027-02-08"}`)
    _ = record(tray, "deaths", `{"count":250,"stage":"larva","day":"2027-02-23"}`)
    if given_away > 0 {
      body = json.object().put("count", given_away).put("stage", "larva").put("day", "2027-02-24")
      expect record(tray, "transfers", body.finish()).status() == 201
    }

    expect keeper().get("/survival").json_at("rates.larva") == "0.7500"
    expect plan().int_at("eggs_to_start.8.eggs") == 48
  })
}

test "a batch is forgotten after two years" {
  with_server(() => {
    a = add_incubator("A", 25)
    _ = record(tray_of(enter("eggs", 7, "2025-03-01", a)), "deaths", `{"count":7,"stage":"egg"}`)
    _ = record(tray_of(enter("eggs", 5, "2025-02-28", a)), "deaths", `{"count":5,"stage":"egg"}`)
    expect keeper().get("/survival").int_at("evidence.egg.died") == 7
  })
}

type Tenths = Int where 0 <= it <= 6

// On one day some of a tray's insects are found dead, and some are given away.
data Losses { died: Tenths, transferred: Tenths, is_transfer_first: Bool }

test "a stage's survival is the share that lived through each day, whatever was given away" (
  stage: EarlyStage,
  days: [Losses; 3],
  is_recorded_backwards: Bool,
) {
  set_time_limit(120s)

  // There are enough insects for every share to be a whole number.
  var living = 1_000_000, in_thousandths = 1, diary = List<List<(Text, Text)>>()
  for number, losses in days {
    var records = List<(Text, Text)>()
    for is_transfer in [losses.is_transfer_first, not losses.is_transfer_first] {
      count = living * (if is_transfer { losses.transferred } else { losses.died }) / 10
      if count == 0 { continue }

      living -= count
      body = json.object().put("count", count).put("stage", stage.name)
      what = if is_transfer { "transfers" } else { "deaths" }
      records.push((what, body.put("day", "{fixtures.day(number - 5)}").finish()))
    }

    diary.push(records)
    in_thousandths *= 10 - losses.died
  }

  if is_recorded_backwards { diary.reverse() }

  with_server(() => {
    tray = tray_of(enter("eggs", 1_000_000, "2027-01-15", add_incubator("A", 25)))
    for records in diary {
      for (what, body) in records { expect record(tray, what, body).status() == 201 }
    }

    _ = record(tray, "emergences", json.object().put("count", living).finish())

    // The deaths are in that proportion to the survivors, to the nearest whole one above.
    learned = keeper().get("/survival")
    expect learned.int_at("evidence.{stage.name}.survived") == living
    expect learned.int_at("evidence.{stage.name}.died")
      == (living * (1000 - in_thousandths)).ceil_div(in_thousandths)
  })
}

// ## Adults

// Whether so many days of adults have been learned from, and give this rate.
fn has_adult_days(survived: Int, died: Int, rate: Str) -> Bool {
  outcomes()[6..] == [survived, died]
    and keeper().get("/survival").json_at("rates.adult_per_day") == rate
}

test "adults that die are gone at once, but are only learned from once that day is over" {
  on_saturday(() => {
    _ = (add_incubator("A", 25, capacity: 20), enter("pupae", 220, days_ago(20)))
    emerge(1, 200, today())
    book(30, in_days(45))
    dead = json.object().put("count", 10).put("stage", "adult").put("emerged_on", today())
    _ = record(1, "deaths", dead.finish())
    expect counts(1) == [210, 0, 10, 0] and has_adult_days(0, 0, "0.9800")
    expect plan().int_at("experiments.0.to_set_aside") == 33
    expect plan().text_at("eggs_to_start.0.days.0.day") == today()
    expect plan().int_at("eggs_to_start.0.days.0.eggs") == 164

    skip_days(1)
    expect has_adult_days(190, 10, "0.9527")
    _ = record(1, "deaths", dead.finish())
    expect has_adult_days(190, 10, "0.9527")
    skip_days(1)
    expect has_adult_days(370, 20, "0.9502")
  })
}

type AdultEnd = deaths | transfers | breeders | still_alive

// Some adults, and what became of them so many days after they emerged, or else today.
data Life { count: Handful, emerged_ago: DaysAgo, end: AdultEnd, days_later: DaysAgo }

test "adults teach one outcome for each day that they lived through or died on, once it's over" (
  lives: [Life; 5],
) {
  set_time_limit(120s)
  on_saturday(() => {
    _ = (add_incubator("A", 25), enter("pupae", 60, days_ago(20)))
    var survived = 0, died = 0
    for Life { count, emerged_ago, end, days_later } in lives {
      emerge(1, count, days_ago(emerged_ago))
      ended_ago = max(emerged_ago - days_later, 0)
      var body = json.object().put("count", count).put("emerged_on", days_ago(emerged_ago))
      if end != :breeders { body = body.put("stage", "adult") }
      if end != :still_alive {
        expect record(1, end.name, body.put("day", days_ago(ended_ago)).finish()).status() == 201
      }

      for ago in 1..emerged_ago + 1 {
        if end == :still_alive or ago > ended_ago { survived += count }
        if end == :deaths and ago == ended_ago { died += count }
      }
    }

    expect outcomes()[6..] == [survived, died]
  })
}
