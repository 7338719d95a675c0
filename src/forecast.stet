// When a tray's developing insects will emerge, and how many of them can be counted on.
part proofs/forecast

import time { Date }
import ./allocation { Lot }
import ./calendar
import ./census { Count, PositiveCount }
import ./colony { Colony }
import ./crop
import ./development { Celsius, DegreeDays, Growth }
import ./emergence { Emerged, History }
import ./survival { Chance, Survival }
import ./timing { Spread, Timing }

// Adults that came out on a day when their tray had this much heat.
pub data Turnout { heat: DegreeDays, adults: Emerged }

// A tray's `emergence.Diary`, with the heat of each day, in order.
pub data Turnouts { count: Count = 0, days: List<Turnout> = [] }

// The insects in one tray that haven't emerged yet.
pub data Brood {
  batch_id: Int,
  tray_id: Int,
  incubator_id: Int,
  celsius: Celsius,
  count: Count,
  emerged: Emerged,  // Their share of the adults that have come out, here or before a split.
  turnouts: Turnouts = Turnouts {},
  has_begun_to_emerge: Bool,
  heat: DegreeDays,
  is_overdue: Bool,
}

// Adults don't all come out on the estimated day, so a tray has this long before it's given up on.
const grace_days = 3

// All of an overdue tray should have emerged a while ago, and nothing has come out of it lately.
// What's left in it is likely to be dead. `heat_before` gives the heat that it had before a day.
pub fn is_overdue(
  timing: Timing,
  today: Date,
  last_emerged_on: Date?,
  heat_before: fn(Date) -> DegreeDays,
) -> Bool {
  cutoff = calendar.after(today, -grace_days - 1)
  if last_emerged_on is some(day) and day > cutoff { return false }
  heat_before(cutoff) >= timing.last()
}

// Returns each insect's chance of becoming an adult, less the keeper's margin.
pub fn chance_to_emerge(colony: Colony, rates: Survival, heat: DegreeDays) -> Chance {
  colony.with_margin(full_chance(colony.growth, rates, heat))
}

// Dead larvae are seen as they die, so only the rest of that stage's losses are still to come. Dead
// eggs and pupae only show when the others hatch or emerge.
fn full_chance(growth: Growth, rates: Survival, heat: DegreeDays) -> Chance {
  match growth.stage_at(heat) {
    :egg => rates.egg_to_adult()
    :larva => {
      loss = survival.certain - rates.larva.units
      to_come =
        (loss * (growth.heat_to_pupate() - heat).units).ceil_div(growth.larva_degree_days.units)
      survival.both(Chance.units(survival.certain - to_come), rates.pupa)
    }
    :pupa | :adult => rates.pupa
  }
}

// ## Day by day

// A forecast is worked out exactly, in parts of an adult. They allow for the six decimal places of
// `Emerged`, the four of a chance, and twentieths.
type Parts = Int where 0 <= it <= 1_000_000 * parts_per_moth

const parts_per_moth = 1_000_000 * crop.certain_on_one_day

fn parts_of(adults: Emerged) -> Parts { adults.units * crop.certain_on_one_day }

// What a brood is expected to give, if its incubator stays as it is.
pub data Forecast {
  spread: Spread,
  chance: Chance,
  full_chance: Chance,  // This one has no margin taken off.
  count: Count,
  emerged: Emerged,
  in_margin: Parts,  // Of the adults that have emerged, these only made up the margin.
} where chance <= full_chance

pub fn Brood.forecast(self, colony: Colony, rates: Survival, timing: Timing) -> Forecast {
  claim result.count == @count and result.emerged == @emerged
  claim result.chance == chance_to_emerge(colony, rates, @heat)
  claim if every turnout in @turnouts.days {
    every needed in timing.degree_days { turnout.heat < needed }
  } {
    result.in_margin == 0
  }

  claim if @is_overdue {
    every due in result.spread.due { due is none }
  } else {
    result.spread == timing.spread(colony.growth, @heat, @celsius)
  }

  full = full_chance(colony.growth, rates, @heat)
  chance = colony.with_margin(full)
  Forecast {
    spread: if @is_overdue { Spread {} } else { timing.spread(colony.growth, @heat, @celsius) },
    chance,
    full_chance: full,
    count: @count,
    emerged: @emerged,
    in_margin: share_of(@turnouts.in_margin(timing, chance, full), @count, @turnouts.count),
  }
}

// Each day's adults first make up what was forecast up to that day, and then the margin on that.
// Returns those that went to a margin.
fn Turnouts.in_margin(self, timing: Timing, chance: Chance, full: Chance) -> Parts {
  claim if every turnout in @days {
    every needed in timing.degree_days { turnout.heat < needed }
  } {
    result == 0
  }

  brood = @count * 1_000_000 + @days.sum(day => day.adults.units)
  var seen = 0, in_margin = 0
  for Turnout { heat, adults } in @days {
    seen += parts_of(adults)
    due = brood * timing.degree_days.count(needed => needed <= heat)
    beyond_forecast = min(seen, due * full.units) - due * chance.units
    in_margin += (beyond_forecast - in_margin).clamp(0, parts_of(adults))
  }

  in_margin
}

// Returns the share that goes with `count` of the developing insects, of which there were `of_all`.
fn share_of(parts: Parts, count: Count, of_all: Count) -> Parts {
  if count >= of_all { parts } else { Int(i128(parts) * count / of_all) }
}

// Returns the parts that each twentieth of the brood gives, counting those that have emerged.
fn Forecast.per_twentieth(self, chance: Chance) -> Int {
  (@count * 1_000_000 + @emerged.units) * chance.units
}

// Adults that have emerged use up the forecast, so that the dead pupae they leave aren't counted
// on.
fn Forecast.parts_left(self) -> Int {
  in_all = min(@per_twentieth(@chance) * 20 + @in_margin, @per_twentieth(@full_chance) * 20)
  max(in_all - parts_of(@emerged), 0)
}

// Adults come off today and the days before, and only then off the later days, in proportion.
pub fn Forecast.moths_on(self, day: Int) -> Size {
  // Until adults come out, each twentieth gives a twentieth of the expected survivors.
  claim if @emerged == 0 and @in_margin == 0 {
    result == crop.moths_of(@count, @chance, @spread.count_on(day))
  }

  due_later = 20 - @spread.twentieths_on(0)
  later = min(@parts_left(), @per_twentieth(@chance) * due_later)
  if day == 0 { return (@parts_left() - later) / parts_per_moth }
  if later == 0 { return 0 }

  proof days_cancel(@count * @chance.units * @spread.count_on(day), due_later)
  later * @spread.twentieths_on(day) / (due_later * parts_per_moth)
}

// Returns the moths of each day that some twentieth is due on, even if they round down to none.
pub fn Forecast.lots(self) -> List<Lot> {
  claim timing.is_ascending(result.map(lot => lot.day))
  claim every lot in result {
    @spread.count_on(lot.day) > 0 and lot.moths == @moths_on(lot.day)
  }

  @spread.days().map(day => Lot { day, moths: @moths_on(day) })
}
