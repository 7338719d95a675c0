// What a later plan might move for the weeks that are short of breeders.
//
// Breeders come first, so that plan would take the insects even if an experiment had been promised
// them. A move that's no use today may be possible on another day: the timing changes as a tray
// develops, a place comes free, or eggs are started that could go somewhere warmer.
import ./allocation { Lot, Need, Window }
import ./development { Celsius, DegreeDays, Growth }
import ./lab { Lab }
import ./survival { Chance }
import ./timing { Timing }

pub type Shortage {
  growth: Growth,
  timing: Timing,
  weeks: List<Need>,
  coolest: Celsius,
  warmest: Celsius,
  per_moth: Size,  // The most moths that a tray may lose, for each that it gives a week.
}

// `weeks` has what each week lacks, if it's too late for eggs.
pub fn Shortage.new(state: Lab, weeks: [Need]) -> Shortage {
  usable = state.incubators
    .filter(incubator => incubator.capacity > 0 and state.colony.limits.allow(incubator.celsius))
    .map(incubator => incubator.celsius)

  // With nowhere to go, no temperature is cooler or warmer than a tray's own.
  (coolest, warmest) = (usable.min() else 60, usable.max() else -20)

  // Only some of a move's moths are the right age. A week may also be made up one moth at a time,
  // and each of those splits may lose one to rounding.
  in_week = fewest_in_a_week(state.timing, state.colony.growth.heat_per_day(coolest))
  Shortage {
    growth: state.colony.growth,
    timing: state.timing,
    weeks: weeks.filter(week => week.moths > 0),
    coolest,
    warmest,
    per_moth: 20.ceil_div(in_week) + 1,
  }
}

// Returns the fewest twentieths of a tray that are sure to emerge in any week that it's due in.
fn fewest_in_a_week(timing: Timing, per_day: DegreeDays) -> Int {
  var fewest = 20
  for days_before in 0..=6 {
    first = timing.middle() - per_day * days_before
    fewest = min(fewest, timing.degree_days.count(needed => first <= needed <= first + per_day * 6))
  }

  fewest
}

pub spec fn Shortage.is_empty(self) -> Bool { @weeks.is_empty() }

// Returns whether what's held would cover a move that gives a week only some of what it lacks. One
// of a few insects may not be, since each of its days is rounded down.
pub fn Shortage.covers(self, count: Size, chance: Chance, moths: Size) -> Bool {
  survival.survivors(count, chance) < moths * @per_moth
}

// Returns the most moths that could be taken from insects that will have had this much heat on
// `day`, and are kept at this temperature.
fn Shortage.may_take(self, heat: DegreeDays, celsius: Celsius, day: Int = 0) -> Size {
  if @weeks_within(@timing.middle(), @timing.middle(), heat, celsius, day).is_empty() { return 0 }

  // The move that makes a week up may need another moth on each of its days, because of rounding.
  rounding = if @timing.is_spread() { 20 } else { 0 }
  @weeks_within(@timing.first(), @timing.last(), heat, celsius, day)
    .sum(week => week.moths * @per_moth + rounding)
}

// Returns the weeks that such insects could be steered into, if they need from `least` to `most`.
fn Shortage.weeks_within(
  self,
  least: DegreeDays,
  most: DegreeDays,
  heat: DegreeDays,
  celsius: Celsius,
  day: Int,
) -> List<Need> {
  due = @due_days(least, most, heat, min(celsius, @coolest), max(celsius, @warmest)) else return []
  @weeks.filter(week => week.window.overlaps(Window {
    first: day + due.first,
    last: day + due.last,
  }))
}

// Returns the days that they could be due on, if they're kept between these temperatures.
fn Shortage.due_days(
  self,
  least: DegreeDays,
  most: DegreeDays,
  heat: DegreeDays,
  coolest: Celsius,
  warmest: Celsius,
) -> Window? {
  Window {
    first: try @growth.days_to_reach(least, heat, warmest),
    last: @growth.days_to_reach(most, heat, coolest) else development.longest_forecast,
  }
}

// So many trays that develop alike: the moths that they give in all, and those that a plan counts
// on.
pub data Alike { count: Size = 0, moths: Size = 0, lots: List<Lot> = [] }

pub fn Alike.add(edit self, moths: Size, take lots: List<Lot>) {
  @count += 1
  @moths += moths
  @lots.append(lots)
}

// Returns the moths that each of their days would lose, if the most were taken.
pub fn Shortage.held_lots(self, heat: DegreeDays, celsius: Celsius, trays: Alike) -> List<Lot> {
  taken = @may_take(heat, celsius)
  if taken == 0 { return [] }

  spread = @timing.spread(@growth, heat, celsius)
  spread.days().map(day => {
    left = max(trays.moths - taken, 0) * spread.twentieths_on(day) / 20
    Lot {
      day,
      moths: max(trays.lots.sum(lot => if lot.day == day { lot.moths } else { 0 }) - left, 0),
    }
  })
}

// Returns how many more such insects it takes, to leave as many moths once those are held.
pub fn Shortage.extra(
  self,
  chance: Chance,
  heat: DegreeDays,
  celsius: Celsius,
  day: Int = 0,
) -> Size {
  claim if @is_empty() { result == 0 }

  taken = @may_take(heat, celsius, day)
  if taken == 0 { return 0 }

  // What's left is rounded down before it's shared among the days.
  survival.needed_for(if @timing.is_spread() { taken + 1 } else { taken }, chance)
}

// Returns how many insects have to stay in such a tray, beyond those that are assigned. Once it's
// split, rounding may hold one more moth on each of its days.
pub fn Shortage.slack(self, chance: Chance, heat: DegreeDays, celsius: Celsius) -> Size {
  is_held = @timing.is_spread() and @may_take(heat, celsius) > 0
  if is_held { survival.needed_for(21, chance) } else { 0 }
}

// Returns how many places later moves may take at a temperature. A week may need one for each tray
// that could be steered into it there, and one for new eggs, but no more than the moths it lacks.
pub fn Shortage.places_at(self, there: Celsius, alike: Map<(DegreeDays, Celsius), Alike>) -> Size {
  middle = @timing.middle()
  new_eggs = @growth.days_to_reach(middle, 0, there)
  var places = @weeks.map(week => {
    if new_eggs is some(days) and days <= week.window.last { 1 } else { 0 }
  })

  for (heat, here), trays in alike {
    if here == there { continue }

    due = @due_days(middle, middle, heat, min(here, there), max(here, there)) else continue
    for at, Need { window, .. } in @weeks {
      // A tray that will all emerge in a week can't give it any more.
      if window.overlaps(due) and @timing.twentieths_in(window, @growth, heat, here) < 20 {
        places[at] += trays.count
      }
    }
  }

  List.filled_by(@weeks.size, at => min(places[at], @weeks[at].moths)).sum()
}
