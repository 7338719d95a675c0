// Learns how much heat insects need to emerge, which isn't the same for all of a tray.
import json { Json }
import ./allocation { Window }
import ./development { Celsius, DegreeDays, Growth }

// Insects that needed the same heat to emerge.
pub data Sample { needed: DegreeDays, count: Size }

// Adults got the heat that they needed at some time in their last day, so this takes the mean.
pub fn Sample.between(heat_the_day_before: DegreeDays, heat: DegreeDays, count: Size) -> Sample {
  Sample { needed: DegreeDays.units((heat_the_day_before + heat).units.ceil_div(2)), count }
}

// What each twentieth of a tray needs, in order, and how many adults that was learned from.
pub data Timing is Json { degree_days: [DegreeDays; 20], adults: Size }

pub fn Timing.new(growth: Growth, seen: [Sample]) -> Timing {
  // A sample that's a whole pupal stage from the keeper's total is a mistake in the records.
  believed = seen.filter(sample => {
    (sample.needed.units - growth.heat_to_emerge().units).abs() < growth.pupa_degree_days.units
  })

  in_order = (guess(growth) + believed).sorted_by(sample => sample.needed.units)
  adults = believed.sum(sample => sample.count)
  var degree_days = [DegreeDays.units(0); 20]
  for at in 0..20 {
    degree_days[at] = needed_at(in_order, ((adults + 20) * (2 * at + 1)).ceil_div(40))
  }

  Timing { degree_days, adults }
}

// The keeper's guess counts as 20 insects, whose degree-days are evenly spaced and rounded up.
fn guess(growth: Growth) -> List<Sample> {
  (total, spread) = (growth.heat_to_emerge().units, growth.spread_degree_days.units)
  List.filled_by(20, at => Sample {
    needed: DegreeDays.units(total - spread + (2 * spread * at).ceil_div(19)),
    count: 1,
  })
}

// The first insect's place is 1.
fn needed_at(in_order: [Sample], place: Int) -> DegreeDays {
  var passed = 0
  for sample in in_order {
    passed += sample.count
    if passed >= place { return sample.needed }
  }

  panic("no place is after the last insect's")
}

// A tray is due with its tenth twentieth.
pub fn Timing.middle(self) -> DegreeDays { @degree_days[9] }
pub fn Timing.first(self) -> DegreeDays { @degree_days[0] }
pub fn Timing.last(self) -> DegreeDays { @degree_days[19] }

pub fn Timing.is_spread(self) -> Bool { @first() < @last() }

// Whether every twentieth needs the same heat.
pub spec fn Timing.is_uniform(self) -> Bool {
  every needed in @degree_days { needed == @degree_days[9] }
}

// ## When a tray emerges

pub type Twentieths = Int where 0 <= it <= 20

// The days until each twentieth of a tray is due. It's none for one that isn't counted on.
pub data Spread { due: [Int?; 20] = [none; 20] }

// It's for insects that have had this much heat, and stay at this temperature.
pub fn Timing.spread(self, growth: Growth, heat: DegreeDays, celsius: Celsius) -> Spread {
  claim every at, needed in @degree_days {
    match result.due[at] {
      some(days) => growth.is_due_in(days, needed, heat, celsius)
      none => heat + growth.heat_per_day(celsius) * development.longest_forecast < needed
    }
  }

  claim if @is_uniform() { result.is_one_day() }

  var spread = Spread {}
  for at, needed in @degree_days { spread.due[at] = growth.days_to_reach(needed, heat, celsius) }

  spread
}

// Returns how many twentieths of that spread are due in a window. This is quicker than making it.
pub fn Timing.twentieths_in(
  self,
  window: Window,
  growth: Growth,
  heat: DegreeDays,
  celsius: Celsius,
) -> Int {
  @due_by(window.last, growth, heat, celsius) - @due_by(window.first - 1, growth, heat, celsius)
}

fn Timing.due_by(self, day: Int, growth: Growth, heat: DegreeDays, celsius: Celsius) -> Int {
  if day < 0 { return 0 }

  by_then = heat + growth.heat_per_day(celsius) * min(day, development.longest_forecast)
  @degree_days.count(needed => needed <= by_then)
}

pub fn Spread.due_day(self) -> Int? { @due[9] }

// Returns whether all of it is due on the same day, or none of it is counted on.
pub fn Spread.is_one_day(self) -> Bool { @due.all(due => due == @due[9]) }

// How many twentieths are due on a day.
pub spec fn Spread.count_on(self, day: Int) -> Int {
  @due.count(due => due is some(its) and its == day)
}

pub fn Spread.twentieths_on(self, day: Int) -> Twentieths {
  claim result == @count_on(day)

  @due.count(due => due == day)
}

pub spec fn is_ascending(days: [Int]) -> Bool {
  every second in 0..days.size {
    every first in 0..second { days[first] < days[second] }
  }
}

// Returns the days that some twentieth is due on.
pub fn Spread.days(self) -> List<Int> {
  claim is_ascending(result) and every day in result { @count_on(day) > 0 }

  var days = List<Int>()
  for due in @due {
    if due is some(day) and (days.is_empty() or days[days.size - 1] < day) { days.push(day) }
  }

  days
}
