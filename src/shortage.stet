// What a later plan might move for the weeks that are short of breeders.
//
// Breeders come first, so that plan would take the insects even if an experiment had been promised
// them. A move that's no use today may be possible on another day: the timing changes as a tray
// develops, a place comes free, or eggs are started that could go somewhere warmer.
import ./allocation { Need }
import ./development { Celsius, DegreeDays, Growth }
import ./lab { Lab }

pub type Shortage { growth: Growth, weeks: List<Need>, coolest: Celsius, warmest: Celsius }

// `weeks` has what each week lacks, if it's too late for eggs.
pub fn Shortage.new(state: Lab, weeks: [Need]) -> Shortage {
  usable = state.shelves
    .filter(shelf => shelf.capacity > 0 and state.colony.limits.allow(shelf.celsius))
    .map(shelf => shelf.celsius)

  // With nowhere to go, no temperature is cooler or warmer than a tray's own.
  Shortage {
    growth: state.colony.growth,
    weeks: weeks.filter(week => week.moths > 0),
    coolest: usable.min() else 60,
    warmest: usable.max() else -20,
  }
}

pub spec fn Shortage.is_empty(self) -> Bool { @weeks.is_empty() }

// Returns the most moths that could be taken from insects that will have had this much heat on
// `day`, and are kept at this temperature.
pub fn Shortage.may_take(self, heat: DegreeDays, celsius: Celsius, day: Int = 0) -> Size {
  soonest = @growth.days_to_emerge(heat, max(celsius, @warmest)) else return 0
  latest = @growth.days_to_emerge(heat, min(celsius, @coolest)) else development.longest_forecast

  // A week may be made up one moth at a time, and each of those splits may lose one to rounding.
  @weeks
    .filter(week => week.window.first <= day + latest and day + soonest <= week.window.last)
    .sum(week => week.moths * 2)
}
