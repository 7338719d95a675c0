// How many eggs to start for a need, and when. Days are counted from today.
import ./allocation { Window }
import ./survival { Chance }

// What becomes of new eggs at the rearing temperature.
pub data Rearing { days: Int, chance: Chance }

pub data Start { day: Int, eggs: Size }

pub fn Rearing.is_too_late(self, window: Window) -> Bool { window.last < @days }

// Returns the eggs that give the moths that are lacking, as near as they can to the day `aim`.
pub fn Rearing.start_for(self, lacking: Size, window: Window, aim: Int) -> Start? {
  require window.has(aim)

  // Eggs are asked for whenever they'd help.
  claim (result is not none) == (lacking > 0 and @days <= window.last)

  // They're never asked for in the past, and their moths are the right age.
  claim if result is some(start) {
    start.day >= 0 and window.first <= start.day + @days <= window.last
  }

  // There are enough of them, and one fewer wouldn't do.
  claim if result is some(start) {
    (start.eggs - 1) * @chance.units < lacking * 10_000 <= start.eggs * @chance.units
  }

  if lacking == 0 or @is_too_late(window) { return none }
  @start_to_emerge_on(max(aim, @days), lacking)
}

pub fn Rearing.start_to_emerge_on(self, day: Int, moths: Size) -> Start {
  require day >= @days

  Start { day: day - @days, eggs: survival.needed_for(moths, @chance) }
}
