// How many eggs to start for a need, and when. Days are counted from today.
import ./allocation { Window }
import ./survival { Chance }

// What becomes of new eggs at the rearing temperature.
pub data Rearing { days: Int, chance: Chance }

pub data Start { day: Int, eggs: Size }

pub fn Rearing.is_too_late(self, window: Window) -> Bool { window.last < @days }

// The adults that a start's eggs are expected to give.
pub spec fn Rearing.moths_from(self, start: Start) -> Int { start.eggs * @chance.units / 10_000 }

// Whether it isn't in the past, and one egg fewer would give fewer moths.
pub spec fn Rearing.is_thrifty(self, start: Start) -> Bool {
  start.day >= 0 and (start.eggs - 1) * @chance.units < @moths_from(start) * 10_000
}

// Returns the eggs that give the moths that are lacking, as near as they can to the day `aim`.
pub fn Rearing.start_for(self, lacking: Size, window: Window, aim: Int) -> Start? {
  require window.has(aim)

  // Eggs are asked for whenever they'd help.
  claim (result is not none) == (lacking > 0 and @days <= window.last)

  // They're never asked for in the past, and their moths are the right age.
  claim if result is some(start) {
    start.day >= 0 and window.first <= start.day + @days <= window.last
  }

  // There are enough of them, and one fewer wouldn't do.
  claim if result is some(start) {
    (start.eggs - 1) * @chance.units < lacking * 10_000 <= start.eggs * @chance.units
      and @moths_from(start) == lacking
      and @is_thrifty(start)
  }

  if lacking == 0 or @is_too_late(window) { return none }
  @start_to_emerge_on(max(aim, @days), lacking)
}

pub fn Rearing.start_to_emerge_on(self, day: Int, moths: Size) -> Start {
  require day >= @days

  claim result.day + @days == day and @moths_from(result) == moths and @is_thrifty(result)

  Start { day: day - @days, eggs: survival.needed_for(moths, @chance) }
}
