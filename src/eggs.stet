// How many eggs to start for a need, and when. Days are counted from today.
import ./allocation { Window }
import ./survival { Chance }

// What becomes of new eggs at the rearing temperature.
pub data Rearing { days: Int, chance: Chance }

pub data Start { day: Int, eggs: Size }

pub fn Rearing.is_too_late(self, window: Window) -> Bool { window.last < @days }

// The adults that a start's eggs are expected to give.
pub spec fn Rearing.moths_from(self, start: Start) -> Int { start.eggs * @chance.units / 10_000 }

pub spec fn Rearing.moths_on(self, starts: [Start], day: Int) -> Int {
  starts.sum(start => if start.day + @days == day { @moths_from(start) } else { 0 })
}

// Whether it isn't in the past, and one egg fewer would give fewer moths.
pub spec fn Rearing.is_thrifty(self, start: Start) -> Bool {
  start.day >= 0 and (start.eggs - 1) * @chance.units < @moths_from(start) * 10_000
}

// Returns the day in the window that's nearest to `aim`, of those that new eggs could emerge on.
pub fn Rearing.day_for(self, window: Window, aim: Int) -> Int? {
  require window.has(aim)

  // There's one whenever there's still time, and its moths are the right age.
  claim (result is not none) == (@days <= window.last)
  claim if result is some(day) { day >= @days and window.first <= day <= window.last }

  if @is_too_late(window) { none } else { max(aim, @days) }
}

pub fn Rearing.start_to_emerge_on(self, day: Int, moths: Size) -> Start {
  proved require day >= @days

  // There are enough eggs, and one fewer wouldn't do.
  claim (result.eggs - 1) * @chance.units < moths * 10_000 <= result.eggs * @chance.units
  claim result.day + @days == day and @moths_from(result) == moths and @is_thrifty(result)

  Start { day: day - @days, eggs: survival.needed_for(moths, @chance) }
}
