// How many eggs to start for a need, and when. Days are counted from today.
import ./allocation { Window }
import ./survival { Chance }

// What becomes of new eggs at the rearing temperature.
pub data Rearing { days: Int, chance: Chance }

pub data Start { day: Int, eggs: Size }

pub fn Rearing.is_too_late(self, window: Window) -> Bool { window.last < @days }

// Returns the eggs that give the moths that are lacking, as near as they can to the day `aim`.
pub fn Rearing.start_for(self, lacking: Size, window: Window, aim: Int) -> Start? {
  require window.has(aim)

  // Eggs are asked for whenever they'd help.
  claim (result is not none) == (lacking > 0 and @days <= window.last)

  // They're never asked for in the past, and their moths are the right age.
  claim if result is some(start) {
    start.day >= 0 and window.first <= start.day + @days <= window.last
  }

  // There are enough of them, and one fewer wouldn't do.
  claim if result is some(start) {
    (start.eggs - 1) * @chance.units < lacking * 10_000 <= start.eggs * @chance.units
  }

  if lacking == 0 or @is_too_late(window) { return none }
  Start { day: max(aim - @days, 0), eggs: survival.needed_for(lacking, @chance) }
}

// Breeders take any moths that suit them. If their own eggs were started after an experiment's,
// they'd take the experiment's moths in between, and it might then be too late to start more. So
// theirs are no later than any moths that the plan steers into their window for others. They're
// also before next week's window opens, for the same reason.
pub fn aim_for_breeders(window: Window, others_emerge_on: [Int]) -> Int {
  var aim = min(window.middle(), window.first + 6)
  for day in others_emerge_on {
    if window.has(day) { aim = min(aim, day) }
  }

  aim
}
