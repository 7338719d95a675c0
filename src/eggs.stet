// How many eggs to start for a need, and when. Days are counted from today.
import ./allocation { Window }
import ./crop { Crop }
import ./survival { Chance }
import ./timing { Spread }

// What becomes of new eggs at the rearing temperature.
pub data Rearing { spread: Spread, chance: Chance }

pub data Start { day: Int, eggs: Size }

// Returns the days until they're due. It's none if that has been learned to be over a year.
pub fn Rearing.days(self) -> Int? { @spread.due_day() }

pub fn Rearing.can_be_due_by(self, day: Int) -> Bool { @days() is some(days) and days <= day }

pub fn Rearing.is_too_late(self, window: Window) -> Bool { not @can_be_due_by(window.last) }

// The adults that these starts' eggs are expected to give on a day.
pub spec fn Rearing.moths_on(self, starts: [Start], day: Int) -> Int {
  starts.sum(start => crop.moths_of(start.eggs, @chance, @spread.count_on(day - start.day)))
}

// Whether it isn't in the past, and one egg fewer would give fewer moths on some day.
pub spec fn Rearing.is_thrifty(self, start: Start) -> Bool {
  start.day >= 0 and any days: Int {
    crop.moths_of(start.eggs - 1, @chance, @spread.count_on(days))
      < crop.moths_of(start.eggs, @chance, @spread.count_on(days))
  }
}

// The adults that a start's eggs are expected to give in all.
pub spec fn Rearing.moths_from(self, start: Start) -> Int { start.eggs * @chance.units / 10_000 }

// Whether these starts give just so many moths in all, and any would give fewer with one egg fewer.
pub spec fn Rearing.are_fewest_for(self, starts: [Start], moths: Int) -> Bool {
  starts.sum(start => @moths_from(start)) == moths and every start in starts {
    (start.eggs - 1) * @chance.units < @moths_from(start) * 10_000
  }
}

// Returns the day in the window that's nearest to `aim`, of those that new eggs could be due on.
pub fn Rearing.day_for(self, window: Window, aim: Int) -> Int? {
  require window.has(aim)

  // There's one whenever there's still time, and its moths are the right age.
  claim (result is not none) == @can_be_due_by(window.last)
  claim if result is some(day) { @can_be_due_by(day) and window.first <= day <= window.last }

  if @is_too_late(window) { none } else { max(aim, try @days()) }
}

pub fn Rearing.start_to_emerge_on(self, day: Int, moths: Size) -> Start {
  proved require @can_be_due_by(day) and @spread.is_one_day() and moths > 0

  // There are enough eggs, and one fewer wouldn't do.
  claim (result.eggs - 1) * @chance.units < moths * 10_000 <= result.eggs * @chance.units
  claim @moths_from(result) == moths and @is_thrifty(result)
  claim crop.moths_of(result.eggs, @chance, @spread.count_on(day - result.day)) == moths

  days = @days() else panic("they can be due")
  prove @spread.count_on(days) == 20
  Start { day: day - days, eggs: survival.needed_for(moths, @chance) }
}

// Returns what eggs that are started on a day would give a need.
pub fn Rearing.crop(self, start_on: Int, window: Window) -> Crop {
  Crop(@spread, @chance, start_on, window)
}

// Returns a number of eggs that give these moths on their due day alone.
pub fn Rearing.plenty_for(self, moths: Size) -> Size { crop.insects_for(moths, @chance, 1) }
