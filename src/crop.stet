// The moths that a start of eggs or a move would give a need, by the number of its insects.
import ./allocation { Lot, Window }
import ./survival { Chance }
import ./timing { Spread }

// None of its insects has emerged yet. Their spread is counted from the day `begins`, and only the
// moths of its `days` are counted on.
pub type Crop {
  pub readonly spread: Spread,
  pub readonly chance: Chance,
  pub readonly begins: Int,
  pub readonly days: List<Int>,
}
  claim timing.is_ascending(@days)

// A chance's units times some twentieths of a tray is this much, for an insect that's sure to
// emerge on one day.
pub const certain_on_one_day = survival.certain * 20

// How many moths `count` insects give on a day, if so many twentieths of them are due on it. A
// chance is in ten-thousandths. Claims spell such numbers out, so that they check the code's.
pub spec fn moths_of(count: Int, chance: Chance, twentieths: Int) -> Int {
  count * chance.units * twentieths / (10_000 * 20)
}

// Returns the fewest insects that give these moths on such a day.
pub fn insects_for(moths: Size, chance: Chance, twentieths: Int) -> Size {
  (moths * certain_on_one_day).ceil_div(chance.units * twentieths)
}

// A need whose window it's due in counts on the moths of the right age. Any other is helped by an
// exchange, and counts on the rest, since it might take a vast number to fill it from an outlying
// day.
pub fn Crop.new(spread: Spread, chance: Chance, begins: Int, window: Window) -> Crop {
  claim result.spread == spread and result.chance == chance and result.begins == begins
  claim if spread.due_day() is some(due) and window.first <= begins + due <= window.last {
    every day in result.days { window.has(day) }
  }

  is_direct = spread.due_day() is some(due) and window.has(begins + due)
  days = spread.days().map(day => begins + day).filter(day => window.has(day) == is_direct)
  Crop { spread, chance, begins, days }
}

// It counts on every day's moths, of insects that are in the lab today.
pub fn Crop.whole(spread: Spread, chance: Chance) -> Crop {
  Crop { spread, chance, begins: 0, days: spread.days() }
}

pub spec fn Crop.gives_on(self, day: Int, count: Int) -> Int {
  moths_of(count, @chance, @spread.count_on(day - @begins))
}

pub spec fn Crop.gives(self, count: Int) -> Int { @days.sum(day => @gives_on(day, count)) }

pub fn Crop.moths_on(self, day: Int, count: Size) -> Size {
  claim result == @gives_on(day, count)

  count * @chance.units * @spread.twentieths_on(day - @begins) / certain_on_one_day
}

pub fn Crop.lots(self, count: Size) -> List<Lot> {
  claim result.sum(lot => lot.moths) == @gives(count)
  claim every lot in result { @days.has(lot.day) }
  claim every day: Int { allocation.moths_in(result, day) <= @gives_on(day, count) }

  var lots = List<Lot>()
  for at, next in @days {
    invariant every day: Int {
      allocation.moths_in(lots, day) == if @days[..at].has(day) { @gives_on(day, count) } else { 0 }
    }

    lots.push(Lot { day: next, moths: @moths_on(next, count) })
  }

  lots
}

// Returns what's left of those lots, once these moths have been promised.
pub fn Crop.lots_beyond(self, count: Size, promised: [Lot]) -> List<Lot> {
  claim every day: Int {
    allocation.moths_in(result, day)
      <= max(@gives_on(day, count) - allocation.moths_in(promised, day), 0)
  }

  var lots = List<Lot>()
  for at, next in @days {
    invariant every day: Int {
      allocation.moths_in(lots, day)
        <= if @days[..at].has(day) {
          max(@gives_on(day, count) - allocation.moths_in(promised, day), 0)
        } else {
          0
        }
    }

    taken = promised.sum(lot => if lot.day == next { lot.moths } else { 0 })
    lots.push(Lot { day: next, moths: @moths_on(next, count) - taken })
  }

  lots
}

pub fn Crop.moths(self, count: Size) -> Size {
  claim result == @gives(count)

  @days.sum(day => @moths_on(day, count))
}

// Returns the fewest insects that give these moths, over all of its days.
pub fn Crop.fewest_for(self, moths: Size) -> Size {
  claim @gives(result) >= moths
  claim result == 0 or @gives(result - 1) < moths

  // So the last of them adds a moth to some day.
  claim result == 0 or any day in @days { @gives_on(day, result - 1) < @gives_on(day, result) }

  var enough: Size = moths
  while @moths(enough) < moths { enough *= 2 }

  fewest(0, enough, count => @moths(count) >= moths)
}

pub proof fn more_give_no_fewer(given: Crop, few: Int, many: Int) {
  require 0 <= few

  claim if few <= many { given.gives(few) <= given.gives(many) }
}

// Returns the first number from `low` on that's enough, given that `high` is.
pub inline fn fewest(take low: Size, take high: Size, is_enough: fn(Size) -> Bool) -> Size {
  while low < high {
    middle = (low + high) / 2
    if is_enough(middle) { high = middle } else { low = middle + 1 }
  }

  high
}
