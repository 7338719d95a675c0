// The moves that a plan suggests. Whatever chooses them, only safe ones can be listed here.
import json { Json }
import sql { Row }
import ./allocation { Lot, Window }
import ./census { Count }
import ./colony { Limits }
import ./crop { Crop }
import ./development { Celsius, Growth }
import ./forecast { Brood, Forecast }
import ./lab { Lab }
import ./rivals { Help }
import ./survival { Chance }
import ./timing { Spread, Timing }

// An incubator as it is now. Only trays with living insects take up space.
pub data IncubatorStatus { incubator_id: Int, celsius: Celsius, capacity: Size, trays: Size }
pub IncubatorStatus is Json, Row

// A tray's developing insects, and what they'd give if they all stayed.
pub data TrayForecast { brood: Brood, forecast: Forecast }

// Returns the chance that each of them has of becoming an adult.
pub fn TrayForecast.chance(self) -> Chance { @forecast.chance }

// Returns what its insects give where they are, if it's movable.
pub fn TrayForecast.crop(self) -> Crop { Crop.whole(@forecast.spread, @chance()) }

// It's too late to steer a tray whose adults have begun to emerge, or should have.
pub fn TrayForecast.is_movable(self) -> Bool {
  not @brood.has_begun_to_emerge and not @brood.is_overdue
}

// A tray and an incubator, by their positions, and the day that it would be due there.
pub data Choice { tray: Size, incubator: Size, day: Int }

// Takes insects from the tray at position `from` to the incubator at position `to`, where they
// should be due on `day`.
pub data Move {
  from: Size,
  to: Size,
  day: Int,
  spread: Spread,
  helps: List<Help> = [],
  helping: Count = 0,  // These insects give the moths of its helps.
  extra: Count = 0,    // These go too, in case some are moved again for the breeders.
}

pub fn Move.choice(self) -> Choice { Choice { tray: @from, incubator: @to, day: @day } }

pub fn Move.count(self) -> Int { @helping + @extra }

// Returns the moths that it promises.
pub fn Move.lots(self) -> List<Lot> {
  claim every day: Int {
    allocation.moths_in(result, day) == rivals.moths_on(@helps, day)
  }

  @helps.flat_map(help => help.lots)
}

// The moths that it would have on a day beyond those that it promises, with `count` more insects.
pub spec fn Move.surplus_on(self, day: Int, count: Int, chance: Chance) -> Int {
  max(
    crop.moths_of(@helping + count, chance, @spread.count_on(day)) - rivals.moths_on(@helps, day),
    0,
  )
}

pub fn Move.moths_for(self, need: Int) -> Int { @helps.sum(help => help.moths_for(need)) }

// The space that a tray leaves isn't offered to another. So a keeper can make any of the moves, in
// any order.
pub type Moves {
  pub readonly limits: Limits,
  pub readonly growth: Growth,
  pub readonly timing: Timing,
  pub readonly incubators: List<IncubatorStatus>,
  pub readonly trays: List<TrayForecast>,
  pub readonly list: List<Move>,
  pub readonly unmoved: List<Count>,
  pub readonly arrivals: List<Size>,
  kept: List<Size>,  // These places in each incubator are for the breeders' later moves.
  positions: Map<Choice, Size> = Map(),  // These are in the list, which has each choice once.
}
  claim @arrivals.size == @incubators.size and @kept.size == @incubators.size
  claim @unmoved.size == @trays.size
  claim every choice, at in @positions { at < @list.size and @list[at].from == choice.tray }
  claim every at in 0..@incubators.size { @arrivals[at] == @list.count(move => move.to == at) }

  // Every move is to a temperature within the keeper's limits.
  claim every move in @list {
    move.to < @incubators.size
      and @limits.min_celsius <= @incubators[move.to].celsius <= @limits.max_celsius
  }

  // No incubator is sent more trays than it has room for, and the places that are kept stay free.
  claim every at in 0..@incubators.size {
    @list.count(move => move.to == at) + @kept[at]
      <= max(@incubators[at].capacity - @incubators[at].trays, 0)
  }

  // A tray's moves take no more insects than it has.
  claim every at in 0..@trays.size {
    @list.sum(move => if move.from == at { move.count() } else { 0 }) + @unmoved[at]
      == @trays[at].brood.count
  }

  // No tray is moved that's overdue or has begun to emerge.
  claim every move in @list {
    @trays.get(move.from) is some(tray)
      and not tray.brood.is_overdue
      and not tray.brood.has_begun_to_emerge
  }

  // A move's insects are due on its day, and there are enough for the moths that it promises on
  // each day. A chance is in ten-thousandths, and a spread in twentieths.
  claim every move in @list {
    move.from < @trays.size
      and move.spread
        == @timing.spread(@growth, @trays[move.from].brood.heat, @incubators[move.to].celsius)
      and move.spread.due_day() == move.day
      and every day: Int {
        rivals.moths_on(move.helps, day) * (10_000 * 20)
          <= move.helping * @trays[move.from].chance().units * move.spread.count_on(day)
      }
  }

// Whether its limits, incubators and trays are the lab's own.
pub spec fn Moves.is_for(self, state: Lab) -> Bool {
  @limits == state.colony.limits
    and @growth == state.colony.growth
    and @timing == state.timing
    and @incubators == state.incubators
    and @trays.size == state.broods.size
    and every at, tray in @trays {
      tray.brood == state.broods[at] and tray.forecast == state.forecast_of(tray.brood)
    }
}

pub spec fn Moves.has_same_lab(self, other: Moves) -> Bool {
  @limits == other.limits
    and @growth == other.growth
    and @timing == other.timing
    and @incubators == other.incubators
    and @trays == other.trays
}

pub fn Moves.new(state: Lab) -> Moves {
  claim result.is_for(state) and result.list.is_empty()

  Moves {
    limits: state.colony.limits,
    growth: state.colony.growth,
    timing: state.timing,
    incubators: state.incubators,
    trays: state.broods.map(brood => TrayForecast { brood, forecast: state.forecast_of(brood) }),
    list: [],
    unmoved: state.broods.map(brood => brood.count),
    arrivals: List.filled(state.incubators.size, 0),
    kept: List.filled(state.incubators.size, 0),
  }
}

pub fn Moves.moths_for(self, need: Int) -> Int { @list.sum(move => move.moths_for(need)) }

// How many of the moths that its moves promise are due on a day.
pub spec fn Moves.moths_on(self, day: Int) -> Int {
  @list.sum(move => rivals.moths_on(move.helps, day))
}

// Returns the adults that are expected on a day, of the insects that stay in a tray.
pub fn Moves.moths_left_on(self, at: Size, day: Int) -> Size {
  require at < @trays.size

  claim never panics

  Forecast { ..@trays[at].forecast, count: @unmoved[at] }.moths_on(day)
}

// Returns the adults that are expected in all, of the insects that stay in a movable tray.
pub fn Moves.moths_left_in(self, at: Size) -> Size {
  survival.survivors(@unmoved[at], @trays[at].chance())
}

// Unless the whole tray goes, they're split into a new one.
pub fn Moves.is_split(self, move: Move) -> Bool { move.count() < @trays[move.from].brood.count }

// Returns the places in an incubator that are neither taken nor kept.
fn Moves.room_in(self, at: Size) -> Size {
  max(@incubators[at].capacity - @incubators[at].trays - @arrivals[at] - @kept[at], 0)
}

pub fn Moves.can_go_to(self, at: Size) -> Bool {
  @limits.allow(@incubators[at].celsius) and @room_in(at) > 0
}

// Returns the incubators that are within the limits, and had room before any move was listed.
pub fn Moves.open_incubators(self) -> List<Size> {
  List<Size>.filled_by(@incubators.size, at => at).filter(at => {
    @limits.allow(@incubators[at].celsius) and @incubators[at].trays < @incubators[at].capacity
  })
}

// Keeps up to so many places in these incubators, in the last ones first. Returns false if they
// have too few.
pub fn Moves.keep_places(edit self, incubators: [Size], places: Size) -> Bool {
  var lacking = places
  for at in reverse incubators {
    kept = min(@room_in(at), lacking)
    @kept[at] += kept
    lacking -= kept
  }

  lacking == 0
}

// Returns the day that a tray would be due in an incubator, or none if it can't be steered by that.
pub fn Moves.day_if_moved(self, from: Size, to: Size) -> Int? {
  if not @trays[from].is_movable() { return none }
  @growth.days_to_reach(@timing.middle(), @trays[from].brood.heat, @incubators[to].celsius)
}

pub fn Moves.spread_if_moved(self, from: Size, to: Size) -> Spread {
  @timing.spread(@growth, @trays[from].brood.heat, @incubators[to].celsius)
}

// Returns what a tray's insects would give a need with this window, if they went to an incubator.
pub fn Moves.crop_if_moved(self, from: Size, to: Size, window: Window) -> Crop {
  Crop(@spread_if_moved(from, to), @trays[from].chance(), 0, window)
}

pub fn Moves.position_of(self, choice: Choice) -> Size? { @positions.get(choice) }

pub fn Moves.has(self, choice: Choice) -> Bool { @positions.has(choice) }

// More insects can join a move that's listed, without another place.
pub fn Moves.has_room_for(self, choice: Choice) -> Bool {
  @can_go_to(choice.incubator) or @has(choice)
}

// Returns the position of a choice's move. If that's new, it's listed with no insects yet, and
// it's none if it isn't safe.
pub fn Moves.add(edit self, choice: Choice) -> Size? {
  claim @has_same_lab(old self) and @unmoved == old @unmoved
  claim every day: Int { @moths_on(day) == (old self).moths_on(day) }
  claim @list.size >= (old @list).size and @list[..(old @list).size] == old @list
  claim if result is some(at) {
    at < @list.size
      and @list[at].from == choice.tray
      and @list.size == max((old @list).size, at + 1)
  } else {
    @list == old @list
  }

  if @position_of(choice) is some(at) { return at }

  (from, to) = (choice.tray, choice.incubator)
  if not @can_go_to(to) { return none }

  move = Move { from, to, day: try @day_if_moved(from, to), spread: @spread_if_moved(from, to) }
  @positions[choice] = @list.size
  @arrivals[to] += 1
  @list.push(move)
  @list.size - 1
}

// Whether it differs just in having more insects in the move at this position.
pub spec fn Moves.has_grown(self, before: Moves, at: Int) -> Bool {
  @has_same_lab(before)
    and @list.size == before.list.size
    and 0 <= at < @list.size
    and (every other, move in @list { move.from == before.list[other].from })
    and every tray, count in @unmoved { tray == @list[at].from or count == before.unmoved[tray] }
}

pub fn Moves.add_extra(edit self, at: Size, count: Size) {
  proved require at < @list.size and count <= @unmoved[@list[at].from]

  claim @has_grown(old self, at)
  claim every day: Int { @moths_on(day) == (old self).moths_on(day) }

  @unmoved[@list[at].from] -= count
  @list[at].extra += count
}

// Has a move that's listed take `count` more insects, which give these helps.
pub fn Moves.add_helps(edit self, at: Size, count: Size, helps: [Help]) {
  proved require at < @list.size and count <= @unmoved[@list[at].from]
  proved require every day: Int {
    rivals.moths_on(helps, day)
      <= crop.moths_of(count, @trays[@list[at].from].chance(), @list[at].spread.count_on(day))
  }

  claim @has_grown(old self, at)
  claim every day: Int {
    @moths_on(day) == (old self).moths_on(day) + rivals.moths_on(helps, day)
  }

  @unmoved[@list[at].from] -= count
  @list[at].helping += count
  @list[at].helps.extend(helps)
}

// Does the same with helps that may also come from the insects that it had already.
pub fn Moves.pool_helps(edit self, at: Size, count: Size, helps: [Help]) {
  proved require at < @list.size and count <= @unmoved[@list[at].from]
  proved require every day: Int {
    rivals.moths_on(helps, day) <= @list[at].surplus_on(day, count, @trays[@list[at].from].chance())
  }

  claim @has_grown(old self, at)
  claim @unmoved[@list[at].from] == (old @unmoved)[@list[at].from] - count
  claim every day: Int {
    @moths_on(day) == (old self).moths_on(day) + rivals.moths_on(helps, day)
  }

  @unmoved[@list[at].from] -= count
  @list[at].helping += count
  rivals.add_all(edit @list[at].helps, helps)
}
