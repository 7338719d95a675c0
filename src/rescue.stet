// Finds moves for needs that new eggs would be too late for. It only moves insects that no need has
// been promised, and splits them off if the rest of their tray should stay.
import ./allocation { Allocation, Lot, Need, Window }
import ./development { Celsius, DegreeDays }
import ./eggs { Rearing }
import ./forecast { Brood }
import ./lab { Demand, Lab, Source }
import ./moves { Help, Move, Moves, Shelf }
import ./outlook { Outlook }
import ./shortage { Shortage }
import ./survival { Chance }

// A tray and a shelf, by their positions, and the day that it would emerge there.
data Choice { tray: Size, shelf: Size, day: Int }

pub type Rescue {
  pub readonly moves: Moves,
  pub readonly outlook: Outlook = Outlook([], []),
  pub readonly shortage: Shortage,
  pub readonly held: List<Demand> = [],
  rearing: Rearing,

  // These are by the position of their tray. One that's held in the cold has no lot.
  lots: List<Size?>,
  suits_experiment: List<Bool>,

  choices_by_day: Map<Int, List<Choice>>,
  listed_at: Map<Choice, Size> = Map(),

  // For each day, the first need that might still have a use for moths that emerge on it.
  first_taker: Map<Int, Size> = Map(),
}
  claim every choice, at in @listed_at {
    at < @moves.list.size and @moves.list[at].from == choice.tray
  }

pub fn Rescue.new(state: Lab, supply: [Source], rearing: Rearing) -> Rescue {
  claim result.moves.is_for(state) and result.held.is_empty()

  var by_tray = Map<Int, Size>()
  for at, source in supply {
    if source.is_forecast { by_tray[source.tray_id] = at }
  }

  none_yet = Moves(state)
  var choices_by_day = Map<Int, List<Choice>>()
  for shelf in 0..state.shelves.size {
    if not none_yet.can_go_to(shelf) { continue }

    for tray in 0..state.broods.size {
      day = none_yet.day_if_moved(tray, shelf) else continue
      choices_by_day.get_or_insert(day, []).push(Choice { tray, shelf, day })
    }
  }

  Rescue {
    moves: none_yet,
    shortage: Shortage(state, []),
    rearing,
    lots: state.broods.map(brood => by_tray.get(brood.tray_id)),
    suits_experiment: List.filled(state.broods.size, false),
    choices_by_day,
  }
}

// From now on, a tray that an experiment could use where it is will be the last to be moved.
pub fn Rescue.consider(edit self, experiments: [Demand], supply: [Source]) {
  @suits_experiment = @lots.map(lot => {
    lot is some(at)
      and experiments.any(experiment => experiment.need.window.has(supply[at].lot.day))
  })
}

// Looks for moves for each need, from the position `first` on, that new eggs would be too late for.
pub fn Rescue.help_the_late(edit self, edit shared_out: Allocation, first: Size) {
  claim @moves.has_same_lab(old @moves)
  claim shared_out.needs == (old shared_out).needs
  claim every lots: List<Lot> { shared_out.is_of(lots) == (old shared_out).is_of(lots) }
  claim every need: Int { shared_out.promised(need) == (old shared_out).promised(need) }

  @outlook = @after_moves(shared_out)
  for late in first..shared_out.needs.size {
    if @rearing.is_too_late(shared_out.needs[late].window) { @help(edit shared_out, late) }
  }
}

// Once the breeders' moves are chosen, this finds the moths that later ones might take.
pub fn Rescue.hold_back(edit self, state: Lab, weeks: [Demand]) {
  var lacking = List<Need>()
  for at, Demand { need, .. } in weeks {
    if @rearing.is_too_late(need.window) {
      lacking.push(Need { ..need, moths: @outlook.lacking[at] })
    }
  }

  @shortage = Shortage(state, lacking)

  // Trays that develop alike count as one, so that splitting one doesn't hold back more.
  var alike = Map<(DegreeDays, Celsius), Int>()
  for at, tray in @moves.trays {
    if not tray.is_movable() { continue }
    alike.get_or_insert((tray.brood.heat, tray.brood.celsius), 0) += @expected_moths(at)
  }

  for move in @moves.list {
    tray = @moves.trays[move.from]
    moved = survival.survivors(move.count(), tray.chance)
    alike.get_or_insert((tray.brood.heat, @moves.shelves[move.to].celsius), 0) += moved
  }

  var by_day = Map<Int, Int>()
  for (heat, celsius), moths in alike {
    day = state.colony.growth.days_to_emerge(heat, celsius) else continue
    held = min(moths, @shortage.may_take(heat, celsius))
    if held > 0 { by_day.get_or_insert(day, 0) += held }
  }

  @held = by_day.map((day, moths) => Demand {
    purpose: :held(day),
    wanted: moths,
    need: Need { window: Window { first: day, last: day }, moths },
  })
}

// Returns whether a need that's waiting for its eggs would take moths that were moved for another.
pub fn Rescue.would_lose_moths(self, shared_out: Allocation) -> Bool {
  @after_moves(shared_out).lacking != @outlook.lacking
}

// Shares out the moths as the next plan would, if the moves were made.
fn Rescue.after_moves(self, shared_out: Allocation) -> Outlook {
  var lots = shared_out.stocks.map(stock => stock.remaining())
  for move in @moves.list {
    lots.push(Lot { day: move.day, moths: move.helps.sum(help => help.moths) })
  }

  Outlook(lots, shared_out.needs)
}

// Suggests moves that make up as much as they can of what a need lacks. An earlier need that's too
// late for eggs would take the moved moths if it could use them, so enough go for that one too.
fn Rescue.help(edit self, edit shared_out: Allocation, need: Size) {
  // A move never costs a need any of the moths that it was promised.
  claim @moves.has_same_lab(old @moves)
  claim shared_out.needs == (old shared_out).needs
  claim every lots: List<Lot> { shared_out.is_of(lots) == (old shared_out).is_of(lots) }
  claim every other: Int {
    shared_out.promised(other) == (old shared_out).promised(other)
  }

  if @outlook.lacking[need] == 0 { return }

  for choice in @best_first(shared_out, shared_out.needs[need].window, @outlook.lacking[need]) {
    held = @to_hold(choice)
    if @spare_moths(shared_out, choice.tray, held) == 0 { continue }

    at = @listed(choice) else continue
    expected = @expected_moths(choice.tray)
    @moves.add_held(at, held)
    @withdraw_moved(edit shared_out, choice.tray, expected)

    var taker = @first_taker.get(choice.day) else 0
    while taker <= need {
      spare = @spare_moths(shared_out, choice.tray)
      if spare == 0 { break }

      is_late = @rearing.is_too_late(shared_out.needs[taker].window)
      moths = if is_late { @outlook.offer(taker, choice.day, spare) } else { 0 }
      if moths > 0 {
        before = @expected_moths(choice.tray)
        @moves.add_help(at, taker, moths)
        @withdraw_moved(edit shared_out, choice.tray, before)
      }

      if moths < spare { taker += 1 }
    }

    @first_taker[choice.day] = taker
    if @outlook.lacking[need] == 0 { return }
  }
}

// Returns how many more insects a choice's move has to take, to cover those that might be moved
// again for the breeders.
fn Rescue.to_hold(self, choice: Choice) -> Size {
  if @listed_at.get(choice) is some(at) and @moves.list[at].held > 0 { return 0 }

  tray = @moves.trays[choice.tray]
  at_risk = @shortage.may_take(tray.brood.heat, @moves.shelves[choice.shelf].celsius)
  survival.needed_for(at_risk, tray.chance)
}

// Returns the position of a choice's move, which it lists if that's new. It's none if there's no
// room.
fn Rescue.listed(edit self, choice: Choice) -> Size? {
  if @listed_at.get(choice) is some(at) { return at }

  at = try @moves.add(choice.tray, choice.shelf)
  @listed_at[choice] = at
  at
}

// It prefers a tray that no experiment could use where it is, then the fewest moves, then the
// middle of the window, and then the gentlest change of temperature.
fn Rescue.best_first(self, shared_out: Allocation, window: Window, lacking: Int) -> List<Choice> {
  var choices = List<Choice>()
  for day in max(window.first, 0)..=window.last {
    for choice in @choices_by_day.get(day) else continue {
      has_room = @moves.can_go_to(choice.shelf) or @listed_at.has(choice)
      if has_room and @spare_moths(shared_out, choice.tray) > 0 { choices.push(choice) }
    }
  }

  choices.sorted_by(choice => {
    tray = @moves.trays[choice.tray]
    (
      @suits_experiment[choice.tray],
      not @listed_at.has(choice),
      -min(@spare_moths(shared_out, choice.tray), lacking),
      (choice.day - window.middle()).abs(),
      (@moves.shelves[choice.shelf].celsius.units - tray.brood.celsius.units).abs(),
    )
  })
}

// Takes out of a tray's lot the moths that it has lost to moves, since it was `expected` to give.
fn Rescue.withdraw_moved(self, edit shared_out: Allocation, tray: Size, expected: Size) {
  if @lots[tray] is some(lot) { shared_out.withdraw(lot, expected - @expected_moths(tray)) }
}

fn Rescue.expected_moths(self, tray: Size) -> Size {
  survival.survivors(@moves.unmoved[tray], @moves.trays[tray].chance)
}

// Returns the adults to be had from the insects that can go, once enough are left for its promises.
fn Rescue.spare_moths(self, shared_out: Allocation, tray: Size, held: Size = 0) -> Size {
  claim tray < @moves.trays.size
  claim if result > 0 {
    result * 10_000 <= (@moves.unmoved[tray] - held) * @moves.trays[tray].chance.units
  }

  chance = @moves.trays[tray].chance
  promised = if @lots[tray] is some(lot) {
    @expected_moths(tray) - shared_out.stocks[lot].spare
  } else {
    0
  }

  survival.survivors(
    max(@moves.unmoved[tray] - survival.needed_for(promised, chance) - held, 0),
    chance,
  )
}
