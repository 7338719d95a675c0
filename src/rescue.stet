// Finds moves for needs that new eggs would be too late for. It only moves insects that the other
// needs can do without, and splits them off if the rest of their tray should stay. With a spread,
// the bookings' moves are found in steering.stet.
part steering

import ./allocation { Allocation, Lot, Need, Window }
import ./candidates { Candidates }
import ./crop { Crop }
import ./development { Celsius, DegreeDays }
import ./eggs { Rearing }
import ./forecast { Brood }
import ./hold { Hold }
import ./lab { Demand, Lab, Source }
import ./moves { Choice, Move, Moves }
import ./net_gain
import ./outlook { Outlook }
import ./remainder { Remainder }
import ./rivals { Rivals }
import ./surplus { Surplus }
import ./survival

pub type Rescue {
  pub readonly moves: Moves,
  pub readonly outlook: Outlook = Outlook([], []),
  pub readonly hold: Hold,
  rearing: Rearing,

  // These are by the position of their tray. It has a lot for each day that it's due to give some.
  lots: List<List<Size>>,
  candidates: Candidates,

  // The needs that are too late for eggs, which would take moved moths from those after them.
  late: Rivals = Rivals([]),
}
  claim @lots.size == @moves.trays.size

// Whether `lots` gives the positions in the supply of each tray's days, and of no others.
spec fn are_lots_in(lots: [List<Size>], supply: [Source]) -> Bool {
  (every at, source in supply {
    if source.origin is :brood(tray) {
      tray < lots.size and any lot in lots[tray] { lot == at }
    }
  })
    and every tray, its_lots in lots {
      every at in its_lots {
        at < supply.size and supply[at].origin is :brood(its) and its == tray
      }
    }
}

pub spec fn Rescue.is_for(self, state: Lab, supply: [Source]) -> Bool {
  @moves.is_for(state) and are_lots_in(@lots, supply)
}

pub spec fn Rescue.has_same_lab(self, other: Rescue) -> Bool {
  @moves.has_same_lab(other.moves) and @lots == other.lots and @hold.demands == other.hold.demands
}

// Whether its outlook has just the moths that are assigned, and those that its moves promise.
pub spec fn Rescue.is_outlook_of(self, shared_out: Allocation) -> Bool {
  @outlook.shared_out.needs == shared_out.needs and every day: Int {
    @outlook.moths_on(day) == shared_out.assigned_on(day) + @moves.moths_on(day)
  }
}

spec fn Rescue.follows(self, earlier: Rescue) -> Bool {
  @has_same_lab(earlier)
    and @outlook.shared_out.needs == earlier.outlook.shared_out.needs
    and every day: Int {
      @outlook.moths_on(day) - earlier.outlook.moths_on(day)
        == @moves.moths_on(day) - earlier.moves.moths_on(day)
    }
}

// Whether the insects that stay in each tray are expected to give all that's left of its lots.
pub spec fn Rescue.leaves_enough(self, shared_out: Allocation) -> Bool {
  every tray, its_lots in @lots {
    every at in its_lots { @leaves_enough_of(shared_out, tray, at) }
  }
}

spec fn Rescue.leaves_enough_of(self, shared_out: Allocation, tray: Size, lot: Size) -> Bool {
  lot < shared_out.stocks.size
    and shared_out.stocks[lot].left() <= @moves.moths_left_on(tray, shared_out.stocks[lot].lot.day)
}

pub fn Rescue.new(state: Lab, supply: [Source], rearing: Rearing) -> Rescue {
  proved require lab.has_no_repeats(supply) and every source in supply { state.has_source(source) }

  claim result.is_for(state, supply) and result.hold.demands.is_empty()
  claim every tray, its_lots in result.lots {
    every at in its_lots {
      supply[at].lot.moths == result.moves.moths_left_on(tray, supply[at].lot.day)
    }
  }

  var lots = List.filled(state.broods.size, List<Size>())
  for at, source in supply {
    invariant lots.size == state.broods.size and are_lots_in(lots, supply[..at])

    if source.origin is :brood(tray) { lots[tray].push(at) }
  }

  none_yet = Moves(state)
  Rescue {
    candidates: Candidates(none_yet),
    moves: none_yet,
    hold: Hold.nothing(state),
    rearing,
    lots,
  }
}

// From now on, a tray that an experiment could use where it is will be the last to be moved.
pub fn Rescue.consider(edit self, experiments: [Demand]) {
  @candidates = @candidates.sparing(experiments, @moves)
}

// Looks for moves for each need, from the position `first` on, that new eggs would be too late for.
pub fn Rescue.help_the_late(edit self, edit shared_out: Allocation, first: Size) {
  proved require @leaves_enough(shared_out)

  claim @leaves_enough(shared_out) and @has_same_lab(old self)
  claim @is_outlook_of(shared_out)

  // A move never costs an earlier need any of the moths that it was promised. With no spread, it
  // costs no need any. With one, `steer` says that only its own booking can give some up.
  claim shared_out.serves_earlier_alike(old shared_out, first)
  claim @moves.timing.is_spread() or shared_out.serves_alike(old shared_out)

  @loosen_trays(edit shared_out, first)
  @look_ahead(shared_out)
  if @moves.timing.is_spread() { return @steer_by_day(edit shared_out, first) }

  spare = Set.of(@candidates.trays.filter(tray => @has_a_moth_to_spare(shared_out, tray)))
  @candidates.retain_trays(tray => spare.has(tray))
  for late in first..shared_out.needs.size {
    if @rearing.is_too_late(shared_out.needs[late].window) {
      @help(edit shared_out, late, is_week: false)
    }
  }
}

// Looks for moves for each week that new eggs would be too late for. These may take insects that
// another week was given, if others can stand in. Those might have suited an experiment, so with
// `spare_first` that's a last resort.
pub fn Rescue.help_the_breeders(edit self, edit shared_out: Allocation, spare_first: Bool) {
  proved require @leaves_enough(shared_out)

  claim @leaves_enough(shared_out) and @has_same_lab(old self)
  claim shared_out.serves_alike(old shared_out)

  @look_ahead(shared_out)
  for week in 0..shared_out.needs.size {
    if not @rearing.is_too_late(shared_out.needs[week].window) { continue }
    if spare_first { @help(edit shared_out, week, is_week: true) }

    @help_by_exchange(edit shared_out, week)
  }
}

// Once the breeders' moves are chosen, this finds the moths and the places that later ones might
// take.
pub fn Rescue.hold_back(edit self, state: Lab, weeks: [Demand]) {
  var lacking = List<Need>()
  for at, Demand { need, .. } in weeks {
    if @rearing.is_too_late(need.window) {
      lacking.push(Need { ..need, moths: @outlook.lacking[at] })
    }
  }

  @hold = hold.hold_back(state, lacking, edit @moves)

  // A booking can't even join a move for the breeders there, which would take its place for longer.
  @candidates = @candidates.without_incubators(@hold.crowded)
}

// Returns whether its moves take a place that the breeders might need later, and the other's don't.
pub fn Rescue.crowds_more_than(self, other: Rescue) -> Bool {
  @hold.crowded.any(incubator => @moves.arrivals[incubator] > other.moves.arrivals[incubator])
}

// Returns whether a need that's waiting for its eggs would take moths that were moved for another.
pub fn Rescue.would_lose_moths(self, shared_out: Allocation) -> Bool {
  @after_moves(shared_out).lacking != @outlook.lacking
}

inline fn Rescue.look_ahead(edit self, shared_out: Allocation) {
  @outlook = @after_moves(shared_out)
  @late = Rivals(shared_out.needs.map(need => @rearing.is_too_late(need.window)))
}

// Shares out the moths as the next plan would, if the moves were made. It leaves out the spare
// ones, which no need that's lacking can use, and which a move may yet take.
fn Rescue.after_moves(self, shared_out: Allocation) -> Outlook {
  claim result.shared_out.needs == shared_out.needs
  claim every day: Int {
    result.moths_on(day) == shared_out.assigned_on(day) + @moves.moths_on(day)
  }

  assigned = shared_out.assigned_lots()
  moved = @moves.list.flat_map(move => move.lots())

  prove every day: Int { allocation.moths_in(moved, day) == @moves.moths_on(day) }
  Outlook(assigned + moved, shared_out.needs)
}

// Suggests moves that are due in a need's window, and make up as much as they can of what it lacks.
fn Rescue.help(edit self, edit shared_out: Allocation, need: Size, is_week: Bool) {
  proved require @leaves_enough(shared_out)

  claim @leaves_enough(shared_out) and @follows(old self)
  claim shared_out.has_same_promises(old shared_out)

  if @outlook.lacking[need] == 0 { return }

  for choice in @best_first(shared_out, need, tray => @spare_moths(shared_out, tray)) {
    at = @begin_move(edit shared_out, choice, need, is_week) else continue
    @fill_move(edit shared_out, at, need)

    // Only the breeders can free more of a tray.
    if not is_week and not @has_a_moth_to_spare(shared_out, choice.tray) {
      @candidates.retain_trays(tray => tray != choice.tray)
    }

    if @outlook.lacking[need] == 0 { return }
  }
}

// Does the same, but first frees each tray's insects by giving their needs spare ones. No need
// that's lacking could have had either, so the outlook still says what each one lacks.
fn Rescue.help_by_exchange(edit self, edit shared_out: Allocation, need: Size) {
  proved require @leaves_enough(shared_out)

  claim @leaves_enough(shared_out) and @has_same_lab(old self)
  claim shared_out.serves_alike(old shared_out)

  if @outlook.lacking[need] == 0 { return }

  // If one lot can't be freed, nor can the others of its day.
  var tied_days = Set<Int>()
  for choice in @best_first(shared_out, need, tray => @moves.moths_left_in(tray)) {
    if not @moves.has_room_for(choice) { continue }

    count = @crop_of(choice, need).fewest_for(@outlook.lacking[need])
    @free(edit shared_out, choice.tray, count, edit tied_days)
    at = @begin_move(edit shared_out, choice, need, is_week: true) else continue
    @fill_move(edit shared_out, at, need)
    if @outlook.lacking[need] == 0 { return }
  }
}

// Frees what each of a tray's days would lose if `count` insects left it, as far as it can.
fn Rescue.free(
  self,
  edit shared_out: Allocation,
  tray: Size,
  count: Size,
  edit tied_days: Set<Int>,
) {
  claim shared_out.serves_alike(old shared_out) and shared_out.has_same_moths(old shared_out)

  (lots, leaving) = (@lots[tray], @moves.trays[tray].crop())
  for lot in lots {
    day = shared_out.stocks[lot].lot.day
    if tied_days.has(day) { continue }

    wanted = leaving.moths_on(day, count) + 1  // The split may lose one to rounding.
    if not shared_out.free(lot, wanted, lots) { tied_days.add(day) }
  }

  shared_out.even_out(lots)
}

// Needs take the oldest moths first, and one day that's all assigned keeps a whole tray where it
// is. So if a move is wanted for a need from the position `first` on, this spreads them over its
// days.
fn Rescue.loosen_trays(self, edit shared_out: Allocation, first: Size) {
  claim shared_out.serves_alike(old shared_out) and shared_out.has_same_moths(old shared_out)

  lacking = @after_moves(shared_out).lacking
  is_move_wanted = any at in first..lacking.size {
    lacking[at] > 0 and @rearing.is_too_late(shared_out.needs[at].window)
  }

  if not is_move_wanted { return }
  for tray in @candidates.trays { shared_out.even_out(@lots[tray]) }
}

// Has a choice's move take its extra insects, and returns its position. It's none if
// there's no room, or if there would be too few moths to spare.
fn Rescue.begin_move(
  edit self,
  edit shared_out: Allocation,
  choice: Choice,
  need: Size,
  is_week: Bool,
) -> Size? {
  proved require @leaves_enough(shared_out)

  claim @leaves_enough(shared_out) and @follows(old self)
  claim shared_out.has_same_promises(old shared_out)

  extra = @hold.extra_for(@moves, choice)
  spare = @spare_insects(shared_out, choice.tray)
  if spare <= extra { return none }

  given = @crop_of(choice, need)
  moths = given.moths(spare - extra)
  is_part = is_week and moths < @outlook.lacking[need]
  if moths == 0
      or (is_part and not @hold.shortage.covers(given.fewest_for(moths), given.chance, moths)) {
    return none
  }

  at = try @moves.add(choice)
  @moves.add_extra(at, extra)
  @withdraw_moved(edit shared_out, choice.tray)
  at
}

// Adds insects to a move for a need. An earlier need that's too late for eggs would take the moved
// moths if it could use them, so enough go for that one too.
fn Rescue.fill_move(edit self, edit shared_out: Allocation, at: Size, need: Size) {
  proved require @leaves_enough(shared_out)

  claim @leaves_enough(shared_out) and @follows(old self)
  claim shared_out.has_same_promises(old shared_out)

  day = @moves.list[at].day
  while @late.first_on(day, @outlook, need) is some(rival) {
    @send(edit shared_out, at, rival)
    if @outlook.can_use(rival, day) { break }
  }

  @send(edit shared_out, at, need)
}

// Has a move take the fewest more insects that give a need all that the tray's spare ones can.
fn Rescue.send(edit self, edit shared_out: Allocation, at: Size, need: Size) {
  proved require @leaves_enough(shared_out)

  claim @leaves_enough(shared_out) and @follows(old self)
  claim shared_out.has_same_promises(old shared_out)

  choice = @moves.list[at].choice()
  given = @crop_of(choice, need)
  spare = @spare_insects(shared_out, choice.tray)
  moths = @late.moths_needed(@outlook, need, given, spare)
  if moths == 0 { return }

  count = given.fewest_for(moths)
  proof crop.more_give_no_fewer(given, spare, count - 1)
  helps = @late.share(edit @outlook, need, given.lots(count))
  @moves.add_helps(at, count, helps)
  @withdraw_moved(edit shared_out, choice.tray)
}

fn Rescue.crop_of(self, choice: Choice, need: Size) -> Crop {
  @moves.crop_if_moved(choice.tray, choice.incubator, @outlook.shared_out.needs[need].window)
}

// Returns the choices that are due in a need's window. It prefers a tray that no experiment could
// use where it is, then the fewest moves, then the most moths of the right age, then the middle of
// the window, and then the gentlest change of temperature. `most_from` gives the moths that might
// be had from a tray.
fn Rescue.best_first(
  self,
  shared_out: Allocation,
  need: Size,
  most_from: fn(Size) -> Size,
) -> List<Choice> {
  (window, lacking) = (shared_out.needs[need].window, @outlook.lacking[need])
  var choices = List<Choice>()
  for incubator in @candidates.incubators {
    too_soon = @candidates.trays.partition_point(tray => {
      @moves.day_if_moved(tray, incubator) is some(day) and day < window.first
    })

    for tray in @candidates.trays[too_soon..] {
      day = @moves.day_if_moved(tray, incubator) else break
      if day > window.last { break }

      choice = Choice { tray, incubator, day }
      if @moves.has_room_for(choice) and most_from(tray) > 0 { choices.push(choice) }
    }
  }

  choices.sorted_by(choice => {
    tray = @moves.trays[choice.tray]
    celsius = @moves.incubators[choice.incubator].celsius
    twentieths = @moves.timing.twentieths_in(window, @moves.growth, tray.brood.heat, celsius)
    (
      @candidates.suits_experiment[choice.tray],
      not @moves.has(choice),
      -min(@spare_moths(shared_out, choice.tray) * twentieths / 20, lacking),
      -min(most_from(choice.tray) * twentieths / 20, lacking),
      -twentieths,
      (choice.day - window.middle()).abs(),
      (celsius.units - tray.brood.celsius.units).abs(),
      (choice.day, choice.incubator, choice.tray),
    )
  })
}

// Takes out of a tray's lots the moths that it has lost to moves, unless they're out already.
fn Rescue.withdraw_moved(self, edit shared_out: Allocation, tray: Size) {
  claim shared_out.has_same_promises(old shared_out)
  claim every at, stock in shared_out.stocks { stock.left() <= (old shared_out).stocks[at].left() }
  claim tray < @lots.size and every at in @lots[tray] { @leaves_enough_of(shared_out, tray, at) }

  for lot in @lots[tray] {
    Lot { day, moths } = shared_out.stocks[lot].remaining()
    shared_out.withdraw(lot, max(moths - @moves.moths_left_on(tray, day), 0))
  }
}

fn Rescue.has_a_moth_to_spare(self, shared_out: Allocation, tray: Size) -> Bool {
  @candidates.fewest_for_a_moth(@moves, tray) is some(least)
    and @spare_insects(shared_out, tray) >= least
}

// Returns the adults to be had from the insects that can go, once enough are left for its promises.
fn Rescue.spare_moths(self, shared_out: Allocation, tray: Size) -> Size {
  survival.survivors(@spare_insects(shared_out, tray), @moves.trays[tray].chance())
}

// Returns the insects that can leave a movable tray, once enough stay for each day's promises. None
// have to stay for the `giver`.
fn Rescue.spare_insects(self, shared_out: Allocation, tray: Size, giver: Size? = none) -> Size {
  claim tray < @moves.trays.size and result <= @moves.unmoved[tray]

  expected = @moves.trays[tray].forecast
  var staying = 0
  for lot in @lots[tray] {
    stock = shared_out.stocks[lot]
    moths = stock.assigned_part().moths - if giver is some(need) { stock.share(need) } else { 0 }
    if moths == 0 { continue }

    twentieths = expected.spread.twentieths_on(stock.lot.day)
    staying = max(staying, crop.insects_for(moths, expected.chance, twentieths))
  }

  max(@moves.unmoved[tray] - staying - @hold.slack[tray], 0)
}
