// A plan's assignments and moves, while the moves are being chosen. The searches for moves only
// change it by these methods, so none of them can promise a moth twice.
import ./allocation { Allocation, Lot, Need, Window }
import ./crop { Crop }
import ./eggs { Rearing }
import ./hold { Hold }
import ./lab { Demand, Lab, Source }
import ./moves { Choice, Moves }
import ./outlook { Outlook }
import ./remainder { Remainder }
import ./reserve { Reserve, needs_of }
import ./rivals { Rivals }
import ./surplus { Surplus }
import ./survival

pub type Draft {
  pub readonly shared_out: Allocation,
  pub readonly moves: Moves,

  // Who would get which moths, if the moves were made.
  pub readonly outlook: Outlook,

  // The needs that are too late for eggs, which would take moved moths from those after them.
  late: Rivals,
  rearing: Rearing,

  // For each tray, the positions in `shared_out` of the days that it's due to give moths on.
  lots: List<List<Size>>,
}
  // The insects that stay in each tray are expected to give all that's left of its lots.
  claim @lots.size == @moves.trays.size
  claim every tray, its_lots in @lots {
    every at in its_lots { leaves_enough(@moves, tray, @shared_out, at) }
  }

spec fn leaves_enough(listed: Moves, tray: Size, shared_out: Allocation, lot: Size) -> Bool {
  lot < shared_out.stocks.size
    and shared_out.stocks[lot].left() <= listed.moths_left_on(tray, shared_out.stocks[lot].lot.day)
}

// Whether `lots` gives the positions in the supply of each tray's days, and of no others.
spec fn are_lots_in(lots: [List<Size>], supply: [Source]) -> Bool {
  (every at, source in supply {
    if source.origin is :brood(tray) {
      tray < lots.size and any lot in lots[tray] { lot == at }
    }
  })
    and every tray, its_lots in lots {
      every at in its_lots {
        at < supply.size and supply[at].origin is :brood(its) and its == tray
      }
    }
}

// Whether it shares the reserve's moths among its weeks and then the others, at no cost to any
// week.
pub spec fn Draft.is_for(self, state: Lab, reserved: Reserve, others: [Demand]) -> Bool {
  @moves.is_for(state)
    and are_lots_in(@lots, reserved.supply)
    and @shared_out.is_of(lab.lots_of(reserved.supply))
    and @shared_out.needs == needs_of(reserved.weeks + others)
    and every week in 0..reserved.weeks.size {
      @shared_out.promised(week) == reserved.shared_out.promised(week)
    }
}

pub spec fn Draft.has_same_lab(self, other: Draft) -> Bool {
  @moves.has_same_lab(other.moves) and @lots == other.lots
}

// Whether it has the same lab, and assigns each need as many moths.
pub spec fn Draft.serves_alike(self, other: Draft) -> Bool {
  @has_same_lab(other) and @shared_out.serves_alike(other.shared_out)
}

// Whether its outlook has just the moths that are assigned, and those that its moves promise.
pub spec fn Draft.has_exact_outlook(self) -> Bool {
  @outlook.shared_out.needs == @shared_out.needs and every day: Int {
    @outlook.moths_on(day) == @shared_out.assigned_on(day) + @moves.moths_on(day)
  }
}

// Whether it differs just in moves of spare insects, whose moths its outlook has gained.
pub spec fn Draft.only_moves_more_than(self, earlier: Draft) -> Bool {
  @has_same_lab(earlier)
    and @shared_out.has_same_promises(earlier.shared_out)
    and @outlook.shared_out.needs == earlier.outlook.shared_out.needs
    and every day: Int {
      @outlook.moths_on(day) - earlier.outlook.moths_on(day)
        == @moves.moths_on(day) - earlier.moves.moths_on(day)
    }
}

// It begins with the weeks' breeders, and no moves.
pub fn Draft.new(state: Lab, reserved: Reserve) -> Draft {
  proved require reserved.is_for(state)

  claim result.is_for(state, reserved, [])

  none_yet = Moves(state)
  lots = lots_by_tray(state, reserved.supply)
  prove every tray, its_lots in lots {
    every at in its_lots {
      reserved.supply[at].lot.moths == none_yet.moths_left_on(tray, reserved.supply[at].lot.day)
    }
  }

  var draft = Draft {
    shared_out: reserved.shared_out,
    moves: none_yet,
    outlook: Outlook([], []),
    late: Rivals([]),
    rearing: state.rearing(),
    lots,
  }

  draft.look_ahead()
  draft
}

fn lots_by_tray(state: Lab, supply: [Source]) -> List<List<Size>> {
  proved require every source in supply { state.has_source(source) }

  claim result.size == state.broods.size and are_lots_in(result, supply)

  var lots = List.filled(state.broods.size, List<Size>())
  for at, source in supply {
    if source.origin is :brood(tray) { lots[tray].push(at) }
  }

  lots
}

// ## What a search can ask

pub fn Draft.lacking(self, need: Size) -> Size { @outlook.lacking[need] }

pub fn Draft.window_of(self, need: Size) -> Window { @shared_out.needs[need].window }

// Moves are only for a need that new eggs would be too late for.
pub fn Draft.is_too_late(self, need: Size) -> Bool { @rearing.is_too_late(@window_of(need)) }

pub fn Draft.wants_a_move(self, need: Size) -> Bool { @lacking(need) > 0 and @is_too_late(need) }

// Returns whether any of these demands could use a tray's moths where it is.
pub fn Draft.suits_any(self, tray: Size, demands: [Demand]) -> Bool {
  @lots[tray].any(lot => {
    day = @shared_out.stocks[lot].lot.day
    demands.any(demand => demand.need.window.has(day))
  })
}

// Returns what a choice's insects would give a need.
pub fn Draft.crop_of(self, choice: Choice, need: Size) -> Crop {
  @moves.crop_if_moved(choice.tray, choice.incubator, @window_of(need))
}

// Returns the insects that can leave a movable tray, once enough stay for each day's promises. None
// have to stay for the `giver`.
pub fn Draft.spare_insects(self, tray: Size, giver: Size? = none) -> Size {
  claim tray < @moves.trays.size and result <= @moves.unmoved[tray]

  expected = @moves.trays[tray].forecast
  var staying = 0
  for lot in @lots[tray] {
    stock = @shared_out.stocks[lot]
    moths = stock.assigned_part().moths - if giver is some(need) { stock.share(need) } else { 0 }
    if moths == 0 { continue }

    twentieths = expected.spread.twentieths_on(stock.lot.day)
    staying = max(staying, crop.insects_for(moths, expected.chance, twentieths))
  }

  max(@moves.unmoved[tray] - staying, 0)
}

// Returns the adults to be had from those insects.
pub fn Draft.spare_moths(self, tray: Size) -> Size {
  survival.survivors(@spare_insects(tray), @moves.trays[tray].chance())
}

// Returns what would stay in a tray as insects leave it, if `slack` of them can't be counted on.
pub fn Draft.remainder(self, tray: Size, slack: Size, giver: Size?) -> Remainder {
  claim result.giver == giver

  insects = max(@moves.unmoved[tray] - slack, 0)
  Remainder(@shared_out, @lots[tray], @moves.trays[tray].crop(), insects, giver)
}

// Returns, for each need, those of these trays that it's assigned moths from.
pub fn Draft.trays_by_need(self, trays: [Size]) -> List<List<Size>> {
  var by_need = List.filled(@shared_out.needs.size, List<Size>())
  for tray in trays {
    for lot in @lots[tray] {
      for need, share in @shared_out.stocks[lot].shares {
        if share > 0 and by_need[need].last() != tray { by_need[need].push(tray) }
      }
    }
  }

  by_need
}

// Returns how many of some new moths would be the right age for a need, and be left by its rivals.
// It only edits what the rivals remember.
pub fn Draft.left_for(edit self, need: Size, new_moths: [Lot]) -> Size {
  @late.left_for(@outlook, need, new_moths)
}

// Returns whether a need that's waiting for its eggs would take moths that were moved for another.
pub fn Draft.would_lose_moths(self) -> Bool { @after_moves().lacking != @outlook.lacking }

// Shares out the moths as the next plan would, if the moves were made. It leaves out the spare
// ones, which no need that's lacking can use, and which a move may yet take.
fn Draft.after_moves(self) -> Outlook {
  claim result.shared_out.needs == @shared_out.needs
  claim every day: Int {
    result.moths_on(day) == @shared_out.assigned_on(day) + @moves.moths_on(day)
  }

  assigned = @shared_out.assigned_lots()
  moved = @moves.list.flat_map(move => move.lots())

  prove every day: Int { allocation.moths_in(moved, day) == @moves.moths_on(day) }
  Outlook(assigned + moved, @shared_out.needs)
}

// ## Changing who is assigned what

// Assigns these demands moths in turn, after all those that it has.
pub fn Draft.serve(edit self, demands: [Demand]) {
  claim @has_same_lab(old self) and @has_exact_outlook()
  claim @shared_out.needs == old @shared_out.needs + needs_of(demands)
  claim @shared_out.has_same_lots(old @shared_out)
  claim every need in 0..(old @shared_out.needs).size {
    @shared_out.promised(need) == (old @shared_out).promised(need)
  }

  for demand in demands { @shared_out.add(demand.need) }

  @look_ahead()
}

// Needs take the oldest moths first, and one day that's all assigned keeps a whole tray where it
// is. So this spreads them over each of these trays' days.
pub fn Draft.loosen(edit self, trays: [Size]) {
  claim @serves_alike(old self) and @shared_out.has_same_moths(old @shared_out)
  claim @has_exact_outlook()

  for tray in trays { @shared_out.even_out(@lots[tray]) }

  @look_ahead()
}

inline fn Draft.look_ahead(edit self) {
  @outlook = @after_moves()
  @late = Rivals(@shared_out.needs.map(need => @rearing.is_too_late(need.window)))
}

// Frees what each of a tray's days would lose if `count` insects left it, as far as it can, by
// giving their needs spare moths. No need that's lacking could have had either, so the outlook
// still says what each one lacks. If a lot can't be freed, nor can the others of its day, which is
// added to `tied_days`.
pub fn Draft.free(edit self, tray: Size, count: Size, edit tied_days: Set<Int>) {
  claim @serves_alike(old self) and @shared_out.has_same_moths(old @shared_out)

  (lots, leaving) = (@lots[tray], @moves.trays[tray].crop())
  for lot in lots {
    day = @shared_out.stocks[lot].lot.day
    if tied_days.has(day) { continue }

    wanted = leaving.moths_on(day, count) + 1  // The split may lose one to rounding.
    if not @shared_out.free(lot, wanted, lots) { tied_days.add(day) }
  }

  @shared_out.even_out(lots)
}

// Shares out the moths that would stay in a tray, if so many insects left it and gave a booking the
// `moved` ones. Returns false, and changes nothing, unless the booking would then lack fewer and
// the next plan would give every other need as many.
pub fn Draft.make_room(
  edit self,
  tray: Size,
  stay: Remainder,
  leaving: Size,
  booking: Size,
  moved: [Lot],
) -> Bool {
  proved require @has_exact_outlook()
  proved require stay.giver is none or stay.giver == booking

  claim @has_same_lab(old self) and @has_exact_outlook()
  claim @shared_out.serves_others_alike(old @shared_out, booking)
  claim result or identical(@shared_out, old @shared_out)

  before = @shared_out.part(@lots[tray])
  var after = copy before
  lost = stay.lost_from(before, leaving) else return false
  given_up = after.do_without(lost, stay.giver) else return false
  next = @outlook.with_replaced(before.assigned_lots(), after.assigned_lots(), booking, given_up)
    else return false

  var late = copy @late, trial = copy next
  _ = late.share_by_age(edit trial, booking, moved)
  if trial.lacking[booking] >= @lacking(booking) or late.is_anyone_at_risk(trial, booking) {
    return false
  }

  @outlook = next
  @shared_out.put_back(@lots[tray], before, after)
  true
}

// ## Moving insects

// Has a choice's move take so many extra insects, and returns its position. It's none if there's no
// room for it.
pub fn Draft.begin_move(edit self, choice: Choice, extra: Size) -> Size? {
  require choice.tray < @moves.trays.size and extra <= @moves.unmoved[choice.tray]

  claim @only_moves_more_than(old self)

  at = try @moves.add(choice)
  @moves.add_extra(at, extra)
  withdraw_moved(edit @shared_out, @moves, choice.tray, @lots[choice.tray])
  at
}

// Adds a tray's spare insects to a move, for the moths that its due day gives a need. An earlier
// need that's too late for eggs would take those if it could use them, so enough go for it too.
pub fn Draft.fill_move(edit self, at: Size, need: Size) {
  claim @only_moves_more_than(old self)

  day = @moves.list[at].day
  while @late.first_on(day, @outlook, need) is some(rival) {
    @send(at, rival)
    if @outlook.can_use(rival, day) { break }
  }

  @send(at, need)
}

// Has a move take the fewest more insects that give a need all that the tray's spare ones can.
fn Draft.send(edit self, at: Size, need: Size) {
  claim @only_moves_more_than(old self)

  choice = @moves.list[at].choice()
  (given, spare) = (@crop_of(choice, need), @spare_insects(choice.tray))
  moths = @late.moths_needed(@outlook, need, given, spare)
  if moths == 0 { return }

  count = given.fewest_for(moths)
  proof crop.more_give_no_fewer(given, spare, count - 1)
  helps = @late.share(edit @outlook, need, given.lots(count))
  @moves.add_helps(at, count, helps)
  withdraw_moved(edit @shared_out, @moves, choice.tray, @lots[choice.tray])
}

// Adds `count` insects to a move, which may be none. A booking and its rivals then share the moths
// that it has on each day, and hasn't promised.
pub fn Draft.promise_surplus(edit self, at: Size, count: Size, booking: Size) {
  require at < @moves.list.size and count <= @moves.unmoved[@moves.list[at].from]

  claim @only_moves_more_than(old self) and @moves.has_grown(old @moves, at)
  claim count > 0 or @moves.unmoved == old @moves.unmoved

  tray = @moves.list[at].from
  lots = Surplus.of(@moves.list[at], @moves.trays[tray].chance()).lots(count)
  helps = @late.share_by_age(edit @outlook, booking, lots)
  @moves.pool_helps(at, count, helps)
  if count > 0 { withdraw_moved(edit @shared_out, @moves, tray, @lots[tray]) }
}

// Takes out of a tray's lots the moths that it has lost to moves, unless they're out already.
fn withdraw_moved(edit shared_out: Allocation, listed: Moves, tray: Size, lots: [Size]) {
  claim shared_out.has_same_promises(old shared_out)
  claim every at, stock in shared_out.stocks { stock.left() <= (old shared_out).stocks[at].left() }
  claim every at in lots { leaves_enough(listed, tray, shared_out, at) }

  for lot in lots {
    Lot { day, moths } = shared_out.stocks[lot].remaining()
    shared_out.withdraw(lot, max(moths - listed.moths_left_on(tray, day), 0))
  }
}

// ## What later moves might take

// Finds what to hold for the weeks that still want a move, and keeps their places.
pub fn Draft.hold_back(edit self, state: Lab) -> Hold {
  claim @serves_alike(old self)

  var lacking = List<Need>()
  for week, need in @shared_out.needs {
    if @wants_a_move(week) { lacking.push(Need { ..need, moths: @lacking(week) }) }
  }

  hold.hold_back(state, lacking, edit @moves)
}
