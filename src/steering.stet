// Finds moves for bookings when trays emerge over several days. These go by each day's moths, and
// not by the day that a move is due on.
part of rescue

// What the search keeps from one booking to the next.
data Search {
  // The shelves that began with room, by temperature. A tray would do alike on any of one group.
  groups: List<List<Size>>,

  // For each need, the movable trays that it's assigned moths from, most developed first.
  trays_of: List<List<Size>>,

  // For each tray, the most insects that can leave it, by the need that may give up moths for that.
  most_to_leave: List<Map<Size?, Size>>,

  // For each day, the positions of the moves that may have moths which nobody has been promised.
  unpromised: Map<Int, List<Size>> = Map(),
}

fn Search.note(edit self, at: Size, move: Move) {
  for day in move.spread.days() { @unpromised.get_or_insert(day, []).push(at) }
}

// Whether its trays keep enough for what's assigned, and its outlook has just what's promised.
spec fn Rescue.agrees_with(self, shared_out: Allocation) -> Bool {
  @leaves_enough(shared_out) and @is_outlook_of(shared_out)
}

// Looks for moves for each booking, from the position `first` on, that's too late for eggs.
fn Rescue.steer_by_day(edit self, edit shared_out: Allocation, first: Size) {
  proved require @agrees_with(shared_out)

  claim @agrees_with(shared_out) and @has_same_lab(old self)
  claim shared_out.serves_earlier_alike(old shared_out, first)

  var search = Search {
    groups: @open_shelves.group_by(shelf => @moves.shelves[shelf].celsius).values(),
    trays_of: @trays_by_need(shared_out),
    most_to_leave: List.filled(@lots.size, Map()),
  }

  @soonest_first = @soonest_first.filter(tray => @can_spare_a_moth(shared_out, tray, none))

  // A move for the breeders has no extra insects, so its other moths are only safe to promise if no
  // later plan might move them again.
  for at, Move { from, to, day, .. } in @moves.list {
    if @to_hold(Choice { tray: from, shelf: to, day }) == 0 { search.note(at, @moves.list[at]) }
  }

  for booking in first..shared_out.needs.size {
    if not @rearing.is_too_late(shared_out.needs[booking].window) { continue }

    @use_unpromised(shared_out, edit search, booking)
    @steer_trays(edit shared_out, edit search, booking)
  }
}

fn Rescue.trays_by_need(self, shared_out: Allocation) -> List<List<Size>> {
  var trays = List.filled(shared_out.needs.size, List<Size>())
  for tray in @soonest_first {
    for lot in @lots[tray] {
      for need, share in shared_out.stocks[lot].shares {
        if share > 0 and trays[need].last() != tray { trays[need].push(tray) }
      }
    }
  }

  trays
}

// Gives a booking the moths that the moves which are listed will have anyway.
fn Rescue.use_unpromised(edit self, shared_out: Allocation, edit search: Search, booking: Size) {
  proved require @agrees_with(shared_out)

  claim @agrees_with(shared_out) and @has_same_lab(old self)

  for day, edit listed in search.unpromised {
    if not shared_out.needs[booking].window.has(day) { continue }

    while @outlook.lacking[booking] > 0 and listed.last() is some(at) {
      @promise(at, 0, booking)
      if @outlook.lacking[booking] > 0 { _ = listed.pop() }
    }
  }
}

fn Rescue.steer_trays(edit self, edit shared_out: Allocation, edit search: Search, booking: Size) {
  proved require @agrees_with(shared_out)

  claim @agrees_with(shared_out) and @has_same_lab(old self)
  claim shared_out.serves_others_alike(old shared_out, booking)

  if @outlook.lacking[booking] == 0 { return }

  spare = @options(shared_out, edit search, @soonest_first, booking, none)
  its_own = @options(shared_out, edit search, search.trays_of[booking], booking, booking)
  for Option { tray, group, .. } in (spare + its_own).sorted_by(option => option.rank) {
    choice = @choice_among(tray, search.groups[group]) else continue
    at = @steer(edit shared_out, edit search, choice, booking) else continue
    search.note(at, @moves.list[at])
    search.most_to_leave[tray].clear()
    if not @can_spare_a_moth(shared_out, tray, none) {
      @soonest_first.retain(other => other != tray)
    }

    if @outlook.lacking[booking] == 0 { return }
  }
}

// ## One move

// Has a choice's move take the fewest more insects that give a booking the most. Returns its
// position, or none if the booking would gain nothing.
fn Rescue.steer(
  edit self,
  edit shared_out: Allocation,
  edit search: Search,
  choice: Choice,
  booking: Size,
) -> Size? {
  proved require @agrees_with(shared_out)

  claim @agrees_with(shared_out) and @has_same_lab(old self)

  // It costs no week, and no other booking, a moth that it's assigned.
  claim shared_out.serves_others_alike(old shared_out, booking)

  celsius = @moves.shelves[choice.shelf].celsius
  giver: Size? = if @twentieths_gained(choice.tray, celsius, booking) > 0 { booking } else { none }
  (most, moved) = (@most_to_leave(shared_out, edit search, choice.tray, giver), @surplus_of(choice))
  if @late.left_for(@outlook, booking, moved.lots(most)) == 0 { return none }

  trade = Trade {
    booking,
    stay: @remainder(shared_out, choice.tray, giver),
    spare: @spare_insects(shared_out, choice.tray),
    moved,
    held: @to_hold(choice),
  }

  // Others may have to take the days that the booking gives up. If that would expose a later
  // booking's moths, only as many go as leave the others where they are.
  var count = try @best_count(trade, most)
  if not @make_room(edit shared_out, choice.tray, trade, count) {
    count = try @best_count(trade, @spare_insects(shared_out, choice.tray, giver))
    if not @make_room(edit shared_out, choice.tray, trade, count) { return none }
  }

  at = @listed(choice) else panic("there was room for it")
  @moves.add_held(at, trade.held)
  @promise(at, count, booking)
  @withdraw_moved(edit shared_out, choice.tray)
  at
}

// What a booking would lose from a tray, and gain from a move. The `held` insects go in any case,
// and the `spare` ones can go without any promise changing.
data Trade { booking: Size, stay: Remainder, spare: Size, moved: Surplus, held: Size }

// Returns how many insects should go, besides those that are held, if no more than `most` can in
// all. It's none if the booking wouldn't gain.
fn Rescue.best_count(edit self, trade: Trade, most: Size) -> Size? {
  Trade { booking, stay, spare, moved, held } = trade
  net_gain.fewest_for_most(
    try Size.of(most - held),
    @outlook.lacking[booking],
    count => @late.left_for(@outlook, booking, moved.lots(count)),
    count => if count + held <= spare { 0 } else { stay.without(count + held)?.given_up },
  )
}

// Shares out the moths that would stay in a tray, if `count` insects left it besides those that are
// held. Returns false, and changes nothing, if the next plan might then give another need fewer.
fn Rescue.make_room(
  edit self,
  edit shared_out: Allocation,
  tray: Size,
  trade: Trade,
  count: Size,
) -> Bool {
  proved require @agrees_with(shared_out) and tray < @lots.size
  proved require trade.stay.shared_out.is_part_of(shared_out, @lots[tray])
  proved require trade.stay.giver is none or trade.stay.giver == trade.booking

  claim @agrees_with(shared_out) and @has_same_lab(old self)
  claim shared_out.serves_others_alike(old shared_out, trade.booking)
  claim result or identical(shared_out, old shared_out)

  Trade { booking, stay, spare, moved, held } = trade
  if count + held <= spare { return true }

  Kept { shared_out: after, given_up } = stay.without(count + held) else return false
  (before_lots, after_lots) = (stay.shared_out.assigned_lots(), after.assigned_lots())
  next = @outlook.with_replaced(before_lots, after_lots, booking, given_up) else return false

  var late = copy @late, trial = copy next
  _ = late.share_by_age(edit trial, booking, moved.lots(count))
  if trial.lacking[booking] >= @outlook.lacking[booking] or late.is_anyone_at_risk(trial, booking) {
    return false
  }

  @outlook = next
  shared_out.put_back(@lots[tray], stay.shared_out, after)
  true
}

// Returns how many more twentieths of a tray would be the right age for a booking, if it were at
// this temperature. Unless some would, it could only gain by rounding from giving up its moths.
fn Rescue.twentieths_gained(self, tray: Size, celsius: Celsius, booking: Size) -> Int {
  @twentieths_for(booking, tray, celsius)
    - @twentieths_for(booking, tray, @moves.trays[tray].brood.celsius)
}

fn Rescue.twentieths_for(self, booking: Size, tray: Size, celsius: Celsius) -> Int {
  window = @outlook.shared_out.needs[booking].window
  @moves.timing.twentieths_in(window, @moves.growth, @moves.trays[tray].brood.heat, celsius)
}

// Returns whether enough insects can leave a tray for it to be worth trying.
fn Rescue.can_spare_a_moth(self, shared_out: Allocation, tray: Size, giver: Size?) -> Bool {
  least = @fewest_for_a_moth(tray) else return false
  @spare_insects(shared_out, tray) >= least
    or @remainder(shared_out, tray, giver).without(least) is not none
}

// Returns the most insects that can leave a tray, or 0 if that's too few to be worth trying.
fn Rescue.most_to_leave(
  self,
  shared_out: Allocation,
  edit search: Search,
  tray: Size,
  giver: Size?,
) -> Size {
  search.most_to_leave[tray].get_or_insert_by(giver, () => {
    if not @can_spare_a_moth(shared_out, tray, giver) { return 0 }

    @remainder(shared_out, tray, giver).most_to_leave()
  })
}

fn Rescue.remainder(self, shared_out: Allocation, tray: Size, giver: Size?) -> Remainder {
  claim tray < @lots.size and result.shared_out.is_part_of(shared_out, @lots[tray])
  claim result.giver == giver

  count = max(@moves.unmoved[tray] - @slack[tray], 0)
  Remainder {
    shared_out: shared_out.part(@lots[tray]),
    expected: Forecast { ..@moves.trays[tray].forecast, count },
    giver,
  }
}

// Adds insects to a move, and shares out the moths that it then has and hasn't promised.
fn Rescue.promise(edit self, at: Size, count: Size, booking: Size) {
  require at < @moves.list.size and count <= @moves.unmoved[@moves.list[at].from]

  claim @follows(old self) and @moves.has_grown(old @moves, at)
  claim count > 0 or @moves.unmoved == old @moves.unmoved

  (move, chance) = (@moves.list[at], @moves.trays[@moves.list[at].from].chance())
  lots = Surplus.of(move, chance).lots(count)
  helps = @late.share_by_age(edit @outlook, booking, lots)
  @moves.pool_helps(at, count, helps)
}

// The insects that a move has for its helps, and the moths that it has promised from them.
data Surplus { given: Crop, helping: Size = 0, promised: List<Lot> = [] }

// Returns its other moths, if it took more insects.
fn Surplus.lots(self, more: Size) -> List<Lot> { @given.lots_beyond(@helping + more, @promised) }

fn Surplus.of(move: Move, chance: Chance) -> Surplus {
  claim result.helping == move.helping
  claim result.given.spread == move.spread
    and result.given.chance == chance
    and result.given.begins == 0
  claim every day: Int {
    allocation.moths_in(result.promised, day) == rivals.moths_on(move.helps, day)
  }

  Surplus {
    given: Crop.whole(move.spread, chance),
    helping: move.helping,
    promised: outlook.one_for_each_day(move.lots()),
  }
}

fn Rescue.surplus_of(self, choice: Choice) -> Surplus {
  chance = @moves.trays[choice.tray].chance()
  if @listed_at.get(choice) is some(at) { return Surplus.of(@moves.list[at], chance) }

  Surplus { given: Crop.whole(@moves.spread_if_moved(choice.tray, choice.shelf), chance) }
}

// ## What to try first

// Of some shelves at one temperature, this chooses one that the tray is going to already, or else
// the first with room.
fn Rescue.choice_among(self, tray: Size, shelves: [Size]) -> Choice? {
  day = try @moves.day_if_moved(tray, shelves[0])
  listed = shelves.first_where(shelf => @listed_at.has(Choice { tray, shelf, day }))
  Choice {
    tray,
    shelf: try (listed else shelves.first_where(shelf => @moves.can_go_to(shelf))),
    day,
  }
}

// A tray that could go to a group of shelves. The lowest rank is tried first.
data Option { rank: (Int, Bool, Int, Bool, Int, Int), tray: Size, group: Size }

// Returns the ways that these trays could give a booking more moths of the right age. It prefers
// the most of what the booking lacks, then a tray that no experiment could use where it is, then
// the fewest insects, then the fewest moves, then the middle of the window, and then the gentlest
// change of temperature.
fn Rescue.options(
  self,
  shared_out: Allocation,
  edit search: Search,
  trays: [Size],
  booking: Size,
  giver: Size?,
) -> List<Option> {
  (window, lacking) = (shared_out.needs[booking].window, @outlook.lacking[booking])
  var options = List<Option>()
  for group in 0..search.groups.size {
    celsius = @moves.shelves[search.groups[group][0]].celsius
    for tray in @emerging_in(window, trays, celsius) {
      twentieths = if giver is none {
        @twentieths_for(booking, tray, celsius)
      } else {
        @twentieths_gained(tray, celsius, booking)
      }

      if twentieths <= 0 { continue }

      most = @most_to_leave(shared_out, edit search, tray, giver)
      if most == 0 { continue }

      choice = @choice_among(tray, search.groups[group]) else continue
      moths = survival.survivors(most, @moves.trays[tray].chance()) * twentieths / 20
      rank = (
        -min(moths, lacking),
        @suits_experiment[tray],
        -twentieths,
        not @listed_at.has(choice),
        (choice.day - window.middle()).abs(),
        (celsius.units - @moves.trays[tray].brood.celsius.units).abs(),
      )

      options.push(Option { rank, tray, group })
    }
  }

  options
}

// Of trays that are most developed first, returns those that would be neither finished before the
// window at this temperature, nor yet to begin after it.
fn Rescue.emerging_in(self, window: Window, trays: [Size], celsius: Celsius) -> [Size] {
  per_day = @moves.growth.heat_per_day(celsius)
  finished = trays.partition_point(tray => {
    window.first > 0
      and @moves.trays[tray].brood.heat + per_day * (window.first - 1) >= @moves.timing.last()
  })

  trays[finished..].first_items(trays[finished..].partition_point(tray => {
    @moves.trays[tray].brood.heat + per_day * window.last >= @moves.timing.first()
  }))
}
