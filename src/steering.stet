// Finds moves for bookings when trays emerge over several days. These go by each day's moths, and
// not by the day that a move is due on.
part of rescue

// What the search keeps from one booking to the next.
data Search {
  // The shelves that began with room, by temperature. A tray would do alike on any of one group.
  groups: List<List<Size>>,

  // For each day, the positions of the moves that may have moths which nobody has been promised.
  unpromised: Map<Int, List<Size>> = Map(),
}

fn Search.note(edit self, at: Size, move: Move) {
  for day in move.spread.days() { @unpromised.get_or_insert(day, []).push(at) }
}

// Looks for moves for each booking, from the position `first` on, that's too late for eggs.
fn Rescue.steer_by_day(edit self, edit shared_out: Allocation, first: Size) {
  proved require @leaves_enough(shared_out)

  claim @leaves_enough(shared_out) and @follows(old self)
  claim shared_out.has_same_promises(old shared_out)

  var search = Search {
    groups: @open_shelves.group_by(shelf => @moves.shelves[shelf].celsius).values(),
  }

  @soonest_first = @soonest_first.filter(tray => @can_spare_a_moth(shared_out, tray))

  // A move for the breeders has no extra insects, so its other moths may not be safe to promise.
  for at, Move { from, to, day, .. } in @moves.list {
    if @to_hold(Choice { tray: from, shelf: to, day }) == 0 { search.note(at, @moves.list[at]) }
  }

  for booking in first..shared_out.needs.size {
    if not @rearing.is_too_late(shared_out.needs[booking].window) { continue }

    @use_unpromised(shared_out, edit search, booking)
    @steer_trays(edit shared_out, edit search, booking)
  }
}

// Gives a booking the moths that the moves which are listed will have anyway.
fn Rescue.use_unpromised(edit self, shared_out: Allocation, edit search: Search, booking: Size) {
  proved require @leaves_enough(shared_out)

  claim @leaves_enough(shared_out) and @follows(old self)

  for day, edit listed in search.unpromised {
    if not shared_out.needs[booking].window.has(day) { continue }

    while @outlook.lacking[booking] > 0 and listed.last() is some(at) {
      @promise(at, 0, booking)
      if @outlook.lacking[booking] > 0 { _ = listed.pop() }
    }
  }
}

fn Rescue.steer_trays(edit self, edit shared_out: Allocation, edit search: Search, booking: Size) {
  proved require @leaves_enough(shared_out)

  claim @leaves_enough(shared_out) and @follows(old self)
  claim shared_out.has_same_promises(old shared_out)

  if @outlook.lacking[booking] == 0 { return }

  for (tray, group) in @most_helpful_first(shared_out, search, booking) {
    choice = @choice_among(tray, search.groups[group]) else continue
    at = @steer(edit shared_out, choice, booking) else continue
    search.note(at, @moves.list[at])
    if not @can_spare_a_moth(shared_out, tray) { @soonest_first.retain(other => other != tray) }
    if @outlook.lacking[booking] == 0 { return }
  }
}

// Has a choice's move take the fewest more insects that give a booking the most. Returns its
// position, or none if the booking would gain nothing.
fn Rescue.steer(edit self, edit shared_out: Allocation, choice: Choice, booking: Size) -> Size? {
  proved require @leaves_enough(shared_out)

  claim @leaves_enough(shared_out) and @follows(old self)
  claim shared_out.has_same_promises(old shared_out)

  held = @to_hold(choice)
  stay = @remainder(shared_out, choice.tray)
  most = try Size.of(stay.most_to_leave() - held)
  moved = @surplus_of(choice)
  gain = min(@late.left_for(@outlook, booking, moved.lots(most)), @outlook.lacking[booking])
  if gain == 0 { return none }

  count = crop.fewest(0, most, more => @late.left_for(@outlook, booking, moved.lots(more)) >= gain)
  if count + held > @spare_insects(shared_out, choice.tray) {
    after = try stay.without(count + held)
    @outlook = try @outlook.with_replaced(stay.shared_out.assigned_lots(), after.assigned_lots())
    shared_out.put_back(@lots[choice.tray], after)
  }

  at = @listed(choice) else panic("there was room for it")
  @moves.add_held(at, held)
  @promise(at, count, booking)
  @withdraw_moved(edit shared_out, choice.tray)
  at
}

fn Rescue.can_spare_a_moth(self, shared_out: Allocation, tray: Size) -> Bool {
  @has_a_moth_to_spare(shared_out, tray)
    or @would_give_a_moth(tray, @remainder(shared_out, tray).most_to_leave())
}

fn Rescue.remainder(self, shared_out: Allocation, tray: Size) -> Remainder {
  count = max(@moves.unmoved[tray] - @slack[tray], 0)
  Remainder {
    shared_out: shared_out.part(@lots[tray]),
    expected: Forecast { ..@moves.trays[tray].forecast, count },
  }
}

// Adds insects to a move, and shares out the moths that it then has and hasn't promised.
fn Rescue.promise(edit self, at: Size, count: Size, booking: Size) {
  require at < @moves.list.size and count <= @moves.unmoved[@moves.list[at].from]

  claim @follows(old self) and @moves.has_grown(old @moves, at)
  claim count > 0 or @moves.unmoved == old @moves.unmoved

  helps = @late.share_by_age(edit @outlook, booking, @surplus(@moves.list[at]).lots(count))
  @moves.pool_helps(at, count, helps)
}

// The insects that a move has for its helps, and the moths that it has promised from them.
data Surplus { given: Crop, helping: Size = 0, promised: List<Lot> = [] }

// Returns its other moths, if it took more insects.
fn Surplus.lots(self, more: Size) -> List<Lot> { @given.lots_beyond(@helping + more, @promised) }

fn Rescue.surplus(self, move: Move) -> Surplus {
  Surplus {
    given: Crop.whole(move.spread, @moves.trays[move.from].chance()),
    helping: move.helping,
    promised: outlook.one_for_each_day(move.lots()),
  }
}

fn Rescue.surplus_of(self, choice: Choice) -> Surplus {
  if @listed_at.get(choice) is some(at) { return @surplus(@moves.list[at]) }

  spread = @moves.spread_if_moved(choice.tray, choice.shelf)
  Surplus { given: Crop.whole(spread, @moves.trays[choice.tray].chance()) }
}

// Of some shelves at one temperature, this chooses one that the tray is going to already, or else
// the first with room.
fn Rescue.choice_among(self, tray: Size, shelves: [Size]) -> Choice? {
  day = try @moves.day_if_moved(tray, shelves[0])
  listed = shelves.first_where(shelf => @listed_at.has(Choice { tray, shelf, day }))
  Choice {
    tray,
    shelf: try (listed else shelves.first_where(shelf => @moves.can_go_to(shelf))),
    day,
  }
}

// Returns each tray and group of shelves that would give a booking moths of the right age. It
// prefers the most of what the booking lacks, then a tray that no experiment could use where it is,
// then the fewest insects, then the fewest moves, then the middle of the window, and then the
// gentlest change of temperature.
fn Rescue.most_helpful_first(
  self,
  shared_out: Allocation,
  search: Search,
  booking: Size,
) -> List<(Size, Size)> {
  (window, lacking) = (shared_out.needs[booking].window, @outlook.lacking[booking])
  var ranked = List<((Int, Bool, Int, Bool, Int, Int), (Size, Size))>()
  for group, shelves in search.groups {
    celsius = @moves.shelves[shelves[0]].celsius
    for tray in @emerging_in(window, @soonest_first, celsius) {
      choice = @choice_among(tray, shelves) else continue
      brood = @moves.trays[tray].brood
      twentieths = @moves.timing.twentieths_in(window, @moves.growth, brood.heat, celsius)
      moths = @spare_moths(shared_out, tray) * twentieths / 20
      if twentieths == 0 { continue }

      rank = (
        -min(moths, lacking),
        @suits_experiment[tray],
        -twentieths,
        not @listed_at.has(choice),
        (choice.day - window.middle()).abs(),
        (celsius.units - brood.celsius.units).abs(),
      )

      ranked.push((rank, (tray, group)))
    }
  }

  ranked.sorted().map(((_, option)) => option)
}

// Of trays that are most developed first, returns those that would be neither finished before the
// window at this temperature, nor yet to begin after it.
fn Rescue.emerging_in(self, window: Window, trays: [Size], celsius: Celsius) -> [Size] {
  per_day = @moves.growth.heat_per_day(celsius)
  finished = trays.partition_point(tray => {
    window.first > 0
      and @moves.trays[tray].brood.heat + per_day * (window.first - 1) >= @moves.timing.last()
  })

  trays[finished..].first_items(trays[finished..].partition_point(tray => {
    @moves.trays[tray].brood.heat + per_day * window.last >= @moves.timing.first()
  }))
}
