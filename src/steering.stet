// Finds moves for bookings when trays emerge over several days. These go by each day's moths, and
// not by the day that a move is due on.
part of rescue

// What the search keeps from one booking to the next.
data Search {
  // The incubators that began with room, by temperature. A tray would do alike in any of one group.
  groups: List<List<Size>>,

  // For each need, the movable trays that it's assigned moths from, most developed first.
  trays_of: List<List<Size>>,

  // The trays that have insects which no need has to keep, most developed first.
  spare: List<Donor>,

  // For each day, the positions of the moves that may have moths which nobody has been promised.
  unpromised: Map<Int, List<Size>> = Map(),
}

fn Search.note(edit self, at: Size, move: Move) {
  for day in move.spread.days() { @unpromised.get_or_insert(day, []).push(at) }
}

fn Search.replace_spare(edit self, tray: Size, next: Donor?) {
  at = @spare.find_where(donor => donor.tray == tray) else return
  if next is some(donor) { @spare[at] = donor } else { _ = @spare.remove(at) }
}

// Whether its trays keep enough for what's assigned, and its outlook has just what's promised.
spec fn Rescue.agrees_with(self, shared_out: Allocation) -> Bool {
  @leaves_enough(shared_out) and @is_outlook_of(shared_out)
}

// Looks for moves for each booking, from the position `first` on, that's too late for eggs.
fn Rescue.steer_by_day(edit self, edit shared_out: Allocation, first: Size) {
  proved require @agrees_with(shared_out)

  claim @agrees_with(shared_out) and @has_same_lab(old self)
  claim shared_out.serves_earlier_alike(old shared_out, first)

  var search = Search {
    groups: @candidates.incubators
      .group_by(incubator => @moves.incubators[incubator].celsius)
      .values(),
    trays_of: @trays_by_need(shared_out),
    spare: @candidates.trays.filter_map(tray => @donor(shared_out, tray, none)),
  }

  // A move for the breeders has no extra insects, so its other moths are only safe to promise if no
  // later plan might move them again.
  for at, move in @moves.list {
    if @hold.extra_for(@moves, move.choice()) == 0 { search.note(at, move) }
  }

  for booking in first..shared_out.needs.size {
    if not @rearing.is_too_late(shared_out.needs[booking].window) { continue }

    @use_unpromised(shared_out, edit search, booking)
    @steer_trays(edit shared_out, edit search, booking)
  }
}

fn Rescue.trays_by_need(self, shared_out: Allocation) -> List<List<Size>> {
  var trays = List.filled(shared_out.needs.size, List<Size>())
  for tray in @candidates.trays {
    for lot in @lots[tray] {
      for need, share in shared_out.stocks[lot].shares {
        if share > 0 and trays[need].last() != tray { trays[need].push(tray) }
      }
    }
  }

  trays
}

// Gives a booking the moths that the moves which are listed will have anyway.
fn Rescue.use_unpromised(edit self, shared_out: Allocation, edit search: Search, booking: Size) {
  proved require @agrees_with(shared_out)

  claim @agrees_with(shared_out) and @has_same_lab(old self)

  for day, edit listed in search.unpromised {
    if not shared_out.needs[booking].window.has(day) { continue }

    while @outlook.lacking[booking] > 0 and listed.last() is some(at) {
      @promise(at, 0, booking)
      if @outlook.lacking[booking] > 0 { _ = listed.pop() }
    }
  }
}

fn Rescue.steer_trays(edit self, edit shared_out: Allocation, edit search: Search, booking: Size) {
  proved require @agrees_with(shared_out)

  claim @agrees_with(shared_out) and @has_same_lab(old self)
  claim shared_out.serves_others_alike(old shared_out, booking)

  if @outlook.lacking[booking] == 0 { return }

  its_own = search.trays_of[booking].filter_map(tray => @donor(shared_out, tray, booking))
  options =
    @options(search.groups, search.spare, booking) + @options(search.groups, its_own, booking)
  for Option { tray, group, most, .. } in options.sorted_by(option => option.rank) {
    choice = @choice_among(tray, search.groups[group]) else continue
    if not @may_help(choice, most, booking) { continue }

    at = @steer(edit shared_out, choice, booking) else continue
    search.note(at, @moves.list[at])
    search.replace_spare(tray, @donor(shared_out, tray, none))
    if @outlook.lacking[booking] == 0 { return }
  }
}

// Returns false if so many insects are sure to be no use. In a large lab that goes for most
// choices, and this is much quicker than `steer`.
fn Rescue.may_help(edit self, choice: Choice, most: Size, booking: Size) -> Bool {
  (window, moved) = (@outlook.shared_out.needs[booking].window, Surplus.of_choice(@moves, choice))
  if window.has(choice.day) { return moved.moths_in(window, most) > 0 }

  @late.left_for(@outlook, booking, moved.lots(most)) > 0
}

// ## One move

// Has a choice's move take the fewest more insects that give a booking the most. Returns its
// position, or none if it would be no help.
fn Rescue.steer(edit self, edit shared_out: Allocation, choice: Choice, booking: Size) -> Size? {
  proved require @agrees_with(shared_out)

  claim @agrees_with(shared_out) and @has_same_lab(old self)

  // It costs no week, and no other booking, a moth that it's assigned.
  claim shared_out.serves_others_alike(old shared_out, booking)

  // Unless more of the tray would be the right age, giving up moths could only gain by rounding.
  Brood { heat, celsius, .. } = @moves.trays[choice.tray].brood
  suits_better = @twentieths_for(booking, heat, @moves.incubators[choice.incubator].celsius)
    > @twentieths_for(booking, heat, celsius)
  giver: Size? = if suits_better { booking } else { none }
  trade = Trade {
    booking,
    stay: @remainder(shared_out, choice.tray, giver),
    spare: @spare_insects(shared_out, choice.tray),
    moved: Surplus.of_choice(@moves, choice),
    extra: @hold.extra_for(@moves, choice),
  }

  // Others may have to take the days that the booking gives up. If that would expose a later
  // booking's moths, only as many go as leave the others where they are.
  var count =
    try (@best_count(trade, trade.stay.most_to_leave()) else @count_for_rivals(trade, choice))
  if not @make_room(edit shared_out, choice.tray, trade, count) {
    count = try @best_count(trade, @spare_insects(shared_out, choice.tray, giver))
    if not @make_room(edit shared_out, choice.tray, trade, count) { return none }
  }

  at = @moves.add(choice) else panic("there was room for it")
  @moves.add_extra(at, trade.extra)
  @promise(at, count, booking)
  @withdraw_moved(edit shared_out, choice.tray)
  at
}

// What a booking would lose from a tray, and gain from a move. The `extra` insects go in any case,
// and the `spare` ones can go without any promise changing.
data Trade { booking: Size, stay: Remainder, spare: Size, moved: Surplus, extra: Size }

// Returns how many insects should go, besides the extra ones, if no more than `most` can in
// all. It's none if the booking wouldn't gain.
fn Rescue.best_count(edit self, trade: Trade, most: Size) -> Size? {
  Trade { booking, stay, spare, moved, extra } = trade
  net_gain.fewest_for_most(
    try Size.of(most - extra),
    @outlook.lacking[booking],
    count => @late.left_for(@outlook, booking, moved.lots(count)),
    count => if count + extra <= spare { 0 } else { stay.cost_of(count + extra) },
  )
}

// A tray's spare insects may be too few for a booking's rivals, and leave it nothing. If they're
// due on its days they go all the same, so that the next tray's moths can reach it.
fn Rescue.count_for_rivals(self, trade: Trade, choice: Choice) -> Size? {
  window = @outlook.shared_out.needs[trade.booking].window
  if not window.has(choice.day) { return none }

  most = try Size.of(trade.spare - trade.extra)
  moths = trade.moved.moths_in(window, most)
  if moths == 0 { return none }

  crop.fewest(0, most, count => trade.moved.moths_in(window, count) >= moths)
}

// Shares out the moths that would stay in a tray, if `count` insects left it besides the extra
// ones. Returns false, and changes nothing, if the next plan might then give another need fewer.
fn Rescue.make_room(
  edit self,
  edit shared_out: Allocation,
  tray: Size,
  trade: Trade,
  count: Size,
) -> Bool {
  proved require @agrees_with(shared_out)
  proved require trade.stay.giver is none or trade.stay.giver == trade.booking

  claim @agrees_with(shared_out) and @has_same_lab(old self)
  claim shared_out.serves_others_alike(old shared_out, trade.booking)
  claim result or identical(shared_out, old shared_out)

  Trade { booking, stay, spare, moved, extra } = trade
  if count + extra <= spare { return true }

  before = shared_out.part(@lots[tray])
  var after = copy before
  lost = stay.lost_from(before, count + extra) else return false
  given_up = after.do_without(lost, stay.giver) else return false
  next = @outlook.with_replaced(before.assigned_lots(), after.assigned_lots(), booking, given_up)
    else return false

  var late = copy @late, trial = copy next
  _ = late.share_by_age(edit trial, booking, moved.lots(count))
  if trial.lacking[booking] >= @outlook.lacking[booking] or late.is_anyone_at_risk(trial, booking) {
    return false
  }

  @outlook = next
  shared_out.put_back(@lots[tray], before, after)
  true
}

fn Rescue.remainder(self, shared_out: Allocation, tray: Size, giver: Size?) -> Remainder {
  claim result.giver == giver

  insects = max(@moves.unmoved[tray] - @hold.slack[tray], 0)
  Remainder(shared_out, @lots[tray], @moves.trays[tray].crop(), insects, giver)
}

// Adds insects to a move, and shares out the moths that it then has and hasn't promised.
fn Rescue.promise(edit self, at: Size, count: Size, booking: Size) {
  require at < @moves.list.size and count <= @moves.unmoved[@moves.list[at].from]

  claim @follows(old self) and @moves.has_grown(old @moves, at)
  claim count > 0 or @moves.unmoved == old @moves.unmoved

  (move, chance) = (@moves.list[at], @moves.trays[@moves.list[at].from].chance())
  lots = Surplus.of(move, chance).lots(count)
  helps = @late.share_by_age(edit @outlook, booking, lots)
  @moves.pool_helps(at, count, helps)
}

// ## What to try first

// Of some incubators at one temperature, this chooses one that the tray is going to already, or
// else the first with room.
fn Rescue.choice_among(self, tray: Size, incubators: [Size]) -> Choice? {
  day = try @moves.day_if_moved(tray, incubators[0])
  listed = incubators.first_where(incubator => @moves.has(Choice { tray, incubator, day }))
  Choice {
    tray,
    incubator: try (listed else incubators.first_where(incubator => @moves.can_go_to(incubator))),
    day,
  }
}

// Returns how many twentieths of some insects would be the right age for a booking.
fn Rescue.twentieths_for(self, booking: Size, heat: DegreeDays, celsius: Celsius) -> Int {
  window = @outlook.shared_out.needs[booking].window
  @moves.timing.twentieths_in(window, @moves.growth, heat, celsius)
}

// A tray, the most insects that can leave it, and the adults to be had from those. So many
// twentieths of them suit the giver already.
data Donor { tray: Size, heat: DegreeDays, most: Size, moths: Size, twentieths: Int }

// It's none if too few can leave for the tray to be worth trying.
fn Rescue.donor(self, shared_out: Allocation, tray: Size, giver: Size?) -> Donor? {
  stay = @remainder(shared_out, tray, giver)
  if stay.cost_of(try @candidates.fewest_for_a_moth(@moves, tray)) is none { return none }

  Brood { heat, celsius, .. } = @moves.trays[tray].brood
  most = stay.most_to_leave()
  Donor {
    tray,
    heat,
    most,
    moths: survival.survivors(most, @moves.trays[tray].chance()),
    twentieths: if giver is some(booking) { @twentieths_for(booking, heat, celsius) } else { 0 },
  }
}

// A tray that could go to a group of incubators. The lowest rank is tried first.
data Option { rank: (Int, Bool, Int, Bool, Int, Int), tray: Size, most: Size, group: Size }

// Returns the ways that these trays could give a booking more moths of the right age. It prefers
// the most of what the booking lacks, then a tray that no experiment could use where it is, then
// the fewest insects, then the fewest moves, then the middle of the window, and then the gentlest
// change of temperature.
fn Rescue.options(self, groups: [List<Size>], donors: [Donor], booking: Size) -> List<Option> {
  (window, lacking) = (@outlook.shared_out.needs[booking].window, @outlook.lacking[booking])
  var options = List<Option>()
  for group, incubators in groups {
    celsius = @moves.incubators[incubators[0]].celsius
    for Donor { tray, heat, most, moths, twentieths } in @emerging_in(window, donors, celsius) {
      there = @twentieths_for(booking, heat, celsius)
      if there <= twentieths or (moths + 1) * there <= 20 { continue }

      choice = @choice_among(tray, incubators) else continue
      rank = (
        -min(moths * (there - twentieths) / 20, lacking),
        @candidates.suits_experiment[tray],
        twentieths - there,
        not @moves.has(choice),
        (choice.day - window.middle()).abs(),
        (celsius.units - @moves.trays[tray].brood.celsius.units).abs(),
      )

      options.push(Option { rank, tray, most, group })
    }
  }

  options
}

// Of trays that are most developed first, returns those that would be neither finished before the
// window at this temperature, nor yet to begin after it.
fn Rescue.emerging_in(self, window: Window, donors: [Donor], celsius: Celsius) -> [Donor] {
  per_day = @moves.growth.heat_per_day(celsius)
  finished = donors.partition_point(donor => {
    window.first > 0 and donor.heat + per_day * (window.first - 1) >= @moves.timing.last()
  })

  donors[finished..].first_items(donors[finished..].partition_point(donor => {
    donor.heat + per_day * window.last >= @moves.timing.first()
  }))
}
