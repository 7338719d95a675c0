// Finds moves for bookings when trays emerge over several days. These go by each day's moths, and
// not by the day that a move is due on.
import ./allocation { Window }
import ./candidates { Candidates }
import ./crop
import ./development { Celsius, DegreeDays }
import ./draft { Draft }
import ./forecast { Brood }
import ./hold { Hold }
import ./moves { Choice, Move, Moves }
import ./net_gain
import ./remainder { Remainder }
import ./surplus { Surplus }
import ./survival

// What the search goes by, and what it keeps from one booking to the next.
data Search {
  hold: read Hold,
  tried: read Candidates,

  // The incubators to try, by temperature. A tray would do alike in any of one group.
  groups: List<List<Size>>,

  // For each need, the movable trays that it's assigned moths from, most developed first.
  trays_of: List<List<Size>>,

  // The trays that have insects which no need has to keep, most developed first.
  spare: List<Donor> = [],

  // For each day, the positions of the moves that may have moths which nobody has been promised.
  unpromised: Map<Int, List<Size>> = Map(),
}

fn Search.note(edit self, at: Size, move: Move) {
  for day in move.spread.days() { @unpromised.get_or_insert(day, []).push(at) }
}

fn Search.update_spare(edit self, draft: Draft, tray: Size) {
  at = @spare.find_where(donor => donor.tray == tray) else return
  if @donor(draft, tray, none) is some(donor) { @spare[at] = donor } else { _ = @spare.remove(at) }
}

// Whether its outlook is still exact, and only this booking may have given up a moth.
spec fn only_changes(booking: Size, after: Draft, before: Draft) -> Bool {
  after.has_same_lab(before)
    and after.has_exact_outlook()
    and after.shared_out.serves_others_alike(before.shared_out, booking)
}

// The bookings are the draft's needs from the position `first` on.
pub fn move_by_day(edit draft: Draft, first: Size, hold: Hold, tried: Candidates) {
  proved require draft.has_exact_outlook()

  claim draft.has_same_lab(old draft) and draft.has_exact_outlook()
  claim draft.shared_out.serves_earlier_alike(old draft.shared_out, first)

  var search = Search {
    hold,
    tried,
    groups: tried.incubators.group_by(at => draft.moves.incubators[at].celsius).values(),
    trays_of: draft.trays_by_need(tried.trays),
  }

  search.spare = tried.trays.filter_map(tray => search.donor(draft, tray, none))

  // A move for the breeders has no extra insects, so its other moths are only safe to promise if no
  // later plan might move them again.
  for at, move in draft.moves.list {
    if hold.extra_for(draft.moves, move.choice()) == 0 { search.note(at, move) }
  }

  for booking in first..draft.shared_out.needs.size {
    if draft.wants_a_move(booking) { search.use_unpromised(edit draft, booking) }
    if draft.wants_a_move(booking) { search.steer_trays(edit draft, booking) }
  }
}

// Gives a booking the moths that the moves which are listed will have anyway.
fn Search.use_unpromised(edit self, edit draft: Draft, booking: Size) {
  claim draft.only_moves_more_than(old draft)

  for day, edit listed in @unpromised {
    if not draft.window_of(booking).has(day) { continue }

    while draft.lacking(booking) > 0 and listed.last() is some(at) {
      draft.promise_surplus(at, 0, booking)
      if draft.lacking(booking) > 0 { _ = listed.pop() }
    }
  }
}

fn Search.steer_trays(edit self, edit draft: Draft, booking: Size) {
  proved require draft.has_exact_outlook()

  claim only_changes(booking, draft, old draft)

  its_own = @trays_of[booking].filter_map(tray => @donor(draft, tray, booking))
  options = @options(draft, @spare, booking) + @options(draft, its_own, booking)
  for Option { tray, group, most, .. } in options.sorted_by(option => option.rank) {
    choice = choice_among(draft.moves, tray, @groups[group]) else continue
    if not may_help(edit draft, choice, most, booking) { continue }

    at = steer(edit draft, @hold, choice, booking) else continue
    @note(at, draft.moves.list[at])
    @update_spare(draft, tray)
    if draft.lacking(booking) == 0 { return }
  }
}

// Returns false if so many insects are sure to be no use. In a large lab that goes for most
// choices, and this is much quicker than `steer`.
fn may_help(edit draft: Draft, choice: Choice, most: Size, booking: Size) -> Bool {
  (window, moved) = (draft.window_of(booking), Surplus.of_choice(draft.moves, choice))
  if window.has(choice.day) { return moved.moths_in(window, most) > 0 }

  draft.left_for(booking, moved.lots(most)) > 0
}

// ## One move

// Has a choice's move take the fewest more insects that give a booking the most. Returns its
// position, or none if it would be no help.
fn steer(edit draft: Draft, hold: Hold, choice: Choice, booking: Size) -> Size? {
  proved require draft.has_exact_outlook()

  // It costs no week, and no other booking, a moth that it's assigned.
  claim only_changes(booking, draft, old draft)

  // Unless more of the tray would be the right age, giving up moths could only gain by rounding.
  Brood { heat, celsius, .. } = draft.moves.trays[choice.tray].brood
  there = draft.moves.incubators[choice.incubator].celsius
  suits_better =
    twentieths_for(draft, booking, heat, there) > twentieths_for(draft, booking, heat, celsius)
  giver: Size? = if suits_better { booking } else { none }
  slack = hold.slack[choice.tray]
  trade = Trade {
    booking,
    choice,
    stay: draft.remainder(choice.tray, slack, giver),
    spare: max(draft.spare_insects(choice.tray) - slack, 0),
    moved: Surplus.of_choice(draft.moves, choice),
    extra: hold.extra_for(draft.moves, choice),
  }

  // Others may have to take the days that the booking gives up. If that would expose a later
  // booking's moths, only as many go as leave the others where they are.
  var count = try (trade.best_count(edit draft, trade.stay.most_to_leave())
    else trade.count_for_rivals(draft))
  if not trade.make_room(edit draft, count) {
    most = max(draft.spare_insects(choice.tray, giver) - slack, 0)
    count = try trade.best_count(edit draft, most)
    if not trade.make_room(edit draft, count) { return none }
  }

  at = draft.begin_move(choice, trade.extra) else panic("there was room for it")
  draft.promise_surplus(at, count, booking)
  at
}

// What a booking would lose from a tray, and gain from a move. The `extra` insects go in any case,
// and the `spare` ones can go without any promise changing.
data Trade {
  booking: Size,
  choice: Choice,
  stay: Remainder,
  spare: Size,
  moved: Surplus,
  extra: Size,
}

// Returns how many insects should go, besides the extra ones, if no more than `most` can in all.
// It's none if the booking wouldn't gain.
fn Trade.best_count(self, edit draft: Draft, most: Size) -> Size? {
  net_gain.fewest_for_most(
    try Size.of(most - @extra),
    draft.lacking(@booking),
    count => draft.left_for(@booking, @moved.lots(count)),
    count => if count + @extra <= @spare { 0 } else { @stay.cost_of(count + @extra) },
  )
}

// A tray's spare insects may be too few for a booking's rivals, and leave it nothing. If they're
// due on its days they go all the same, so that the next tray's moths can reach it.
fn Trade.count_for_rivals(self, draft: Draft) -> Size? {
  window = draft.window_of(@booking)
  if not window.has(@choice.day) { return none }

  most = try Size.of(@spare - @extra)
  moths = @moved.moths_in(window, most)
  if moths == 0 { return none }

  crop.fewest(0, most, count => @moved.moths_in(window, count) >= moths)
}

// Returns whether `count` insects can now leave the tray, besides the extra ones.
fn Trade.make_room(self, edit draft: Draft, count: Size) -> Bool {
  proved require draft.has_exact_outlook()
  proved require @stay.giver is none or @stay.giver == @booking

  claim only_changes(@booking, draft, old draft)

  leaving = count + @extra
  leaving <= @spare or draft.make_room(@choice.tray, @stay, leaving, @booking, @moved.lots(count))
}

// ## What to try first

// Of some incubators at one temperature, this chooses one that the tray is going to already, or
// else the first with room.
fn choice_among(listed: Moves, tray: Size, group: [Size]) -> Choice? {
  day = try listed.day_if_moved(tray, group[0])
  joined = group.first_where(incubator => listed.has(Choice { tray, incubator, day }))
  incubator = try (joined else group.first_where(at => listed.can_go_to(at)))
  Choice { tray, incubator, day }
}

// Returns how many twentieths of some insects would be the right age for a booking.
fn twentieths_for(draft: Draft, booking: Size, heat: DegreeDays, celsius: Celsius) -> Int {
  draft.moves.timing.twentieths_in(draft.window_of(booking), draft.moves.growth, heat, celsius)
}

// A tray, the most insects that can leave it, and the adults to be had from those. So many
// twentieths of them suit the giver already.
data Donor { tray: Size, heat: DegreeDays, most: Size, moths: Size, twentieths: Int }

// It's none if too few can leave for the tray to be worth trying.
fn Search.donor(self, draft: Draft, tray: Size, giver: Size?) -> Donor? {
  stay = draft.remainder(tray, @hold.slack[tray], giver)
  if stay.cost_of(try @tried.fewest_for_a_moth(draft.moves, tray)) is none { return none }

  Brood { heat, celsius, .. } = draft.moves.trays[tray].brood
  most = stay.most_to_leave()
  Donor {
    tray,
    heat,
    most,
    moths: survival.survivors(most, draft.moves.trays[tray].chance()),
    twentieths: if giver is some(booking) {
      twentieths_for(draft, booking, heat, celsius)
    } else {
      0
    },
  }
}

// A tray that could go to a group of incubators. The lowest rank is tried first.
data Option { rank: (Int, Bool, Int, Bool, Int, Int), tray: Size, most: Size, group: Size }

// Returns the ways that these trays could give a booking more moths of the right age. It prefers
// the most of what the booking lacks, then a tray that no experiment could use where it is, then
// the fewest insects, then the fewest moves, then the middle of the window, and then the gentlest
// change of temperature.
fn Search.options(self, draft: Draft, donors: [Donor], booking: Size) -> List<Option> {
  listed = draft.moves
  (window, lacking) = (draft.window_of(booking), draft.lacking(booking))
  var options = List<Option>()
  for group, incubators in @groups {
    celsius = listed.incubators[incubators[0]].celsius
    for Donor { tray, heat, most, moths, twentieths } in emerging_in(
      window, listed, donors, celsius,
    ) {
      there = twentieths_for(draft, booking, heat, celsius)
      if there <= twentieths or (moths + 1) * there <= 20 { continue }

      choice = choice_among(listed, tray, incubators) else continue
      rank = (
        -min(moths * (there - twentieths) / 20, lacking),
        @tried.suits_experiment[tray],
        twentieths - there,
        not listed.has(choice),
        (choice.day - window.middle()).abs(),
        (celsius.units - listed.trays[tray].brood.celsius.units).abs(),
      )

      options.push(Option { rank, tray, most, group })
    }
  }

  options
}

// Of trays that are most developed first, returns those that would be neither finished before the
// window at this temperature, nor yet to begin after it.
fn emerging_in(window: Window, listed: Moves, donors: [Donor], celsius: Celsius) -> [Donor] {
  per_day = listed.growth.heat_per_day(celsius)
  finished = donors.partition_point(donor => {
    window.first > 0 and donor.heat + per_day * (window.first - 1) >= listed.timing.last()
  })

  donors[finished..].first_items(donors[finished..].partition_point(donor => {
    donor.heat + per_day * window.last >= listed.timing.first()
  }))
}
