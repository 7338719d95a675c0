import ./census { Count }
import ./drawn_labs { draw_blocked_colony, draw_flight_day, draw_thin_colony, with_drawn_timing }
import ./fixtures {
  FewDays, FewMoths, adults, booking, brood, is_any_week_shorter, plain_lab, provision_for,
  incubator,
}
import ./planner { Plan }
import ./seasons { Season, is_source_of }
import ./shares { Share }

// ## What's reserved

fn breeders_assigned(state: Lab) -> List<Int> {
  make_plan(state).provisions
    .filter(each_one => each_one.demand.purpose is :breeders(_))
    .map(week => week.assigned())
}

fn count_spare(state: Lab, cage: Adults) -> Size {
  reserve = Reserve(state)
  reservation_of(cage, reserve, move_for_breeders(state, reserve, state.experiment_demands())).spare
}

test "moths are spare exactly if taking them costs no week a breeder" (
  cages: [(FewMoths, FewDays); 2],
  pupae: (FewMoths, FewDays),
  bred: FewDays,
) {
  var state = Lab { ..plain_lab(), monday: -5, bred_this_week: bred }
  state.colony.breeders_per_week = 25
  state.broods.push(brood(9, pupae.0, 42 - pupae.1))
  for tray_id, (count, age) in cages { state.adults.push(adults(tray_id, count, age / 2)) }

  before = breeders_assigned(state)
  spare = count_spare(state, state.adults[0])
  var after = copy state
  for taken in 1..=cages[0].0 {
    after.adults[0].count -= 1
    expect state.without(Adults { ..state.adults[0], count: taken }) == after
    expect (breeders_assigned(after) == before) == (taken <= spare)
    expect (objection_to_flight(state, Adults { ..state.adults[0], count: taken }) is none)
      == (taken <= spare)
  }
}

test "a flight can't push the breeders onto pupae that are to be moved for another week" {
  // Tray 2 is due tomorrow, in time for this week. At 18 °C it would suit next week.
  var state = Lab { ..plain_lab(), adults: [adults(1, 14, 3)], broods: [brood(2, 10, 41)] }
  expect objection_to_flight(state, state.adults[0]) is none

  state.incubators.push(incubator(2, 18))
  expect provision_for(make_plan(state), :breeders(7)).from_moves == 10
  expect objection_to_flight(state, adults(1, 4, 3)) is none
  expect objection_to_flight(state, adults(1, 5, 3))
    == :reserved(Reservation { reserved: 10, spare: 4 })
}

test "a flight may take another experiment's moths, but none that leave less held for a week" {
  // Tray 2 is due in 3 days, and could be slowed for the week of day 9. It's all held for that, so
  // the week of day 2 has 10 of the adults.
  state = Lab {
    ..plain_lab(),
    monday: -5,
    bred_this_week: 10,
    adults: [adults(1, 30, 2)],
    broods: [brood(2, 12, 39)],
    bookings: [booking(1, 5, 0), booking(2, 15, 1)],
    incubators: [incubator(2, 18, room: 0)],
  }

  expect [1, 2].map(id => provision_for(make_plan(state), :experiment(id)).assigned()) == [5, 15]
  expect objection_to_flight(state, adults(1, 20, 2)) is none
  expect objection_to_flight(state, adults(1, 21, 2))
    == :reserved(Reservation { reserved: 10, spare: 20 })
  expect objection_to_flight(Lab { ..state, incubators: [] }, adults(1, 30, 2)) is none
}

// ## Flights that have to be allowed

// Returns how many of these adults may fly, and checks that so many are allowed.
fn most_that_may_fly(state: Lab, cage: Adults) -> Count {
  most = if objection_to_flight(state, cage) is some(:reserved(divided)) {
    divided.spare
  } else {
    cage.count
  }

  expect is_allowed_in_the_end(state, Adults { ..cage, count: most })
  most
}

// A keeper who's told to make the plan's moves first does so.
fn is_allowed_in_the_end(take state: Lab, flown: Adults) -> Bool {
  var season = Season { state, luck: :worst }
  while objection_to_flight(season.state, flown) == :moves_come_first {
    plan = season.plan()
    if plan.moves.list.is_empty() { return false }
    season.make_moves(plan)
    season.count_trays()
  }

  objection_to_flight(season.state, flown) is none
}

test "a flight doesn't wait for a move into the place that the last one has filled" {
  state = with_drawn_timing(draw_flight_day(55310), 55310)
  expect most_that_may_fly(state, state.adults[0]) == 9

  // With no experiment booked, nothing is held for the short weeks.
  expect is_allowed_in_the_end(Lab { ..state, bookings: [] }, state.adults[0])
}

test "a flight of the moths that the plan assigns is allowed" (seed: u64) {
  state = draw_flight_day(seed)
  for Share { source, moths, .. } in provision_for(make_plan(state), :experiment(99)).shares {
    cage =
      state.adults.first_where(cage => is_source_of(cage, source)) else panic("they've emerged")
    expect most_that_may_fly(state, cage) >= moths
  }
}

test "a flight waits for a move that the next plan would miss" {
  // Afterwards the cool incubator's last place would go to a smaller tray.
  (state, flown) = (draw_thin_colony(28563), adults(51, 14, 4))
  expect objection_to_flight(state, flown) == :moves_come_first
  expect is_allowed_in_the_end(state, flown)
}

// Flies each share that the plan gives booking 99, once its moves are made. Returns whether all are
// allowed.
fn are_own_flights_allowed(take state: Lab) -> Bool {
  var season = Season { state, luck: :worst }
  season.make_moves(season.plan())
  for Share { source, moths, .. } in provision_for(season.plan(), :experiment(99)).shares {
    flown = adults(source.tray_id, moths, -source.lot.day)
    if objection_to_flight(season.state, flown) is some(:reserved(_)) { return false }

    season.state = season.state.without(flown)
    edit booked = season.state.bookings.first_where(booked => booked.id == 99) else panic("it's on")
    booked.moths = max(booked.moths - moths, 0)
  }

  true
}

test "the plan's own flights are allowed while moths are held" (seed: u64, has_spread: Bool) {
  expect are_own_flights_allowed(draw_blocked_colony(seed, has_spread))
}

// ## Flights that are allowed leave no week shorter

// The three `is_shorter_` functions return whether some flight is allowed, and then leaves a week
// shorter of breeders. They differ in what becomes of the plan's moves.

// The plan's moves are made, and there can be no others. Each tray flies the most that it may,
// either after those moves, or before the ones that the breeders have anyway.
fn is_shorter_with_moves_made(take state: Lab, is_after_moves: Bool) -> Bool {
  if not is_after_moves { state.bookings.clear() }

  plan = make_plan(state)
  var moved = Season { state, luck: :worst }
  moved.make_moves(plan)
  for at, cage in state.adults {
    var flown = Lab { ..moved.state, incubators: [] }
    flown.adults[at].count -= most_that_may_fly(if is_after_moves { flown } else { state }, cage)
    if is_any_week_shorter(make_plan(flown), plan) { return true }
  }

  false
}

// The plan's moves aren't made, so the next plan has to find its own. Every count is tried.
fn is_shorter_with_moves_unmade(state: Lab) -> Bool {
  plan = make_plan(state)
  for cage in state.adults {
    for count in 1..=cage.count {
      flown = Adults { ..cage, count }
      is_allowed = objection_to_flight(state, flown) is none
      if is_allowed and is_any_week_shorter(make_plan(state.without(flown)), plan) { return true }
    }
  }

  false
}

// Returns the plan once there's room for any move.
fn plan_with_room(take state: Lab) -> Plan {
  for edit place in state.incubators { place.capacity += 100 }

  make_plan(state)
}

// No move is made, and afterwards every incubator has room. Every count is tried.
fn is_shorter_once_there_is_room(state: Lab) -> Bool {
  unflown = plan_with_room(state)
  state.adults.any(cage => any count in 1..=cage.count {
    flown = Adults { ..cage, count }
    objection_to_flight(state, flown) is none
      and is_any_week_shorter(plan_with_room(state.without(flown)), unflown)
  })
}

expect not is_shorter_with_moves_made(draw_flight_day(each(12940, 15388)), each(true, false))

test "no flight that's allowed leaves a week shorter" (seed: u64, is_after_moves: Bool) {
  expect not is_shorter_with_moves_made(draw_flight_day(seed), is_after_moves)
}

test "when trays emerge day by day, the plan's flights are allowed, and none costs a breeder" (
  seed: u64,
) {
  state = with_drawn_timing(draw_flight_day(seed), seed)
  for Share { source, moths, .. } in provision_for(make_plan(state), :experiment(99)).shares {
    cage =
      state.adults.first_where(cage => is_source_of(cage, source)) else panic("they've emerged")
    expect most_that_may_fly(state, cage) >= moths
  }

  expect not is_shorter_with_moves_made(state, each(true, false))
  expect not is_shorter_with_moves_unmade(with_drawn_timing(draw_thin_colony(seed), seed))
}

test "after a flight that's allowed, the next plan's own moves leave no week shorter" (seed: u64) {
  expect not is_shorter_with_moves_unmade(draw_thin_colony(seed))
}

expect not is_shorter_with_moves_unmade(draw_thin_colony(each(6425, 20295, 31332)))

// Fewer than one lab in a hundred puts this to the test, so a short run could miss them all.
test "no flight costs the breeders a move in the first 400 thin colonies" {
  set_time_limit(120s)
  for seed in 0..400 {
    expect not is_shorter_with_moves_unmade(draw_thin_colony(u64(seed)))
  }
}

test "no flight that's allowed leaves a week shorter once a place comes free" (seed: u64) {
  expect not is_shorter_once_there_is_room(draw_blocked_colony(seed, has_spread: false))
}

test "no flight costs the breeders a later move in the first 200 blocked colonies" {
  set_time_limit(120s)
  has_spread = each(false, true)
  for seed in 0..200 {
    expect not is_shorter_once_there_is_room(draw_blocked_colony(u64(seed), has_spread))
  }
}
