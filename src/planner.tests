import tasks
import ./allocation { Lot }
import ./breeder_moves { move_for_breeders }
import ./census { Count }
import ./colony { Ages, Colony }
import ./development { Celsius }
import ./drawn_labs { draw_busy_lab, draw_flight_day, draw_lossy_lab, draw_spread_lab }
import ./fixtures {
  FewDays, FewMoths, adults, booking, brood, even_odds, is_any_week_shorter, plain_colony,
  plain_lab, provision_for, incubator, young,
}
import ./forecast { Brood }
import ./lab { Adults, Purpose }
import ./moves { IncubatorStatus }
import ./promises { broken_promise }
import ./survival { Survival }
import ./timing { Sample, Timing }

fn Plan.of(self, purpose: Purpose) -> Provision { provision_for(self, purpose) }

// Returns each tray that's assigned, with its number of moths.
fn Plan.trays(self, purpose: Purpose) -> List<(Int, Int)> {
  @of(purpose).shares.map(share => (share.source.tray_id, Int(share.moths)))
}

// Trays 10 to 15 have just the breeders for the first six weeks. Tray 1 has 50 pupae that would
// emerge on day 20, or on day 15 at 30 °C, or on day 30 at 20 °C.
fn lab_with_pupae(bookings: List<Booking>, incubators: List<IncubatorStatus>) -> Lab {
  var broods = List.filled_by(6, week => brood(week + 10, 10, min(45 - week * 7, 42)))
  for edit breeders in broods {
    breeders.count =
      survival.needed_for(10, forecast.chance_to_emerge(plain_colony, even_odds, breeders.heat))
  }

  Lab { ..plain_lab(), broods: broods + [brood(1, 50, 22)], bookings, incubators }
}

// At 25 °C this spreads a tray evenly over the days 41 to 44.
fn with_spread(take state: Lab) -> Lab {
  state.colony.growth.spread_degree_days = 28.5
  Lab { ..state, timing: Timing(state.colony.growth, []) }
}

// ## Assigning moths

test "breeders are reserved first, even from an experiment that's today" {
  state = Lab { ..plain_lab(), adults: [adults(1, 25, 3)], bookings: [booking(1, 20, 0)] }
  expect make_plan(state).trays(:breeders(0)) == [(1, 10)]
  expect make_plan(state).trays(:experiment(1)) == [(1, 15)]
  expect make_plan(Lab { ..state, bred_this_week: 12 }).trays(:experiment(1)) == [(1, 20)]
}

test "next week's breeders are reserved from this week's experiment" {
  state = Lab {
    ..plain_lab(),
    bred_this_week: 10,
    broods: [brood(1, 25, 39)],
    bookings: [booking(1, 20, 5)],
  }

  expect make_plan(state).trays(:breeders(7)) == [(1, 10)]
  expect make_plan(state).trays(:experiment(1)) == [(1, 15)]
}

test "breeders take other moths if that leaves an experiment the ones it needs" {
  cages: List<Adults> = [adults(1, 10, 3), adults(2, 10, 0)]
  plan = make_plan(Lab { ..plain_lab(), adults: cages, bookings: [booking(1, 10, 0)] })
  expect plan.trays(:breeders(0)) == [(2, 10)] and plan.trays(:experiment(1)) == [(1, 10)]
}

test "an experiment gets only moths of its ages" (age: u8) {
  state = Lab {
    ..plain_lab(),
    bred_this_week: 10,
    adults: [adults(1, 5, Int(age))],
    bookings: [booking(1, 5, 1)],
  }

  expect make_plan(state).of(:experiment(1)).assigned() == if 1 <= age <= 3 { 5 } else { 0 }
}

test "the sooner experiment is served first, and then the one that was booked first" {
  plan = make_plan(Lab {
    ..plain_lab(),
    bred_this_week: 10,
    adults: [adults(1, 25, 2)],
    bookings: [booking(3, 10, 1), booking(2, 10, 1), booking(4, 10, 0)],
  })

  expect [4, 2, 3].map(id => plan.of(:experiment(id)).assigned()) == [10, 10, 5]
}

test "more are set aside if adults may die before the day" {
  plan = make_plan(Lab {
    ..plain_lab(),
    rates: Survival { ..even_odds, adult_per_day: 0.5 },
    bookings: [booking(1, 10, 0), booking(2, 10, 2), booking(3, 10, 30)],
  })

  expect [1, 2, 3].map(id => plan.of(:experiment(id)).demand.need.moths) == [10, 40, 160]
}

test "an overdue tray isn't counted on" {
  state = Lab { ..plain_lab(), broods: [Brood { ..brood(1, 50, 46), is_overdue: true }] }
  expect make_plan(state).trays(:breeders(0)).is_empty()
}

// ## Eggs

test "eggs are started for the middle of the ages, or today if that has passed" {
  plan = make_plan(Lab {
    ..plain_lab(),
    bookings: [booking(1, 30, 60), booking(2, 30, 44), booking(3, 30, 43)],
  })

  expect plan.of(:experiment(1)).start() == Start { day: 15, eggs: 60 }
  expect plan.of(:experiment(2)).start() == Start { day: 0, eggs: 60 }
  expect plan.of(:experiment(3)).start() is none and plan.of(:experiment(3)).short == 30
}

test "eggs make up only what the trays lack, and allow for the margin" {
  state = Lab { ..plain_lab(), broods: [brood(1, 60, 0)], bookings: [booking(1, 30, 45)] }

  // The tray gives 30 moths on day 42, of which that week's breeders take 10.
  expect make_plan(state).of(:experiment(1)).start() == Start { day: 0, eggs: 20 }

  careful = Lab { ..state, broods: [], colony: Colony { ..plain_colony, margin_percent: 20 } }
  expect make_plan(careful).of(:experiment(1)).start() == Start { day: 0, eggs: 75 }
}

test "eggs today free the breeders' moths for an experiment that's too late for its own" {
  // Tray 1 has just the breeders for the week of day 42, who could as well come from today's eggs.
  bookings: List<Booking> = [booking(1, 6, 40), booking(2, 10, 44)]
  var state = lab_with_pupae(bookings, [])
  state.broods[6] = brood(1, 16, 4)

  plan = make_plan(state)
  expect plan.trays(:breeders(42)) == [(1, 10)] and plan.of(:experiment(1)).short == 0
  expect plan.of(:experiment(1)).start() == Start { day: 0, eggs: 12 }
  expect plan.eggs_by_day().get(0) == 12 + 20
}

test "breeders who'd take an experiment's eggs by an exchange have some of their own started then" {
  // Tray 1 is due on day 46. The week of day 42 has it, and the next week would have it instead if
  // the experiment's moths, on day 42, were there to make up for it.
  var state = lab_with_pupae([booking(1, 10, 44)], [])
  state.broods[6] = Brood { ..brood(1, 8, 4), celsius: 22.4 }

  plan = make_plan(state)
  expect plan.of(:breeders(49)).starts == [Start { day: 0, eggs: 10 }, Start { day: 7, eggs: 10 }]
}

test "an empty lab is told to start eggs for its breeders in every week" {
  by_day = make_plan(plain_lab()).eggs_by_day()
  for week in 0..lab.weeks_ahead { expect by_day.any((day, _) => day / 7 == week) }
}

test "a start has just enough more for a week that would take its first day's moths" {
  // On a Sunday, the week of day 36 is too late for eggs, but can use the moths of day 41. The next
  // two have tray 1's, from day 45 on.
  var state = with_spread(Lab { ..plain_lab(), monday: -6, bookings: [booking(1, 30, 44)] })
  state.broods.push(Brood { ..brood(1, 9000, 0), celsius: 23.5 })
  (breeders, eggs) = each((1, 128), (4, 136), (10, 160), (29, 240), (1000, 240))
  state.colony.breeders_per_week = breeders

  plan = make_plan(state)
  expect plan.of(:experiment(1)).start() == Start { day: 0, eggs }
  expect plan.of(:breeders(36)).start() is none and plan.of(:breeders(36)).short == breeders

  state.broods.push(brood(2, eggs, 0))
  expect make_plan(state).of(:experiment(1)).assigned() == 30
  state.broods[1].count -= 1
  expect make_plan(state).of(:experiment(1)).assigned() < 30
}

test "no eggs are asked for once they've been learned to take over a year" {
  var state = Lab { ..plain_lab(), bookings: [booking(1, 30, 500)] }
  state.colony.limits.min_celsius = 10
  state.colony.rearing_celsius = 11.8
  expect make_plan(state).of(:experiment(1)).short == 0

  state.timing = Timing(state.colony.growth, [Sample { needed: 700, count: 100 }])
  expect make_plan(state).of(:experiment(1)).short == 30
    and make_plan(state).eggs_by_day().is_empty()
}

type DaysAhead = Int where 0 <= it <= 20

// The experiment is booked on the day `made_on`, with `slack` days more notice than it has to have.
data Wish { made_on: DaysAhead, slack: DaysAhead, moths: FewMoths, min_age: FewDays, span: FewDays }

fn Wish.day(self) -> Int { @made_on + 42 + @min_age + @slack }

// Each day the keeper starts the eggs that the plan asks for. By the last day it's too late to
// start more for some experiments and weeks, and those have to be covered by trays.
test "a keeper who follows the plan has moths for every experiment and every week's breeders" (
  wishes: [Wish; 5],
  breeder_span: FewDays,
) {
  colony = Colony { ..plain_colony, breeder_ages: Ages { min_age: 1, max_age: 1 + breeder_span } }
  rates = Survival { egg: 1, larva: 1, pupa: 0.5, adult_per_day: 1 }
  var started = List<(Int, Int)>()
  for today in 0..=41 {
    var state = Lab { ..plain_lab(), colony, rates, monday: -(today % 7) }
    for tray_id, (day, count) in started { state.broods.push(brood(tray_id, count, today - day)) }

    for id, wish in wishes {
      if wish.made_on > today { continue }
      ages = Ages { min_age: wish.min_age, max_age: wish.min_age + wish.span }
      state.bookings.push(Booking { id, day: wish.day() - today, moths: wish.moths, ages })
    }

    plan = make_plan(state)
    for provision in plan.provisions {
      is_before_first_moths = provision.demand.need.window.last + today < 42
      expect provision.short == 0 or is_before_first_moths
    }

    if plan.eggs_by_day().get(0) is some(count) { started.push((today, count)) }
  }
}

// ## Moves with no spread

// Returns each move's tray, number of insects and incubator.
fn Plan.moved(self) -> List<(Int, Int, Int)> {
  @moves.list.map(
    move => (
      @moves.trays[move.from].brood.tray_id,
      move.count(),
      @moves.incubators[move.to].incubator_id,
    )
  )
}

test "spare pupae are split between a warmer incubator and a cooler one" {
  bookings: List<Booking> = [booking(1, 20, 18), booking(2, 20, 33), booking(3, 15, 23)]
  plan = make_plan(lab_with_pupae(bookings, [incubator(1, 25), incubator(2, 30), incubator(3, 20)]))

  // Experiment 3 can use them where they are, so it keeps its 15.
  expect plan.moved() == [(1, 20, 2), (1, 15, 3)]
  expect [1, 2, 3].map(id => plan.of(:experiment(id)).short) == [0, 5, 0]
}

test "nothing is moved to an incubator that's too warm or full" {
  bookings: List<Booking> = [booking(1, 20, 18), booking(2, 20, 18)]
  for refused in [
    incubator(2, 30.1),
    incubator(2, 30, room: 0),
    IncubatorStatus { ..incubator(2, 30), capacity: 1 },
  ] {
    expect make_plan(lab_with_pupae(bookings, [refused])).moved().is_empty()
  }

  // Insects from one tray share the last place, but those from another can't.
  var state = lab_with_pupae(bookings, [incubator(2, 30, room: 1)])
  expect make_plan(state).moved() == [(1, 40, 2)]
  state.broods[6].count = 20
  state.broods.push(brood(2, 20, 22))
  expect make_plan(state).moved() == [(1, 20, 2)]
}

test "a tray is moved for the breeders, even if an experiment could have used it where it is" {
  var state = lab_with_pupae([booking(1, 50, 23)], [incubator(2, 20)])
  state.broods.retain(breeders => breeders.tray_id != 15)
  plan = make_plan(state)
  expect plan.of(:breeders(35)).from_moves == 10 and plan.of(:experiment(1)).short == 10
}

test "a tray that's kept in the cold is brought out whole" {
  var state = lab_with_pupae([booking(1, 50, 23)], [incubator(1, 25)])
  state.broods[6].celsius = 4
  plan = make_plan(state)
  expect plan.moved() == [(1, 50, 1)] and not plan.moves.is_split(plan.moves.list[0])
}

test "a move has enough for an earlier experiment that would get its moths by an exchange" {
  // The breeders have the moths that experiment 1 needs, and would give them up for tray 1's.
  var state = lab_with_pupae([booking(1, 10, 20), booking(2, 20, 23)], [incubator(1, 25)])
  state.broods[6].celsius = 4
  plan = make_plan(state)
  expect plan.moved() == [(1, 30, 1)]
  expect [1, 2].map(id => plan.of(:experiment(id)).from_moves) == [10, 20]

  state.broods[6].count = 25
  expect [1, 2].map(id => make_plan(state).of(:experiment(id)).short) == [0, 5]
}

test "a plan that needs no moves takes memory for its trays plus its incubators, not for each pair" {
  (trays, incubators) = each((4000, 100), (1000, 1000), (100, 4000))
  state = Lab {
    ..plain_lab(),
    bred_this_week: 10,
    broods: List.filled_by(trays, id => brood(id, 100, id % 42)),
    incubators: List.filled_by(incubators, id => incubator(id + 1, Celsius.units(180 + id % 121))),
    bookings: [booking(1, 10, 20)],
  }

  limits = tasks.Limits { memory: (trays + incubators) * 2000 }
  expect tasks.isolated(limits: limits, () => make_plan(state).moves.list.size) == 0
}

type DaysOld = Int where 0 <= it <= 42
type Warmth = Int where 15 <= it <= 33

test "a keeper who makes the moves stays within the limits, and gets what the plan promised" (
  trays: [(FewMoths, DaysOld); 6],
  wishes: [(FewMoths, DaysOld); 4],
  incubators: [(Warmth, FewDays); 3],
) {
  var state = plain_lab()
  state.colony.breeders_per_week = 3
  for id, (count, days_old) in trays { state.broods.push(brood(id, count * 3, days_old)) }
  for id, (moths, day) in wishes { state.bookings.push(booking(id, moths, day + 4)) }
  for id, (warmth, room) in incubators {
    state.incubators.push(incubator(id + 2, Celsius.units(warmth * 10), room / 2))
  }

  plan = make_plan(state)
  for move in plan.moves.list {
    edit destination = state.incubators[move.to]
    destination.trays += 1
    expect destination.trays <= destination.capacity and 18 <= destination.celsius <= 30

    expect state.broods[move.from].count >= move.count()
    state.broods[move.from].count -= move.count()
    moved = Brood { ..state.broods[move.from], count: move.count(), celsius: destination.celsius }

    state.broods.push(Brood { ..moved, tray_id: state.broods.size })
  }

  if plan.eggs_by_day().get(0) is some(count) { state.broods.push(brood(99, count, 0)) }

  followed = make_plan(Lab { ..state, incubators: [] })
  for each_one in plan.provisions {
    if each_one.demand.purpose is :held(_) { continue }
    expect followed.of(each_one.demand.purpose).short <= each_one.short
  }
}

// ## Moves with a spread

// Returns a lab that needs one breeder a week, and has adults for the next 90 days. Tray 1 would
// give a quarter of its pupae on each of the days 19 to 22. At 30 °C it would give 3, 7, 7 and 3
// twentieths on the days 14 to 17.
fn spread_lab_with_pupae(pupae: Count, bookings: List<Booking>) -> Lab {
  var state = with_spread(Lab { ..plain_lab(), bookings, incubators: [incubator(2, 30)] })
  state.colony.breeders_per_week = 1
  state.colony.breeder_ages.max_age = 100
  state.adults.push(adults(50, 100, 10))
  state.broods.push(brood(1, pupae, 22))
  state
}

test "a move leaves enough behind for each day that's assigned" {
  plan = make_plan(spread_lab_with_pupae(200, [young(1, 60, 15), young(2, 30, 22)]))
  expect plan.moved() == [(1, 80, 2)] and plan.of(:experiment(2)).assigned() == 30
  expect plan.of(:experiment(1)).from_moves == 28
}

test "an experiment that could use any of a tray's days doesn't keep it all from being moved" {
  // With five weeks' breeders, 17 are needed on some day.
  plan = make_plan(spread_lab_with_pupae(200, [young(1, 60, 15), young(2, 60, 22, max_age: 3)]))
  expect plan.moved() == [(1, 200 - 17 * 4, 2)] and plan.of(:experiment(1)).from_moves == 46
  expect plan.of(:experiment(2)).assigned() == 60
}

test "nor does a week, if another week needs the move" {
  // The weeks of days 14 and 21 have the first two of tray 1's days, and the next week has none.
  var state =
    with_spread(Lab { ..plain_lab(), broods: [brood(1, 40, 22)], incubators: [incubator(2, 22)] })
  state.colony.breeder_ages.min_age = 0
  expect make_plan(state).of(:breeders(28)).from_moves == 10
}

test "a move has enough for an earlier experiment that would take one of its days" {
  // Experiment 1 is before the move's due day, and takes 5 of the 8 from the day before.
  plan = make_plan(spread_lab_with_pupae(200, [young(1, 5, 14), young(2, 21, 15, max_age: 1)]))
  expect plan.moved() == [(1, 54, 2)]
  expect [1, 2].map(id => plan.of(:experiment(id)).from_moves) == [5, 21]
}

test "later bookings have a move's other days, and it only grows by what they still lack" {
  // The 40 insects that give 6 moths on day 14 give 14 on each of the next two.
  bookings: List<Booking> = [young(1, 6, 14), young(2, 14, 15), young(3, each(14, 21), 16)]
  plan = make_plan(spread_lab_with_pupae(200, bookings))
  expect plan.moved() == [(1, if bookings[2].moths == 14 { 40 } else { 60 }, 2)]
  expect bookings.all(booked => plan.of(:experiment(booked.id)).from_moves == booked.moths)
}

test "a tray goes even if an earlier booking takes it all, so that the next tray's moths get through" {
  // The week of day 14 has the moths that booking 1 needs, and would give them up for a move's.
  var state = spread_lab_with_pupae(0, [young(1, 10, 12), young(2, 3, 15)])
  state.colony.breeders_per_week = 10
  state.colony.breeder_ages = Ages { min_age: 0, max_age: 5 }
  state.adults =
    List.filled_by(7, week => adults(50 + week, 10, if week == 2 { -12 } else { -7 * week }))
  state.broods = List.filled_by(2, id => Brood { ..brood(id, 10, 22), celsius: 4 })

  plan = make_plan(state)
  expect plan.moved() == [(0, 9, 2), (1, 9, 2)]
  expect [1, 2].map(id => plan.of(:experiment(id)).from_moves) == [10, 3]
}

test "a booking that a move helps twice is listed once" {
  plan = make_plan(spread_lab_with_pupae(200, [young(1, 6, 14), young(2, 21, 15)]))
  expect plan.moves.list[0].helps.map(help => help.moths()) == [6, 21]
}

test "the last place goes to the tray that fills a booking, whichever is due nearer to its day" {
  var state = spread_lab_with_pupae(200, [young(1, 20, 14)])
  state.incubators = [incubator(2, 30, room: 1)]
  state.broods.push(brood(2, 30, 24))
  expect make_plan(state).moved() == [(1, 134, 2)]
}

// ## What's held for short weeks

test "an experiment isn't promised pupae that can be moved for the breeders in a few days" {
  // At 18 °C tray 1 would emerge on day 38. That's too late for the week of day 28, but it won't be
  // once the tray has spent six more days where it is.
  var state = lab_with_pupae([booking(1, 40, 23)], [incubator(1, 25), incubator(2, 18)])
  state.broods.retain(tray => tray.tray_id < 14)
  plan = make_plan(state)
  expect plan.of(:breeders(35)).from_moves == 10 and plan.of(:breeders(28)).short == 10

  // Twice that is held from tray 1. Tray 13 could be moved too, so its breeders come from tray 1.
  expect plan.of(:experiment(1)).assigned() == 50 - 10 - 20 - 10
  expect broken_promise(state, follows_each_plan: true) is none

  // Splitting the tray holds back no more, and nothing is held if there's nowhere to go.
  state.broods[4].count = 25
  state.broods.push(brood(2, 25, 22))
  expect make_plan(state).of(:experiment(1)).assigned() == 10
  state.incubators[1].capacity = 0
  expect make_plan(state).of(:experiment(1)).assigned() == 40
}

test "an experiment's eggs allow for those that will be moved somewhere warm for the breeders" {
  // At 30 °C today's eggs would take 32 days, which suits the weeks of days 28 and 35.
  state = Lab { ..plain_lab(), incubators: [incubator(1, 25), incubator(2, 30)] }
  expect make_plan(state).eggs_by_day().get(0) == 20

  booked = Lab { ..state, bookings: [booking(1, 30, 44)] }
  expect make_plan(booked).eggs_by_day().get(0) == 20 + 60 + 80
  expect broken_promise(booked, follows_each_plan: each(true, false)) is none
}

test "more is held for a short week if a move's moths would be spread over days" {
  // At 30 °C today's eggs would be due in 32 days, which suits the weeks of days 28 and 35.
  state = with_spread(Lab {
    ..plain_lab(),
    bookings: [booking(1, 30, 45)],
    incubators: [incubator(1, 25)],
  })

  usual = make_plan(state).eggs_by_day()[0]
  warm = Lab { ..state, incubators: [incubator(1, 25), incubator(2, 30)] }
  expect make_plan(warm).eggs_by_day()[0] == usual + ((3 * 10 + 20) * 2 + 1) * 2
}

// ## Breeders come first

// The last place has room for one tray. Tray 1 has enough for the week of day 35, and tray 2
// hasn't.
fn lab_with_one_place(small_tray: Count) -> Lab {
  var state = lab_with_pupae([booking(1, 50, 23)], [incubator(2, 20, room: 1)])
  state.broods.retain(breeders => breeders.tray_id != 15)
  state.broods.push(Brood { ..brood(2, small_tray, 22), celsius: 4 })
  state
}

test "an experiment's tray is only left where it is if the breeders lose nothing by that" {
  expect make_plan(lab_with_one_place(10)).moved() == [(2, 10, 2)]

  plan = make_plan(lab_with_one_place(9))
  expect plan.moved() == [(1, 10, 2)] and plan.of(:breeders(35)).short == 0
}

fn do_bookings_cost_a_breeder(state: Lab) -> Bool {
  is_any_week_shorter(make_plan(state), make_plan(Lab { ..state, bookings: [] }))
}

expect not do_bookings_cost_a_breeder(draw_lossy_lab(each(971, 1462, 8533)))

test "no week is shorter of breeders than if nothing were booked" (seed: u64) {
  expect not do_bookings_cost_a_breeder(draw_lossy_lab(seed))
}

test "no booking costs a breeder when trays emerge day by day" (seed: u64) {
  expect not do_bookings_cost_a_breeder(draw_spread_lab(seed))
}

// ## Places for the breeders' later moves

// The week of day 28 has no breeders. At 18 °C tray 1 would emerge on day 38, so it can only be
// moved for them in some days. Tray 2 would emerge on day 15 there, which suits the experiment.
fn lab_with_a_later_move(incubators: List<IncubatorStatus>) -> Lab {
  var state = lab_with_pupae([young(1, 5, 15)], incubators)
  state.broods.retain(tray => tray.tray_id < 14)
  state.broods.append([brood(15, 20, 5), brood(2, 20, 34)])
  state
}

test "a place is kept for each tray that may yet be moved for a short week" {
  (trays, room) = (each(1, 2, 12), each(1..=12))
  var state = lab_with_a_later_move([incubator(2, 18, room)])
  for id in 1..trays { state.broods.push(brood(20 + id, 5, 22)) }

  // Tray 13 is counted too, but the week can't need more places than the 10 moths that it lacks.
  expect make_plan(state).moved() == if room > min(trays + 1, 10) { [(2, 5, 2)] } else { [] }
}

test "incubators at one temperature share the places that are kept" {
  incubators = List.filled_by(3, at => incubator(at + 2, 18, room: 1))
  expect make_plan(lab_with_a_later_move(incubators)).moved() == [(2, 5, 2)]
  expect make_plan(lab_with_a_later_move(incubators[..2])).moved().is_empty()
}

test "no place is kept in an incubator that could be no help to a short week" {
  var state = lab_with_a_later_move([incubator(2, 18, room: 1), incubator(3, 24, room: 1)])
  state.bookings.push(young(2, 5, 9))
  expect make_plan(state).moved() == [(2, 5, 3)]
}

test "a booking only shares a move for the breeders if the kept places are still free" {
  var state = lab_with_a_later_move([incubator(2, 18, room: each(1, 10))])
  state.broods.retain(tray => tray.tray_id != 15)
  state.bookings = [young(1, 5, 38)]
  expect make_plan(state).moved()
    == [(1, if state.incubators[0].capacity == 4 { 10 } else { 15 }, 2)]
}

test "the breeders' moves only spare an experiment's tray if that takes no place that's kept" {
  // Trays 3 and 4 together could stand in for tray 1, which the experiment can use where it is.
  room = each(2, 10)
  var state = lab_with_a_later_move([incubator(2, 18, room)])
  state.broods.retain(tray => tray.tray_id != 15)
  state.broods.append([3, 4].map(id => Brood { ..brood(id, 5, 22), celsius: 4 }))
  state.bookings = [young(1, 5, 20)]
  expect make_plan(state).moved() == if room == 2 { [(1, 10, 2)] } else { [(3, 5, 2), (4, 5, 2)] }
}

// ## In drawn labs, a plan adds up

// There are only extra eggs if a week is short of breeders before any experiment is served.
fn does_each_demand_add_up(state: Lab) -> Bool {
  is_week_short = make_plan(Lab { ..state, bookings: [] }).provisions.any(week => week.short > 0)
  make_plan(state).provisions.all(provision => {
    left =
      provision.demand.need.moths - provision.assigned() - provision.from_moves - provision.short
    from_eggs =
      provision.starts.sum(start => survival.survivors(start.eggs, state.rearing().chance))
    left == from_eggs or (0 < left < from_eggs and is_week_short)
  })
}

// Here a move that's made for an experiment makes up the week, after the extra has been decided.
expect does_each_demand_add_up(draw_flight_day(4963))

test "each demand's trays, moves, eggs and shortfall add up to what it needs" (seed: u64) {
  expect does_each_demand_add_up(draw_flight_day(seed))
}

test "when trays emerge day by day, a demand has a start if the rest don't add up" (seed: u64) {
  for provision in make_plan(draw_spread_lab(seed)).provisions {
    left =
      provision.demand.need.moths - provision.assigned() - provision.from_moves - provision.short
    expect left == 0 or (left > 0 and not provision.starts.is_empty())
  }
}

fn has_moths(state: Lab, tray: Brood, lots: [Lot]) -> Bool {
  lots.group_by(lot => lot.day).all((day, its_lots) => {
    its_lots.sum(lot => lot.moths) <= state.forecast_of(tray).moths_on(day)
  })
}

fn check_moves(state: Lab) {
  plan = make_plan(state)
  for move in plan.moves.list {
    moved = Brood { ..state.broods[move.from], celsius: state.incubators[move.to].celsius }
    expect has_moths(state, Brood { ..moved, count: move.count() }, move.lots())
    expect state.forecast_of(moved).spread.due_day() == move.day and move.helps.size > 0

    // A week's help is worked out by itself, so rounding may leave several with some to spare.
    [help] = move.helps else continue
    expect not has_moths(state, Brood { ..moved, count: move.helping - 1 }, help.lots)

    // They're the right age for its demand, or for a later one that it takes them from by an
    // exchange. That may also be set off by a later booking that wants one of its days.
    windows = plan.provisions[help.need..].map(provision => provision.demand.need.window)
    is_wanted_later = plan.provisions[help.need + 1..].any(later => {
      later.demand.purpose is :experiment(_)
        and later.assigned() < later.demand.need.moths
        and move.spread.days().any(day => later.demand.need.window.has(day))
    })

    expect is_wanted_later
      or not windows[0].has(move.day)
      or windows.any(window => window.has(move.day) and help.lots.all(lot => window.has(lot.day)))
  }
}

test "a move's new tray has the moths that it promised, and one insect fewer wouldn't" (seed: u64) {
  check_moves(draw_spread_lab(seed))
}

test "a booking may have its own move's other days by an exchange, when a later one wants them" {
  check_moves(draw_spread_lab(119226467499))
}

// Whether each demand's trays, moves and shortfall add up, and the moves leave it no worse off.
fn do_moves_only_help(state: Lab) -> Bool {
  (reserved, plan) = (Reserve(state), make_plan(state))
  var unmoved = move_for_breeders(state, reserved, state.experiment_demands()).draft.shared_out
  for provision in plan.provisions[reserved.weeks.size..] { unmoved.add(provision.demand.need) }

  every at, provision in plan.provisions {
    (assigned, in_all) = (provision.assigned(), provision.assigned() + provision.from_moves)
    left = provision.demand.need.moths - in_all - provision.short
    is_booking = provision.demand.purpose is :experiment(_)
    (left == 0 or (left > 0 and not provision.starts.is_empty()))
      and (assigned == unmoved.served(at) or (is_booking and in_all > unmoved.served(at)))
  }
}

test "only a booking gives up moths, and only for more" (seed: u64) {
  expect do_moves_only_help(draw_busy_lab(seed))
}
