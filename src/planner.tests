import ./colony { Ages, Colony }
import ./fixtures { adults, booking, brood, even_odds, plain_colony, plain_lab }
import ./forecast { Brood }
import ./lab { Adults, Booking, Purpose }
import ./survival { Survival }

fn Plan.of(self, purpose: Purpose) -> Provision {
  @provisions.first_where(each_one => each_one.demand.purpose == purpose) else panic("it's planned")
}

// Returns each tray that's assigned, with its number of moths.
fn Plan.trays(self, purpose: Purpose) -> List<(Int, Int)> {
  @of(purpose).shares.map(share => (share.source.tray_id, Int(share.moths)))
}

test "breeders are reserved first, even from an experiment that's today" {
  state = Lab { ..plain_lab(), adults: [adults(1, 25, 3)], bookings: [booking(1, 20, 0)] }
  expect make_plan(state).trays(:breeders(0)) == [(1, 10)]
  expect make_plan(state).trays(:experiment(1)) == [(1, 15)]
  expect make_plan(Lab { ..state, bred_this_week: 12 }).trays(:experiment(1)) == [(1, 20)]
}

test "next week's breeders are reserved from this week's experiment" {
  state = Lab {
    ..plain_lab(),
    bred_this_week: 10,
    broods: [brood(1, 25, 39)],
    bookings: [booking(1, 20, 5)],
  }

  expect make_plan(state).trays(:breeders(7)) == [(1, 10)]
  expect make_plan(state).trays(:experiment(1)) == [(1, 15)]
}

test "breeders take other moths if that leaves an experiment the ones it needs" {
  cages: List<Adults> = [adults(1, 10, 3), adults(2, 10, 0)]
  plan = make_plan(Lab { ..plain_lab(), adults: cages, bookings: [booking(1, 10, 0)] })
  expect plan.trays(:breeders(0)) == [(2, 10)] and plan.trays(:experiment(1)) == [(1, 10)]
}

test "an experiment gets only moths of its ages" (age: u8) {
  state = Lab {
    ..plain_lab(),
    bred_this_week: 10,
    adults: [adults(1, 5, Int(age))],
    bookings: [booking(1, 5, 1)],
  }

  expect make_plan(state).of(:experiment(1)).assigned() == if 1 <= age <= 3 { 5 } else { 0 }
}

test "the sooner experiment is served first, and then the one that was booked first" {
  plan = make_plan(Lab {
    ..plain_lab(),
    bred_this_week: 10,
    adults: [adults(1, 25, 2)],
    bookings: [booking(3, 10, 1), booking(2, 10, 1), booking(4, 10, 0)],
  })

  expect [4, 2, 3].map(id => plan.of(:experiment(id)).assigned()) == [10, 10, 5]
}

test "more are set aside if adults may die before the day" {
  plan = make_plan(Lab {
    ..plain_lab(),
    rates: Survival { ..even_odds, adult_per_day: 0.5 },
    bookings: [booking(1, 10, 0), booking(2, 10, 2), booking(3, 10, 30)],
  })

  expect [1, 2, 3].map(id => plan.of(:experiment(id)).demand.need.moths) == [10, 40, 160]
}

test "an overdue tray isn't counted on" {
  state = Lab { ..plain_lab(), broods: [Brood { ..brood(1, 50, 46), is_overdue: true }] }
  expect make_plan(state).trays(:breeders(0)).is_empty()
}

// ## Eggs

test "eggs are started for the middle of the ages, or today if that has passed" {
  plan = make_plan(Lab {
    ..plain_lab(),
    bookings: [booking(1, 30, 60), booking(2, 30, 44), booking(3, 30, 43)],
  })

  expect plan.of(:experiment(1)).start == Start { day: 15, eggs: 60 }
  expect plan.of(:experiment(2)).start == Start { day: 0, eggs: 60 }
  expect plan.of(:experiment(3)).start is none and plan.of(:experiment(3)).short() == 30
}

test "eggs make up only what the trays lack, and allow for the margin" {
  state = Lab { ..plain_lab(), broods: [brood(1, 60, 0)], bookings: [booking(1, 30, 45)] }

  // The tray gives 30 moths on day 42, of which that week's breeders take 10.
  expect make_plan(state).of(:experiment(1)).start == Start { day: 0, eggs: 20 }

  careful = Lab { ..state, broods: [], colony: Colony { ..plain_colony, margin_percent: 20 } }
  expect make_plan(careful).of(:experiment(1)).start == Start { day: 0, eggs: 75 }
}

test "an empty lab is told to start eggs for its breeders in every week" {
  by_day = make_plan(plain_lab()).eggs_by_day()
  for week in 0..lab.weeks_ahead { expect by_day.any((day, _) => day / 7 == week) }
}

type DaysAhead = Int where 0 <= it <= 20
type FewDays = Int where 0 <= it <= 9
type FewMoths = Int where 1 <= it <= 40

// The experiment is booked on the day `made_on`, with `slack` days more notice than it has to have.
data Wish { made_on: DaysAhead, slack: DaysAhead, moths: FewMoths, min_age: FewDays, span: FewDays }

fn Wish.day(self) -> Int { @made_on + 42 + @min_age + @slack }

// Each day the keeper starts the eggs that the plan asks for. By the last day it's too late to
// start more for some experiments and weeks, and those have to be covered by trays.
test "a keeper who follows the plan has moths for every experiment and every week's breeders" (
  wishes: [Wish; 5],
  breeder_span: FewDays,
) {
  colony = Colony { ..plain_colony, breeder_ages: Ages { min_age: 1, max_age: 1 + breeder_span } }
  rates = Survival { egg: 1, larva: 1, pupa: 0.5, adult_per_day: 1 }
  var started = List<(Int, Int)>()
  for today in 0..=41 {
    var state = Lab { ..plain_lab(), colony, rates, monday: -(today % 7) }
    for tray_id, (day, count) in started { state.broods.push(brood(tray_id, count, today - day)) }

    for id, wish in wishes {
      if wish.made_on > today { continue }
      ages = Ages { min_age: wish.min_age, max_age: wish.min_age + wish.span }
      state.bookings.push(Booking { id, day: wish.day() - today, moths: wish.moths, ages })
    }

    plan = make_plan(state)
    for provision in plan.provisions {
      is_before_first_moths = provision.demand.need.window.last + today < 42
      expect provision.short() == 0 or is_before_first_moths
    }

    if plan.eggs_by_day().get(0) is some(count) { started.push((today, count)) }
  }
}

// ## Taking moths today

fn Plan.breeders(self) -> List<Int> {
  @provisions
    .filter(each_one => each_one.demand.purpose is :breeders(_))
    .map(week => week.assigned())
}

test "moths are spare exactly if taking them costs no week a breeder" (
  cages: [(FewMoths, FewDays); 2],
  pupae: (FewMoths, FewDays),
  bred: FewDays,
) {
  var state = Lab { ..plain_lab(), monday: -5, bred_this_week: bred }
  state.colony.breeders_per_week = 25
  state.broods.push(brood(9, pupae.0, 42 - pupae.1))
  for tray_id, (count, age) in cages { state.adults.push(adults(tray_id, count, age / 2)) }

  before = make_plan(state).breeders()
  spare = reservation_in(state, 0, state.adults[0].day).spare
  for taken in 1..=cages[0].0 {
    state.adults[0].count -= 1
    expect (make_plan(state).breeders() == before) == (taken <= spare)
  }
}
