import ./fixtures { adults, booking, brood, even_odds, plain_lab }
import ./forecast { Brood }
import ./lab { Adults, Purpose }
import ./survival { Survival }

fn Plan.of(self, purpose: Purpose) -> Provision {
  @provisions.first_where(each_one => each_one.demand.purpose == purpose) else panic("it's planned")
}

// Returns each tray that's assigned, with its number of moths.
fn Plan.trays(self, purpose: Purpose) -> List<(Int, Int)> {
  @of(purpose).shares.map(share => (share.source.tray_id, Int(share.moths)))
}

test "breeders are reserved first, even from an experiment that's today" {
  state = Lab { ..plain_lab(), adults: [adults(1, 25, 3)], bookings: [booking(1, 20, 0)] }
  expect make_plan(state).trays(:breeders(0)) == [(1, 10)]
  expect make_plan(state).trays(:experiment(1)) == [(1, 15)]
  expect make_plan(Lab { ..state, bred_this_week: 12 }).trays(:experiment(1)) == [(1, 20)]
}

test "next week's breeders are reserved from this week's experiment" {
  state = Lab {
    ..plain_lab(),
    bred_this_week: 10,
    broods: [brood(1, 25, 39)],
    bookings: [booking(1, 20, 5)],
  }

  expect make_plan(state).trays(:breeders(7)) == [(1, 10)]
  expect make_plan(state).trays(:experiment(1)) == [(1, 15)]
}

test "breeders take other moths if that leaves an experiment the ones it needs" {
  cages: List<Adults> = [adults(1, 10, 3), adults(2, 10, 0)]
  plan = make_plan(Lab { ..plain_lab(), adults: cages, bookings: [booking(1, 10, 0)] })
  expect plan.trays(:breeders(0)) == [(2, 10)] and plan.trays(:experiment(1)) == [(1, 10)]
}

test "an experiment gets only moths of its ages" (age: u8) {
  state = Lab {
    ..plain_lab(),
    bred_this_week: 10,
    adults: [adults(1, 5, Int(age))],
    bookings: [booking(1, 5, 1)],
  }

  expect make_plan(state).of(:experiment(1)).assigned() == if 1 <= age <= 3 { 5 } else { 0 }
}

test "the sooner experiment is served first, and then the one that was booked first" {
  plan = make_plan(Lab {
    ..plain_lab(),
    bred_this_week: 10,
    adults: [adults(1, 25, 2)],
    bookings: [booking(3, 10, 1), booking(2, 10, 1), booking(4, 10, 0)],
  })

  expect [4, 2, 3].map(id => plan.of(:experiment(id)).assigned()) == [10, 10, 5]
}

test "more are set aside if adults may die before the day" {
  plan = make_plan(Lab {
    ..plain_lab(),
    rates: Survival { ..even_odds, adult_per_day: 0.5 },
    bookings: [booking(1, 10, 0), booking(2, 10, 2), booking(3, 10, 30)],
  })

  expect [1, 2, 3].map(id => plan.of(:experiment(id)).demand.need.moths) == [10, 40, 160]
}

test "an overdue tray isn't counted on" {
  state = Lab { ..plain_lab(), broods: [Brood { ..brood(1, 50, 46), is_overdue: true }] }
  expect make_plan(state).trays(:breeders(0)).is_empty()
}
