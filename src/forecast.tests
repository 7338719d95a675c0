import ./fixtures { brood, day, even_odds, hawkmoth, plain_colony }

test "the chance of emerging rises as the losses are left behind" {
  rates = Survival { ..even_odds, larva: 0.5, pupa: 0.9 }
  for (heat, chance) in [(0, 3600), (60, 4500), (195, 6750), (330, 9000), (700, 9000)] {
    expect chance_to_emerge(plain_colony, rates, DegreeDays.units(heat * 10)).units == chance
  }

  expect chance_to_emerge(Colony { ..plain_colony, margin_percent: 10 }, rates, 330) == 0.81
}

expect brood(1, 100, 42).expected_adults(0.9) == 90
expect Brood { ..brood(1, 20, 42), emerged: 80 }.expected_adults(0.9) == 10
expect Brood { ..brood(1, 5, 42), emerged: 95 }.expected_adults(0.9) == 0

// The tray was due on day 42.
fn is_overdue_on(today: Int, last_emerged_on: Date? = none) -> Bool {
  is_overdue(Timing(hawkmoth, []), day(today), last_emerged_on, until => {
    hawkmoth.heat_per_day(25) * time.days_between(day(0), until)
  })
}

expect not is_overdue_on(45) and is_overdue_on(46)
expect not is_overdue_on(50, day(47)) and is_overdue_on(51, day(47))
expect not is_overdue_on(42, day(30))

// At 25 °C this spreads a tray evenly over the days 41 to 44.
fn four_days() -> Timing { Timing(Growth { ..hawkmoth, spread_degree_days: 28.5 }, []) }

fn Brood.days(self) -> List<(Int, Int)> {
  colony = Colony { ..plain_colony, margin_percent: 10 }
  expected = @forecast(colony, Survival { ..even_odds, pupa: 0.9 }, four_days())
  expected.lots().map(lot => (lot.day, Int(lot.moths)))
}

expect brood(1, 200, 42).days() == [(0, 81), (1, 40), (2, 40)]
expect Brood { ..brood(1, 170, 42), emerged: 30 }.days() == [(0, 51), (1, 40), (2, 40)]

test "adults that come before any is due come off every day, in proportion" {
  expect Brood { ..brood(1, 160, 39), emerged: 40 }.days() == [(2, 30), (3, 30), (4, 30), (5, 30)]
}

test "only the twentieths that are due within a year are counted on" {
  expect Brood { ..brood(1, 200, 41), celsius: 4 }.days() == [(0, 40)]
  expect Brood { ..brood(1, 200, 38), celsius: 10.1 }.days() == [(315, 8), (345, 8)]
}
