import ./fixtures { brood, day, even_odds, hawkmoth, plain_colony }

test "the chance of emerging rises as the losses are left behind" {
  rates = Survival { ..even_odds, larva: 0.5, pupa: 0.9 }
  for (heat, chance) in [(0, 3600), (60, 4500), (195, 6750), (330, 9000), (700, 9000)] {
    expect chance_to_emerge(plain_colony, rates, DegreeDays.units(heat * 10)).units == chance
  }

  expect chance_to_emerge(Colony { ..plain_colony, margin_percent: 10 }, rates, 330) == 0.81
}

expect brood(1, 100, 42).expected_adults(0.9) == 90
expect Brood { ..brood(1, 20, 42), emerged: 80 }.expected_adults(0.9) == 10
expect Brood { ..brood(1, 5, 42), emerged: 95 }.expected_adults(0.9) == 0

// The tray was due on day 42.
fn is_overdue_on(today: Int, last_emerged_on: Date? = none) -> Bool {
  is_overdue(hawkmoth, day(today), last_emerged_on, until => {
    hawkmoth.heat_per_day(25) * time.days_between(day(0), until)
  })
}

expect not is_overdue_on(45) and is_overdue_on(46)
expect not is_overdue_on(50, day(47)) and is_overdue_on(51, day(47))
expect not is_overdue_on(42, day(30))
