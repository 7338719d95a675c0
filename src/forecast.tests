import ./fixtures { brood, day, even_odds, hawkmoth, plain_colony }

test "the chance of emerging rises as the losses are left behind" {
  rates = Survival { ..even_odds, larva: 0.5, pupa: 0.9 }
  for (heat, chance) in [(0, 3600), (60, 4500), (195, 6750), (330, 9000), (700, 9000)] {
    expect chance_to_emerge(plain_colony, rates, DegreeDays.units(heat * 10)).units == chance
  }

  expect chance_to_emerge(Colony { ..plain_colony, margin_percent: 10 }, rates, 330) == 0.81
}

fn Brood.expected_adults(self, chance: Chance) -> Int {
  @forecast(plain_colony, Survival { ..even_odds, pupa: chance }, Timing(hawkmoth, [])).moths_on(0)
}

expect brood(1, 100, 42).expected_adults(0.9) == 90
expect Brood { ..brood(1, 20, 42), emerged: 80 }.expected_adults(0.9) == 10
expect Brood { ..brood(1, 5, 42), emerged: 95 }.expected_adults(0.9) == 0

// The tray was due on day 42.
fn is_overdue_on(today: Int, last_emerged_on: Date? = none) -> Bool {
  is_overdue(Timing(hawkmoth, []), day(today), last_emerged_on, until => {
    hawkmoth.heat_per_day(25) * time.days_between(day(0), until)
  })
}

expect not is_overdue_on(45) and is_overdue_on(46)
expect not is_overdue_on(50, day(47)) and is_overdue_on(51, day(47))
expect not is_overdue_on(42, day(30))

// At 25 °C this spreads a tray evenly over the days 41 to 44.
fn four_days() -> Timing { Timing(Growth { ..hawkmoth, spread_degree_days: 28.5 }, []) }

fn Brood.days(self) -> List<(Int, Int)> {
  colony = Colony { ..plain_colony, margin_percent: 10 }
  expected = @forecast(colony, Survival { ..even_odds, pupa: 0.9 }, four_days())
  expected.lots().map(lot => (lot.day, Int(lot.moths)))
}

expect brood(1, 200, 42).days() == [(0, 81), (1, 40), (2, 40)]
expect Brood { ..brood(1, 170, 42), emerged: 30 }.days() == [(0, 51), (1, 40), (2, 40)]

test "adults that come before any is due come off every day, in proportion" {
  expect Brood { ..brood(1, 160, 39), emerged: 40 }.days() == [(2, 30), (3, 30), (4, 30), (5, 30)]
}

test "only the twentieths that are due within a year are counted on" {
  expect Brood { ..brood(1, 200, 41), celsius: 4 }.days() == [(0, 40)]
  expect Brood { ..brood(1, 200, 38), celsius: 10.1 }.days() == [(315, 8), (345, 8)]
}

// Returns a tray of 200 on its 42nd day, once these adults have come out on the days up to then.
fn after_turnouts(adults: [Int]) -> Brood {
  days = List.filled_by(adults.size, at => Turnout {
    heat: hawkmoth.heat_per_day(25) * (43 - adults.size + at),
    adults: Emerged.units(adults[at] * 1_000_000),
  })

  count = 200 - adults.sum()
  emerged = Emerged.units(adults.sum() * 1_000_000)
  Brood { ..brood(1, count, 42), emerged, turnouts: Turnouts { count, days } }
}

test "adults can make up the margin of their own day or an earlier one, but not a later one's" {
  expect after_turnouts([45, 10]).days() == [(0, 30), (1, 40), (2, 40)]
  expect after_turnouts([0, 90]).days() == [(0, 0), (1, 40), (2, 40)]
  expect after_turnouts([45, 0, 0]).days() == [(0, 36), (1, 40), (2, 40)]
  expect after_turnouts([65, 0]).days() == [(0, 20), (1, 40), (2, 40)]
  expect after_turnouts([100, 0]).days() == [(0, 0), (1, 33), (2, 33)]
}

type Few = Int where 0 <= it <= 50

test "the forecast is what following each adult gives" (adults: [Few; 4]) {
  // These are in half moths. The first two days have nothing due, and the others 40.5 and 4.5.
  var forecast = 0, margin = 0, too_many = 0
  for at, count in adults {
    if at >= 2 {
      forecast += 81
      margin += 9
    }

    while too_many > 0 and forecast > 0 {
      too_many -= 1
      forecast -= 1
    }

    for _ in 0..count * 2 {
      if forecast > 0 { forecast -= 1 } else if margin > 0 { margin -= 1 } else { too_many += 1 }
    }
  }

  later = max(162 - too_many, 0) / 4
  expect after_turnouts(adults).days() == [(0, forecast / 2), (1, later), (2, later)]
}

// Returns the moths that a day would lose, if so many of a tray were split off.
fn Brood.lost_by_split(
  self,
  taken: PositiveCount,
  day: Int,
  forecast_of: fn(Brood) -> Forecast,
) -> Int {
  share = emergence.share_of(@emerged, taken, @count)
  moved = Brood { ..self, count: taken, emerged: share }
  left = Brood { ..self, count: @count - taken, emerged: @emerged - share }
  forecast_of(self).moths_on(day)
    - forecast_of(moved).moths_on(day)
    - forecast_of(left).moths_on(day)
}

type Tenths = Int where 5 <= it <= 10
type Width = DegreeDays where 1 <= it <= 90

fn spread_by(width: Width) -> Timing {
  Timing(Growth { ..hawkmoth, spread_degree_days: width }, [])
}

test "with a spread, a split loses at most one of a day's moths, or two if they divide exactly" (
  adults: [Few; 3],
  tenths: Tenths,
  has_margin: Bool,
  width: Width,
) {
  colony = Colony { ..plain_colony, margin_percent: if has_margin { 20 } else { 0 } }
  rates = Survival { ..even_odds, pupa: Chance.units(tenths * 1000) }
  (tray, timing) = (after_turnouts(adults), spread_by(width))
  for Lot { day, moths } in tray.forecast(colony, rates, timing).lots() {
    for taken in 1..=tray.count {
      lost = tray.lost_by_split(taken, day, part => part.forecast(colony, rates, timing))
      expect 0 <= lost <= if moths * taken % tray.count == 0 { 2 } else { 1 }
    }
  }
}

test "a split can lose two, since each tray's share of the adults is rounded to a millionth" {
  // Just the 35 that were due have come out. A third of the tray should have 7 of tomorrow's 21.
  turnout = Turnout { heat: brood(1, 165, 40).heat, adults: 35 }
  tray = Brood {
    ..brood(1, 165, 40),
    emerged: 35,
    turnouts: Turnouts { count: 165, days: [turnout] },
  }

  rates = Survival { ..even_odds, pupa: 0.7 }
  expect tray.lost_by_split(55, 1, part => part.forecast(plain_colony, rates, spread_by(57))) == 2
}
