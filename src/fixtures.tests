// Values that the tests of several modules share.
import time { Date }
import ./development { Growth }
import ./survival { Survival }

// At 25 °C these are eggs for 4 days, larvae for 18 and pupae for 20.
pub const hawkmoth = Growth {
  base_celsius: 10,
  peak_celsius: 32,
  egg_degree_days: 60,
  larva_degree_days: 270,
  pupa_degree_days: 300,
}

// Day 0 is Monday 2027-03-01.
pub fn day(number: Int) -> Date {
  Date.of(2027, 3, 1)?.plus_days(number) else panic("that's a date")
}

// Half of the eggs become adults, and adults don't die.
pub const even_odds = Survival { egg: 0.8, larva: 0.625, pupa: 1, adult_per_day: 1 }
