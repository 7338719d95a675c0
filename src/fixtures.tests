// Values that the tests of several modules share.
import time { Date }
import ./census { Count }
import ./colony { Ages, Colony, Limits }
import ./development { Growth }
import ./forecast { Brood }
import ./lab { Adults, Booking, Lab }
import ./survival { Survival }
import ./timing { Timing }

// At 25 °C these are eggs for 4 days, larvae for 18 and pupae for 20.
pub const hawkmoth = Growth {
  base_celsius: 10,
  peak_celsius: 32,
  egg_degree_days: 60,
  larva_degree_days: 270,
  pupa_degree_days: 300,
  spread_degree_days: 0,
}

// Day 0 is Monday 2027-03-01.
pub fn day(number: Int) -> Date {
  Date.of(2027, 3, 1)?.plus_days(number) else panic("that's a date")
}

// Half of the eggs become adults, and adults don't die.
pub const even_odds = Survival { egg: 0.8, larva: 0.625, pupa: 1, adult_per_day: 1 }

// It has no margin, and wants 10 breeders a week.
pub const plain_colony = Colony {
  growth: hawkmoth,
  guessed_survival: even_odds,
  limits: Limits { min_celsius: 18, max_celsius: 30 },
  rearing_celsius: 25,
  breeders_per_week: 10,
  breeder_ages: Ages { min_age: 1, max_age: 5 },
  margin_percent: 0,
}

// A tray in incubator 1, which is at 25 °C.
pub fn brood(tray_id: Int, count: Count, days_old: Int) -> Brood {
  Brood {
    batch_id: tray_id,
    tray_id,
    incubator_id: 1,
    celsius: 25,
    count,
    emerged: 0,
    has_begun_to_emerge: false,
    heat: hawkmoth.heat_per_day(25) * days_old,
    is_overdue: false,
  }
}

// An empty lab on a Monday.
pub fn plain_lab() -> Lab {
  Lab { colony: plain_colony, rates: even_odds, timing: Timing(hawkmoth, []), monday: 0 }
}

pub fn adults(tray_id: Int, count: Count, days_old: Int) -> Adults {
  Adults { batch_id: tray_id, tray_id, day: -days_old, count }
}

// It flies moths that are 2 to 4 days old.
pub fn booking(id: Int, moths: Size, in_days: Int) -> Booking {
  Booking { id, day: in_days, moths, ages: Ages { min_age: 2, max_age: 4 } }
}
