// Values and helpers that the tests of several modules share.
import time { Date }
import ./census { Count }
import ./colony { Age, Ages, Colony, Limits }
import ./development { Celsius, Growth }
import ./forecast { Brood }
import ./lab { Adults, Booking, Lab, Purpose }
import ./moves { IncubatorStatus }
import ./planner { Plan, Provision }
import ./survival { Survival }
import ./timing { Timing }

pub type FewDays = Int where 0 <= it <= 9
pub type FewMoths = Int where 1 <= it <= 40

// At 25 °C these are eggs for 4 days, larvae for 18 and pupae for 20.
pub const hawkmoth = Growth {
  base_celsius: 10,
  peak_celsius: 32,
  egg_degree_days: 60,
  larva_degree_days: 270,
  pupa_degree_days: 300,
  spread_degree_days: 0,
}

// Day 0 is Monday 2027-03-01.
pub fn day(number: Int) -> Date {
  Date.of(2027, 3, 1)?.plus_days(number) else panic("that's a date")
}

// Half of the eggs become adults, and adults don't die.
pub const even_odds = Survival { egg: 0.8, larva: 0.625, pupa: 1, adult_per_day: 1 }

// It has no margin, and wants 10 breeders a week.
pub const plain_colony = Colony {
  growth: hawkmoth,
  guessed_survival: even_odds,
  limits: Limits { min_celsius: 18, max_celsius: 30 },
  rearing_celsius: 25,
  breeders_per_week: 10,
  breeder_ages: Ages { min_age: 1, max_age: 5 },
  margin_percent: 0,
}

// A tray in incubator 1, which is at 25 °C.
pub fn brood(tray_id: Int, count: Count, days_old: Int) -> Brood {
  Brood {
    batch_id: tray_id,
    tray_id,
    incubator_id: 1,
    celsius: 25,
    count,
    emerged: 0,
    has_begun_to_emerge: false,
    heat: hawkmoth.heat_per_day(25) * days_old,
    is_overdue: false,
  }
}

// An empty lab on a Monday.
pub fn plain_lab() -> Lab {
  Lab { colony: plain_colony, rates: even_odds, timing: Timing(hawkmoth, []), monday: 0 }
}

pub fn adults(tray_id: Int, count: Count, days_old: Int) -> Adults {
  Adults { batch_id: tray_id, tray_id, day: -days_old, count }
}

// It flies moths that are 2 to 4 days old.
pub fn booking(id: Int, moths: Size, in_days: Int) -> Booking {
  Booking { id, day: in_days, moths, ages: Ages { min_age: 2, max_age: 4 } }
}

// It flies moths on the day that they emerge, or up to `max_age` days later.
pub fn young(id: Int, moths: Size, in_days: Int, max_age: Age = 0) -> Booking {
  Booking { id, day: in_days, moths, ages: Ages { min_age: 0, max_age } }
}

pub fn incubator(incubator_id: Int, celsius: Celsius, room: Size = 5) -> IncubatorStatus {
  IncubatorStatus { incubator_id, celsius, capacity: 3 + room, trays: 3 }
}

pub fn provision_for(plan: Plan, purpose: Purpose) -> Provision {
  plan.provisions.first_where(each_one => each_one.demand.purpose == purpose)
    else panic("it's planned")
}

// Whether some week is shorter of breeders in a plan than in the other.
pub fn is_any_week_shorter(plan: Plan, other: Plan) -> Bool {
  other.provisions.any(week => {
    week.demand.purpose is :breeders(_)
      and provision_for(plan, week.demand.purpose).short > week.short
  })
}
