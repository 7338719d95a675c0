// What the keeper says about the species, and about how the colony is to be run.
import json { Json }
import sql { Row }
import ./development { Celsius, Growth }
import ./survival { Chance, Survival }

// An adult's age in days, which is 0 on the day that it emerges.
pub type Age = Int where 0 <= it <= 365

pub data Ages { min_age: Age, max_age: Age }
  where min_age <= max_age, "min_age must be at most max_age"

pub Ages is Json, Row

pub fn Ages.allow(self, age: Int) -> Bool { @min_age <= age <= @max_age }

// A number of adults that's asked for.
pub type Moths = Int where 1 <= it <= 100_000

// No tray is ever suggested for an incubator outside these.
pub data Limits { min_celsius: Celsius, max_celsius: Celsius }
pub Limits is Json, Row

pub fn Limits.allow(self, celsius: Celsius) -> Bool { @min_celsius <= celsius <= @max_celsius }

pub type Margin = Int where 0 <= it <= 90

pub data Colony {
  growth: Growth,
  guessed_survival: Survival,
  limits: Limits,
  rearing_celsius: Celsius,  // New eggs are planned to be kept at this.
  breeders_per_week: Moths,
  breeder_ages: Ages,
  margin_percent: Margin,  // This share of the adults that are forecast isn't counted on.
}
  where limits.allow(rearing_celsius), "rearing_celsius must be within the limits",
    growth.days_to_emerge(0, rearing_celsius) is not none,
    "at rearing_celsius, eggs must become adults within a year"

pub Colony is Json, Row

// Takes the margin off a chance.
pub fn Colony.with_margin(self, chance: Chance) -> Chance {
  survival.both(chance, Chance.units((100 - @margin_percent) * 100))
}
