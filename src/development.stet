// Estimates how far insects have developed, from the temperatures that they've experienced.
import json { Json }
import sql { Row }
import time { Date }

pub type Stage = egg | larva | pupa | adult
pub Stage is Json, Row

pub fn Stage.is_before(self, other: Stage) -> Bool { Int(self) < Int(other) }

// The stage that a batch begins in. Adults are entered as pupae that then emerged.
pub type FirstStage = Stage where it != :adult

pub type Celsius = Decimal(1) where -20 <= it <= 60

// Heat above the base temperature, added up over days.
pub type DegreeDays = Decimal(1)
pub type StageHeat = DegreeDays where 1 <= it <= 10_000

// The species' degree-day model. It doesn't develop below the base, and gets no faster above the
// peak.
pub data Growth {
  base_celsius: Celsius,
  peak_celsius: Celsius,
  egg_degree_days: StageHeat,
  larva_degree_days: StageHeat,
  pupa_degree_days: StageHeat,
  spread_degree_days: DegreeDays,  // An adult may need this much more or less than the total.
}
  where base_celsius < peak_celsius, "base_celsius must be below peak_celsius",
    0 <= spread_degree_days < pupa_degree_days,
    "spread_degree_days must be at least 0, and below pupa_degree_days"

pub Growth is Json, Row

pub fn Growth.heat_per_day(self, celsius: Celsius) -> DegreeDays {
  if celsius <= @base_celsius { return 0 }
  DegreeDays.units(min(celsius, @peak_celsius).units - @base_celsius.units)
}

pub fn Growth.heat_to_pupate(self) -> DegreeDays { @egg_degree_days + @larva_degree_days }
pub fn Growth.heat_to_emerge(self) -> DegreeDays { @heat_to_pupate() + @pupa_degree_days }

// Heat alone never makes an insect an adult. A keeper has to see it emerge.
pub fn Growth.stage_at(self, heat: DegreeDays) -> Stage {
  if heat < @egg_degree_days { :egg } else if heat < @heat_to_pupate() { :larva } else { :pupa }
}

// Returns the heat that insects have had as they begin a stage.
pub fn Growth.heat_to_begin(self, stage: FirstStage) -> DegreeDays {
  claim @stage_at(result) == stage
  claim if stage == :egg { result == 0 } else { @stage_at(result - 0.1) != stage }

  if stage == :egg { 0 } else if stage == :larva { @egg_degree_days } else { @heat_to_pupate() }
}

// Insects that would take longer than this to emerge count as kept in the cold, and get no date.
pub const longest_forecast = 365

// Whether insects with this much heat first have the heat that's `needed` after so many days.
pub spec fn Growth.is_due_in(
  self,
  days: Int,
  needed: DegreeDays,
  heat: DegreeDays,
  celsius: Celsius,
) -> Bool {
  0 <= days <= longest_forecast
    and heat + @heat_per_day(celsius) * days >= needed
    and (days == 0 or heat + @heat_per_day(celsius) * (days - 1) < needed)
}

// Returns the days until insects with this much heat have what they need, at a steady temperature.
pub fn Growth.days_to_reach(self, needed: DegreeDays, heat: DegreeDays, celsius: Celsius) -> Int? {
  claim if result is some(days) { @is_due_in(days, needed, heat, celsius) }
  claim (result is none) == (heat + @heat_per_day(celsius) * longest_forecast < needed)

  lacking = needed - heat
  if lacking <= 0 { return 0 }

  per_day = @heat_per_day(celsius)
  if per_day * longest_forecast < lacking { return none }
  lacking.units.ceil_div(per_day.units)
}

// This goes by the keeper's total, and not by what has been learned.
pub fn Growth.days_to_emerge(self, heat: DegreeDays, celsius: Celsius) -> Int? {
  @days_to_reach(@heat_to_emerge(), heat, celsius)
}

// ## What a tray has experienced

// An incubator's temperature from this day until its next reading.
pub data Reading { day: Date, celsius: Celsius }
pub Reading is Json, Row

// An incubator's readings in order of their days, and its temperature on all the days before those.
pub data Logbook { first_celsius: Celsius, readings: List<Reading> = [] }

// A tray is in this incubator from this day until its next stay.
pub data Stay { since: Date, incubator_id: Int }
pub Stay is Row

// Returns the stays of a tray that was split from another, including those before the split.
pub fn stays_with_parent(parent: [Stay], own: [Stay]) -> List<Stay> {
  require not own.is_empty()

  parent.filter(stay => stay.since < own[0].since) + own
}

// Returns the heat that a tray had before the day `until`. Its stays are in order of their days.
pub fn Growth.heat_before(self, until: Date, stays: [Stay], logs: Map<Int, Logbook>) -> DegreeDays {
  var heat: DegreeDays = 0
  for at, stay in stays {
    end = if stays.get(at + 1) is some(next) { min(next.since, until) } else { until }
    log = logs.get(stay.incubator_id) else panic("every incubator has a logbook")
    heat += @heat_between(stay.since, end, log)
  }

  heat
}

fn Growth.heat_between(self, start: Date, end: Date, log: Logbook) -> DegreeDays {
  var heat: DegreeDays = 0, day = start
  var taken = log.readings.partition_point(reading => reading.day <= start)
  while day < end {
    celsius = if taken == 0 { log.first_celsius } else { log.readings[taken - 1].celsius }
    steady_until = if log.readings.get(taken) is some(next) { min(next.day, end) } else { end }
    heat += @heat_per_day(celsius) * time.days_between(day, steady_until)
    day = steady_until
    taken += 1
  }

  heat
}
