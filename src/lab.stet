// The lab on one day, as a plan sees it: the moths that it will have, and those that it needs. Days
// are counted from today.
import sql { Row }
import ./allocation { Lot, Need, Window }
import ./census { Count }
import ./colony { Ages, Colony }
import ./development
import ./eggs { Rearing }
import ./forecast { Brood, Forecast }
import ./moves { IncubatorStatus }
import ./survival { Survival }
import ./timing { Timing }

// Living adults that emerged in one tray on one day.
pub data Adults { batch_id: Int, tray_id: Int, day: Int, count: Count }
pub Adults is Row

// An experiment that's today or later, with the moths that it has yet to fly.
pub data Booking { id: Int, day: Int, moths: Size, ages: Ages }
pub Booking is Row

pub type ThisMonday = Int where -6 <= it <= 0

pub data Lab {
  colony: Colony,
  rates: Survival,
  timing: Timing,
  monday: ThisMonday,
  bred_this_week: Size = 0,
  broods: List<Brood> = [],
  adults: List<Adults> = [],
  bookings: List<Booking> = [],
  incubators: List<IncubatorStatus> = [],
}

// Returns the lab once these adults have left it.
pub fn Lab.without(self, gone: Adults) -> Lab {
  adults = @adults.map(cage => {
    is_theirs = cage.tray_id == gone.tray_id and cage.day == gone.day
    Adults { ..cage, count: if is_theirs { max(cage.count - gone.count, 0) } else { cage.count } }
  })

  Lab { ..self, adults }
}

// ## Supply

// A position in the lab's adults, or in its broods.
pub type Origin = adults(Size) | brood(Size)

pub data Source { batch_id: Int, tray_id: Int, lot: Lot, origin: Origin }

pub fn Source.is_forecast(self) -> Bool { @origin is :brood(_) }

// Whether it's some of the lab's adults as they were counted, or a brood's day as it's forecast.
pub spec fn Lab.has_source(self, source: Source) -> Bool {
  match source.origin {
    :adults(at) => @adults.get(at) is some(cage)
      and source.tray_id == cage.tray_id
      and source.lot.day == cage.day
      and source.lot.moths == cage.count
    :brood(at) => @broods.get(at) is some(brood)
      and source.tray_id == brood.tray_id
      and not brood.is_overdue
      and @forecast_of(brood).spread.count_on(source.lot.day) > 0
      and source.lot.moths == @forecast_of(brood).moths_on(source.lot.day)
  }
}

pub spec fn has_no_repeats(supply: [Source]) -> Bool {
  every second in 0..supply.size {
    every first in 0..second {
      supply[first].origin != supply[second].origin
        or supply[first].lot.day != supply[second].lot.day
    }
  }
}

pub fn Lab.forecast_of(self, brood: Brood) -> Forecast { brood.forecast(@colony, @rates, @timing) }

pub fn lots_of(supply: [Source]) -> List<Lot> { supply.map(source => source.lot) }

// Returns the moths in order of emergence. On the same day, those that have been seen come first.
pub fn Lab.supply(self) -> List<Source> {
  claim every source in result { @has_source(source) }
  claim has_no_repeats(result)

  var sources = List.filled_by(@adults.size, at => {
    Adults { batch_id, tray_id, day, count } = @adults[at]
    Source { batch_id, tray_id, lot: Lot { day, moths: count }, origin: :adults(at) }
  })

  for at, brood in @broods {
    invariant has_no_repeats(sources) and every source in sources {
      @has_source(source) and if source.origin is :brood(earlier) { earlier < at }
    }

    sources.append(@forecast_of(brood).lots().map(lot => {
      Source { batch_id: brood.batch_id, tray_id: brood.tray_id, lot, origin: :brood(at) }
    }))
  }

  sources.sort_by_int(source => source.lot.day)
  sources
}

// Returns what becomes of eggs that are started now.
pub fn Lab.rearing(self) -> Rearing {
  claim result.spread == @timing.spread(@colony.growth, 0, @colony.rearing_celsius)
  claim if @timing.is_uniform() { result.spread.is_one_day() }

  // Their chance allows for every stage's losses and the margin, and is rounded down by under
  // 0.0003.
  spec exact =
    @rates.egg.units * @rates.larva.units * @rates.pupa.units * (100 - @colony.margin_percent)
  claim result.chance.units == 1 or result.chance.units * 10_000_000_000 <= exact
  claim exact < (result.chance.units + 3) * 10_000_000_000

  Rearing {
    spread: @timing.spread(@colony.growth, 0, @colony.rearing_celsius),
    chance: forecast.chance_to_emerge(@colony, @rates, 0),
  }
}

// ## Demand

// Moths that emerge on a day are `held` from experiments, if they may yet be moved for breeders.
pub type Purpose = breeders(monday: Int) | held(day: Int) | experiment(id: Int)

// The need is for more than the moths that are wanted, if some may die before their day.
pub data Demand { purpose: Purpose, wanted: Size, need: Need }

// Whether a moth that emerges on a day is of these ages on some day from `first_day` to `last_day`.
pub spec fn is_of_age(emerged: Int, ages: Ages, first_day: Int, last_day: Int) -> Bool {
  any day in first_day..=last_day { ages.min_age <= day - emerged <= ages.max_age }
}

// Returns when a moth can emerge, to be of these ages on some day from `first_day` to `last_day`.
fn window_for(ages: Ages, first_day: Int, last_day: Int) -> Window {
  claim every emerged: Int {
    if first_day <= last_day {
      (result.first <= emerged <= result.last) == is_of_age(emerged, ages, first_day, last_day)
    }
  }

  Window { first: first_day - ages.max_age, last: last_day - ages.min_age }
}

// Whether the demand is for `wanted` moths or more, and takes just those that are of these ages on
// one of these days.
pub spec fn Demand.is_for(self, wanted: Int, ages: Ages, first_day: Int, last_day: Int) -> Bool {
  @wanted == wanted and @need.moths >= wanted and every emerged: Int {
    (@need.window.first <= emerged <= @need.window.last)
      == is_of_age(emerged, ages, first_day, last_day)
  }
}

// The days that a moth has yet to live as an adult, if it's taken as soon as it can be.
spec fn wait_for(emerged: Int, ages: Ages, first_day: Int) -> Int {
  max(emerged + ages.min_age, first_day) - max(emerged, 0)
}

// Whether the demand is for the fewest moths of which the wanted are expected to outlive the
// longest wait that any of them could have.
pub spec fn Demand.allows_for_wait(self, rates: Survival, ages: Ages, first_day: Int) -> Bool {
  any slowest in @need.window.first..=@need.window.last {
    longest = wait_for(slowest, ages, first_day)
    @need.moths == survival.needed_for(@wanted, rates.adult_for(longest))
      and every emerged in @need.window.first..=@need.window.last {
        wait_for(emerged, ages, first_day) <= longest
      }
  }
}

fn Lab.demand(
  self,
  purpose: Purpose,
  wanted: Size,
  ages: Ages,
  first_day: Int,
  last_day: Int,
) -> Demand {
  claim result.purpose == purpose
  claim if first_day <= last_day { result.is_for(wanted, ages, first_day, last_day) }
  claim if 0 <= first_day <= last_day { result.allows_for_wait(@rates, ages, first_day) }

  // Moths are taken on the first of these days that they're old enough.
  longest_wait = min(max(first_day, ages.min_age), min(last_day, ages.max_age))
  moths = survival.needed_for(wanted, @rates.adult_for(longest_wait))
  Demand { purpose, wanted, need: Need { window: window_for(ages, first_day, last_day), moths } }
}

// A plan lists the eggs to start in this many weeks.
pub const weeks_ahead = 26

// Week 0 is what's left of this one.
pub spec fn Lab.is_demand_of_week(self, demand: Demand, week: Int) -> Bool {
  monday = @monday + week * 7
  wanted = max(@colony.breeders_per_week - if week == 0 { @bred_this_week } else { 0 }, 0)
  demand.purpose is :breeders(day)
    and day == monday
    and demand.is_for(wanted, @colony.breeder_ages, max(monday, 0), monday + 6)
    and demand.allows_for_wait(@rates, @colony.breeder_ages, max(monday, 0))
}

pub spec fn Booking.has_demand(self, demand: Demand) -> Bool {
  demand.purpose == :experiment(@id) and demand.is_for(@moths, @ages, @day, @day)
}

// Returns a demand for each week that could use one of these moths, or one from the plan's eggs.
pub fn Lab.breeder_demands(self, supply: [Source]) -> List<Demand> {
  // No week is left out, and each can use just the moths that are of breeding age on one of its
  // days.
  claim result.size > weeks_ahead
  claim every week, demand in result { @is_demand_of_week(demand, week) }

  from_eggs = weeks_ahead * 7 + (@rearing().days() else development.longest_forecast)
  last_emergence = if supply.last() is some(last) {
    max(last.lot.day, from_eggs)
  } else {
    from_eggs
  }

  var demands = List<Demand>()
  for week in 0..(last_emergence + @colony.breeder_ages.max_age - @monday) / 7 + 1 {
    monday = @monday + week * 7
    bred = if week == 0 { @bred_this_week } else { 0 }
    wanted = max(@colony.breeders_per_week - bred, 0)
    demands.push(
      @demand(:breeders(monday), wanted, @colony.breeder_ages, max(monday, 0), monday + 6)
    )
  }

  demands
}

// The experiment whose moths have to emerge soonest comes first, and then the one booked first. So
// if one loses moths to another that could have started more eggs, it still has time to start more.
pub fn Lab.experiment_demands(self) -> List<Demand> {
  // Each booking has a demand, which can use just the moths that are of its ages on its day.
  claim result.size == @bookings.size
  claim every booking in @bookings {
    any demand in result { booking.has_demand(demand) }
  }

  claim every demand in result {
    any booking in @bookings { booking.has_demand(demand) }
  }

  @bookings.sorted_by(booking => (booking.day - booking.ages.min_age, booking.id)).map(booking => {
    @demand(:experiment(booking.id), booking.moths, booking.ages, booking.day, booking.day)
  })
}
