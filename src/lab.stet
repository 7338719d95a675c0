// The lab on one day, as a plan sees it: the moths that it will have, and those that it needs. Days
// are counted from today.
import sql { Row }
import ./allocation { Lot, Need, Window }
import ./census { Count }
import ./colony { Ages, Colony }
import ./eggs { Rearing }
import ./forecast { Brood }
import ./moves { Shelf }
import ./survival { Survival }

// Living adults that emerged in one tray on one day.
pub data Adults { batch_id: Int, tray_id: Int, day: Int, count: Count }
pub Adults is Row

// An experiment that's today or later, with the moths that it has yet to fly.
pub data Booking { id: Int, day: Int, moths: Size, ages: Ages }
pub Booking is Row

pub data Lab {
  colony: Colony,
  rates: Survival,
  monday: Int,  // This week's, so it's from -6 to 0.
  bred_this_week: Size = 0,
  broods: List<Brood> = [],
  adults: List<Adults> = [],
  bookings: List<Booking> = [],
  shelves: List<Shelf> = [],
}

// ## Supply

pub data Source { batch_id: Int, tray_id: Int, lot: Lot, is_forecast: Bool }

// Returns the moths in order of emergence. On the same day, those that have been seen come first.
pub fn Lab.supply(self) -> List<Source> {
  var sources = @adults.map(adults => Source {
    batch_id: adults.batch_id,
    tray_id: adults.tray_id,
    lot: Lot { day: adults.day, moths: adults.count },
    is_forecast: false,
  })

  for brood in @broods {
    day = brood.days_to_emerge(@colony.growth) else continue
    moths = brood.expected_adults(forecast.chance_to_emerge(@colony, @rates, brood.heat))
    lot = Lot { day, moths }
    sources.push(Source {
      batch_id: brood.batch_id,
      tray_id: brood.tray_id,
      lot,
      is_forecast: true,
    })
  }

  sources.sort_by_int(source => source.lot.day)
  sources
}

// Returns what becomes of eggs that are started now.
pub fn Lab.rearing(self) -> Rearing {
  Rearing { days: @colony.days_to_rear(), chance: forecast.chance_to_emerge(@colony, @rates, 0) }
}

// ## Demand

// Moths that emerge on a day are `held` from experiments, if they may yet be moved for breeders.
pub type Purpose = breeders(monday: Int) | held(day: Int) | experiment(id: Int)

// The need is for more than the moths that are wanted, if some may die before their day.
pub data Demand { purpose: Purpose, wanted: Size, need: Need }

// Returns when a moth can emerge, to be of these ages on some day from `first_day` to `last_day`.
fn window_for(ages: Ages, first_day: Int, last_day: Int) -> Window {
  claim every emerged: Int {
    if first_day == last_day {
      (result.first <= emerged <= result.last)
        == (ages.min_age <= first_day - emerged <= ages.max_age)
    }
  }

  Window { first: first_day - ages.max_age, last: last_day - ages.min_age }
}

fn Lab.demand(
  self,
  purpose: Purpose,
  wanted: Size,
  ages: Ages,
  first_day: Int,
  last_day: Int,
) -> Demand {
  longest_wait = min(last_day, ages.max_age)
  moths = survival.needed_for(wanted, @rates.adult_for(longest_wait))
  Demand { purpose, wanted, need: Need { window: window_for(ages, first_day, last_day), moths } }
}

// A plan lists the eggs to start in this many weeks.
pub const weeks_ahead = 26

// Returns a demand for each week that could use one of these moths, or one from the plan's eggs.
pub fn Lab.breeder_demands(self, supply: [Source]) -> List<Demand> {
  from_eggs = weeks_ahead * 7 + @colony.days_to_rear()
  last_emergence = if supply.last() is some(last) {
    max(last.lot.day, from_eggs)
  } else {
    from_eggs
  }

  var demands = List<Demand>()
  for monday in @monday..=last_emergence + @colony.breeder_ages.max_age by 7 {
    bred = if monday == @monday { @bred_this_week } else { 0 }
    wanted = max(@colony.breeders_per_week - bred, 0)
    demands.push(
      @demand(:breeders(monday), wanted, @colony.breeder_ages, max(monday, 0), monday + 6)
    )
  }

  demands
}

// The experiment whose moths have to emerge soonest comes first, and then the one booked first. So
// if one loses moths to another that could have started more eggs, it still has time to start more.
pub fn Lab.experiment_demands(self) -> List<Demand> {
  @bookings.sorted_by(booking => (booking.day - booking.ages.min_age, booking.id)).map(booking => {
    @demand(:experiment(booking.id), booking.moths, booking.ages, booking.day, booking.day)
  })
}
