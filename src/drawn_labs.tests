// Labs that are drawn from a seed. Tests name the seeds that once found a fault, so keep each
// function's calls on its generator as they are, and in the same order.
import random
import ./colony { Ages }
import ./development { Celsius, DegreeDays }
import ./fixtures { adults, booking, brood, even_odds, plain_lab, provision_for, incubator, young }
import ./forecast { Brood }
import ./lab { Booking, Lab }
import ./moves { IncubatorStatus }
import ./planner { make_plan }
import ./seasons { Season }
import ./survival { Chance, Survival }
import ./timing { Sample, Timing }

// ## Labs of any kind

// Returns a small lab, which may be short of breeders, of moths or of room. It has up to four
// incubators, nine trays and seven bookings, and no adults. Only its pupae die.
pub fn draw_lab(seed: u64) -> Lab {
  var rng = random.new(seed), state = plain_lab()
  state.monday = -rng.below(7)
  state.rates = Survival {
    ..even_odds,
    egg: 1,
    larva: 1,
    pupa: Chance.units(rng.between(5, 10) * 1000),
  }

  state.colony.margin_percent = rng.below(2) * 10
  state.colony.breeders_per_week = rng.between(1, 25)
  state.colony.breeder_ages.max_age = rng.between(1, 9)

  for id in 1..=rng.between(1, 4) {
    celsius = if id == 1 { 25 } else { rng.between(16, 32) }
    capacity = rng.below(2) * 20 + rng.below(4)
    state.incubators.push(IncubatorStatus {
      incubator_id: id,
      celsius: Celsius.units(celsius * 10),
      capacity,
      trays: 0,
    })
  }

  for id in 0..rng.below(10) {
    IncubatorStatus { incubator_id, celsius, .. } =
      state.incubators[rng.below(state.incubators.size)]
    state.broods.push(Brood {
      ..brood(id, rng.between(1, 120), rng.below(42)),
      incubator_id,
      celsius,
    })
  }

  for id in 0..rng.below(8) {
    min_age = rng.below(4)
    ages = Ages { min_age, max_age: min_age + rng.below(5) }
    state.bookings.push(Booking { id, day: rng.between(5, 55), moths: rng.between(1, 50), ages })
  }

  state
}

// Returns `draw_lab`'s, in which eggs and larvae die too.
pub fn draw_lossy_lab(seed: u64) -> Lab {
  var rng = random.new(seed +% 1), state = draw_lab(seed)
  state.rates.egg = Chance.units(rng.between(4000, 10_000))
  state.rates.larva = Chance.units(rng.between(4000, 10_000))
  state.colony.guessed_survival = state.rates
  state
}

// Returns `draw_lossy_lab`'s, in which adults die too, and breed at other ages.
pub fn draw_mortal_lab(seed: u64) -> Lab {
  var rng = random.new(seed +% 3), state = draw_lossy_lab(seed)
  state.rates.adult_per_day = Chance.units(rng.between(7000, 9900))
  min_age = rng.below(4)
  state.colony.breeder_ages = Ages { min_age, max_age: min_age + rng.below(8) }
  state
}

// Gives a drawn lab a timing, which is either a guess or has been learned from uneven adults. Its
// trays have more insects, since they're shared among more days.
pub fn with_drawn_timing(take state: Lab, seed: u64) -> Lab {
  var rng = random.new(seed +% 4)
  state.colony.growth.spread_degree_days = DegreeDays.units(rng.between(1, 700))
  seen = List.filled_by(rng.below(2) * 6, _ => Sample {
    needed: DegreeDays.units(rng.between(5800, 7100)),
    count: rng.below(40),
  })

  for edit tray in state.broods { tray.count *= rng.between(1, 4) }
  if seed % 7 == 0 { state.colony.growth.spread_degree_days *= 4 }

  state.timing = Timing(state.colony.growth, seen)
  var season = Season { state, luck: :worst }
  season.emerge()
  season.state
}

// Returns `draw_lossy_lab`'s, whose trays emerge over several days. In half of these, there's more
// to move and experiments want every moth.
pub fn draw_spread_lab(seed: u64) -> Lab {
  var state = draw_lossy_lab(seed)
  if seed % 8 >= 4 {
    for edit place in state.incubators { place.capacity += 3 }
    for edit tray in state.broods { tray.count *= 3 }
    for edit booked in state.bookings { booked.moths *= 4 }
  }

  with_drawn_timing(state, seed)
}

// ## Labs where moves matter

// Returns a lab with one tray of pupae, one other incubator, and booking 1. There may be an earlier
// booking too. A week that the tray can't fill has moths of its own, so nothing is held.
pub fn draw_one_tray(seed: u64) -> Lab {
  var rng = random.new(seed), state = plain_lab()
  state.monday = -rng.below(7)
  state.rates.pupa = Chance.units(rng.between(5000, 10_000))
  state.colony.breeders_per_week = rng.between(1, 30)
  state.colony.growth.spread_degree_days = DegreeDays.units(rng.between(100, 900))
  state.timing = Timing(state.colony.growth, [])
  state.broods.push(brood(1, rng.between(20, 500), rng.between(22, 34)))
  for week in make_plan(state).provisions {
    state.adults.push(adults(50 + state.adults.size, week.short, -week.demand.need.window.middle()))
  }

  celsius = Celsius.units(if rng.below(2) == 0 { rng.between(180, 240) } else { 300 })
  state.incubators.push(incubator(2, celsius))

  // It's for moths that emerge at about the time that the tray would there.
  days = state.timing.spread(state.colony.growth, state.broods[0].heat, celsius).days()
  day = min(rng.between(days[0], days[days.size - 1] + 3), 41)
  earlier = young(2, rng.between(1, 10), max(day - rng.between(1, 9), 0), rng.below(5))
  alone = make_plan(Lab { ..state, bookings: [earlier], incubators: [] })
  if provision_for(alone, :experiment(2)).short == 0 { state.bookings.push(earlier) }

  state.bookings.push(young(1, rng.between(1, 100), day, rng.below(5)))
  state
}

// Returns a lab whose bookings compete for a few trays of pupae, with somewhere warmer and cooler
// to send them. In half of these, a tray for each week keeps the breeders from running short.
pub fn draw_busy_lab(seed: u64) -> Lab {
  var rng = random.new(seed +% 5), state = draw_lossy_lab(seed)
  state.incubators = [
    incubator(1, 25, room: 20),
    incubator(2, 30),
    incubator(3, Celsius.units(rng.between(180, 280))),
  ]
  state.broods = List.filled_by(rng.between(1, 3), id => {
    brood(id, rng.between(50, 500), rng.between(22, 32))
  })

  for week in 0..rng.below(2) * 7 {
    state.broods.push(brood(10 + week, state.colony.breeders_per_week * 2, 42 - week * 7))
    state.broods[state.broods.size - 1].count *= if week >= 3 { 4 } else { 1 }
  }

  state.bookings = List.filled_by(rng.between(1, 8), id => {
    young(id, rng.between(1, 150), rng.between(6, 26), rng.below(5))
  })

  with_drawn_timing(state, seed)
}

// Returns a lab with a few trays, and a place or two to steer insects in besides those that the
// breeders take today. Each booking is for moths that some tray would give in one of those.
pub fn draw_cramped_lab(seed: u64, has_spread: Bool) -> Lab {
  var rng = random.new(seed +% 6), state = draw_lossy_lab(seed)
  state.colony.breeder_ages.max_age = rng.between(1, 5)
  state.broods = List.filled_by(rng.between(2, 6), id => {
    brood(id, state.colony.breeders_per_week * rng.between(1, 10), rng.between(5, 36))
  })

  state.incubators = [incubator(1, 25, room: 60)]
  for id in 2..=rng.between(2, 3) {
    celsius = if rng.below(5) == 0 { 300 } else { rng.between(180, 200) }
    state.incubators.push(incubator(id, Celsius.units(celsius), room: 60))
  }

  state.bookings.clear()
  if has_spread { state = with_drawn_timing(state, seed) }

  unbooked = make_plan(state)
  for at in 1..state.incubators.size {
    edit place = state.incubators[at]
    place.capacity = unbooked.moves.list.count(move => move.to == at) + rng.between(1, 2)
    for tray in state.broods {
      due = state.timing.spread(state.colony.growth, tray.heat, place.celsius).due_day()
      if due is some(day) and day < 42 {
        state.bookings.push(young(state.bookings.size, rng.between(1, 20), day, rng.below(3)))
      }
    }
  }

  state
}

// ## Labs with adults to fly

// Returns `draw_lossy_lab`'s, with some adults. Booking 99 is for today.
pub fn draw_flight_day(seed: u64) -> Lab {
  var rng = random.new(seed +% 2), state = draw_lossy_lab(seed)
  state.rates.adult_per_day = Chance.units(rng.between(95, 100) * 100)
  state.bred_this_week = rng.below(2) * rng.below(25)
  state.bookings.push(booking(99, rng.between(1, 50), 0))
  for id in 50..rng.between(51, 54) {
    state.adults.push(adults(id, rng.between(1, 30), rng.below(6)))
  }

  state
}

// Returns a lab with a few adults and trays for the next weeks' breeders, and too few after those.
pub fn draw_thin_colony(seed: u64) -> Lab {
  var rng = random.new(seed), state = plain_lab()
  state.monday = -rng.below(7)
  state.rates.pupa = Chance.units(rng.between(8, 10) * 1000)
  state.colony.breeder_ages.max_age = rng.between(5, 9)
  state.adults = List.filled_by(2, id => adults(id + 50, rng.between(1, 15), rng.below(5)))
  state.incubators = [
    IncubatorStatus { incubator_id: 1, celsius: 25, capacity: 20, trays: 0 },
    IncubatorStatus { incubator_id: 2, celsius: 18, capacity: rng.between(4, 9), trays: 0 },
  ]

  for id in 0..6 {
    edit place = state.incubators[rng.below(2)]
    place.trays += 1
    state.broods.push(Brood {
      ..brood(id, rng.between(5, 20), rng.between(34, 41)),
      incubator_id: place.incubator_id,
      celsius: place.celsius,
    })
  }

  state
}

// Returns `draw_thin_colony`'s, whose cool incubator is full or nearly so. Booking 99 is for today.
pub fn draw_blocked_colony(seed: u64, has_spread: Bool) -> Lab {
  var rng = random.new(seed +% 7), state = draw_thin_colony(seed)
  state.broods.truncate(rng.between(1, 6))
  state.bookings.push(young(99, rng.between(1, 30), 0, max_age: 4))
  if has_spread { state = with_drawn_timing(state, seed) }

  state.broods.push(Brood { ..brood(9, 10, 60), incubator_id: 2, celsius: 18, is_overdue: true })
  var season = Season { state, luck: :worst }
  season.count_trays()
  season.state.incubators[1].capacity = season.state.incubators[1].trays + rng.below(3) / 2
  season.state
}
