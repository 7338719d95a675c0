import ./fixtures { hawkmoth }

test "the guess is rounded up to tenths" {
  needed = Timing(Growth { ..hawkmoth, spread_degree_days: 1 }, []).degree_days
  expect needed[0] == 629 and needed[1] == 629.2 and needed[10] == 630.1 and needed[19] == 631
}

expect Sample.between(630, 645.1, 1).needed == 637.6

test "a need that's a whole pupal stage from the total is left out" {
  (needed, adults) = each((3300, 0), (3301, 5), (9299, 5), (9300, 0))
  expect Timing(hawkmoth, [Sample { needed: DegreeDays.units(needed), count: 5 }]).adults == adults
}

test "each twentieth needs what the insect in its middle did" (seen: List<(u8, u8)>) {
  samples =
    seen.map(((needed, count)) => Sample { needed: DegreeDays.units(6200 + Int(needed)), count })
  insects = samples.flat_map(sample => List.filled(sample.count, sample.needed.units))
  in_order = (insects + List.filled(20, 6300)).sorted()

  learned = Timing(hawkmoth, samples)
  expect learned.adults == insects.size
  for k in 1..=20 {
    var place = 1
    while place * 40 < in_order.size * (2 * k - 1) { place += 1 }

    expect learned.degree_days[k - 1].units == in_order[place - 1]
  }
}

test "a window has the twentieths of each of its days" (
  heat: u16,
  warmth: u8,
  first: i8,
  days: u8,
) {
  timing = Timing(Growth { ..hawkmoth, spread_degree_days: 200 }, [])
  (had, celsius) = (DegreeDays.units(heat / 8), Celsius.units(90 + Int(warmth)))
  window = Window { first: Int(first) * 3, last: Int(first) * 3 + days }

  spread = timing.spread(hawkmoth, had, celsius)
  expect timing.twentieths_in(window, hawkmoth, had, celsius)
    == spread.days().filter(day => window.has(day)).sum(day => spread.twentieths_on(day))
}
