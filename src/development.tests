import ./fixtures { day, hawkmoth }

expect hawkmoth.days_to_emerge(0, 25) == 42
expect hawkmoth.days_to_emerge(0, 20) == 63
expect hawkmoth.days_to_emerge(0, 45) == hawkmoth.days_to_emerge(0, 32)
expect hawkmoth.days_to_emerge(629.9, 25) == 1
expect hawkmoth.days_to_emerge(630, 4) == 0
expect hawkmoth.days_to_emerge(600, 4) is none
expect hawkmoth.days_to_emerge(0, 10.5) is none

expect hawkmoth.stage_at(59.9) == :egg and hawkmoth.stage_at(60) == :larva
expect hawkmoth.stage_at(330) == :pupa and hawkmoth.stage_at(9000) == :pupa

fn stay(since: Int, incubator_id: Int) -> Stay { Stay { since: day(since), incubator_id } }

expect stays_with_parent([stay(0, 1), stay(5, 2), stay(9, 1)], [stay(5, 3), stay(7, 2)])
  == [stay(0, 1), stay(5, 3), stay(7, 2)]

// What's recorded on one day: a reading for each of two incubators, and a move.
data Diary { first: Celsius?, second: Celsius?, moves: Bool }

test "heat is what adding up one day at a time gives" (diary: List<Diary>, start: u8, until: u8) {
  var temperatures: List<Celsius> = [25, 15], stays: List<Stay> = [stay(start % 4, 0)]
  var logs = temperatures.map(celsius => Logbook { first_celsius: celsius })
  var incubator = 0, expected: DegreeDays = 0

  for number in 0..max(diary.size, Int(until)) {
    if diary.get(number) is some(entry) {
      for id, reading in [entry.first, entry.second] {
        celsius = reading else continue
        logs[id].readings.push(Reading { day: day(number), celsius })
        temperatures[id] = celsius
      }

      if entry.moves and number > start % 4 {
        incubator = 1 - incubator
        stays.push(stay(number, incubator))
      }
    }

    if start % 4 <= number < until {
      expected += DegreeDays.units(temperatures[incubator].units).clamp(10, 32) - 10
    }
  }

  by_id = Map.of_pairs([(0, logs[0]), (1, logs[1])])
  expect hawkmoth.heat_before(day(until), stays, by_id) == expected
}

test "an incubator's first temperature stands for the days before its earliest reading" {
  readings: List<Reading> = [
    Reading { day: day(5), celsius: 20 },
    Reading { day: day(7), celsius: 30 },
  ]
  logs = Map.of_pairs([(1, Logbook { first_celsius: 12, readings })])
  expect hawkmoth.heat_before(day(8), [stay(0, 1)], logs) == 50
}
