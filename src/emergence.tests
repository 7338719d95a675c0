import ./fixtures { day }

fn emerged(tray_id: Int, count: PositiveCount, on: Int) -> Departure {
  Departure { tray_id, day: day(on), count, is_emergence: true, new_tray_id: none }
}

fn split(tray_id: Int, count: PositiveCount, on: Int, new_tray_id: Int) -> Departure {
  Departure { tray_id, day: day(on), count, is_emergence: false, new_tray_id }
}

test "a split of a split takes its share of the adults that its parent inherited" {
  departures = [emerged(1, 20, 0), split(1, 60, 1, 2), emerged(2, 10, 2), split(2, 10, 3, 3)]
  found = histories(departures, Map.of_pairs([(1, 20), (2, 40), (3, 10)]))

  first = Diary { count: 80, days: [(day(0), 20)] }
  second = Diary { count: 50, days: [(day(0), 15), (day(2), 10)] }
  expect found.get(1) == History { emerged: 5, last_emerged_on: day(0), diary: first }
  expect found.get(2) == History { emerged: 20, last_emerged_on: day(2), diary: second }
  expect found.get(3) == History { emerged: 5, last_emerged_on: day(2), diary: second }
}

type FewDays = Int where 0 <= it <= 3

test "adults go before a split just if they're dated on an earlier day, or were recorded before it" (
  entries: [(FewDays, Bool); 6],
) {
  // Each entry's count tells it from the others.
  recorded = List.filled_by(6, at => {
    (on, is_split) = entries[at]
    if is_split { split(1, at + 1, on, at + 2) } else { emerged(1, at + 1, on) }
  })

  order = in_order(recorded).map(departure => departure.count)
  for split_at, taken in recorded {
    for at, adults in recorded {
      if taken.is_emergence or not adults.is_emergence { continue }

      // A split that's dated before an earlier record counts as being on that record's day.
      split_on = recorded[..split_at + 1].map(departure => departure.day).max() else taken.day
      is_before = (order.find(adults.count) else 9) < (order.find(taken.count) else -1)
      expect is_before == (adults.day < split_on or at < split_at)
    }
  }
}
