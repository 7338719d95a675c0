import ./fixtures { day }

fn emerged(tray_id: Int, count: PositiveCount, on: Int) -> Departure {
  Departure { tray_id, day: day(on), count, way: :emergence }
}

fn lost(tray_id: Int, count: PositiveCount, on: Int) -> Departure {
  Departure { tray_id, day: day(on), count, way: :loss }
}

fn split(tray_id: Int, count: PositiveCount, on: Int, new_tray_id: Int) -> Departure {
  Departure { tray_id, day: day(on), count, way: :split(new_tray_id) }
}

test "a split of a split takes its share of the adults that its parent inherited" {
  departures = [emerged(1, 20, 0), split(1, 60, 1, 2), emerged(2, 10, 2), split(2, 10, 3, 3)]
  found = histories(departures, Map.of_pairs([(1, 20), (2, 40), (3, 10)]))

  first = Diary { count: 80, days: [(day(0), 20)] }
  second = Diary { count: 50, days: [(day(0), 15), (day(2), 10)] }
  expect found.get(1) == History { emerged: 5, last_emerged_on: day(0), diary: first }
  expect found.get(2) == History { emerged: 20, last_emerged_on: day(2), diary: second }
  expect found.get(3) == History { emerged: 5, last_emerged_on: day(2), diary: second }
}

test "two splits each have a share of adults that the other doesn't" {
  // The 40 were recorded before tray 3 was split off, and the 30 are dated before tray 2 was.
  departures = [split(1, 50, 5, 2), emerged(1, 40, 6), split(1, 40, 1, 3), emerged(1, 30, 2)]
  found = histories(departures, Map.of_pairs([(1, 10)]))
  expect [1, 2, 3].map(tray_id => found[tray_id].emerged) == [25, 25, 20]
  expect found[2].diary == Diary { count: 50, days: [(day(2), 25)] }
  expect [1, 2, 3].map(tray_id => found[tray_id].last_emerged_on) == [day(6), day(2), day(6)]
}

type FewDays = Int where 0 <= it <= 3
type Happening = emergence | split | death
type Handful = Int where 1 <= it <= 30

// Returns tray 1's entries. A split's new tray is its position plus 2.
fn departures_of(entries: [(Happening, FewDays, Handful)]) -> List<Departure> {
  List.filled_by(entries.size, at => {
    (happening, on, count) = entries[at]
    match happening {
      :emergence => emerged(1, count, on)
      :split => split(1, count, on, at + 2)
      :death => lost(1, count, on)
    }
  })
}

// This is README.md's rule, for the entries at two positions.
fn is_before(recorded: [Departure], at: Size, split_at: Size) -> Bool {
  recorded[at].day < recorded[split_at].day or at < split_at
}

// Checks that each new tray has just the adults that came out before its split, and that none is
// lost.
fn check_whose_adults(recorded: [Departure], living: Count) {
  found = histories(recorded, Map.of_pairs([(1, living)]))
  expect found.values().sum(history => history.emerged.units)
    == recorded.filter(entry => entry.way == :emergence).sum(entry => entry.count * 1_000_000)

  for split_at, taken in recorded {
    :split(new_tray_id) = taken.way else continue
    History { emerged: share, last_emerged_on, diary } = found[new_tray_id]
    var days = Set<Date>()
    for at, entry in recorded {
      if entry.way == :emergence and is_before(recorded, at, split_at) { days.add(entry.day) }
    }

    expect (share == 0) == days.is_empty() and last_emerged_on == days.keys().max()
    expect Set.of(diary.days.map(((on, _)) => on)) == days
  }
}

test "adults go before a split just if they're dated on an earlier day, or were recorded before it" (
  entries: [(Happening, FewDays, Handful); 7],
  living: Handful,
) {
  recorded = departures_of(entries)
  check_whose_adults(recorded, living)

  // Each emergence is also tried alone, since another on its day could hide it.
  for only, _ in recorded {
    alone = List.filled_by(7, at => Departure {
      ..recorded[at],
      way: if recorded[at].way == :emergence and at != only { :loss } else { recorded[at].way },
    })

    check_whose_adults(alone, living)
  }
}

test "trays have the shares that recording day by day gives, if the same go before each split" (
  entries: [(Happening, FewDays, Handful); 5],
  living: Handful,
) {
  (recorded, counts) = (departures_of(entries), Map.of_pairs([(1, Count(living))]))
  for split_at, taken in recorded {
    if taken.way is not :split(_) { continue }
    if recorded[..split_at].any(entry => entry.way is not :split(_) and entry.day > taken.day) {
      return
    }
  }

  // Splits that follow each other may round in another order.
  by_day = histories(recorded.sorted_by(entry => entry.day), counts)
  for tray_id, history in histories(recorded, counts) {
    expect (history.emerged.units - by_day[tray_id].emerged.units).abs() < 5
  }
}
