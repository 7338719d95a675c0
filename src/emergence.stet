// Works out which adults have come out of each tray's brood. Insects that are split off take their
// share of that history with them, so that it doesn't matter which cage they wait in.
part proofs/emergence

import time { Date }
import ./census { Count, PositiveCount }

// A number of adults, which a split may have divided.
pub type Emerged = Decimal(6) where 0 <= it <= 1_000_000

// The adults that came out on each day, for a tray with `count` insects still developing. A split
// leaves it as it is in both trays, so that rounding can't make their shares of it add up to more.
pub data Diary { count: Count = 0, days: List<(Date, Emerged)> = [] }

pub data History { emerged: Emerged = 0, last_emerged_on: Date? = none, diary: Diary = Diary {} }

// Insects that die or are transferred out are both a loss to their tray.
pub type Way = emergence | loss | split(new_tray_id: Int)

// An entry that took developing insects from a tray.
pub data Departure { tray_id: Int, day: Date, count: PositiveCount, way: Way }

// Returns the history of each tray that the departures name. They're in order of their trays' ids,
// so a parent comes first, and then as they were recorded. A tray with none left isn't in `living`.
pub fn histories(departures: [Departure], living: Map<Int, Count>) -> Map<Int, History> {
  // If a tray's latest entry is a split, and no later tray's entries name either of the two, they
  // have the shares that `split_keeps_the_forecast` is about.
  spec trays = departures.chunks_by(departure => departure.tray_id)
  claim every at, recorded in trays {
    if every later in trays[at + 1..] { leaves_alone(later, recorded) } {
      has_shares(result, recorded, living)
    }
  }

  var by_tray = Map<Int, History>()
  for done, recorded in departures.chunks_by(departure => departure.tray_id) {
    invariant every at, earlier in trays[..done] {
      if every later in trays[at + 1..done] { leaves_alone(later, earlier) } {
        has_shares(by_tray, earlier, living)
      }
    }

    add_tray(edit by_tray, recorded, living)
  }

  by_tray
}

spec fn names(recorded: [Departure], tray_id: Int) -> Bool {
  any departure in recorded {
    departure.tray_id == tray_id or departure.way == :split(tray_id)
  }
}

spec fn leaves_alone(later: [Departure], recorded: [Departure]) -> Bool {
  if recorded.last() is some(split) and split.way is :split(new_tray_id) {
    not names(later, recorded[0].tray_id) and not names(later, new_tray_id)
  }
}

spec fn has_shares(
  by_tray: Map<Int, History>,
  recorded: [Departure],
  living: Map<Int, Count>,
) -> Bool {
  if recorded.last() is some(split)
      and split.way is :split(new_tray_id)
      and new_tray_id != recorded[0].tray_id {
    by_tray.get(recorded[0].tray_id) is some(left)
      and by_tray.get(new_tray_id) is some(moved)
      and are_shares(left, moved, living.get(recorded[0].tray_id) else 0, split.count)
  }
}

// Whether two trays have divided their adults in proportion to their insects, and share the rest.
pub spec fn are_shares(left: History, moved: History, staying: Int, taken: PositiveCount) -> Bool {
  staying >= 0
    and moved.last_emerged_on == left.last_emerged_on
    and moved.diary == left.diary
    and moved.emerged.units
      == (left.emerged.units + moved.emerged.units) * taken / (staying + taken)
}

fn add_tray(edit by_tray: Map<Int, History>, recorded: [Departure], living: Map<Int, Count>) {
  require not recorded.is_empty()

  claim has_shares(by_tray, recorded, living)
  claim every other: Int {
    names(recorded, other) or by_tray.get(other) == (old by_tray).get(other)
  }

  tray_id = recorded[0].tray_id
  tally = Tally.of(by_tray.get(tray_id) else History {}, recorded, living.get(tray_id) else 0)
  for at, new_tray in tally.split_off {
    invariant every other: Int {
      names(recorded, other) or by_tray.get(other) == (old by_tray).get(other)
    }

    invariant at == 0 or by_tray.get(tally.split_off[at - 1].id) == tally.split_off[at - 1].history

    by_tray[new_tray.id] = new_tray.history
  }

  by_tray[tray_id] = tally.history
}

// A tray that was split off on a day, with so many insects.
data SplitOff { id: Int, day: Date, count: PositiveCount, history: History }

// One tray after some of its entries: its insects, its history, and the trays that were split off.
data Tally { count: Int, history: History, split_off: List<SplitOff> = [] }

fn Tally.of(inherited: History, recorded: [Departure], living: Count) -> Tally {
  claim every new_tray in result.split_off { names(recorded, new_tray.id) }
  claim if recorded.last() is some(split) and split.way is :split(new_tray_id) {
    result.split_off.last() is some(moved)
      and moved.id == new_tray_id
      and are_shares(result.history, moved.history, living, split.count)
  }

  count = living + recorded.sum(departure => departure.count)
  Tally { count, history: inherited }.after_all(in_order(recorded))
}

fn Tally.after_all(self, ordered: [Departure]) -> Tally {
  claim result.count == @count - ordered.sum(departure => departure.count)
  claim every at, new_tray in result.split_off {
    @split_off.get(at)?.id == new_tray.id or names(ordered, new_tray.id)
  }

  claim if ordered.last() is some(split) and split.way is :split(new_tray_id) {
    result.split_off.last() is some(moved)
      and moved.id == new_tray_id
      and are_shares(result.history, moved.history, result.count, split.count)
  }

  var tally = self
  for Departure { day, count, way, .. } in ordered {
    match way {
      :split(id) => {
        taken = share_of(tally.history.emerged, count, tally.count)
        history = History { ..tally.history, emerged: taken }
        tally.split_off.push(SplitOff { id, day, count, history })
        tally.history.emerged -= taken
      }
      :loss => tally.history.diary.lose(count, tally.count)
      :emergence => {
        tally.history.diary.lose(count, tally.count)
        tally.share_adults(count, day, tally.count - count)
      }
    }

    tally.count -= count
  }

  tally
}

// Shares adults between the insects that are `staying` and any that were split off on a later day.
// There are only such trays if no one order could suit every split.
fn Tally.share_adults(edit self, count: Count, day: Date, staying: Count) {
  claim @count == old @count and @split_off.size == (old @split_off).size
  claim every at, new_tray in @split_off { new_tray.id == (old @split_off)[at].id }

  var adults = Emerged.units(count * 1_000_000)
  var sharing = staying + @split_off.sum(tray => if day < tray.day { tray.count } else { 0 })
  for edit tray in @split_off {
    if tray.day <= day { continue }

    taken = share_of(adults, tray.count, sharing)
    tray.history.diary.lose(0, tray.count)
    tray.history.add_adults(taken, day)
    adults -= taken
    sharing -= tray.count
  }

  @history.add_adults(adults, day)
}

// A tray's entries go by day, and then as they were recorded. But a split never goes before adults
// or losses that were recorded earlier, or dating it in the past would change the forecast.
fn in_order(recorded: [Departure]) -> List<Departure> {
  claim result.sum(departure => departure.count) == recorded.sum(departure => departure.count)
  claim every departure in result { recorded.has(departure) }
  claim if recorded.last() is some(split) and split.way is :split(_) { result.last() == split }

  var ordered = List<Departure>()
  for next in recorded {
    if next.way is not :split(_) { insert_by_day(edit ordered, next) } else { ordered.push(next) }
  }

  ordered
}

// Puts an entry after all those that aren't dated later. Splits that follow each other can go in
// any order, so those of a later day that are just before it make way.
fn insert_by_day(edit ordered: List<Departure>, next: Departure) {
  claim ordered.sum(departure => departure.count)
    == (old ordered).sum(departure => departure.count) + next.count
  claim every departure in ordered { departure == next or (old ordered).has(departure) }

  at = (ordered.find_last_where(earlier => earlier.day <= next.day) else -1) + 1
  first_split = (ordered[..at].find_last_where(earlier => earlier.way is not :split(_)) else -1) + 1
  ordered.insert(at, next)
  ordered[first_split..at + 1].sort_by(departure => departure.day > next.day)
}

fn History.add_adults(edit self, adults: Emerged, day: Date) {
  @emerged += adults
  @last_emerged_on = max(@last_emerged_on else day, day)
  if @diary.days.last()?.0 != day { @diary.days.push((day, 0)) }
  @diary.days[@diary.days.size - 1].1 += adults
}

// Notes insects that have left a tray of `count` for good, after taking its share from any splits.
fn Diary.lose(edit self, gone: Count, count: Count) {
  if count < @count {
    @days = @days.map(((day, adults)) => (day, share_of(adults, count, @count)))
  }

  @count = count - gone
}

// Returns the share that goes with `taken` of a tray's `count` developing insects.
pub fn share_of(emerged: Emerged, taken: PositiveCount, count: Count) -> Emerged {
  require taken <= count

  Emerged.units(emerged.units * taken / count)
}
