// Works out which adults have come out of each tray's brood. Insects that are split off take their
// share of that history with them, so that it doesn't matter which cage they wait in.
// `Step.is_before_split` is the rule on which adults they take a share of.
part proofs/emergence

import time { Date }
import ./census { Count, PositiveCount }

// A number of adults, which a split may have divided.
pub type Emerged = Decimal(6) where 0 <= it <= 1_000_000

// The adults that came out on each day, for a tray with `count` insects still developing. A split
// leaves it as it is in both trays, so that rounding can't make their shares of it add up to more.
pub data Diary { count: Count = 0, days: List<(Date, Emerged)> = [] }

pub data History { emerged: Emerged = 0, last_emerged_on: Date? = none, diary: Diary = Diary {} }

// Insects that die or are transferred out are both a loss to their tray.
pub type Way = emergence | loss | split(new_tray_id: Int)

// An entry that took developing insects from a tray.
pub data Departure { tray_id: Int, day: Date, count: PositiveCount, way: Way }

// Returns the history of each tray that the departures name. They're in order of their trays' ids,
// so a parent comes first, and then as they were recorded. A tray with none left isn't in `living`.
pub fn histories(departures: [Departure], living: Map<Int, Count>) -> Map<Int, History> {
  // If a tray's latest entry is a split, and no later tray's entries name either of the two, they
  // have the shares that `split_keeps_the_forecast` is about.
  spec trays = departures.chunks_by(departure => departure.tray_id)
  claim every at, recorded in trays {
    if every later in trays[at + 1..] { leaves_alone(later, recorded) } {
      has_shares(result, recorded, living)
    }
  }

  var by_tray = Map<Int, History>()
  for done, recorded in departures.chunks_by(departure => departure.tray_id) {
    invariant every at, earlier in trays[..done] {
      if every later in trays[at + 1..done] { leaves_alone(later, earlier) } {
        has_shares(by_tray, earlier, living)
      }
    }

    add_tray(edit by_tray, recorded, living)
  }

  by_tray
}

spec fn names(recorded: [Departure], tray_id: Int) -> Bool {
  any departure in recorded {
    departure.tray_id == tray_id or departure.way == :split(tray_id)
  }
}

spec fn leaves_alone(later: [Departure], recorded: [Departure]) -> Bool {
  if recorded.last() is some(split) and split.way is :split(new_tray_id) {
    not names(later, recorded[0].tray_id) and not names(later, new_tray_id)
  }
}

spec fn has_shares(
  by_tray: Map<Int, History>,
  recorded: [Departure],
  living: Map<Int, Count>,
) -> Bool {
  if recorded.last() is some(split)
      and split.way is :split(new_tray_id)
      and new_tray_id != recorded[0].tray_id {
    by_tray.get(recorded[0].tray_id) is some(left)
      and by_tray.get(new_tray_id) is some(moved)
      and are_shares(left, moved, living.get(recorded[0].tray_id) else 0, split.count)
  }
}

// Whether two trays have divided their adults in proportion to their insects, and share the rest.
pub spec fn are_shares(left: History, moved: History, staying: Int, taken: PositiveCount) -> Bool {
  staying >= 0
    and moved.last_emerged_on == left.last_emerged_on
    and moved.diary == left.diary
    and moved.emerged.units
      == (left.emerged.units + moved.emerged.units) * taken / (staying + taken)
}

fn add_tray(edit by_tray: Map<Int, History>, recorded: [Departure], living: Map<Int, Count>) {
  require not recorded.is_empty()

  claim has_shares(by_tray, recorded, living)
  claim every other: Int {
    names(recorded, other) or by_tray.get(other) == (old by_tray).get(other)
  }

  tray_id = recorded[0].tray_id
  tally = Tally.of(by_tray.get(tray_id) else History {}, recorded, living.get(tray_id) else 0)
  for at, new_tray in tally.split_off {
    invariant every other: Int {
      names(recorded, other) or by_tray.get(other) == (old by_tray).get(other)
    }

    invariant at == 0 or by_tray.get(tally.split_off[at - 1].id) == tally.split_off[at - 1].history

    by_tray[new_tray.id] = new_tray.history
  }

  by_tray[tray_id] = tally.history
}

// ## Which adults came out before a split

// A departure, and how many of its tray's were recorded before it.
data Step { departure: Departure, number: Size }

fn Step.is_split(self) -> Bool { @departure.way is :split(_) }

// Adults came out before a split if they're dated on an earlier day, or were recorded before it.
// Without the second half, dating a split in the past would change the forecast. Losses go by the
// same rule.
fn Step.is_before_split(self, split: Step) -> Bool {
  @departure.day < split.departure.day or @number < split.number
}

// ## Sharing adults between trays

// A tray that was split off by this step.
data SplitOff { id: Int, split: Step, history: History }

// One tray after some of its entries: its insects, its history, and the trays that were split off.
data Tally { count: Int, history: History, split_off: List<SplitOff> = [] }

fn Tally.of(inherited: History, recorded: [Departure], living: Count) -> Tally {
  claim every new_tray in result.split_off { names(recorded, new_tray.id) }
  claim if recorded.last() is some(split) and split.way is :split(new_tray_id) {
    result.split_off.last() is some(moved)
      and moved.id == new_tray_id
      and are_shares(result.history, moved.history, living, split.count)
  }

  count = living + recorded.sum(departure => departure.count)
  Tally { count, history: inherited }.after_all(in_order(recorded))
}

// A split takes its share of the adults that have been tallied so far, which all came out before
// it. Any others that did reach its tray when their own step comes.
fn Tally.after_all(self, steps: [Step]) -> Tally {
  claim result.count == @count - steps.sum(step => step.departure.count)
  claim every at, new_tray in result.split_off {
    @split_off.get(at)?.id == new_tray.id
      or any step in steps { step.departure.way == :split(new_tray.id) }
  }

  claim if steps.last() is some(split) and split.departure.way is :split(new_tray_id) {
    result.split_off.last() is some(moved)
      and moved.id == new_tray_id
      and are_shares(result.history, moved.history, result.count, split.departure.count)
  }

  var tally = self
  for step in steps {
    count = step.departure.count
    match step.departure.way {
      :split(id) => {
        taken = share_of(tally.history.emerged, count, tally.count)
        history = History { ..tally.history, emerged: taken }
        tally.split_off.push(SplitOff { id, split: step, history })
        tally.history.emerged -= taken
      }
      :loss => tally.history.diary.lose(count, tally.count)
      :emergence => {
        tally.history.diary.lose(count, tally.count)
        tally.share_adults(step, tally.count - count)
      }
    }

    tally.count -= count
  }

  tally
}

// Shares an emergence's adults between the insects that are `staying`, and those of each split so
// far that it came before.
fn Tally.share_adults(edit self, emergence: Step, staying: Count) {
  claim @count == old @count and @split_off.size == (old @split_off).size
  claim every at, new_tray in @split_off { new_tray.id == (old @split_off)[at].id }

  Departure { day, count, .. } = emergence.departure
  var adults = Emerged.units(count * 1_000_000)
  var sharing = staying + @split_off.sum(tray => {
    if emergence.is_before_split(tray.split) { tray.split.departure.count } else { 0 }
  })

  for edit tray in @split_off {
    if not emergence.is_before_split(tray.split) { continue }

    insects = tray.split.departure.count
    taken = share_of(adults, insects, sharing)

    // Its diary is still for all the insects before the split, but these adults are its own share.
    tray.history.diary.narrow_to(insects)
    tray.history.add_adults(taken, day)
    adults -= taken
    sharing -= insects
  }

  @history.add_adults(adults, day)
}

// ## The order of a tray's entries

// The order decides how many insects a tray has at each step, and so how large each share is. A
// split goes after the entries that came before it, as far as one order can suit every split.
fn in_order(recorded: [Departure]) -> List<Step> {
  claim result.sum(step => step.departure.count) == recorded.sum(departure => departure.count)
  claim every step in result { recorded.has(step.departure) }
  claim if recorded.last() is some(split) and split.way is :split(_) {
    result.last()?.departure == split
  }

  var steps = List<Step>()
  for number, departure in recorded {
    invariant every step in steps { step.number < number }
    invariant if recorded[..number].last() is some(split) and split.way is :split(_) {
      steps.last()?.departure == split
    }

    insert(edit steps, Step { departure, number })
  }

  steps
}

// Whether a step has to stay ahead of one that was recorded later.
fn Step.stays_ahead_of(self, next: Step) -> Bool {
  match (@is_split(), next.is_split()) {
    (false, true) => @is_before_split(next)
    (true, false) => not next.is_before_split(self)
    (false, false) => @departure.day <= next.departure.day
    (true, true) => true
  }
}

// Puts the latest record just behind the last step that has to stay ahead of it.
fn insert(edit steps: List<Step>, next: Step) {
  claim steps.sum(step => step.departure.count)
    == (old steps).sum(step => step.departure.count) + next.departure.count
  claim every step in steps { step == next or (old steps).has(step) }
  claim if next.is_split() and every step in old steps { step.number < next.number } {
    steps == old steps + [next]
  }

  behind = steps.split_off(after_last(steps, step => step.stays_ahead_of(next)))
  if next.is_split() { steps.push(next) } else { overtake_splits(edit steps, next) }

  steps.append(behind)
}

// Adds an emergence or a loss at the end, but ahead of those of the last splits that it came
// before. Splits that follow each other can go in any order.
fn overtake_splits(edit steps: List<Step>, next: Step) {
  claim steps.sum(step => step.departure.count)
    == (old steps).sum(step => step.departure.count) + next.departure.count
  claim every step in steps { step == next or (old steps).has(step) }

  splits = steps.split_off(after_last(steps, step => not step.is_split()))
  steps.append(splits.filter(split => not next.is_before_split(split)))
  steps.push(next)
  steps.append(splits.filter(split => next.is_before_split(split)))
}

// Returns the position after the last step that matches, or 0 if none does.
inline fn after_last(steps: [Step], matches: fn(Step) -> Bool) -> Size {
  (steps.find_last_where(step => matches(step)) else -1) + 1
}

// ## Histories

fn History.add_adults(edit self, adults: Emerged, day: Date) {
  @emerged += adults
  @last_emerged_on = max(@last_emerged_on else day, day)
  if @diary.days.last()?.0 != day { @diary.days.push((day, 0)) }
  @diary.days[@diary.days.size - 1].1 += adults
}

// Notes insects that have left a tray of `count` for good.
fn Diary.lose(edit self, gone: Count, count: Count) {
  @narrow_to(count)
  @count -= gone
}

// Makes it the diary of just `count` insects, if splits have taken the others.
fn Diary.narrow_to(edit self, count: Count) {
  if count < @count {
    @days = @days.map(((day, adults)) => (day, share_of(adults, count, @count)))
  }

  @count = count
}

// Returns the share that goes with `taken` of a tray's `count` developing insects.
pub fn share_of(emerged: Emerged, taken: PositiveCount, count: Count) -> Emerged {
  require taken <= count

  Emerged.units(emerged.units * taken / count)
}
