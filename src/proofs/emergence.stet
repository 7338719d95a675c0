// Compares a tray's history before and after a split is recorded.
part of emergence

// The two trays' adults add up to those that the one had before the split was recorded.
pub proof fn split_keeps_the_adults(inherited: History, recorded: [Departure], living: Count) {
  require recorded.last() is some(split) and split.way is :split(_)
  require living + recorded[recorded.size - 1].count <= 1_000_000

  spec earlier = recorded[..recorded.size - 1]
  claim if Tally.of(inherited, recorded, living) returns after
      and Tally.of(inherited, earlier, living + recorded[recorded.size - 1].count) returns before {
    after.split_off.last() is some(moved)
      and after.split_off[..after.split_off.size - 1] == before.split_off
      and after.history.emerged.units + moved.history.emerged.units == before.history.emerged.units
      and after.history.last_emerged_on == before.history.last_emerged_on
      and after.history.diary == before.history.diary
  }

  split_goes_last(recorded)
  spec count = living + recorded.sum(departure => departure.count)
  if in_order(recorded) returns ordered and count <= 1 << 60 {
    last_step(Tally { count, history: inherited }, ordered)
  }
}

// A split doesn't change the order of the entries that were recorded before it.
proof fn split_goes_last(recorded: [Departure]) {
  require recorded.last() is some(split) and split.way is :split(_)

  claim if in_order(recorded) returns all and in_order(recorded[..recorded.size - 1]) returns most {
    all[..all.size - 1] == most
  }

  spec earlier = recorded[..recorded.size - 1]
  prove every n in 0..recorded.size {
    if in_order.given(recorded).reaches(n) and in_order.given(earlier).reaches(n) {
      identical(in_order.given(recorded).after(n).steps, in_order.given(earlier).after(n).steps)
    }
  }
}

proof fn last_step(start: Tally, ordered: [Step]) {
  require ordered.last() is some(split) and split.departure.way is :split(_)

  claim if start.after_all(ordered) returns after
      and start.after_all(ordered[..ordered.size - 1]) returns before {
    after.split_off.last() is some(moved)
      and after.split_off[..after.split_off.size - 1] == before.split_off
      and after.history.emerged.units + moved.history.emerged.units == before.history.emerged.units
      and after.history.last_emerged_on == before.history.last_emerged_on
      and after.history.diary == before.history.diary
  }

  spec earlier = ordered[..ordered.size - 1]
  prove every n in 0..ordered.size {
    if Tally.after_all.given(start, ordered).reaches(n)
        and Tally.after_all.given(start, earlier).reaches(n) {
      identical(
        Tally.after_all.given(start, ordered).after(n).tally,
        Tally.after_all.given(start, earlier).after(n).tally,
      )
    }
  }
}
