// The moths that there will be on each day once the plan is followed, and who will get them.
//
// A later plan shares them all out afresh, in order of priority and whatever they were meant for.
// So new moths are only safe for a need once no earlier need that's lacking could use them.
import ./allocation { Allocation, Lot, Need }

pub type Outlook { pub readonly shared_out: Allocation, pub readonly lacking: List<Size> }
  // Whatever a need doesn't lack, it has been promised.
  claim @lacking.size == @shared_out.needs.size
  claim every at, need in @shared_out.needs {
    @shared_out.promised(at) + @lacking[at] == need.moths
  }

pub spec fn Outlook.moths_on(self, day: Int) -> Int { @shared_out.moths_on(day) }

pub fn Outlook.new(lots: [Lot], needs: [Need]) -> Outlook {
  claim result.shared_out.needs == needs
  claim every day: Int { result.moths_on(day) == allocation.moths_in(lots, day) }

  var shared_out = Allocation(one_for_each_day(lots))
  for at, need in needs {
    invariant shared_out.needs == needs[..at]

    shared_out.add(need)
  }

  lacking = List.filled_by(needs.size, at => Size(needs[at].moths - shared_out.served(at)))
  Outlook { shared_out, lacking }
}

// Trays don't matter here, so each day's moths make one lot.
pub fn one_for_each_day(lots: [Lot]) -> List<Lot> {
  claim every day: Int {
    allocation.moths_in(result, day) == allocation.moths_in(lots, day)
  }

  in_order = lots.sorted_by(lot => lot.day)
  var merged = List<Lot>()
  for at, lot in in_order {
    invariant every day: Int {
      allocation.moths_in(merged, day) == allocation.moths_in(in_order[..at], day)
    }

    if merged.last()?.day == lot.day {
      merged[merged.size - 1].moths += lot.moths
    } else {
      merged.push(lot)
    }
  }

  merged
}

// Has up to `most` more moths emerge on a day, for a need. Returns how many it can use, whether
// they suit it or free others that do.
pub fn Outlook.offer(edit self, need: Size, day: Int, most: Size) -> Size {
  claim need < @lacking.size and @shared_out.needs == old @shared_out.needs and result <= most
  claim every at, moths in @lacking {
    moths == (old @lacking)[at] - if at == need { result } else { 0 }
  }

  claim every other: Int {
    @moths_on(other) == (old self).moths_on(other) + if other == day { result } else { 0 }
  }

  claim if @shared_out.needs[need].window.has(day) { result == min(most, (old @lacking)[need]) }

  moths = min(most, @lacking[need])
  if moths == 0 { return 0 }

  used = @shared_out.offer(need, Lot { day, moths })
  @lacking[need] -= used
  used
}

// Offers a need up to `most` moths from these lots. Returns the moths that it takes, and leaves the
// rest.
pub fn Outlook.offer_all(edit self, need: Size, edit lots: List<Lot>, most: Size) -> List<Lot> {
  claim @shared_out.needs == old @shared_out.needs
  claim every at, moths in @lacking {
    moths == (old @lacking)[at] - if at == need { result.sum(lot => lot.moths) } else { 0 }
  }

  claim every day: Int {
    @moths_on(day) == (old self).moths_on(day) + allocation.moths_in(result, day)
      and allocation.moths_in(result, day) + allocation.moths_in(lots, day)
        == allocation.moths_in(old lots, day)
  }

  claim if need < @lacking.size
      and every lot in old lots { @shared_out.needs[need].window.has(lot.day) } {
    @lacking[need] == max((old @lacking)[need] - min((old lots).sum(lot => lot.moths), most), 0)
  }

  var taken = List<Lot>(), room = most
  for edit lot in lots {
    moths = @offer(need, lot.day, min(lot.moths, room))
    room -= moths
    lot.moths -= moths
    taken.push(Lot { day: lot.day, moths })
  }

  taken
}

// Returns the outlook with some moths in place of others, once a need has given up so many. It's
// none if that doesn't leave enough.
pub fn Outlook.with_replaced(
  self,
  gone: [Lot],
  added: [Lot],
  giver: Size,
  given_up: Size,
) -> Outlook? {
  claim if result is some(next) {
    next.shared_out.needs == @shared_out.needs and every day: Int {
      next.moths_on(day)
        == @moths_on(day) + allocation.moths_in(added, day) - allocation.moths_in(gone, day)
    }
  }

  var shared_out = copy @shared_out, lacking = copy @lacking
  for lot in added { _ = shared_out.add_spare(lot) }
  if shared_out.do_without(gone, giver) != given_up { return none }

  lacking[giver] += given_up
  Outlook { shared_out, lacking }
}

// Returns whether a need would gain from more moths on a day.
pub fn Outlook.can_use(self, need: Size, day: Int) -> Bool {
  window = @shared_out.needs[need].window
  @lacking[need] > 0 and (window.has(day) or @shared_out.reach(window).has(day))
}
