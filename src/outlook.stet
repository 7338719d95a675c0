// The moths that there will be on each day once the plan is followed, and who will get them.
//
// A later plan shares them all out afresh, in order of priority and whatever they were meant for.
// So new moths are only safe for a need once no earlier need that's lacking could use them.
import ./allocation { Allocation, Lot, Need }

pub type Outlook { shared_out: Allocation, pub readonly lacking: List<Size> }

// Trays don't matter here, so each day's moths make one lot.
pub fn Outlook.new(lots: [Lot], needs: [Need]) -> Outlook {
  by_day = lots.sorted_by(lot => lot.day)
  var shared_out = Allocation(by_day.chunks_by(lot => lot.day).map(same_day => {
    Lot { day: same_day[0].day, moths: same_day.sum(lot => lot.moths) }
  }))

  for need in needs { shared_out.add(need) }

  lacking = List.filled_by(needs.size, at => Size(needs[at].moths - shared_out.served(at)))
  Outlook { shared_out, lacking }
}

// Has up to `most` more moths emerge on a day, for a need. Returns how many it can use, whether
// they suit it or free others that do.
pub fn Outlook.offer(edit self, need: Size, day: Int, most: Size) -> Size {
  claim result <= most

  moths = min(most, @lacking[need])
  if moths == 0 { return 0 }

  used = @shared_out.offer(need, Lot { day, moths })
  @lacking[need] -= used
  used
}
