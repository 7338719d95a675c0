// What stays in a tray when some of its insects leave. The needs that were promised its moths may
// take other days of it, so long as those suit them.
import ./allocation { Allocation, Lot }
import ./crop
import ./forecast { Forecast }

// The tray's own lots, and the forecast of the insects that can be counted on for them.
pub data Remainder { shared_out: Allocation, expected: Forecast }

// Returns how its moths are shared out once `count` insects have left. It's none if there would be
// too few.
pub fn Remainder.without(self, count: Size) -> Allocation? {
  claim if result is some(after) { after.serves_alike(@shared_out) }

  staying = Forecast { ..@expected, count: try Size.of(@expected.count - count) }
  lost = @shared_out.stocks.map(stock => {
    Lot { day, moths } = stock.remaining()
    Lot { day, moths: max(moths - staying.moths_on(day), 0) }
  })

  var after = @shared_out
  if after.do_without(lost) { after } else { none }
}

pub fn Remainder.most_to_leave(self) -> Size {
  crop.fewest(0, @expected.count, count => @without(count + 1) is none)
}
