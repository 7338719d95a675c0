// What stays in a tray when some of its insects leave. The needs that were promised its moths may
// take other days of it, so long as those suit them.
import ./allocation { Allocation, Lot }
import ./crop
import ./forecast { Forecast }

// The tray's own lots, and the forecast of the insects that can be counted on for them. Only the
// `giver` may end up with fewer moths.
pub data Remainder { shared_out: Allocation, expected: Forecast, giver: Size? }

pub data Kept { shared_out: Allocation, given_up: Size }

// Returns how its moths are shared out once `count` insects have left. It's none if there would be
// too few.
pub fn Remainder.without(self, count: Size) -> Kept? {
  claim if result is some(Kept { shared_out, .. }) {
    shared_out.serves_others_alike(@shared_out, @giver else -1)
      and (@giver is not none or shared_out.serves_alike(@shared_out))
      and every at, stock in shared_out.stocks { stock.left() <= @shared_out.stocks[at].left() }
  }

  staying = Forecast { ..@expected, count: try Size.of(@expected.count - count) }
  lost = @shared_out.stocks.map(stock => {
    Lot { day, moths } = stock.remaining()
    Lot { day, moths: max(moths - staying.moths_on(day), 0) }
  })

  var shared_out = copy @shared_out
  given_up = try shared_out.do_without(lost, @giver)
  Kept { shared_out, given_up }
}

pub fn Remainder.most_to_leave(self) -> Size {
  crop.fewest(0, @expected.count, count => @without(count + 1) is none)
}
