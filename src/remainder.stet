// What stays in a tray when some of its insects leave. The needs that were promised its moths may
// take other days of it, so long as those suit them.
import ./allocation { Allocation, Lot, Need }
import ./crop { Crop }

// So many of its insects can be counted on. Only the `giver` may end up with fewer moths. The needs
// are for the tray's moths alone, and are in order of their last days.
pub type Remainder {
  given: Crop,
  insects: Size,
  pub readonly giver: Size?,
  others: List<Need>,
  all: List<Need>,
}

pub fn Remainder.new(
  shared_out: Allocation,
  lots: [Size],
  given: Crop,
  insects: Size,
  giver: Size?,
) -> Remainder {
  claim result.giver == giver

  var others = List<Need>(), all = List<Need>()
  for lot in lots {
    for need, moths in shared_out.stocks[lot].shares {
      all.push(Need { ..shared_out.needs[need], moths })
      if giver != need { others.push(Need { ..shared_out.needs[need], moths }) }
    }
  }

  others.sort_by(need => need.window.last)
  all.sort_by(need => need.window.last)
  Remainder { given, insects, giver, others, all }
}

// Returns how many moths the giver would lose if `count` insects left. It's none if there aren't so
// many, or another need would lose any.
pub fn Remainder.cost_of(self, count: Size) -> Size? {
  lots = @given.lots(try Size.of(@insects - count))
  if unmet(@others, lots) > 0 { none } else { unmet(@all, lots) }
}

// Returns the moths that each of the tray's lots would then have to do without.
pub fn Remainder.lost_from(self, tray: Allocation, count: Size) -> List<Lot>? {
  staying = try Size.of(@insects - count)
  tray.stocks.map(stock => {
    Lot { day, moths } = stock.remaining()
    Lot { day, moths: max(moths - @given.moths_on(day, staying), 0) }
  })
}

pub fn Remainder.most_to_leave(self) -> Size {
  crop.fewest(0, @insects, count => @cost_of(count + 1) is none)
}

// Returns how many moths these needs would lack in all. Serving the one that ends first from the
// oldest moths leaves as few as an allocation would, and is much quicker for a search.
fn unmet(needs: [Need], take lots: List<Lot>) -> Size {
  var lacking = 0
  for need in needs {
    var wanted = need.moths
    for edit lot in lots {
      moths = if need.window.has(lot.day) { min(lot.moths, wanted) } else { 0 }
      lot.moths -= moths
      wanted -= moths
    }

    lacking += wanted
  }

  lacking
}
