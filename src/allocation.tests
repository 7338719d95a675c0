fn need(first: Int, last: Int, moths: Size) -> Need {
  Need { window: Window { first, last }, moths }
}

fn served_from(lots: [Lot], needs: [Need]) -> List<Int> {
  var allocation = Allocation(lots)
  for each_need in needs { allocation.add(each_need) }

  List.filled_by(needs.size, at => allocation.served(at))
}

expect served_from([], [need(0, 5, 10)]) == [0]
expect served_from([Lot { day: 3, moths: 12 }], [need(0, 5, 10), need(3, 3, 10)]) == [10, 2]

test "earlier needs move to other lots, so that a later one can have the only lot that suits it" {
  lots = [0, 1, 2].map(day => Lot { day, moths: 10 })
  expect served_from(lots, [need(0, 1, 10), need(1, 2, 10), need(0, 0, 10)]) == [10, 10, 10]
}

type SmallDay = Int where 0 <= it <= 7
type Few = Int where 0 <= it <= 6

// By Hall's theorem, needs can all be met unless some span of days has more demand inside it than
// it has moths.
fn can_all_be_met(lots: [Lot], needs: [Need]) -> Bool {
  for first in 0..16 {
    for last in first..16 {
      demand =
        needs.filter(n => first <= n.window.first and n.window.last <= last).sum(n => n.moths)
      if demand > lots.filter(lot => first <= lot.day <= last).sum(lot => lot.moths) {
        return false
      }
    }
  }

  true
}

test "each need gets the most that it can without costing an earlier one anything" (
  supply: [(SmallDay, Few); 6],
  demand: [(SmallDay, Few, Few); 6],
) {
  lots = supply.sorted().map(((day, moths)) => Lot { day, moths })
  needs = demand.map(((first, width, moths)) => need(first, first + width / 2, moths))

  var granted = List<Need>()
  for wanted in needs {
    granted.push(wanted)
    while not can_all_be_met(lots, granted) { granted[granted.size - 1].moths -= 1 }
  }

  expect served_from(lots, needs) == granted.map(each_need => Int(each_need.moths))
}

test "evening out leaves the fullest lot as empty as it can be" (sizes: [Few; 4], moths: u8) {
  var allocation = Allocation(List.filled_by(4, day => Lot { day, moths: sizes[day] * 5 }))
  allocation.add(need(0, 3, moths))
  served = allocation.served(0)
  allocation.even_out([0, 1, 2, 3])
  expect allocation.served(0) == served

  // If every lot were less full than the fullest is, they couldn't hold as many.
  fullest = allocation.stocks.max_by(stock => stock.share(0) * 3600 / max(stock.lot.moths, 1))
    else panic("there are lots")
  expect served == 0
    or sizes.sum(size => max((size * 5 * fullest.share(0)).ceil_div(fullest.lot.moths) - 1, 0))
      < served
}
