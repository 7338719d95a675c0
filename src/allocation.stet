// Shares out adult moths among needs, in the order that the needs are added. Days are counted from
// today, so a day that has passed is negative.

// The days that a moth can emerge on, to be the right age when it's needed.
pub data Window { first: Int, last: Int }

pub fn Window.has(self, day: Int) -> Bool { @first <= day <= @last }

pub fn Window.overlaps(self, other: Window) -> Bool {
  @first <= other.last and other.first <= @last
}

// The middle leaves the most room for a tray to be early or late.
pub fn Window.middle(self) -> Int { (@first + @last).floor_div(2) }

// Moths that have emerged, or are expected to, in one tray on one day.
pub data Lot { day: Int, moths: Size }

pub spec fn moths_in(lots: [Lot], day: Int) -> Int {
  lots.sum(lot => if lot.day == day { lot.moths } else { 0 })
}

pub data Need { window: Window, moths: Size }

// What has become of one lot. Its shares are by the position of their need.
pub type Stock {
  pub readonly lot: Lot,
  pub readonly shares: Map<Size, Size>,
  pub readonly spare: Size,
  withdrawn: Size = 0,
}
  // No moth is promised twice.
  claim @shares.values().sum() + @spare + @withdrawn == @lot.moths

pub fn Stock.share(self, need: Int) -> Size { @shares.get(need) else 0 }

pub spec fn Stock.assigned(self) -> Int { @shares.values().sum() }

pub spec fn Stock.left(self) -> Int { @lot.moths - @withdrawn }

pub fn Stock.assigned_part(self) -> Lot {
  claim result.day == @lot.day and result.moths == @assigned()

  Lot { ..@lot, moths: @lot.moths - @withdrawn - @spare }
}

pub fn Stock.remaining(self) -> Lot { Lot { ..@lot, moths: @lot.moths - @withdrawn } }

fn Stock.give(edit self, need: Size, moths: Size) {
  require moths <= @spare

  @spare -= moths
  @shares.get_or_insert(need, 0) += moths
}

fn Stock.take_back(edit self, need: Size, moths: Size) {
  require 1 <= moths <= @share(need)

  @shares.get_or_insert(need, 0) -= moths
  @spare += moths
}

fn Stock.grow(edit self, moths: Size) {
  @lot.moths += moths
  @spare += moths
}

fn Stock.withdraw(edit self, moths: Size) {
  require moths <= @spare

  @spare -= moths
  @withdrawn += moths
}

pub type Allocation { pub readonly stocks: List<Stock>, pub readonly needs: List<Need> }
  claim every at in 1..@stocks.size { @stocks[at - 1].lot.day <= @stocks[at].lot.day }

  // A need is only promised moths of the right age.
  claim every stock in @stocks {
    every need, _ in stock.shares {
      need < @needs.size and @needs[need].window.has(stock.lot.day)
    }
  }

// The lots have to be in order of their days.
pub fn Allocation.new(lots: [Lot]) -> Allocation {
  require every at in 1..lots.size { lots[at - 1].day <= lots[at].day }

  claim result.needs.is_empty() and result.is_of(lots)
  claim every day: Int { result.moths_on(day) == moths_in(lots, day) }

  Allocation { stocks: lots.map(lot => Stock { lot, shares: Map(), spare: lot.moths }), needs: [] }
}

pub spec fn Allocation.is_of(self, lots: [Lot]) -> Bool {
  @stocks.size == lots.size and every at, stock in @stocks { stock.lot == lots[at] }
}

// Whether no moth has been added or withdrawn.
pub spec fn Allocation.has_same_moths(self, other: Allocation) -> Bool {
  @stocks.size == other.stocks.size and every at, stock in @stocks {
    stock.lot == other.stocks[at].lot and stock.withdrawn == other.stocks[at].withdrawn
  }
}

pub spec fn Allocation.has_same_lots(self, other: Allocation) -> Bool {
  @stocks.size == other.stocks.size
    and every at, stock in @stocks { stock.lot == other.stocks[at].lot }
}

// Whether it has the same lots, and promises each need as many moths.
pub spec fn Allocation.serves_alike(self, other: Allocation) -> Bool {
  @needs == other.needs
    and @has_same_lots(other)
    and every need: Int { @promised(need) == other.promised(need) }
}

// Whether it has the same lots, and only the giver may be promised fewer moths.
pub spec fn Allocation.serves_others_alike(self, other: Allocation, giver: Int) -> Bool {
  @needs == other.needs
    and @has_same_lots(other)
    and every need: Int { need == giver or @promised(need) == other.promised(need) }
}

// Whether it has the same lots, and promises each need before the position `end` as many moths.
pub spec fn Allocation.serves_earlier_alike(self, other: Allocation, end: Int) -> Bool {
  @needs == other.needs
    and @has_same_lots(other)
    and every need in 0..end { @promised(need) == other.promised(need) }
}

// Whether it differs just in spare moths that have been withdrawn.
pub spec fn Allocation.has_same_promises(self, other: Allocation) -> Bool {
  @serves_alike(other) and every day: Int { @assigned_on(day) == other.assigned_on(day) }
}

// How many moths a need has been promised.
pub spec fn Allocation.promised(self, need: Int) -> Int { @stocks.sum(stock => stock.share(need)) }

// How many moths emerge on a day, leaving out those that were withdrawn.
pub spec fn Allocation.moths_on(self, day: Int) -> Int {
  @stocks.sum(stock => if stock.lot.day == day { stock.left() } else { 0 })
}

pub spec fn Allocation.assigned_on(self, day: Int) -> Int { assigned_in(@stocks, day) }

spec fn assigned_in(stocks: [Stock], day: Int) -> Int {
  stocks.sum(stock => if stock.lot.day == day { stock.assigned() } else { 0 })
}

pub proof fn same_moths_each_day(one: Allocation, other: Allocation) {
  require one.has_same_moths(other)

  claim every day: Int { one.moths_on(day) == other.moths_on(day) }
}

pub fn Allocation.served(self, need: Int) -> Int {
  claim result == @promised(need)

  @stocks.sum(stock => stock.share(need))
}

// Serves one more need as fully as can be done without costing an earlier one a moth. It takes the
// oldest moths first, and may give earlier needs other moths in exchange for theirs.
pub fn Allocation.add(edit self, need: Need) {
  claim @needs == old @needs + [need] and @has_same_moths(old self)
  claim every earlier in 0..(old @needs).size { @promised(earlier) == (old self).promised(earlier) }
  claim @promised((old @needs).size) <= need.moths
  claim every day: Int { @moths_on(day) == (old self).moths_on(day) }

  // It isn't left short while a moth of the right age is spare.
  claim @promised((old @needs).size) == need.moths
    or every stock in @stocks { stock.spare == 0 or not need.window.has(stock.lot.day) }

  @needs.push(need)
  _ = @serve(@needs.size - 1, need.moths)
}

// Gives a need up to `wanted` more moths, and returns how many.
fn Allocation.serve(edit self, need: Size, wanted: Size) -> Size {
  require need < @needs.size

  claim @needs == old @needs and @has_same_moths(old self) and result <= wanted
  claim @promised(need) == (old self).promised(need) + result
  claim every other: Int {
    other == need or @promised(other) == (old self).promised(other)
  }

  claim result == wanted or every stock in @stocks {
    stock.spare == 0 or not @needs[need].window.has(stock.lot.day)
  }

  var given = 0
  loop {
    invariant @promised(need) == (old self).promised(need) + given
    invariant every other: Int {
      other == need or @promised(other) == (old self).promised(other)
    }

    given += @give_spare(need, wanted - given)
    if given == wanted { return given }

    (start, end) = @lots_in(@needs[need].window)
    chain = @find_exchanges(start, end, wanted - given, []) else return given
    for exchange in chain.exchanges {
      invariant @needs == old @needs and @promised(need) == (old self).promised(need) + given

      @make(exchange, chain.moths)
    }
  }
}

// Adds as many of a lot's moths as will go to a need that can't be served from the others, and
// returns how many that is.
pub fn Allocation.offer(edit self, need: Size, lot: Lot) -> Size {
  require need < @needs.size

  claim @needs == old @needs and result <= lot.moths
  claim every other: Int {
    @promised(other) == (old self).promised(other) + if other == need { result } else { 0 }
  }

  claim every day: Int {
    @moths_on(day) == (old self).moths_on(day) + if day == lot.day { result } else { 0 }
  }

  // Moths of the right age are all taken.
  claim if @needs[need].window.has(lot.day) { result == lot.moths }

  at = @add_spare(lot)
  used = @serve(need, lot.moths)
  @stocks[at].withdraw(lot.moths - used)
  used
}

// Adds moths to the first lot of their day, and returns its position.
pub fn Allocation.add_spare(edit self, lot: Lot) -> Size {
  claim @needs == old @needs and result < @stocks.size
  claim @stocks[result].lot.day == lot.day and @stocks[result].spare >= lot.moths
  claim every need: Int { @promised(need) == (old self).promised(need) }
  claim every day: Int {
    @moths_on(day) == (old self).moths_on(day) + if day == lot.day { lot.moths } else { 0 }
  }

  at = @stocks.partition_point(stock => stock.lot.day < lot.day)
  if @stocks.get(at)?.lot.day != lot.day {
    @stocks.insert(at, Stock { lot: Lot { day: lot.day, moths: 0 }, shares: Map(), spare: 0 })
  }

  @stocks[at].grow(lot.moths)
  at
}

// Returns how many it gave, which is at most `wanted`.
fn Allocation.give_spare(edit self, need: Size, wanted: Size) -> Size {
  require need < @needs.size

  claim @needs == old @needs and @has_same_moths(old self) and result <= wanted
  claim @promised(need) == (old self).promised(need) + result
  claim every other: Int {
    other == need or @promised(other) == (old self).promised(other)
  }

  claim result == wanted or every stock in @stocks {
    stock.spare == 0 or not @needs[need].window.has(stock.lot.day)
  }

  window = @needs[need].window
  (start, end) = @lots_in(window)
  var given = 0
  for at in start..end {
    invariant @has_same_moths(old self)
    invariant @promised(need) == (old self).promised(need) + given
    invariant every other: Int {
      other == need or @promised(other) == (old self).promised(other)
    }

    invariant given == wanted
      or every stock in @stocks[..at] { stock.spare == 0 or not window.has(stock.lot.day) }

    moths = min(@stocks[at].spare, wanted - given)
    if moths > 0 and window.has(@stocks[at].lot.day) {
      @stocks[at].give(need, moths)
      given += moths
    }
  }

  given
}

// Takes spare moths out of a lot, as when they're to emerge on another day.
pub fn Allocation.withdraw(edit self, lot: Size, moths: Size) {
  require lot < @stocks.size and moths <= @stocks[lot].spare

  claim @has_same_promises(old self)
  claim every at, stock in @stocks {
    stock.left() == (old @stocks)[at].left() - if at == lot { moths } else { 0 }
  }

  @stocks[lot].withdraw(moths)
}

// Frees a lot's moths until `wanted` or all of them are spare, by giving their needs spare ones
// from lots that aren't in `kept`. Returns false if it runs out of exchanges first.
pub fn Allocation.free(edit self, lot: Size, wanted: Size, kept: [Size]) -> Bool {
  claim @needs == old @needs and @has_same_moths(old self)
  claim every need: Int { @promised(need) == (old self).promised(need) }

  while @stocks[lot].spare < min(wanted, @stocks[lot].remaining().moths) {
    chain = @find_exchanges(lot, lot + 1, wanted - @stocks[lot].spare, kept) else return false
    for exchange in chain.exchanges { @make(exchange, chain.moths) }
  }

  true
}

// Withdraws these moths, and returns how many fewer the `giver` then has. That's as few as can be.
// It's none if any other need would lose one.
pub fn Allocation.do_without(edit self, lost: [Lot], giver: Size?) -> Size? {
  claim @needs == old @needs and @has_same_lots(old self)
  claim every at, stock in @stocks { stock.left() <= (old @stocks)[at].left() }
  claim if result is some(given_up) {
    (giver is not none or given_up == 0)
      and (every day: Int {
        @moths_on(day) == (old self).moths_on(day) - moths_in(lost, day)
      })
      and every need: Int {
        @promised(need) == (old self).promised(need) - if giver == need { given_up } else { 0 }
      }
  }

  need = giver else return if @withdraw_all(lost) { 0 } else { none }
  had = @release(need)
  if not @withdraw_all(lost) { return none }

  had - @serve(need, had)
}

// Takes back all of a need's moths, and returns how many it had.
fn Allocation.release(edit self, need: Size) -> Size {
  claim @needs == old @needs and @has_same_moths(old self)
  claim every other: Int {
    @promised(other) == (old self).promised(other) - if other == need { result } else { 0 }
  }

  var had = 0
  for edit stock in @stocks {
    moths = stock.share(need)
    if moths > 0 { stock.take_back(need, moths) }

    had += moths
  }

  had
}

// Withdraws these moths from the first lot of each one's day, by giving their needs spare ones.
// Returns false if it runs out of exchanges first.
fn Allocation.withdraw_all(edit self, lost: [Lot]) -> Bool {
  claim @serves_alike(old self)
  claim every at, stock in @stocks { stock.left() <= (old @stocks)[at].left() }
  claim if result {
    every day: Int {
      @moths_on(day) == (old self).moths_on(day) - moths_in(lost, day)
    }
  }

  for done, Lot { day, moths } in lost {
    invariant @serves_alike(old self)
    invariant every at, stock in @stocks { stock.left() <= (old @stocks)[at].left() }
    invariant every each_day: Int {
      @moths_on(each_day) == (old self).moths_on(each_day) - moths_in(lost[..done], each_day)
    }

    if moths == 0 { continue }

    at = @stocks.partition_point(stock => stock.lot.day < day)
    if @stocks.get(at)?.lot.day != day { return false }

    spec before = self
    if not @free(at, moths, []) or @stocks[at].spare < moths { return false }

    proof same_moths_each_day(self, before)
    @stocks[at].withdraw(moths)
  }

  true
}

// Whether it has just these lots of the whole, with their shares.
pub spec fn Allocation.is_part_of(self, whole: Allocation, lots: [Size]) -> Bool {
  @needs == whole.needs and @stocks.size == lots.size and every at, lot in lots {
    lot < whole.stocks.size
      and identical(@stocks[at], whole.stocks[lot])
      and every earlier in 0..at { lots[earlier] < lot }
  }
}

pub fn Allocation.part(self, lots: [Size]) -> Allocation {
  require every second in 0..lots.size {
    every first in 0..second { lots[first] < lots[second] }
  }

  claim result.is_part_of(self, lots)

  Allocation { stocks: lots.map(lot => @stocks[lot]), needs: @needs }
}

// Has these lots be as they are in a part, after it has changed.
pub fn Allocation.put_back(edit self, lots: [Size], before: Allocation, after: Allocation) {
  proved require before.is_part_of(self, lots)
  proved require after.needs == before.needs and after.has_same_lots(before)

  claim @needs == old @needs and @has_same_lots(old self)
  claim every at, lot in lots { identical(@stocks[lot], after.stocks[at]) }
  claim every at, stock in @stocks { lots.has(at) or identical(stock, (old @stocks)[at]) }
  claim every need: Int {
    @promised(need) == (old self).promised(need) + after.promised(need) - before.promised(need)
  }

  claim every day: Int {
    @assigned_on(day)
      == (old self).assigned_on(day) + after.assigned_on(day) - before.assigned_on(day)
  }

  for at, lot in lots {
    invariant every other, its_lot in lots {
      identical(
        @stocks[its_lot],
        if other < at { after.stocks[other] } else { before.stocks[other] },
      )
    }

    invariant every need: Int {
      @promised(need) + before.stocks[..at].sum(stock => stock.share(need))
        == (old self).promised(need) + after.stocks[..at].sum(stock => stock.share(need))
    }

    invariant every day: Int {
      @assigned_on(day) + assigned_in(before.stocks[..at], day)
        == (old self).assigned_on(day) + assigned_in(after.stocks[..at], day)
    }

    @stocks[lot] = after.stocks[at]
  }
}

pub fn Allocation.assigned_lots(self) -> List<Lot> {
  claim every day: Int { moths_in(result, day) == @assigned_on(day) }

  @stocks.map(stock => stock.assigned_part())
}

// Exchanges moths among these lots, so that the fullest has as small a part of it assigned as it
// can.
pub fn Allocation.even_out(edit self, lots: [Size]) {
  claim @needs == old @needs and @has_same_moths(old self)
  claim every need: Int { @promised(need) == (old self).promised(need) }

  while @find_uneven(lots) is some((exchange, moths)) { @make(exchange, moths) }
}

// Returns an exchange that leaves both of its lots less full than the one that it takes from was.
fn Allocation.find_uneven(self, lots: [Size]) -> (Exchange, Size)? {
  for from in lots {
    for need, share in @stocks[from].shares {
      for to in lots {
        if share == 0 or not @needs[need].window.has(@stocks[to].lot.day) { continue }

        moths = @stocks[from].surplus_over(@stocks[to])
        if moths > 0 { return (Exchange { need, from, to }, min(moths, share)) }
      }
    }
  }

  none
}

// Returns how many assigned moths should go to the other lot, for both to be about as full.
fn Stock.surplus_over(self, other: Stock) -> Size {
  (size, other_size) = (@remaining().moths, other.remaining().moths)
  surplus = @assigned_part().moths * other_size - other.assigned_part().moths * size
  if surplus <= size { 0 } else { max(surplus / (size + other_size), 1) }
}

// ## Exchanges

// A need hands back moths of one lot, and gets as many of another.
data Exchange { need: Size, from: Size, to: Size }

// The first exchange takes spare moths, and each later one takes those that the last handed back.
data Chain { exchanges: List<Exchange>, moths: Size }

fn Allocation.make(edit self, exchange: Exchange, moths: Size) {
  require exchange.need < @needs.size and exchange.to < @stocks.size
  require @needs[exchange.need].window.has(@stocks[exchange.to].lot.day)

  claim @needs == old @needs and @has_same_moths(old self)
  claim every need: Int { @promised(need) == (old self).promised(need) }

  @stocks[exchange.from].take_back(exchange.need, moths)
  @stocks[exchange.to].give(exchange.need, moths)
}

// The lots from `start` up to `end`, which a need could have in place of its moths of the lot
// `from`.
data Run { start: Size, end: Size, need: Size, from: Size }

// Looks for exchanges that would free some more moths in the lots from `start` up to `end`. It's a
// breadth-first search for an augmenting path. Each window that it reaches overlaps those before,
// so the lots that it has seen are always one such run.
fn Allocation.find_exchanges(
  self,
  take start: Size,
  take end: Size,
  wanted: Size,
  kept: [Size],
) -> Chain? {
  var runs = List<Run>(), searched = 0, next = (start, end)
  loop {
    for from in next.0..next.1 {
      for need, share in @stocks[from].shares {
        window = @needs[need].window
        goes_further = (start > 0 and window.first <= @stocks[start - 1].lot.day)
          or (end < @stocks.size and @stocks[end].lot.day <= window.last)
        if share == 0 or not goes_further { continue }

        (first, after) = @lots_in(window)
        for (low, high) in [(first, start), (end, after)] {
          runs.push(Run { start: low, end: high, need, from })
          for to in low..high {
            if @stocks[to].spare > 0 and not kept.has(to) { return @chain_to(to, runs, wanted) }
          }
        }

        start = min(start, first)
        end = max(end, after)
      }
    }

    run = try runs.get(searched)
    next = (run.start, run.end)
    searched += 1
  }
}

// Returns the days whose moths a need with this window could use, whether they suit it or free
// others that do.
pub fn Allocation.reach(self, window: Window) -> Window {
  var reach = window, start = @lots_in(window).0, end = start
  loop {
    at = if end < @stocks.size and @stocks[end].lot.day <= reach.last {
      end += 1
      end - 1
    } else if start > 0 and @stocks[start - 1].lot.day >= reach.first {
      start -= 1
      start
    } else {
      return reach
    }

    for need, share in @stocks[at].shares {
      if share == 0 { continue }

      reach.first = min(reach.first, @needs[need].window.first)
      reach.last = max(reach.last, @needs[need].window.last)
    }
  }
}

// Returns the last need whose moths this one could use, or itself if there's no later one.
pub fn Allocation.last_within_reach(self, need: Size) -> Size {
  (start, end) = @lots_in(@reach(@needs[need].window))
  var last = need
  for stock in @stocks[start..end] {
    for other, share in stock.shares {
      if share > 0 { last = max(last, other) }
    }
  }

  last
}

// Returns the position of the first lot in the window, and the position after the last.
fn Allocation.lots_in(self, window: Window) -> (Size, Size) {
  claim result.0 <= @stocks.size and result.1 <= @stocks.size
  claim every at, stock in @stocks { window.has(stock.lot.day) == (result.0 <= at < result.1) }

  (
    @stocks.partition_point(stock => stock.lot.day < window.first),
    @stocks.partition_point(stock => stock.lot.day <= window.last),
  )
}

fn Allocation.chain_to(self, spare_lot: Size, runs: [Run], wanted: Size) -> Chain {
  var chain = Chain { exchanges: [], moths: min(wanted, @stocks[spare_lot].spare) }, lot = spare_lot
  while runs.first_where(run => run.start <= lot < run.end) is some(Run { need, from, .. }) {
    chain.exchanges.push(Exchange { need, from, to: lot })
    chain.moths = min(chain.moths, @stocks[from].share(need))
    lot = from
  }

  chain
}
