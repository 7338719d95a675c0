// Lists the moths that each need is assigned, where an allocation lists the needs of each lot.
import ./allocation { Allocation, Window }
import ./lab { Source }

// Some moths from the source at position `at` in the supply.
pub data Share { at: Size, source: Source, moths: Size }

pub spec fn Share.is_from(self, supply: [Source], window: Window) -> Bool {
  @at < supply.size and @source == supply[@at] and window.first <= @source.lot.day <= window.last
}

pub spec fn moths_from(shares: [Share], at: Int) -> Int {
  shares.sum(share => if share.at == at { share.moths } else { 0 })
}

pub spec fn moths_on(shares: [Share], day: Int) -> Int {
  shares.sum(share => if share.source.lot.day == day { share.moths } else { 0 })
}

pub fn by_need(shared_out: Allocation, supply: [Source]) -> List<List<Share>> {
  proved require shared_out.is_of(lab.lots_of(supply))

  // No share is lost, repeated, or given to the wrong need.
  claim result.size == shared_out.needs.size
  claim every need, shares in result {
    shares.sum(share => share.moths) == shared_out.promised(need)
      and every share in shares { share.is_from(supply, shared_out.needs[need].window) }
  }

  claim every at, stock in shared_out.stocks {
    result.sum(shares => moths_from(shares, at)) == stock.assigned()
  }

  claim every day: Int {
    result.sum(shares => moths_on(shares, day)) == shared_out.assigned_on(day)
  }

  var listed = List.filled(shared_out.needs.size, List<Share>())
  for at, stock in shared_out.stocks {
    invariant listed.size == shared_out.needs.size
    invariant every need, shares in listed {
      shares.sum(share => share.moths) == shared_out.stocks[..at].sum(done => done.share(need))
        and every share in shares { share.is_from(supply, shared_out.needs[need].window) }
    }

    invariant every other, its_stock in shared_out.stocks {
      listed.sum(shares => moths_from(shares, other))
        == if other < at { its_stock.assigned() } else { 0 }
    }

    invariant every day: Int {
      listed.sum(shares => moths_on(shares, day))
        == shared_out.stocks[..at].sum(done => if done.lot.day == day {
          done.assigned()
        } else {
          0
        })
    }

    add_shares(edit listed, at, supply[at], stock.shares)
  }

  listed
}

fn add_shares(edit listed: List<List<Share>>, at: Size, source: Source, by_need: Map<Size, Size>) {
  claim listed.size == (old listed).size
  claim every need, shares in listed {
    shares.sum(share => share.moths)
      == (old listed)[need].sum(share => share.moths) + (by_need.get(need) else 0)
  }

  claim every need, shares in listed {
    every share in shares {
      (old listed)[need].has(share)
        or (share.at == at and share.source == source and by_need.has(need))
    }
  }

  claim every other: Int {
    listed.sum(shares => moths_from(shares, other))
      == (old listed).sum(shares => moths_from(shares, other))
        + if other == at { by_need.values().sum() } else { 0 }
  }

  claim every day: Int {
    listed.sum(shares => moths_on(shares, day))
      == (old listed).sum(shares => moths_on(shares, day))
        + if day == source.lot.day { by_need.values().sum() } else { 0 }
  }

  spec entries = by_need.entry_list()
  for done, entry in by_need.entry_list() {
    invariant listed.size == (old listed).size
    invariant every each_need, shares in listed {
      shares.sum(share => share.moths)
        == (old listed)[each_need].sum(share => share.moths)
          + if entries[..done].any(each_one => each_one.key == each_need) {
            by_need.get(each_need) else 0
          } else {
            0
          }
    }

    invariant every other: Int {
      listed.sum(shares => moths_from(shares, other))
        == (old listed).sum(shares => moths_from(shares, other))
          + if other == at { entries[..done].sum(each_one => each_one.value) } else { 0 }
    }

    invariant every day: Int {
      listed.sum(shares => moths_on(shares, day))
        == (old listed).sum(shares => moths_on(shares, day))
          + if day == source.lot.day { entries[..done].sum(each_one => each_one.value) } else { 0 }
    }

    if entry.value > 0 {
      listed[entry.key].push(Share { at, source, moths: entry.value })
    }
  }
}
