// Reserves each week's breeders from the lab's trays, whatever is booked.
import ./allocation { Allocation, Lot, Need }
import ./lab { Demand, Lab, Source }

// The lab's moths, each week's demand, and what it would get if no experiment were booked.
pub type Reserve {
  pub readonly supply: List<Source>,
  pub readonly weeks: List<Demand>,
  pub readonly shared_out: Allocation,
}
  claim @shared_out.needs == needs_of(@weeks) and @shared_out.is_of(lab.lots_of(@supply))

pub spec fn needs_of(demands: [Demand]) -> [Need] { demands.map(demand => demand.need) }

pub spec fn Reserve.is_for(self, state: Lab) -> Bool {
  lab.has_no_repeats(@supply) and every source in @supply { state.has_source(source) }
}

pub fn Reserve.new(state: Lab) -> Reserve {
  claim result.is_for(state)
  claim result.supply == state.supply() and result.weeks == state.breeder_demands(state.supply())

  supply = state.supply()
  weeks = state.breeder_demands(supply)
  Reserve { shared_out: share_out(lab.lots_of(supply), weeks), supply, weeks }
}

pub fn share_out(lots: [Lot], demands: [Demand]) -> Allocation {
  claim result.needs == needs_of(demands) and result.is_of(lots)

  var shared_out = Allocation(lots)
  for demand in demands { shared_out.add(demand.need) }

  shared_out
}
