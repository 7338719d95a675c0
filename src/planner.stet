// Makes the plan. Breeders are reserved first, and experiments are served from what's left.
import ./allocation { Allocation, Lot }
import ./lab { Demand, Lab, Source }

pub data Share { source: Source, moths: Size }

// How one demand is to be met.
pub data Provision { demand: Demand, shares: List<Share> = [] }

pub fn Provision.assigned(self) -> Int { @shares.sum(share => share.moths) }

// Each week's breeders are in order, and then the experiments as they were served.
pub data Plan { provisions: List<Provision> }

pub fn make_plan(state: Lab) -> Plan {
  supply = state.supply()
  (breeders, experiments) = (state.breeder_demands(supply), state.experiment_demands())
  shared_out = allocate(supply.map(source => source.lot), breeders, experiments)

  var provisions = (breeders + experiments).map(demand => Provision { demand })
  for at, stock in shared_out.stocks {
    for need, moths in stock.shares {
      if moths > 0 {
        provisions[need].shares.push(Share { source: supply[at], moths })
      }
    }
  }

  Plan { provisions }
}

// Returns what the breeders would get if no experiment were booked.
fn reserve(lots: [Lot], breeders: [Demand]) -> Allocation {
  claim result.needs.size == breeders.size

  var reserved = Allocation(lots)
  for at, week in breeders {
    invariant reserved.needs.size == at

    reserved.add(week.need)
  }

  reserved
}

fn allocate(lots: [Lot], breeders: [Demand], experiments: [Demand]) -> Allocation {
  // No experiment costs any week a breeder.
  claim every week in 0..breeders.size {
    result.promised(week) == reserve(lots, breeders).promised(week)
  }

  var shared_out = reserve(lots, breeders)
  spec reserved = shared_out
  for experiment in experiments {
    invariant shared_out.needs.size >= breeders.size
    invariant every week in 0..breeders.size {
      shared_out.promised(week) == reserved.promised(week)
    }

    shared_out.add(experiment.need)
  }

  shared_out
}
