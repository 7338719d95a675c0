// Makes the plan. Breeders are reserved first, and experiments are served from what's left.
import ./allocation { Allocation, Lot }
import ./eggs { Rearing, Start }
import ./forecast
import ./lab { Adults, Demand, Lab, Source }
import ./moves { Moves }
import ./rescue { Rescue }
import ./schedule { Schedule }

pub data Share { source: Source, moths: Size }

// How one demand is to be met.
pub data Provision {
  demand: Demand,
  shares: List<Share> = [],
  from_moves: Size = 0,
  starts: List<Start>,
  short: Size,  // How many moths it will lack even if the plan is followed.
}

pub fn Provision.assigned(self) -> Int { @shares.sum(share => share.moths) }

// Returns the next eggs to start for it. There are seldom any others.
pub fn Provision.start(self) -> Start? { @starts.first() }

// Each week's breeders are in order, then what's held for them, and then the experiments as they
// were served.
pub data Plan { provisions: List<Provision>, moves: Moves }

pub fn make_plan(state: Lab) -> Plan {
  supply = state.supply()
  (breeders, experiments) = (state.breeder_demands(supply), state.experiment_demands())
  lots = supply.map(source => source.lot)
  Draft { shared_out, rescuer } = allocate(state, supply, lots, breeders, experiments)

  demands = breeders + rescuer.held + experiments
  var planned =
    Schedule(demands, rescuer.outlook, state.rearing(), rescuer.would_lose_moths(shared_out))
  planned.allow_for(rescuer.shortage, state.colony.rearing_celsius)

  var provisions = List.filled_by(demands.size, at => Provision {
    demand: demands[at],
    starts: planned.starts[at],
    short: planned.outlook.lacking[at],
  })

  for at, stock in shared_out.stocks {
    for need, moths in stock.shares {
      if moths > 0 {
        provisions[need].shares.push(Share { source: supply[at], moths })
      }
    }
  }

  for move in rescuer.moves.list {
    for help in move.helps { provisions[help.need].from_moves += help.moths }
  }

  Plan { provisions, moves: rescuer.moves }
}

// Returns the eggs to start on each day that has any.
pub fn Plan.eggs_by_day(self) -> Map<Int, Int> {
  var by_day = Map<Int, Int>()
  for provision in @provisions {
    for start in provision.starts { by_day.get_or_insert(start.day, 0) += start.eggs }
  }

  by_day
}

// Returns what the breeders would get if no experiment were booked.
fn reserve(lots: [Lot], breeders: [Demand]) -> Allocation {
  claim result.needs.size == breeders.size

  var reserved = Allocation(lots)
  for week in breeders { reserved.add(week.need) }

  reserved
}

// The moths that have been shared out so far, and the moves that have been chosen.
data Draft { shared_out: Allocation, rescuer: Rescue }

fn Draft.help_the_late(edit self, first: Size) { @rescuer.help_the_late(edit @shared_out, first) }

// Reserves the breeders, and chooses their moves. Those spare the trays that experiments could use,
// unless some week would then get fewer moths than if nothing were booked.
fn put_breeders_first(
  state: Lab,
  supply: [Source],
  lots: [Lot],
  breeders: [Demand],
  experiments: [Demand],
) -> Draft {
  var unbooked = Draft {
    shared_out: reserve(lots, breeders),
    rescuer: Rescue(state, supply, state.rearing()),
  }

  var considerate = copy unbooked
  unbooked.help_the_late(0)
  if experiments.is_empty() { return unbooked }

  considerate.rescuer.consider(experiments, lots)
  considerate.help_the_late(0)
  is_as_good = every week in 0..breeders.size {
    considerate.rescuer.moves.moths_for(week) >= unbooked.rescuer.moves.moths_for(week)
  }

  if is_as_good { return considerate }

  unbooked.rescuer.consider(experiments, lots)
  unbooked
}

fn allocate(
  state: Lab,
  supply: [Source],
  lots: [Lot],
  breeders: [Demand],
  experiments: [Demand],
) -> Draft {
  // No experiment costs any week a breeder.
  claim every week in 0..breeders.size {
    result.shared_out.promised(week) == reserve(lots, breeders).promised(week)
  }

  var draft = put_breeders_first(state, supply, lots, breeders, experiments)
  if not experiments.is_empty() { draft.rescuer.hold_back(state, breeders) }
  for demand in draft.rescuer.held + experiments { draft.shared_out.add(demand.need) }

  draft.help_the_late(breeders.size + draft.rescuer.held.size)
  draft
}

// ## Taking moths today

pub data Reservation { breeders: Size, spare: Size }

// Returns how the flight's cohort is divided, if it would take some that the breeders need.
pub fn objection_to_flight(state: Lab, flown: Adults) -> Reservation? {
  reservation = reservation_in(state, flown.tray_id, flown.day)
  if reservation.breeders > 0 and flown.count > reservation.spare { reservation } else { none }
}

// Divides the adults that emerged in a tray on one day into those that the breeders can't do
// without, and the rest. Insects that are to be moved for one week can't stand in for another's.
fn reservation_in(state: Lab, tray_id: Int, day: Int) -> Reservation {
  supply = state.supply()
  at = supply.find_where(source => {
    source.tray_id == tray_id and source.lot.day == day and not source.is_forecast
  }) else return Reservation { breeders: 0, spare: 0 }

  weeks = state.breeder_demands(supply)
  draft = put_breeders_first(
    state,
    supply,
    supply.map(source => source.lot),
    weeks,
    state.experiment_demands(),
  )
  var lots = draft.shared_out.stocks.map(stock => stock.remaining())
  with_them = count_breeders(lots, weeks)
  lots[at].moths = 0
  breeders = with_them - count_breeders(lots, weeks)
  Reservation { breeders, spare: supply[at].lot.moths - breeders }
}

fn count_breeders(lots: [Lot], weeks: [Demand]) -> Int {
  reserve(lots, weeks).stocks.sum(stock => stock.lot.moths - stock.spare)
}
