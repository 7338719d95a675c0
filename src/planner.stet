// Makes the plan. Breeders are reserved first, and experiments are served from what's left.
import ./allocation { Allocation, Lot, Need }
import ./eggs { Rearing, Start }
import ./lab { Booking, Demand, Lab, Source }
import ./moves { Moves }
import ./rescue { Rescue }
import ./schedule { Schedule }
import ./shares { Share }
import ./reserve { Reserve, needs_of }

// How one demand is to be met.
pub data Provision {
  demand: Demand,
  shares: List<Share>,
  from_moves: Size,
  starts: List<Start>,
  short: Size,  // How many moths it will lack even if the plan is followed.
}

pub fn Provision.assigned(self) -> Int { @shares.sum(share => share.moths) }

// Returns the next eggs to start for it. There are seldom any others.
pub fn Provision.start(self) -> Start? { @starts.first() }

// Each week's breeders are in order, then what's held for them, and then the experiments as they
// were served.
pub data Plan { provisions: List<Provision>, moves: Moves }

// How many moths it assigns to the demand at this position.
pub spec fn Plan.assigned_to(self, at: Int) -> Int {
  if @provisions.get(at) is some(provision) {
    provision.shares.sum(share => share.moths)
  } else {
    0
  }
}

// How many moths it assigns from the source at this position in the lab's supply.
pub spec fn Plan.assigned_from(self, at: Int) -> Int {
  @provisions.sum(provision => shares.moths_from(provision.shares, at))
}

// How many moths it shows as emerging on a day: from trays, from moves and from new eggs.
pub spec fn Plan.moths_on(self, day: Int, rearing: Rearing) -> Int {
  @provisions.sum(provision => shares.moths_on(provision.shares, day))
    + @moves.moths_on(day)
    + @provisions.sum(provision => rearing.moths_on(provision.starts, day))
}

// Whether this way of sharing out moths gives each demand all but its `short`, from no more on any
// day than the plan shows. An allocation only gives moths of the right age, and none twice.
pub spec fn Plan.is_kept_by(self, sharing: Allocation, rearing: Rearing) -> Bool {
  sharing.needs.size == @provisions.size
    and (every day: Int { sharing.moths_on(day) <= @moths_on(day, rearing) })
    and every at, provision in @provisions {
      sharing.needs[at] == provision.demand.need
        and sharing.promised(at) + provision.short == provision.demand.need.moths
    }
}

pub fn make_plan(state: Lab) -> Plan {
  // It begins with each week's breeders, who are assigned all that was reserved for them.
  spec sources = state.supply()
  spec alone = Reserve(state)
  claim lab.weeks_ahead < alone.weeks.size <= result.provisions.size
  claim every week in 0..alone.weeks.size {
    state.is_demand_of_week(result.provisions[week].demand, week)
      and result.assigned_to(week) == alone.shared_out.promised(week)
  }

  // Each of the others is held for them or is a booking's, and no booking is left out.
  claim every provision in result.provisions[alone.weeks.size..] {
    provision.demand.purpose is :held(_)
      or any booking in state.bookings { booking.has_demand(provision.demand) }
  }

  claim every booking in state.bookings {
    any provision in result.provisions { booking.has_demand(provision.demand) }
  }

  // A demand is only assigned the lab's moths, and only those that will be of its ages.
  claim every provision in result.provisions {
    every share in provision.shares { share.is_from(sources, provision.demand.need.window) }
  }

  // No moth is assigned twice.
  claim every at, source in sources { result.assigned_from(at) <= source.lot.moths }

  // The claims of its moves are about the colony's own limits, and the lab's incubators and trays.
  claim result.moves.is_for(state)

  // The insects that its moves leave in a tray are expected to give all that's assigned from it,
  // on each day.
  claim every at, source in sources {
    if source.origin is :brood(tray) {
      result.assigned_from(at) <= result.moves.moths_left_on(tray, source.lot.day)
    }
  }

  // No eggs are asked for in the past, and nothing is left short while there's still time for some.
  claim every provision in result.provisions {
    (every start in provision.starts { start.day >= 0 })
      and if provision.demand.purpose is not :held(_)
          and state.rearing().can_be_due_by(provision.demand.need.window.last) {
            provision.short == 0
          }
  }

  // Its trays, moves and eggs are enough for every demand at once, apart from what's `short`.
  claim any sharing: Allocation { result.is_kept_by(sharing, state.rearing()) }

  (reserved, experiments) = (Reserve(state), state.experiment_demands())
  Draft { shared_out, rescuer } = allocate(state, reserved, experiments)

  demands = reserved.weeks + rescuer.hold.demands + experiments
  var planned =
    Schedule(demands, rescuer.outlook, state.rearing(), rescuer.would_lose_moths(shared_out))
  planned.allow_for(rescuer.hold.shortage, state.colony.rearing_celsius)

  assigned = shares.by_need(shared_out, reserved.supply)
  provisions = List.filled_by(demands.size, at => Provision {
    demand: demands[at],
    shares: assigned[at],
    from_moves: rescuer.moves.moths_for(at),
    starts: planned.starts[at],
    short: planned.outlook.lacking[at],
  })

  prove provisions.map(provision => provision.shares) == assigned
  prove provisions.map(provision => provision.starts) == planned.starts
  plan = Plan { provisions, moves: rescuer.moves }
  prove plan.is_kept_by(planned.outlook.shared_out, state.rearing())
  plan
}

// Whatever is booked, each week's breeders are assigned as many moths.
pub proof fn bookings_cost_no_breeder(state: Lab, bookings: List<Booking>) {
  spec other = Lab { ..state, bookings }
  claim if make_plan(state) returns plan
      and make_plan(other) returns other_plan
      and Reserve(state) returns alone {
    every week in 0..alone.weeks.size { other_plan.assigned_to(week) == plan.assigned_to(week) }
  }
}

spec fn eggs_on(starts: [Start], day: Int) -> Int {
  starts.sum(start => if start.day == day { start.eggs } else { 0 })
}

// Returns the eggs to start on each day that has any.
pub fn Plan.eggs_by_day(self) -> Map<Int, Int> {
  claim every day: Int {
    (result.get(day) else 0) == @provisions.sum(provision => eggs_on(provision.starts, day))
  }

  var by_day = Map<Int, Int>()
  for at, provision in @provisions {
    for counted, start in provision.starts {
      invariant every day: Int {
        (by_day.get(day) else 0)
          == @provisions[..at].sum(done => eggs_on(done.starts, day))
            + eggs_on(provision.starts[..counted], day)
      }

      by_day.get_or_insert(start.day, 0) += start.eggs
    }
  }

  by_day
}

// ## Breeders

// The moths that have been shared out so far, and the moves that have been chosen.
pub data Draft { shared_out: Allocation, rescuer: Rescue }

// Whether it shares the reserve's moths among its weeks and then the others, at no cost to any
// week.
spec fn Draft.is_for(self, reserved: Reserve, others: [Demand]) -> Bool {
  @shared_out.is_of(lab.lots_of(reserved.supply))
    and @rescuer.leaves_enough(@shared_out)
    and @shared_out.needs == needs_of(reserved.weeks + others)
    and every week in 0..reserved.weeks.size {
      @shared_out.promised(week) == reserved.shared_out.promised(week)
    }
}

inline fn Draft.help_the_breeders(edit self, spare_first: Bool) {
  @rescuer.help_the_breeders(edit @shared_out, spare_first)
}

// Chooses the breeders' moves, and what to hold back from experiments for later ones. They spare
// the trays that experiments could use, unless some week would then get fewer moths than if nothing
// were booked, or might lose a place.
pub fn move_for_breeders(state: Lab, reserved: Reserve, experiments: [Demand]) -> Draft {
  proved require reserved.is_for(state)

  claim result.is_for(reserved, [])
  claim result.rescuer.is_for(state, reserved.supply)

  rescuer = Rescue(state, reserved.supply, state.rearing())
  var unbooked = Draft { shared_out: reserved.shared_out, rescuer }
  var considerate = copy unbooked
  unbooked.help_the_breeders(spare_first: false)
  if experiments.is_empty() { return unbooked }

  considerate.rescuer.consider(experiments)
  considerate.help_the_breeders(spare_first: true)
  considerate.rescuer.hold_back(state, reserved.weeks)
  is_as_good = every week in 0..reserved.weeks.size {
    considerate.rescuer.moves.moths_for(week) >= unbooked.rescuer.moves.moths_for(week)
  }

  if is_as_good and not considerate.rescuer.crowds_more_than(unbooked.rescuer) {
    return considerate
  }

  unbooked.rescuer.consider(experiments)
  unbooked.rescuer.hold_back(state, reserved.weeks)
  unbooked
}

fn allocate(state: Lab, reserved: Reserve, experiments: [Demand]) -> Draft {
  proved require reserved.is_for(state)

  // No experiment costs any week a breeder.
  claim result.is_for(reserved, result.rescuer.hold.demands + experiments)
  claim result.rescuer.is_outlook_of(result.shared_out)
  claim result.rescuer.is_for(state, reserved.supply)

  var draft = move_for_breeders(state, reserved, experiments)
  others = draft.rescuer.hold.demands + experiments
  for at, demand in others {
    invariant draft.is_for(reserved, others[..at])

    draft.shared_out.add(demand.need)
  }

  draft.rescuer.help_the_late(
    edit draft.shared_out,
    reserved.weeks.size + draft.rescuer.hold.demands.size,
  )
  draft
}
