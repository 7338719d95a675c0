// Makes the plan. Breeders are reserved first, and experiments are served from what's left.
import ./allocation { Allocation }
import ./booking_moves { move_for_bookings }
import ./breeder_moves { AfterBreeders, move_for_breeders }
import ./draft { Draft }
import ./eggs { Rearing, Start }
import ./hold { Hold }
import ./lab { Booking, Demand, Lab }
import ./moves { Moves }
import ./reserve { Reserve }
import ./schedule { Schedule }
import ./shares { Share }

// How one demand is to be met.
pub data Provision {
  demand: Demand,
  shares: List<Share>,
  from_moves: Size,
  starts: List<Start>,
  short: Size,  // How many moths it will lack even if the plan is followed.
}

pub fn Provision.assigned(self) -> Int { @shares.sum(share => share.moths) }

// Returns the next eggs to start for it. There are seldom any others.
pub fn Provision.start(self) -> Start? { @starts.first() }

// Each week's breeders are in order, then what's held for them, and then the experiments as they
// were served.
pub data Plan { provisions: List<Provision>, moves: Moves }

// How many moths it assigns to the demand at this position.
pub spec fn Plan.assigned_to(self, at: Int) -> Int {
  if @provisions.get(at) is some(provision) {
    provision.shares.sum(share => share.moths)
  } else {
    0
  }
}

// How many moths it assigns from the source at this position in the lab's supply.
pub spec fn Plan.assigned_from(self, at: Int) -> Int {
  @provisions.sum(provision => shares.moths_from(provision.shares, at))
}

// How many moths it shows as emerging on a day: from trays, from moves and from new eggs.
pub spec fn Plan.moths_on(self, day: Int, rearing: Rearing) -> Int {
  @provisions.sum(provision => shares.moths_on(provision.shares, day))
    + @moves.moths_on(day)
    + @provisions.sum(provision => rearing.moths_on(provision.starts, day))
}

// Whether this way of sharing out moths gives each demand all but its `short`, from no more on any
// day than the plan shows. An allocation only gives moths of the right age, and none twice.
pub spec fn Plan.is_kept_by(self, sharing: Allocation, rearing: Rearing) -> Bool {
  sharing.needs.size == @provisions.size
    and (every day: Int { sharing.moths_on(day) <= @moths_on(day, rearing) })
    and every at, provision in @provisions {
      sharing.needs[at] == provision.demand.need
        and sharing.promised(at) + provision.short == provision.demand.need.moths
    }
}

pub fn make_plan(state: Lab) -> Plan {
  // It begins with each week's breeders, who are assigned all that was reserved for them.
  spec sources = state.supply()
  spec alone = Reserve(state)
  claim lab.weeks_ahead < alone.weeks.size <= result.provisions.size
  claim every week in 0..alone.weeks.size {
    state.is_demand_of_week(result.provisions[week].demand, week)
      and result.assigned_to(week) == alone.shared_out.promised(week)
  }

  // Each of the others is held for them or is a booking's, and no booking is left out.
  claim every provision in result.provisions[alone.weeks.size..] {
    provision.demand.purpose is :held(_)
      or any booking in state.bookings { booking.has_demand(provision.demand) }
  }

  claim every booking in state.bookings {
    any provision in result.provisions { booking.has_demand(provision.demand) }
  }

  // A demand is only assigned the lab's moths, and only those that will be of its ages.
  claim every provision in result.provisions {
    every share in provision.shares { share.is_from(sources, provision.demand.need.window) }
  }

  // No moth is assigned twice.
  claim every at, source in sources { result.assigned_from(at) <= source.lot.moths }

  // The claims of its moves are about the colony's own limits, and the lab's incubators and trays.
  claim result.moves.is_for(state)

  // The insects that its moves leave in a tray are expected to give all that's assigned from it,
  // on each day.
  claim every at, source in sources {
    if source.origin is :brood(tray) {
      result.assigned_from(at) <= result.moves.moths_left_on(tray, source.lot.day)
    }
  }

  // No eggs are asked for in the past, and nothing is left short while there's still time for some.
  claim every provision in result.provisions {
    (every start in provision.starts { start.day >= 0 })
      and if provision.demand.purpose is not :held(_)
          and state.rearing().can_be_due_by(provision.demand.need.window.last) {
            provision.short == 0
          }
  }

  // Its trays, moves and eggs are enough for every demand at once, apart from what's `short`.
  claim any sharing: Allocation { result.is_kept_by(sharing, state.rearing()) }

  (reserved, experiments) = (Reserve(state), state.experiment_demands())
  (draft, hold) = allocate(state, reserved, experiments)

  demands = reserved.weeks + hold.demands + experiments
  var planned = Schedule(demands, draft.outlook, state.rearing(), draft.would_lose_moths())
  planned.allow_for(hold.shortage, state.colony.rearing_celsius)

  assigned = shares.by_need(draft.shared_out, reserved.supply)
  provisions = List.filled_by(demands.size, at => Provision {
    demand: demands[at],
    shares: assigned[at],
    from_moves: draft.moves.moths_for(at),
    starts: planned.starts[at],
    short: planned.outlook.lacking[at],
  })

  prove provisions.map(provision => provision.shares) == assigned
  prove provisions.map(provision => provision.starts) == planned.starts
  plan = Plan { provisions, moves: draft.moves }
  prove plan.is_kept_by(planned.outlook.shared_out, state.rearing())
  plan
}

// Assigns every demand its moths, and chooses the moves. The breeders have theirs first.
fn allocate(state: Lab, reserved: Reserve, experiments: [Demand]) -> (Draft, Hold) {
  proved require reserved.is_for(state)

  // No experiment costs any week a breeder.
  claim result.0.is_for(state, reserved, result.1.demands + experiments)
  claim result.0.has_exact_outlook()

  var AfterBreeders { draft, hold, candidates } = move_for_breeders(state, reserved, experiments)
  draft.serve(hold.demands + experiments)
  move_for_bookings(edit draft, reserved.weeks.size + hold.demands.size, hold, candidates)
  (draft, hold)
}

// Whatever is booked, each week's breeders are assigned as many moths.
pub proof fn bookings_cost_no_breeder(state: Lab, bookings: List<Booking>) {
  spec other = Lab { ..state, bookings }
  claim if make_plan(state) returns plan
      and make_plan(other) returns other_plan
      and Reserve(state) returns alone {
    every week in 0..alone.weeks.size { other_plan.assigned_to(week) == plan.assigned_to(week) }
  }
}

spec fn eggs_on(starts: [Start], day: Int) -> Int {
  starts.sum(start => if start.day == day { start.eggs } else { 0 })
}

// Returns the eggs to start on each day that has any.
pub fn Plan.eggs_by_day(self) -> Map<Int, Int> {
  claim every day: Int {
    (result.get(day) else 0) == @provisions.sum(provision => eggs_on(provision.starts, day))
  }

  var by_day = Map<Int, Int>()
  for at, provision in @provisions {
    for counted, start in provision.starts {
      invariant every day: Int {
        (by_day.get(day) else 0)
          == @provisions[..at].sum(done => eggs_on(done.starts, day))
            + eggs_on(provision.starts[..counted], day)
      }

      by_day.get_or_insert(start.day, 0) += start.eggs
    }
  }

  by_day
}
