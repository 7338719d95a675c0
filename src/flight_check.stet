// Decides whether a flight may take some moths today, by working out what the breeders would get
// with and without them.
import ./allocation { Lot }
import ./breeder_moves { AfterBreeders, move_for_breeders }
import ./lab { Adults, Booking, Demand, Lab }
import ./planner { make_plan }
import ./reserve { Reserve, share_out }

// Divides the adults that emerged in one tray on one day. The `reserved` ones are needed as
// breeders, or to keep as many held for short weeks.
pub data Reservation { reserved: Size, spare: Size }

// Either a flight would take moths that are reserved, or the next plan wouldn't find moves for the
// breeders that are as good as today's. Those can't be lost once they've been made.
pub type Objection = reserved(Reservation) | moves_come_first

pub fn objection_to_flight(state: Lab, flown: Adults) -> Objection? {
  // A flight that's allowed leaves each week as many moths from trays.
  spec later = state.without(flown)
  claim if result is none { serves_as_many(Reserve(later), Reserve(state)) }

  // Nor would the moves that are then chosen for the breeders give any week fewer.
  spec chosen = move_for_breeders(state, Reserve(state), state.experiment_demands())
  spec chosen_later = move_for_breeders(later, Reserve(later), later.experiment_demands())
  claim if result is none {
    every week in 0..Reserve(state).weeks.size {
      chosen_later.draft.moves.moths_for(week) >= chosen.draft.moves.moths_for(week)
    }
  }

  before = Reserve(state)
  moved = move_for_breeders(state, before, state.experiment_demands())
  reservation = reservation_of(flown, before, moved)
  if reservation.reserved > 0 and flown.count > reservation.spare { return :reserved(reservation) }

  left = state.without(flown)
  after = Reserve(left)
  if not serves_as_many(after, before) { return :reserved(reservation) }

  then_moved = move_for_breeders(left, after, left.experiment_demands())
  keeps_the_moves = every week in 0..before.weeks.size {
    then_moved.draft.moves.moths_for(week) >= moved.draft.moves.moths_for(week)
  }

  if keeps_the_moves { none } else { :moves_come_first }
}

// After a flight that's allowed, the next plan assigns each week as many breeders. The flight also
// changes its booking, so this is for any bookings.
pub proof fn flights_cost_no_breeder(state: Lab, flown: Adults, bookings: List<Booking>) {
  claim if objection_to_flight(state, flown) returns none
      and state.without(flown) returns left
      and make_plan(state) returns plan
      and make_plan(Lab { ..left, bookings }) returns next_plan
      and Reserve(state) returns alone {
    every week in 0..alone.weeks.size { next_plan.assigned_to(week) == plan.assigned_to(week) }
  }
}

fn serves_as_many(one: Reserve, other: Reserve) -> Bool {
  claim if result {
    one.weeks.size == other.weeks.size and every week in 0..one.weeks.size {
      one.shared_out.promised(week) == other.shared_out.promised(week)
    }
  }

  one.weeks.size == other.weeks.size and every week in 0..one.weeks.size {
    one.shared_out.served(week) == other.shared_out.served(week)
  }
}

// Goes by all the adults of the flown ones' tray and day. Insects that are to be moved for one week
// can't stand in for another's, and nor can those that are held for a later move.
fn reservation_of(flown: Adults, reserve: Reserve, moved: AfterBreeders) -> Reservation {
  at = reserve.supply.find_where(source => {
    source.tray_id == flown.tray_id and source.lot.day == flown.day and not source.is_forecast()
  }) else return Reservation { reserved: 0, spare: 0 }

  var lots = moved.draft.shared_out.stocks.map(stock => stock.remaining())
  demands = reserve.weeks + moved.hold.demands
  with_them = count_served(lots, demands)
  lots[at].moths = 0
  reserved = with_them - count_served(lots, demands)
  Reservation { reserved, spare: reserve.supply[at].lot.moths - reserved }
}

// Returns how many of these moths the demands would be given in all.
fn count_served(lots: [Lot], demands: [Demand]) -> Int {
  share_out(lots, demands).stocks.sum(stock => stock.lot.moths - stock.spare)
}
