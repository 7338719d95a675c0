// Tests a plan's moves against slow models, which try every move that could be made.
import ./allocation { Allocation, Need }
import ./development { Celsius }
import ./drawn_labs { draw_one_tray, draw_thin_colony }
import ./fixtures { is_any_week_shorter, provision_for, incubator }
import ./forecast { Brood }
import ./lab { Lab }
import ./moves { IncubatorStatus }
import ./planner { make_plan }
import ./seasons { Season }
import ./survival

// ## For a booking, with a spread

// Tries every split of the lab's one tray into its one incubator. Returns the most moths that
// booking 1 could have, and the fewest insects that it takes.
fn best_split(state: Lab) -> (Int, Int) {
  (tray, unmoved) = (state.broods[0], make_plan(Lab { ..state, incubators: [] }))
  (wish, assigned) = (
    provision_for(unmoved, :experiment(1)).demand.need,
    provision_for(unmoved, :experiment(1)).assigned(),
  )

  // These are the tray's moths that each demand has. Booking 1's are last.
  promised = unmoved.provisions.map(provision => Need {
    window: provision.demand.need.window,
    moths: provision.shares.filter(share => share.source.is_forecast()).sum(share => share.moths),
  })

  (moved, last) = (Brood { ..tray, celsius: state.incubators[0].celsius }, promised.size - 1)
  suits_better = twentieths_for(wish, state, moved) > twentieths_for(wish, state, tray)
  var best: (Int, Int) = (assigned, 0)
  for count in 1..=tray.count {
    var stay = Allocation(state.forecast_of(Brood { ..tray, count: tray.count - count }).lots())
    for need in promised { stay.add(need) }

    given_up = promised[last].moths - stay.served(last)
    if any at in 0..last { stay.served(at) < promised[at].moths } { break }
    if given_up > 0 and not suits_better { break }

    lots = state.forecast_of(Brood { ..moved, count }).lots()
    from_move = lots.filter(lot => wish.window.has(lot.day)).sum(lot => lot.moths)
    in_all = min(assigned - given_up + from_move, wish.moths)
    if in_all > best.0 { best = (in_all, count) }
  }

  best
}

fn twentieths_for(need: Need, state: Lab, tray: Brood) -> Int {
  state.forecast_of(tray).spread.due.count(due => due is some(day) and need.window.has(day))
}

fn planned_split(state: Lab) -> (Int, Int) {
  plan = make_plan(state)
  provision = provision_for(plan, :experiment(1))
  (provision.assigned() + provision.from_moves, plan.moves.list.sum(move => move.count()))
}

// In these, a week has to take other days of the tray for the most to go.
test "no split is missed in the drawn labs where one was" {
  state = draw_one_tray(each(20, 73, 277))
  expect planned_split(state) == best_split(state)
}

test "each of the first 200 such labs has the best split" {
  set_time_limit(120s)
  for seed in 0..200 {
    state = draw_one_tray(u64(seed))
    expect planned_split(state) == best_split(state)
  }
}

test "a booking's move is the smallest of the splits that give it the most" (seed: u64) {
  state = draw_one_tray(seed)
  expect planned_split(state) == best_split(state)
}

// Whether the plan fills booking 1 if one split would, with incubators at other temperatures too.
fn is_filled_if_it_can_be(take state: Lab) -> Bool {
  for celsius in [18, 21, 27, 29] {
    state.incubators.push(incubator(celsius, Celsius.units(celsius * 10)))
  }

  provision = provision_for(make_plan(state), :experiment(1))
  provision.short == 0 or state.incubators.all(place => {
    best_split(Lab { ..state, incubators: [place] }).0 < provision.demand.need.moths
  })
}

test "a booking that one split would fill is filled, whichever incubator that's in" (seed: u64) {
  expect is_filled_if_it_can_be(draw_one_tray(seed))
}

// ## For a week, with no spread

// Makes the plan's moves, and then tries moving two more moths from each tray to each incubator.
// One alone could be lost to rounding. Returns whether that helps a week, at no cost to another.
fn is_a_move_missed(take state: Lab) -> Bool {
  var season = Season { state, luck: :worst }
  plan = season.plan()
  season.make_moves(plan)

  // The place that a move frees isn't offered to another in the same plan.
  for move in plan.moves.list { season.state.incubators[move.to].trays += 1 }

  moved = Lab { ..season.state, incubators: [] }
  before = make_plan(moved)
  for IncubatorStatus { celsius, capacity, trays, .. } in season.state.incubators {
    if trays >= capacity { continue }

    for at, tray in moved.broods {
      count = survival.needed_for(2, moved.forecast_of(tray).chance)
      if count > tray.count { continue }

      var tried = copy moved
      tried.broods[at].count -= count
      if is_any_week_shorter(make_plan(tried), before) { continue }

      day = moved.colony.growth.days_to_emerge(tray.heat, celsius) else continue
      if before.provisions.any(week => week.short > 0 and week.demand.need.window.has(day)) {
        return true
      }
    }
  }

  false
}

// In these, a tray leaves a full incubator.
expect not is_a_move_missed(draw_thin_colony(each(59758, 101146)))

test "no week is left short while insects that the others can do without could be moved for it" (
  seed: u64,
) {
  expect not is_a_move_missed(draw_thin_colony(seed))
}
