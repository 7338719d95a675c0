// Tests that follow plans for weeks, to see that later plans keep what the first ones promised.
import ./drawn_labs {
  draw_busy_lab, draw_cramped_lab, draw_lab, draw_lossy_lab, draw_mortal_lab, draw_spread_lab,
  with_drawn_timing,
}
import ./fixtures { brood, plain_lab }
import ./lab { Lab, Purpose }
import ./seasons { Luck, Season }

// ## No demand ends up shorter

// Returns the first demand that a plan shows shorter than it was promised, with the day. The keeper
// follows either each day's plan, or only the first.
pub fn broken_promise(
  take state: Lab,
  follows_each_plan: Bool,
  luck: Luck = :worst,
  learns: Bool = false,
) -> (Int, Purpose)? {
  require follows_each_plan or not learns

  var season = Season { state, luck }
  first = season.plan()
  var promised = season.shortfalls(first)
  for today in 0..56 {
    // New rates are news, which may change a shortfall. The deaths that taught them mustn't have.
    if learns and season.learned_rates() != season.state.rates {
      unlearned = season.plan()
      if season.shorter_than(promised, unlearned) is some(purpose) { return (today, purpose) }
      season.state.rates = season.learned_rates()
      season.emerge()  // Any more that are now expected today come out today.
      promised.clear()
    }

    morning = season.plan()
    if follows_each_plan or today == 0 { season.make_moves(morning) }
    season.start_eggs(
      if follows_each_plan { morning.eggs_by_day().get(0) } else { first.eggs_by_day().get(today) }
    )

    if season.shorter_than(promised, morning) is some(purpose) { return (today, purpose) }
    if follows_each_plan { promised = season.shortfalls(morning) }

    evening = season.plan()
    if season.shorter_than(promised, evening) is some(purpose) { return (today, purpose) }
    is_followed = evening.moves.list.is_empty() and not evening.eggs_by_day().has(0)
    if follows_each_plan and is_followed { promised = season.shortfalls(evening) }

    // New rates can leave a tray ahead of its forecast, which is a limit in README.md.
    if learns and season.is_any_tray_ahead() { promised.clear() }

    season.take_moths(evening)
    season.lose_adults(evening)
    season.next_day()
  }

  none
}

// In the first, a place comes free. In the other, a split for the breeders loses a moth to
// rounding.
test "promises are kept in the drawn labs that once broke them" {
  expect broken_promise(draw_lab(each(274, 2050)), follows_each_plan: each(true, false)) is none
}

test "if the plan is followed, no later plan shows a demand shorter" (seed: u64) {
  set_time_limit(120s)
  expect broken_promise(draw_lab(seed), follows_each_plan: each(true, false)) is none
}

test "a drawn season does lose eggs and larvae, and learns from them" {
  var season = Season {
    state: Lab { ..plain_lab(), broods: [brood(1, 200, 0)] },
    luck: each(Luck.all),
  }

  season.state.colony.guessed_survival.egg = 0.25
  for _ in 0..42 { season.next_day() }

  fates = season.fates[1]
  expect fates.egg.died == 40 and fates.emerged >= 100
  expect fates.larva.died >= if season.luck == :worst { 60 } else { 50 }
  expect season.learned_rates().egg == 0.75
}

test "the plan keeps its word while eggs and larvae die" (seed: u64, luck: Luck) {
  set_time_limit(120s)
  expect broken_promise(draw_lossy_lab(seed), each(true, false), luck) is none
}

test "the plan keeps its word between one change in learned survival and the next" (
  seed: u64,
  luck: Luck,
) {
  set_time_limit(120s)
  expect broken_promise(draw_lossy_lab(seed), true, luck, learns: true) is none
}

test "the plan keeps its word while adults die" (seed: u64, luck: Luck) {
  set_time_limit(120s)
  expect broken_promise(draw_mortal_lab(seed), each(true, false), luck) is none
}

test "the plan keeps its word while trays emerge day by day" (seed: u64, luck: Luck) {
  set_time_limit(120s)
  expect broken_promise(draw_spread_lab(seed), each(true, false), luck) is none
}

test "the plan keeps its word while trays emerge day by day, and adults die" (
  seed: u64,
  luck: Luck,
) {
  set_time_limit(120s)
  state = with_drawn_timing(draw_mortal_lab(seed), seed)
  expect broken_promise(state, each(true, false), luck) is none
}

test "the plan keeps its word while trays emerge day by day, and survival is learned" (
  seed: u64,
  luck: Luck,
) {
  set_time_limit(120s)
  expect broken_promise(draw_spread_lab(seed), true, luck, learns: true) is none
}

// These broke by rounding in what's held, or by an exchange for moths that were held.
test "promises are kept in the spread labs that once broke them" {
  set_time_limit(120s)
  seed: u64 = each(1030, 2897, 4535, 4849, 6002, 6701, 10413)
  expect broken_promise(draw_spread_lab(seed), each(true, false), each(Luck.all)) is none
}

test "the plan keeps its word while bookings compete for a few trays" (seed: u64, luck: Luck) {
  set_time_limit(120s)
  expect broken_promise(draw_busy_lab(seed), each(true, false), luck) is none
}

// In these, a week would take a day that a booking gives up. That booking is still short, and could
// then have had a later one's moths by an exchange with the week.
test "promises are kept in the busy labs where a booking's move could break them" {
  expect broken_promise(draw_busy_lab(each(26, 319, 760)), true, each(Luck.all)) is none
}

// ## No booking costs a later breeder

// Returns the breeders that are caged in each of seven weeks, by a keeper who follows each plan.
fn breeders_caged(take state: Lab) -> List<Int> {
  var season = Season { state, luck: :worst }, caged = List<Int>()
  while caged.size < 7 {
    morning = season.plan()
    season.make_moves(morning)
    season.start_eggs(morning.eggs_by_day().get(0))
    season.take_moths(season.plan())
    if season.state.monday == -6 { caged.push(season.state.bred_this_week) }

    season.next_day()
  }

  caged
}

fn do_bookings_cost_a_later_breeder(state: Lab) -> Bool {
  (booked, unbooked) = (breeders_caged(state), breeders_caged(Lab { ..state, bookings: [] }))
  any week, caged in booked { caged < unbooked[week] }
}

// About one lab in a hundred puts this to the test, so a short run could miss them all. The seeds
// are fixed because rounding costs a rare lab a breeder or two, which is a limit in README.md.
test "no week ends with fewer breeders than if nothing were booked, in the first cramped labs" {
  set_time_limit(120s)
  (first, has_spread) = (each(0, 100, 200, 300), each(false, true))
  for seed in first..first + 100 {
    expect not do_bookings_cost_a_later_breeder(draw_cramped_lab(u64(seed), has_spread))
  }
}
