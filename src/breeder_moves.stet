// Chooses moves for the weeks that are too late for eggs, before any experiment is served. These go
// by the day that a move is due on.
import ./candidates { Candidates }
import ./draft { Draft }
import ./hold { Hold }
import ./lab { Demand, Lab }
import ./moves { Choice }
import ./reserve { Reserve }
import ./shortage { Shortage }

// The weeks' moths and moves, what's held for their later moves, and what a booking's may try.
pub data AfterBreeders { draft: Draft, hold: Hold, candidates: Candidates }

// The moves spare the trays that experiments could use, unless some week would then get fewer moths
// than if nothing were booked, or might lose a place.
pub fn move_for_breeders(state: Lab, reserved: Reserve, experiments: [Demand]) -> AfterBreeders {
  proved require reserved.is_for(state)

  claim result.draft.is_for(state, reserved, [])

  // No week is known to be short yet, so this only says what would be held for one.
  (start, shortage) = (Draft(state, reserved), Shortage(state, []))
  any_tray = Candidates(start.moves)
  if experiments.is_empty() {
    draft = as_if_unbooked(start, any_tray, shortage)
    return AfterBreeders { draft, hold: Hold.nothing(state), candidates: any_tray }
  }

  sparing = any_tray.sparing(experiments, start)
  unbooked = as_if_unbooked(start, any_tray, shortage)
  considerate = with_hold(state, with_spare_insects_first(start, sparing, shortage), sparing)
  if considerate.is_as_good_as(unbooked) { return considerate }

  with_hold(state, unbooked, sparing)
}

fn with_hold(state: Lab, take draft: Draft, tried: Candidates) -> AfterBreeders {
  claim result.draft.serves_alike(old draft)

  hold = draft.hold_back(state)

  // A booking can't even join a move for the breeders there, which would take its place for longer.
  AfterBreeders { candidates: tried.without_incubators(hold.crowded), draft, hold }
}

// Returns whether its moves give each week as many moths as the other's, and take no more of the
// places that the breeders might need later.
fn AfterBreeders.is_as_good_as(self, other: Draft) -> Bool {
  (its, others) = (@draft.moves, other.moves)
  (every week in 0..other.shared_out.needs.size { its.moths_for(week) >= others.moths_for(week) })
    and @hold.crowded.all(incubator => its.arrivals[incubator] <= others.arrivals[incubator])
}

// ## The two searches

fn as_if_unbooked(take draft: Draft, tried: Candidates, shortage: Shortage) -> Draft {
  claim result.serves_alike(old draft)

  for week in 0..draft.shared_out.needs.size {
    if draft.wants_a_move(week) { move_by_exchange(edit draft, week, tried, shortage) }
  }

  draft
}

// An exchange uses up moths that might have suited an experiment, so here it's a last resort.
fn with_spare_insects_first(take draft: Draft, tried: Candidates, shortage: Shortage) -> Draft {
  claim result.serves_alike(old draft)

  for week in 0..draft.shared_out.needs.size {
    if draft.wants_a_move(week) { move_spare_insects(edit draft, week, tried, shortage) }
    if draft.wants_a_move(week) { move_by_exchange(edit draft, week, tried, shortage) }
  }

  draft
}

// ## One week

fn move_spare_insects(edit draft: Draft, week: Size, tried: Candidates, shortage: Shortage) {
  claim draft.serves_alike(old draft)

  for choice in tried.due_for(week, draft, tray => draft.spare_moths(tray)) {
    try_move(edit draft, week, choice, shortage)
    if draft.lacking(week) == 0 { return }
  }
}

// This may take insects that another week was given, if spare moths can stand in for them.
fn move_by_exchange(edit draft: Draft, week: Size, tried: Candidates, shortage: Shortage) {
  claim draft.serves_alike(old draft)

  var tied_days = Set<Int>()
  for choice in tried.due_for(week, draft, tray => draft.moves.moths_left_in(tray)) {
    if not draft.moves.has_room_for(choice) { continue }

    count = draft.crop_of(choice, week).fewest_for(draft.lacking(week))
    draft.free(choice.tray, count, edit tied_days)
    try_move(edit draft, week, choice, shortage)
    if draft.lacking(week) == 0 { return }
  }
}

// Moves a tray's spare insects for a week. If they'd only give it part of what it lacks, they
// mustn't cost more moths than are held for that part.
fn try_move(edit draft: Draft, week: Size, choice: Choice, shortage: Shortage) {
  claim draft.serves_alike(old draft)

  spare = draft.spare_insects(choice.tray)
  if spare == 0 { return }

  given = draft.crop_of(choice, week)
  moths = given.moths(spare)
  if moths == 0 { return }

  is_part = moths < draft.lacking(week)
  if is_part and not shortage.covers(given.fewest_for(moths), given.chance, moths) { return }

  if draft.begin_move(choice, extra: 0) is some(at) { draft.fill_move(at, week) }
}
