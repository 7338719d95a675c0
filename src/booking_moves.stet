// Chooses moves for the bookings that are too late for eggs, once every demand has been served. The
// search here is for trays that emerge on one day, and steering.stet has the one for a spread.
import ./candidates { Candidates }
import ./draft { Draft }
import ./hold { Hold }
import ./steering

// The bookings are the draft's needs from the position `first` on.
pub fn move_for_bookings(edit draft: Draft, first: Size, hold: Hold, tried: Candidates) {
  proved require draft.has_exact_outlook()

  claim draft.has_same_lab(old draft) and draft.has_exact_outlook()

  // A move never costs an earlier need any of the moths that it was promised. With no spread, it
  // costs no need any. With one, `steer` says that only its own booking can give some up.
  claim draft.shared_out.serves_earlier_alike(old draft.shared_out, first)
  claim draft.moves.timing.is_spread() or draft.shared_out.serves_alike(old draft.shared_out)

  is_move_wanted = any booking in first..draft.shared_out.needs.size { draft.wants_a_move(booking) }
  if not is_move_wanted { return }

  draft.loosen(tried.trays)
  if draft.moves.timing.is_spread() {
    steering.move_by_day(edit draft, first, hold, tried)
  } else {
    move_spare_insects(edit draft, first, hold, tried)
  }
}

// Bookings can't free any more of a tray, so one that has no moth to spare isn't tried again.
fn move_spare_insects(edit draft: Draft, first: Size, hold: Hold, take tried: Candidates) {
  claim draft.only_moves_more_than(old draft)

  tried.drop_spent_trays(draft)
  for booking in first..draft.shared_out.needs.size {
    if not draft.wants_a_move(booking) { continue }

    for choice in tried.due_for(booking, draft, tray => draft.spare_moths(tray)) {
      (spare, extra) = (draft.spare_insects(choice.tray), hold.extra_for(draft.moves, choice))
      if spare <= extra or draft.crop_of(choice, booking).moths(spare - extra) == 0 { continue }

      at = draft.begin_move(choice, extra) else continue
      draft.fill_move(at, booking)
      tried.drop_if_spent(draft, choice.tray)
      if draft.lacking(booking) == 0 { break }
    }
  }
}
