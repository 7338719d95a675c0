// What a tray's days add up to, and what a split does to them.
//
// Here 200_000 is the parts in a millionth of an adult: ten-thousandths of a chance, by twentieths.
part of forecast

// A tray's days together never promise more adults than it has insects, or than it's expected to
// have left: the survivors of its whole brood, with no margin, less those that have come out.
pub proof fn days_fit_the_tray(expected: Forecast) {
  spec survivors =
    (expected.count * 1_000_000 + expected.emerged.units) * expected.full_chance.units
  claim if expected.lots() returns lots {
    lots.sum(lot => lot.moths) <= expected.count
      and lots.sum(lot => lot.moths) * 10_000_000_000
        <= max(survivors - expected.emerged.units * 10_000, 0)
  }

  if expected.lots() returns lots { lots_fit(expected, lots) }
}

proof fn lots_fit(expected: Forecast, lots: [Lot]) {
  require timing.is_ascending(lots.map(lot => lot.day))
  require every lot in lots { lot.moths == expected.moths_on(lot.day) }

  claim lots.sum(lot => lot.moths) * parts_per_moth <= expected.parts_left()

  spec due_later = 20 - expected.spread.count_on(0)
  spec later = min(expected.parts_left(), expected.per_twentieth(expected.chance) * due_later)
  spec later_moths = lots.sum(lot => if lot.day == 0 { 0 } else { lot.moths })
  later_lots_fit(expected, lots, later, due_later)
  prove if lots.last() is some(last) { due_later_by(expected.spread, last.day) <= due_later }
  prove later_moths * parts_per_moth <= later by { cases due_later }
}

// How many twentieths are due after today, and by a day.
spec fn due_later_by(spread: Spread, day: Int) -> Int {
  spread.due.count(due => due is some(its) and its != 0 and its <= day)
}

proof fn later_lots_fit(expected: Forecast, lots: [Lot], later: Int, due_later: Int) {
  require timing.is_ascending(lots.map(lot => lot.day))
  require every lot in lots { lot.moths == expected.moths_on(lot.day) }
  require due_later == 20 - expected.spread.count_on(0)
  require later == min(expected.parts_left(), expected.per_twentieth(expected.chance) * due_later)

  spec later_moths = lots.sum(lot => if lot.day == 0 { 0 } else { lot.moths })
  claim lots.sum(lot => lot.moths)
    <= later_moths + if lots.any(lot => lot.day == 0) { expected.moths_on(0) } else { 0 }
  claim later > 0 or later_moths == 0
  claim if lots.last() is some(last) {
    later_moths * due_later * parts_per_moth <= later * due_later_by(expected.spread, last.day)
  }

  if lots.last() is some(last) {
    spec earlier = lots[..lots.size - 1]
    later_lots_fit(expected, earlier, later, due_later)
    spec on_last = if last.day == 0 { 0 } else { expected.spread.count_on(last.day) }
    prove last.day == 0 or last.moths * due_later * parts_per_moth <= later * on_last
    prove on_last <= due_later_by(expected.spread, last.day)
    if earlier.last() is some(before) {
      prove before.day < last.day
      prove due_later_by(expected.spread, before.day) + on_last
        <= due_later_by(expected.spread, last.day)
    }
  }
}

// Splitting a tray never adds a moth to any day. It loses at most one of today's, and of any day's
// if every twentieth needs the same heat, or in a simple case. What it requires is what
// `emergence.histories` and `emergence.split_keeps_the_adults` claim.
pub proof fn split_keeps_the_forecast(
  whole: Brood,
  taken: PositiveCount,
  old_tray: History,
  new_tray: History,
  colony: Colony,
  rates: Survival,
  timing: Timing,
  day: Int,
) {
  require taken <= whole.count
    and emergence.are_shares(old_tray, new_tray, whole.count - taken, taken)
  require old_tray.emerged.units + new_tray.emerged.units == whole.emerged.units
  require whole.turnouts.days.is_empty() or whole.count <= whole.turnouts.count

  spec moved = Brood { ..whole, count: taken, emerged: new_tray.emerged }
  spec left = Brood { ..whole, count: whole.count - taken, emerged: old_tray.emerged }
  claim if whole.forecast(colony, rates, timing) returns before
      and moved.forecast(colony, rates, timing) returns gone
      and left.forecast(colony, rates, timing) returns kept {
    gone.moths_on(day) + kept.moths_on(day) <= before.moths_on(day)
      and if day == 0
          or (timing.is_uniform() and whole.has_only_past_turnouts())
          or is_simple(before) {
            gone.moths_on(day) + kept.moths_on(day) >= before.moths_on(day) - 1
          }
  }

  if whole.forecast(colony, rates, timing) returns before
      and moved.forecast(colony, rates, timing) returns gone
      and left.forecast(colony, rates, timing) returns kept {
    if whole.turnouts.in_margin(timing, before.chance, before.full_chance) returns parts
        and not whole.turnouts.days.is_empty() {
      margin_is_shared(parts, whole.count, taken, whole.turnouts.count)
    }

    parts_add_no_moth(before, gone, kept, day)
    if is_simple(before) { parts_lose_one(before, gone, kept, day) }
    parts_lose_one_today(before, gone, kept)
  }
}

// Whether its adults came out by today, as those of any tray that's loaded did.
spec fn Brood.has_only_past_turnouts(self) -> Bool {
  every turnout in @turnouts.days { turnout.heat <= @heat }
}

// Whether `part` is the share of `all` that goes with `count` of `of_all` insects, to within one.
spec fn is_share(part: Int, all: Int, count: Int, of_all: Int) -> Bool {
  -of_all < part * of_all - all * count <= count
}

proof fn margin_is_shared(parts: Parts, count: Count, taken: PositiveCount, of_all: Count) {
  require taken <= count <= of_all

  spec all = share_of(parts, count, of_all)
  spec (gone, kept) = (share_of(parts, taken, of_all), share_of(parts, count - taken, of_all))
  claim gone + kept <= all <= gone + kept + 1
  claim is_share(gone, all, taken, count) and is_share(kept, all, count - taken, count)

  // Each part is rounded down by itself.
  floors_are_shares(parts, count, taken, of_all, all, gone)
  floors_are_shares(parts, count, count - taken, of_all, all, kept)
}

proof fn floors_are_shares(parts: Int, count: Int, taken: Int, of_all: Int, all: Int, part: Int) {
  require 0 <= taken <= count and count >= 1 and of_all >= 1
  require all * of_all <= parts * count < (all + 1) * of_all
  require part * of_all <= parts * taken < (part + 1) * of_all

  claim is_share(part, all, taken, count)
}

// Whether two forecasts are those of a tray's two parts.
spec fn are_parts(whole: Forecast, gone: Forecast, kept: Forecast) -> Bool {
  gone.count >= 1
    and gone.count + kept.count == whole.count
    and gone.emerged.units + kept.emerged.units == whole.emerged.units
    and gone.emerged.units == whole.emerged.units * gone.count / whole.count
    and gone.in_margin + kept.in_margin <= whole.in_margin
    and is_share(gone.in_margin, whole.in_margin, gone.count, whole.count)
    and is_share(kept.in_margin, whole.in_margin, kept.count, whole.count)
    and every part in [gone, kept] {
      part.spread == whole.spread
        and part.chance == whole.chance
        and part.full_chance == whole.full_chance
    }
}

// The parts that are left of a tray's brood, if `rate` of each 200,000 emerge.
spec fn left_at(expected: Forecast, rate: Int, counts_margin: Bool) -> Int {
  (expected.count * 1_000_000 + expected.emerged.units) * rate
    - expected.emerged.units * 200_000
    + if counts_margin { expected.in_margin } else { 0 }
}

// Whether the new tray has its share of `all`, and the old one lacks under a millionth of an adult.
spec fn are_near_shares(went: Int, stayed: Int, all: Int, taken: Int, count: Int) -> Bool {
  went * count > all * taken - count
    and stayed * count > all * (count - taken) - (count - 1) * 200_000 - count
}

// Each part has its share of what's left, give or take a millionth of an adult. So if one's is
// below zero and isn't counted, the other's is under one adult.
proof fn parts_are_alike(
  whole: Forecast,
  gone: Forecast,
  kept: Forecast,
  rate: Int,
  counts_margin: Bool,
) {
  require are_parts(whole, gone, kept) and 0 <= rate <= 200_000

  spec all = left_at(whole, rate, counts_margin)
  spec (went, stayed) = (left_at(gone, rate, counts_margin), left_at(kept, rate, counts_margin))
  claim went + stayed <= all
  claim if went < 0 { stayed < parts_per_moth }
  claim if stayed < 0 { went < parts_per_moth }
  claim are_near_shares(went, stayed, all, gone.count, whole.count)

  spec error = whole.emerged.units * gone.count - gone.emerged.units * whole.count
  spec drift = error * (200_000 - rate)
  prove 0 <= drift <= (whole.count - 1) * 200_000

  // Rounding the new tray's adults down favors it, and costs the old tray as much.
  prove -whole.count < went * whole.count - all * gone.count - drift <= gone.count
  prove -whole.count < stayed * whole.count - all * kept.count + drift <= kept.count
  one_is_small(whole.count, gone.count, all, went, stayed, drift)
}

proof fn one_is_small(count: Int, taken: Int, all: Int, went: Int, stayed: Int, drift: Int) {
  require 1 <= taken <= count <= 1_000_000 and 0 <= drift <= (count - 1) * 200_000
  require went + stayed <= all and (taken < count or drift == 0)
  require -count < went * count - all * taken - drift <= taken
  require -count < stayed * count - all * (count - taken) + drift <= count - taken

  claim if went < 0 { stayed < parts_per_moth }
  claim if stayed < 0 { went < parts_per_moth }
}

proof fn parts_add_no_moth(whole: Forecast, gone: Forecast, kept: Forecast, day: Int) {
  require are_parts(whole, gone, kept)

  claim gone.moths_on(day) + kept.moths_on(day) <= whole.moths_on(day)

  spec due_later = 20 - whole.spread.count_on(0)
  spec (counted, full) = (whole.chance.units * 20, whole.full_chance.units * 20)
  spec less = if day == 0 { whole.chance.units * due_later } else { 0 }
  parts_are_alike(whole, gone, kept, counted - less, true)
  parts_are_alike(whole, gone, kept, full - less, false)
  moths_by_parts(whole, day, less)
  moths_by_parts(gone, day, less)
  moths_by_parts(kept, day, less)
  if day != 0 and due_later > 0 {
    later_days_add_up(
      later_parts(whole),
      later_parts(gone),
      later_parts(kept),
      whole.spread.count_on(day),
      due_later,
    )
  }
}

spec fn least_left(expected: Forecast, less: Int) -> Int {
  max(
    min(
      left_at(expected, expected.chance.units * 20 - less, true),
      left_at(expected, expected.full_chance.units * 20 - less, false),
    ),
    0,
  )
}

spec fn later_parts(expected: Forecast) -> Int {
  spec brood = expected.count * 1_000_000 + expected.emerged.units
  min(least_left(expected, 0), brood * expected.chance.units * (20 - expected.spread.count_on(0)))
}

proof fn moths_by_parts(expected: Forecast, day: Int, less: Int) {
  spec due_later = 20 - expected.spread.count_on(0)

  require less == if day == 0 { expected.chance.units * due_later } else { 0 }

  claim if day == 0 {
    expected.moths_on(day) == least_left(expected, less) / parts_per_moth
  }

  claim if day != 0 and due_later == 0 { expected.moths_on(day) == 0 }
  claim if day != 0 and due_later > 0 {
    expected.spread.count_on(day) <= due_later
      and expected.moths_on(day)
        == later_parts(expected) * expected.spread.count_on(day) / (due_later * parts_per_moth)
  }
}

proof fn later_days_add_up(all: Int, went: Int, stayed: Int, twentieths: Int, due_later: Int) {
  require 0 <= twentieths <= due_later
    and 1 <= due_later <= 20
    and all >= 0
    and went >= 0
    and stayed >= 0
  require went + stayed <= all or (went < parts_per_moth and stayed < parts_per_moth)

  spec per_moth = due_later * parts_per_moth
  claim went * twentieths / per_moth + stayed * twentieths / per_moth <= all * twentieths / per_moth
}

proof fn days_cancel(units: Int, due_later: Int) {
  require units >= 0 and 1 <= due_later <= 20

  claim units * 1_000_000 * due_later / (due_later * parts_per_moth) == units / 200_000
}

proof fn parts_lose_one_today(whole: Forecast, gone: Forecast, kept: Forecast) {
  require are_parts(whole, gone, kept)

  claim gone.moths_on(0) + kept.moths_on(0) >= whole.moths_on(0) - 1

  spec less = whole.chance.units * (20 - whole.spread.count_on(0))
  spec (counted, full) = (whole.chance.units * 20 - less, whole.full_chance.units * 20 - less)
  moths_by_parts(whole, 0, less)
  moths_by_parts(gone, 0, less)
  moths_by_parts(kept, 0, less)

  // Each tray goes by the lower of two amounts, and the two trays may not go by the same one.
  spec moths = least_left(whole, less) / parts_per_moth
  if moths > 0 {
    parts_are_near_shares(whole, gone, kept, counted, true, moths)
    parts_are_near_shares(whole, gone, kept, full, false, moths)
    spec went = min(left_at(gone, counted, true), left_at(gone, full, false))
    spec stayed = min(left_at(kept, counted, true), left_at(kept, full, false))
    near_shares_lose_one(went, stayed, moths, gone.count, whole.count)
  }
}

proof fn parts_are_near_shares(
  whole: Forecast,
  gone: Forecast,
  kept: Forecast,
  rate: Int,
  counts_margin: Bool,
  moths: Int,
) {
  require are_parts(whole, gone, kept) and 0 <= rate <= 200_000
  require moths * parts_per_moth <= left_at(whole, rate, counts_margin)

  spec (went, stayed) = (left_at(gone, rate, counts_margin), left_at(kept, rate, counts_margin))
  claim are_near_shares(went, stayed, moths * parts_per_moth, gone.count, whole.count)

  parts_are_alike(whole, gone, kept, rate, counts_margin)
}

// If the new tray's share falls short of a whole moth, it does so by a millionth or more, since a
// tray has at most a million insects. The old tray has that much over, which covers what it lacks.
proof fn near_shares_lose_one(went: Int, stayed: Int, moths: Int, taken: Int, count: Int) {
  require 1 <= taken <= count <= 1_000_000
  require are_near_shares(went, stayed, moths * parts_per_moth, taken, count)

  claim max(went, 0) / parts_per_moth + max(stayed, 0) / parts_per_moth >= moths - 1

  spec next = max(went, 0) / parts_per_moth + 1
  prove went * count <= (next * parts_per_moth - 1) * count

  // Both sides are whole numbers, which is where the millionth comes from.
  prove moths * taken <= next * count - 1
  prove stayed * count > (moths - next) * parts_per_moth * count - count
}

// Whether no adult has gone to a margin, and none has come out while the tray is only partly due.
// Otherwise a split's millionths can fall on either side of what's forecast for today.
spec fn is_simple(expected: Forecast) -> Bool {
  expected.in_margin == 0
    and (expected.emerged == 0
      or expected.spread.count_on(0) == 0
      or expected.spread.count_on(0) == 20)
}

proof fn parts_lose_one(whole: Forecast, gone: Forecast, kept: Forecast, day: Int) {
  require are_parts(whole, gone, kept) and is_simple(whole)

  claim gone.moths_on(day) + kept.moths_on(day) >= whole.moths_on(day) - 1

  spec due_later = 20 - whole.spread.count_on(0)
  spec less = if day == 0 { whole.chance.units * due_later } else { 0 }
  moths_by_parts(whole, day, less)
  moths_by_parts(gone, day, less)
  moths_by_parts(kept, day, less)
  prove every part in [whole, gone, kept] {
    least_left(part, less) == max(left_at(part, whole.chance.units * 20 - less, false), 0)
  }

  prove least_left(gone, less) + least_left(kept, less) >= least_left(whole, less)
  if day != 0 and due_later > 0 {
    prove later_parts(gone) + later_parts(kept) >= later_parts(whole)
    later_days_lose_one(
      later_parts(whole),
      later_parts(gone),
      later_parts(kept),
      whole.spread.count_on(day),
      due_later,
    )
  }
}

proof fn later_days_lose_one(all: Int, went: Int, stayed: Int, twentieths: Int, due_later: Int) {
  require 0 <= twentieths <= due_later and 1 <= due_later <= 20
  require all >= 0 and went >= 0 and stayed >= 0 and went + stayed >= all

  spec per_moth = due_later * parts_per_moth
  claim went * twentieths / per_moth + stayed * twentieths / per_moth
    >= all * twentieths / per_moth - 1
}
