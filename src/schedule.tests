import random
import ./allocation { Lot, Need, Window }
import ./development { DegreeDays, Growth }
import ./fixtures { hawkmoth }
import ./survival { Chance }
import ./timing { Timing }

// Returns a schedule with no starts yet, for a few needs at about the time that today's eggs would
// emerge. Each need is a rival of those after it.
fn draw_schedule(seed: u64) -> Schedule {
  var rng = random.new(seed)
  growth = Growth { ..hawkmoth, spread_degree_days: DegreeDays.units(rng.between(200, 900)) }
  rearing = Rearing {
    spread: Timing(growth, []).spread(growth, 0, 25),
    chance: Chance.units(rng.between(2000, 10_000)),
  }

  lots = List.filled_by(rng.below(6), _ => Lot { day: rng.between(38, 52), moths: rng.below(30) })
  needs = List.filled_by(rng.between(1, 5), _ => {
    first = rng.between(36, 50)
    Need { window: Window { first, last: first + rng.below(8) }, moths: rng.between(1, 40) }
  })

  outlook = Outlook(lots, needs)
  earlier = Rivals(List.filled(needs.size, true))
  Schedule { starts: List.filled(needs.size, []), outlook, rearing, later: outlook, earlier }
}

// Returns what a need would lack if all the moths were shared out afresh, with those of this start
// that it counts on. Those are the right age or, if it's for an exchange, the others.
fn Schedule.lacking_with(self, at: Size, start: Start, is_for_exchange: Bool) -> Int {
  needs = @later.shared_out.needs
  var lots = @later.shared_out.assigned_lots()
  for days in @rearing.spread.days() {
    if needs[at].window.has(start.day + days) == is_for_exchange { continue }

    moths = start.eggs * @rearing.chance.units * @rearing.spread.twentieths_on(days) / 200_000
    lots.push(Lot { day: start.day + days, moths })
  }

  Outlook(lots, needs).lacking[at]
}

test "with a spread, a start has the fewest eggs that give what it makes up" (seed: u64) {
  var schedule = draw_schedule(seed)
  due = schedule.rearing.days() else panic("they can be due")

  // The needs have their starts in turn, with some left out to compete for the others' moths.
  for at, need in copy schedule.outlook.shared_out.needs {
    if (seed >> at) % 3 == 0 { continue }

    (before, day) = (copy schedule, max(need.window.middle(), due))
    schedule.start_for(at, day)
    start = schedule.starts[at].first() else continue
    is_for_exchange = not need.window.has(day)
    lacking = before.lacking_with(at, start, is_for_exchange)
    expect lacking == before.lacking_with(at, Start { ..start, eggs: 1_000_000 }, is_for_exchange)

    // It isn't promised what it would take from an earlier start, so it has eggs for those too.
    fewer = Start { ..start, eggs: start.eggs - 1 }
    made_up = before.outlook.lacking[at] - schedule.outlook.lacking[at]
    expect before.lacking_with(at, fewer, is_for_exchange) > lacking
      or before.rearing.crop(start.day, need.window).moths(fewer.eggs) < made_up
  }
}
