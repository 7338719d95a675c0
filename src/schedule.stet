// Decides on which day each demand's eggs are started.
//
// Breeders take any moths that they can use. If their own eggs were started after an experiment's,
// they'd take the experiment's moths in between, and it might then be too late to start more. So
// on any day that an experiment counts on, those who come before it get their eggs first.
import ./development { Celsius }
import ./eggs { Rearing, Start }
import ./lab { Demand }
import ./outlook { Outlook }
import ./rivals { Rivals }
import ./shortage { Shortage }

// The starts are by the position of their demand, and the outlook has the moths that they promise.
pub type Schedule {
  pub readonly starts: List<List<Start>>,
  pub readonly outlook: Outlook,
  pub readonly rearing: Rearing,

  // This also has the moths that earlier demands would take from a start, on the days around its
  // due day. They aren't promised those, since a later plan may ask for other eggs. It isn't used
  // if eggs all emerge on one day.
  later: Outlook,
  earlier: Rivals,
}
  claim @starts.size == @outlook.lacking.size

// How many moths its eggs are expected to give on a day.
pub spec fn Schedule.moths_on(self, day: Int) -> Int {
  @starts.sum(starts => @rearing.moths_on(starts, day))
}

// Whether the outlook has gained no more moths than its eggs give, only for demands that have a
// start, and no start has an egg to spare. If eggs all emerge on one day, each demand's are also
// the fewest that give just what it no longer lacks.
pub spec fn Schedule.accounts_for(self, before: Outlook) -> Bool {
  @outlook.shared_out.needs == before.shared_out.needs
    and (every day: Int {
      @outlook.moths_on(day) <= before.moths_on(day) + @moths_on(day)
    })
    and every at, starts in @starts {
      (not starts.is_empty() or @outlook.lacking[at] == before.lacking[at])
        and (every start in starts { @rearing.is_thrifty(start) })
        and if @rearing.spread.is_one_day() {
          @rearing.are_fewest_for(starts, before.lacking[at] - @outlook.lacking[at])
        }
    }
}

spec fn Schedule.adds_to(self, earlier: Schedule) -> Bool {
  @rearing == earlier.rearing
    and @outlook.shared_out.needs == earlier.outlook.shared_out.needs
    and (every at, moths in @outlook.lacking { moths <= earlier.outlook.lacking[at] })
}

// With `has_moths_to_guard`, some of the moths that are moved would be taken by a demand that's
// waiting for its eggs.
pub fn Schedule.new(
  demands: [Demand],
  outlook: Outlook,
  rearing: Rearing,
  has_moths_to_guard: Bool,
) -> Schedule {
  proved require outlook.shared_out.needs == demands.map(demand => demand.need)

  claim result.rearing == rearing and result.accounts_for(outlook)

  // No week or experiment is left short while there's still time for eggs.
  claim every at, demand in demands {
    if demand.purpose is not :held(_) and rearing.can_be_due_by(demand.need.window.last) {
      result.outlook.lacking[at] == 0
    }
  }

  // If an experiment takes another's moths while it waits for eggs, there's time to start more.
  earlier = Rivals(demands.map(demand => {
    demand.purpose is not :experiment(_) or rearing.is_too_late(demand.need.window)
  }))

  var schedule = Schedule {
    starts: List.filled(demands.size, []),
    outlook,
    rearing,
    later: outlook,
    earlier,
  }

  first_experiment = demands.count(demand => demand.purpose is not :experiment(_))

  // Today's eggs can't be flown in these, but can stand in for the moths that others would take.
  late = demands[first_experiment..].count(demand => rearing.is_too_late(demand.need.window))
  if rearing.days() is some(due) {
    would_help = any at in first_experiment..first_experiment + late { outlook.can_use(at, due) }
    if has_moths_to_guard or would_help { schedule.start_early(first_experiment + late, due) }
  }

  by_aim = List.filled_by(demands.size, at => (aim_for(demands[at]), at)).sorted()

  // Sorting leaves no demand out.
  prove every at in 0..demands.size {
    any pair in by_aim { pair.1 == at }
  }

  for done, (aim, at) in by_aim {
    invariant schedule.rearing == rearing and schedule.accounts_for(outlook)
    invariant every pair in by_aim[..done] {
      0 <= pair.1 < demands.size
        and if demands[pair.1].purpose is not :held(_)
            and rearing.can_be_due_by(demands[pair.1].need.window.last) {
              schedule.outlook.lacking[pair.1] == 0
            }
    }

    // What's held only matters on an experiment's day.
    if demands[at].purpose is :held(_) or schedule.outlook.lacking[at] == 0 { continue }

    day = rearing.day_for(demands[at].need.window, aim) else continue
    if at >= first_experiment { schedule.start_early(first_experiment, day) }

    schedule.start_for(at, day)
  }

  schedule
}

// Adds to each day's eggs those that might be moved for the breeders, once they've been started.
pub fn Schedule.allow_for(edit self, short_weeks: Shortage, celsius: Celsius) {
  claim identical(@outlook, old @outlook) and @rearing == old @rearing
  claim every at, starts in @starts { have_no_fewer(starts, (old @starts)[at]) }
  claim every day: Int { @moths_on(day) >= (old self).moths_on(day) }
  claim if short_weeks.is_empty() { @starts == old @starts }

  var days = Set<Int>()
  for edit starts in @starts {
    for edit start in starts {
      if days.has(start.day) { continue }

      days.add(start.day)
      start.eggs += short_weeks.extra(@rearing.chance, 0, celsius, start.day)
    }
  }
}

// Whether they're on the same days as the others, with at least as many eggs.
pub spec fn have_no_fewer(starts: [Start], others: [Start]) -> Bool {
  starts.size == others.size and every at, start in starts {
    start.day == others[at].day and start.eggs >= others[at].eggs
  }
}

// A week's moths emerge before next week's window opens, so that they aren't taken for that week.
fn aim_for(demand: Demand) -> Int {
  window = demand.need.window
  if demand.purpose is :breeders(_) {
    min(window.middle(), window.first + 6)
  } else {
    window.middle()
  }
}

// Starts eggs for all that the demands before the position `end` could gain from moths on `day`.
fn Schedule.start_early(edit self, end: Size, day: Int) {
  proved require @rearing.can_be_due_by(day)

  claim @adds_to(old self)
  claim every before: Outlook {
    if (old self).accounts_for(before) { @accounts_for(before) }
  }

  for at in 0..end { @start_for(at, day) }
}

// Starts eggs for all that a demand could gain from moths on `day`. Every start is made here.
fn Schedule.start_for(edit self, at: Size, day: Int) {
  proved require @rearing.can_be_due_by(day)

  claim @adds_to(old self) and at < @starts.size
  claim every before: Outlook {
    if (old self).accounts_for(before) { @accounts_for(before) }
  }

  claim if @outlook.shared_out.needs[at].window.has(day) { @outlook.lacking[at] == 0 }

  if @rearing.spread.is_one_day() { @start_on_one_day(at, day) } else { @start_spread(at, day) }
}

// Earlier demands have had all that they can use of this day, so its moths all go to this one.
fn Schedule.start_on_one_day(edit self, at: Size, day: Int) {
  proved require @rearing.can_be_due_by(day) and @rearing.spread.is_one_day()

  claim @adds_to(old self) and at < @starts.size
  claim every before: Outlook {
    if (old self).accounts_for(before) { @accounts_for(before) }
  }

  claim if @outlook.shared_out.needs[at].window.has(day) { @outlook.lacking[at] == 0 }

  moths = @outlook.offer(at, day, @outlook.lacking[at])
  if moths > 0 { @starts[at].push(@rearing.start_to_emerge_on(day, moths)) }
}

// Earlier demands may take some of the moths on the days around, so there are enough for them too.
fn Schedule.start_spread(edit self, at: Size, day: Int) {
  proved require @rearing.can_be_due_by(day) and not @rearing.spread.is_one_day()

  claim @adds_to(old self) and at < @starts.size
  claim every before: Outlook {
    if (old self).accounts_for(before) { @accounts_for(before) }
  }

  claim if @outlook.shared_out.needs[at].window.has(day) { @outlook.lacking[at] == 0 }

  (window, lacking) = (@outlook.shared_out.needs[at].window, @outlook.lacking[at])
  if lacking == 0 or not (window.has(day) or @later.can_use(at, day)) { return }

  start_on = day - (@rearing.days() else panic("they can be due"))
  given = @rearing.crop(start_on, window)
  plenty = @rearing.plenty_for(@later.lacking[..at + 1].sum())
  moths = @earlier.moths_needed(@later, at, given, plenty)
  eggs = given.fewest_for(if window.has(day) { max(moths, lacking) } else { moths })
  if eggs == 0 { return }

  prove @rearing.is_thrifty(Start { day: start_on, eggs })

  var lots = given.lots(eggs)
  gained = @earlier.share(edit @later, at, lots).sum(help => help.moths_for(at))
  _ = @outlook.offer_all(at, edit lots, if window.has(day) { lacking } else { gained })
  @starts[at].push(Start { day: start_on, eggs })
}
