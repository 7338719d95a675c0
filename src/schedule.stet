// Decides on which day each demand's eggs are started.
//
// Breeders take any moths that they can use. If their own eggs were started after an experiment's,
// they'd take the experiment's moths in between, and it might then be too late to start more. So
// on any day that an experiment counts on, those who come before it get their eggs first.
import ./development { Celsius }
import ./eggs { Rearing, Start }
import ./lab { Demand }
import ./outlook { Outlook }
import ./shortage { Shortage }
import ./survival

// The starts are by the position of their demand, and the outlook has their moths.
pub type Schedule {
  pub readonly starts: List<List<Start>>,
  pub readonly outlook: Outlook,
  rearing: Rearing,
}

// With `has_moths_to_guard`, some of the moths that are moved would be taken by a demand that's
// waiting for its eggs.
pub fn Schedule.new(
  demands: [Demand],
  outlook: Outlook,
  rearing: Rearing,
  has_moths_to_guard: Bool,
) -> Schedule {
  var schedule = Schedule { starts: List.filled(demands.size, []), outlook, rearing }
  first_experiment = demands.count(demand => demand.purpose is not :experiment(_))

  // Today's eggs can't be flown in these, but can stand in for the moths that others would take.
  late = demands[first_experiment..].count(demand => rearing.is_too_late(demand.need.window))
  if has_moths_to_guard or schedule.would_help(first_experiment, first_experiment + late) {
    schedule.start_early(first_experiment + late, rearing.days)
  }

  for (aim, at) in List.filled_by(demands.size, at => (aim_for(demands[at]), at)).sorted() {
    if demands[at].purpose is :held(_) { continue }  // It only matters on an experiment's day.

    lacking = schedule.outlook.lacking[at]
    start = rearing.start_for(lacking, demands[at].need.window, aim) else continue
    day = start.day + rearing.days
    if at >= first_experiment { schedule.start_early(first_experiment, day) }

    _ = schedule.outlook.offer(at, day, lacking)
    schedule.starts[at].push(start)
  }

  schedule
}

// Adds to each day's eggs those that might be moved for the breeders, once they've been started.
pub fn Schedule.allow_for(edit self, short_weeks: Shortage, celsius: Celsius) {
  var days = Set<Int>()
  for edit starts in @starts {
    for edit start in starts {
      if days.has(start.day) { continue }

      days.add(start.day)
      start.eggs += survival.needed_for(
        short_weeks.may_take(0, celsius, start.day),
        @rearing.chance,
      )
    }
  }
}

// A week's moths emerge before next week's window opens, so that they aren't taken for that week.
fn aim_for(demand: Demand) -> Int {
  window = demand.need.window
  if demand.purpose is :breeders(_) {
    min(window.middle(), window.first + 6)
  } else {
    window.middle()
  }
}

// Returns whether eggs today would gain a moth for a demand from the position `first` up to `end`.
fn Schedule.would_help(self, first: Size, end: Size) -> Bool {
  var trial = copy @outlook
  for at in first..end {
    if trial.offer(at, @rearing.days, 1) > 0 { return true }
  }

  false
}

// Starts eggs for all that the demands before the position `end` could gain from moths on `day`.
fn Schedule.start_early(edit self, end: Size, day: Int) {
  for at in 0..end {
    moths = @outlook.offer(at, day, @outlook.lacking[at])
    if moths > 0 { @starts[at].push(@rearing.start_to_emerge_on(day, moths)) }
  }
}
