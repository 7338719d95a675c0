// New moths go to the first need that's lacking and can use them, whatever they were meant for. So
// a start or a move has to have enough for the rivals of its own need.
import ./allocation { Lot, Window }
import ./crop { Crop }
import ./outlook { Outlook }

// Moths that the need at this position gets from a start or a move.
pub data Help { need: Size, lots: List<Lot> }

pub fn Help.moths(self) -> Int { @lots.sum(lot => lot.moths) }

pub fn Help.moths_for(self, need: Int) -> Int {
  if @need == need { @moths() } else { 0 }
}

pub spec fn moths_on(helps: [Help], day: Int) -> Int {
  helps.sum(help => allocation.moths_in(help.lots, day))
}

// Adds more helps to a list, so that a need which is in both is listed once.
pub fn add_all(edit helps: List<Help>, more: [Help]) {
  claim every day: Int {
    moths_on(helps, day) == moths_on(old helps, day) + moths_on(more, day)
  }

  for done, help in more {
    invariant every day: Int {
      moths_on(helps, day) == moths_on(old helps, day) + moths_on(more[..done], day)
    }

    if helps.find_where(listed => listed.need == help.need) is some(at) {
      helps[at].lots.extend(help.lots)
    } else {
      helps.push(help)
    }
  }
}

// A need that has no use for a day's moths never will have, as more moths are added. So `first`
// keeps, for each day, the first need that still might.
pub type Rivals { is_rival: List<Bool>, first: Map<Int, Size> = Map() }

// `is_rival` is by the position of each need.
pub fn Rivals.new(take is_rival: List<Bool>) -> Rivals { Rivals { is_rival } }

// Returns the first rival before a need that could use more moths on a day.
pub fn Rivals.first_on(edit self, day: Int, expected: Outlook, need: Size) -> Size? {
  claim if result is some(rival) { rival < need and expected.lacking[rival] > 0 }

  edit first = @first.get_or_insert(day, 0)
  while first < min(need, @is_rival.size) {
    if @is_rival[first] and expected.can_use(first, day) { return first }
    first += 1
  }

  none
}

fn Rivals.first_for(edit self, lots: [Lot], expected: Outlook, need: Size) -> Size? {
  claim if result is some(rival) { rival < need and expected.lacking[rival] > 0 }

  var earliest = need
  for lot in lots {
    if lot.moths > 0 and @first_on(lot.day, expected, earliest) is some(rival) { earliest = rival }
  }

  if earliest < need { earliest } else { none }
}

// Offers the moths to a need's rivals in turn. Returns what each one takes, and leaves the rest.
fn Rivals.serve(edit self, edit expected: Outlook, need: Size, edit lots: List<Lot>) -> List<Help> {
  claim expected.shared_out.needs == old expected.shared_out.needs
  claim every day: Int {
    expected.moths_on(day) == (old expected).moths_on(day) + moths_on(result, day)
      and moths_on(result, day) + allocation.moths_in(lots, day)
        == allocation.moths_in(old lots, day)
  }

  var helps = List<Help>()
  while @first_for(lots, expected, need) is some(rival) {
    taken = expected.offer_all(rival, edit lots, expected.lacking[rival])
    helps.push(Help { need: rival, lots: taken })
  }

  helps
}

// Offers the moths to a need's rivals in turn, and then to it. Returns what each one takes.
pub fn Rivals.share(
  edit self,
  edit expected: Outlook,
  need: Size,
  take lots: List<Lot>,
) -> List<Help> {
  claim expected.shared_out.needs == old expected.shared_out.needs
  claim every day: Int {
    expected.moths_on(day) == (old expected).moths_on(day) + moths_on(result, day)
      and moths_on(result, day) <= allocation.moths_in(old lots, day)
  }

  var helps = @serve(edit expected, need, edit lots)
  help = Help { need, lots: expected.offer_all(need, edit lots, expected.lacking[need]) }
  if help.lots.any(lot => lot.moths > 0) { helps.push(help) }

  helps
}

// Does the same with the moths that are the right age for the need. If a rival would take some of
// those, the rivals have the others first.
pub fn Rivals.share_by_age(
  edit self,
  edit expected: Outlook,
  need: Size,
  lots: [Lot],
) -> List<Help> {
  claim expected.shared_out.needs == old expected.shared_out.needs
  claim every day: Int {
    expected.moths_on(day) == (old expected).moths_on(day) + moths_on(result, day)
      and moths_on(result, day) <= allocation.moths_in(lots, day)
  }

  var (right, wrong) = by_age(lots, expected.shared_out.needs[need].window)
  if @first_for(right, expected, need) is none { wrong.clear() }

  @serve(edit expected, need, edit wrong) + @share(edit expected, need, right)
}

// Returns how many moths of the right age that would leave for the need, whatever it lacks.
pub fn Rivals.left_for(edit self, expected: Outlook, need: Size, lots: [Lot]) -> Size {
  var (right, wrong) = by_age(lots, expected.shared_out.needs[need].window)

  // A rival that lacks more than all of them takes each of its own days, which needs no trial.
  in_all = lots.sum(lot => lot.moths)
  others = right.filter(lot => {
    rival = @first_on(lot.day, expected, need) else return true
    expected.lacking[rival] < in_all or not expected.shared_out.needs[rival].window.has(lot.day)
  })

  if @first_for(others, expected, need) is none { return others.sum(lot => lot.moths) }

  var rivals = copy self, trial = copy expected
  _ = rivals.serve(edit trial, need, edit wrong)
  _ = rivals.serve(edit trial, need, edit right)
  right.sum(lot => lot.moths)
}

// Once a need has given up some of its days to others, this returns whether a rival would take
// moths that a later need has. Only those within that need's reach can have come within another's.
pub fn Rivals.is_anyone_at_risk(self, expected: Outlook, giver: Size) -> Bool {
  any rival in giver..expected.shared_out.last_within_reach(giver) {
    @is_rival[rival]
      and expected.lacking[rival] > 0
      and expected.shared_out.last_within_reach(rival) > rival
  }
}

// Returns the lots that are in the window, and then the others.
fn by_age(lots: [Lot], window: Window) -> (List<Lot>, List<Lot>) {
  claim every day: Int {
    allocation.moths_in(result.0, day) + allocation.moths_in(result.1, day)
      == allocation.moths_in(lots, day)
  }

  (lots.filter(lot => window.has(lot.day)), lots.filter(lot => not window.has(lot.day)))
}

// Returns the fewest moths that a crop has to give, to make up all that it can of what a need lacks
// once its rivals have taken theirs. It has at most `most` insects.
pub fn Rivals.moths_needed(
  edit self,
  expected: Outlook,
  need: Size,
  given: Crop,
  most: Size,
) -> Size {
  claim result <= given.gives(most)

  // With no rival, it's for no more moths of the right age than the need lacks.
  claim if (every earlier in 0..need { expected.lacking[earlier] == 0 })
      and every day in given.days { expected.shared_out.needs[need].window.has(day) } {
    result == min(expected.lacking[need], given.gives(most))
  }

  (lacking, in_all) = (expected.lacking[need], given.moths(most))
  is_direct = given.days.all(day => expected.shared_out.needs[need].window.has(day))
  is_contested = @first_for(given.lots(most), expected, need) is not none
  if is_direct and not is_contested { return min(lacking, in_all) }

  best = @gain(expected, need, given, in_all)
  if best >= in_all or (is_direct and best < lacking) { return in_all }
  if @gain(expected, need, given, best) == best { return best }

  crop.fewest(best + 1, in_all, moths => @gain(expected, need, given, moths) == best)
}

// Returns how many moths a need would gain, if a crop gave this many.
fn Rivals.gain(self, expected: Outlook, need: Size, given: Crop, moths: Size) -> Size {
  var rivals = copy self, trial = copy expected
  _ = rivals.share(edit trial, need, given.lots(given.fewest_for(moths)))
  expected.lacking[need] - trial.lacking[need]
}
