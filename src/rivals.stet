// New moths go to the first need that's lacking and can use them, whatever they were meant for. So
// a start or a move has to have enough for the rivals of its own need.
import ./allocation { Lot }
import ./crop { Crop }
import ./outlook { Outlook }

// Moths that the need at this position gets from a start or a move.
pub data Help { need: Size, lots: List<Lot> }

pub fn Help.moths(self) -> Int { @lots.sum(lot => lot.moths) }

pub spec fn moths_on(helps: [Help], day: Int) -> Int {
  helps.sum(help => allocation.moths_in(help.lots, day))
}

// A need that has no use for a day's moths never will have, as more moths are added. So `first`
// keeps, for each day, the first need that still might.
pub type Rivals { is_rival: List<Bool>, first: Map<Int, Size> = Map() }

// `is_rival` is by the position of each need.
pub fn Rivals.new(take is_rival: List<Bool>) -> Rivals { Rivals { is_rival } }

// Returns the first rival before a need that could use more moths on a day.
pub fn Rivals.first_on(edit self, day: Int, expected: Outlook, need: Size) -> Size? {
  edit first = @first.get_or_insert(day, 0)
  while first < min(need, @is_rival.size) {
    if @is_rival[first] and expected.can_use(first, day) { return first }
    first += 1
  }

  none
}

fn Rivals.first_for(edit self, lots: [Lot], expected: Outlook, need: Size) -> Size? {
  var earliest = need
  for lot in lots {
    if lot.moths > 0 and @first_on(lot.day, expected, earliest) is some(rival) { earliest = rival }
  }

  if earliest < need { earliest } else { none }
}

// Offers the moths to a need's rivals in turn, and then to it. Returns what each one takes.
pub fn Rivals.share(
  edit self,
  edit expected: Outlook,
  need: Size,
  take lots: List<Lot>,
) -> List<Help> {
  claim expected.shared_out.needs == old expected.shared_out.needs
  claim every day: Int {
    expected.moths_on(day) == (old expected).moths_on(day) + moths_on(result, day)
      and moths_on(result, day) <= allocation.moths_in(old lots, day)
  }

  var helps = List<Help>()
  loop {
    taker = @first_for(lots, expected, need) else need
    help = Help { need: taker, lots: expected.offer_all(taker, edit lots) }
    if help.moths() > 0 { helps.push(help) }
    if taker == need { return helps }
  }
}

// What a need would still lack, and how many of the moths would be taken in all.
data Outcome { lacking: Size, taken: Int }

fn Rivals.outcome(self, expected: Outlook, need: Size, lots: [Lot]) -> Outcome {
  var rivals = copy self, trial = copy expected
  taken = rivals.share(edit trial, need, lots).sum(help => help.moths())
  Outcome { lacking: trial.lacking[need], taken }
}

// Returns the fewest moths that a crop has to give, to make up what a need lacks once its rivals
// have taken theirs. If `most` insects can't, it's the fewest that do as much good.
pub fn Rivals.moths_needed(
  edit self,
  expected: Outlook,
  need: Size,
  given: Crop,
  most: Size,
) -> Size {
  (lacking, window) = (expected.lacking[need], expected.shared_out.needs[need].window)
  is_contested = @first_for(given.lots(most), expected, need) is not none
  if not is_contested and given.days.all(day => window.has(day)) {
    return min(lacking, given.moths(most))
  }

  best = @outcome(expected, need, given.lots(most))
  least = if best.lacking > 0 { best.taken } else { lacking }
  if least == given.moths(most) or @does_as_well(best, expected, need, given, least) {
    return least
  }

  crop.fewest(
    least + 1,
    given.moths(most),
    moths => @does_as_well(best, expected, need, given, moths),
  )
}

fn Rivals.does_as_well(
  self,
  best: Outcome,
  expected: Outlook,
  need: Size,
  given: Crop,
  moths: Size,
) -> Bool {
  tried = @outcome(expected, need, given.lots(given.fewest_for(moths)))
  tried.lacking == 0 or tried == best
}
