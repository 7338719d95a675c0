// The trays and incubators that a search for moves may try, by their positions.
import ./crop
import ./draft { Draft }
import ./lab { Demand }
import ./moves { Choice, Moves }

pub type Candidates {
  pub readonly trays: List<Size>,  // These can be moved, and the most developed come first.
  pub readonly incubators: List<Size>,

  // For each of the lab's trays, whether an experiment could use it where it is.
  pub readonly suits_experiment: List<Bool>,

  // This is the warmest of all that are open, whichever of those a search may try.
  warmest: Size?,
}

// It has every movable tray and every open incubator, and knows of no experiment.
pub fn Candidates.new(listed: Moves) -> Candidates {
  incubators = listed.open_incubators()
  Candidates {
    trays: List<Size>
      .filled_by(listed.trays.size, tray => tray)
      .filter(tray => listed.trays[tray].is_movable())
      .sorted_by(tray => -listed.trays[tray].brood.heat.units),
    suits_experiment: List.filled(listed.trays.size, false),
    warmest: incubators.max_by(at => listed.incubators[at].celsius.units),
    incubators,
  }
}

// Returns the same ones, in which a tray that these experiments could use is tried last.
pub fn Candidates.sparing(self, experiments: [Demand], draft: Draft) -> Candidates {
  suits_experiment =
    List.filled_by(draft.moves.trays.size, tray => draft.suits_any(tray, experiments))
  Candidates { ..self, suits_experiment }
}

pub fn Candidates.without_incubators(self, left_out: Set<Size>) -> Candidates {
  Candidates { ..self, incubators: @incubators.filter(at => not left_out.has(at)) }
}

// ## Trays that are worth trying

// Rounding leaves most trays a few spare insects. They're only worth trying if they'd give a moth
// in the warmest incubator, where they'd be spread over the fewest days.
pub fn Candidates.fewest_for_a_moth(self, listed: Moves, tray: Size) -> Size? {
  spread = listed.spread_if_moved(tray, try @warmest)
  busiest = try spread.days().map(day => spread.twentieths_on(day)).max()
  crop.insects_for(1, listed.trays[tray].chance(), busiest)
}

fn Candidates.has_a_moth_to_spare(self, draft: Draft, tray: Size) -> Bool {
  @fewest_for_a_moth(draft.moves, tray) is some(least) and draft.spare_insects(tray) >= least
}

pub fn Candidates.drop_spent_trays(edit self, draft: Draft) {
  @trays = @trays.filter(tray => @has_a_moth_to_spare(draft, tray))
}

pub fn Candidates.drop_if_spent(edit self, draft: Draft, tray: Size) {
  if not @has_a_moth_to_spare(draft, tray) { @trays.retain(other => other != tray) }
}

// ## Choices that go by their due day

// Returns the choices that are due in a need's window. It prefers a tray that no experiment could
// use where it is, then the fewest moves, then the most moths of the right age, then the middle of
// the window, and then the gentlest change of temperature. `most_from` gives the moths that might
// be had from a tray.
pub fn Candidates.due_for(
  self,
  need: Size,
  draft: Draft,
  most_from: fn(Size) -> Size,
) -> List<Choice> {
  listed = draft.moves
  (window, lacking) = (draft.window_of(need), draft.lacking(need))
  var choices = List<Choice>()
  for incubator in @incubators {
    too_soon = @trays.partition_point(tray => {
      listed.day_if_moved(tray, incubator) is some(day) and day < window.first
    })

    for tray in @trays[too_soon..] {
      day = listed.day_if_moved(tray, incubator) else break
      if day > window.last { break }

      choice = Choice { tray, incubator, day }
      if listed.has_room_for(choice) and most_from(tray) > 0 { choices.push(choice) }
    }
  }

  choices.sorted_by(choice => {
    tray = listed.trays[choice.tray]
    celsius = listed.incubators[choice.incubator].celsius
    twentieths = listed.timing.twentieths_in(window, listed.growth, tray.brood.heat, celsius)
    (
      @suits_experiment[choice.tray],
      not listed.has(choice),
      -min(draft.spare_moths(choice.tray) * twentieths / 20, lacking),
      -min(most_from(choice.tray) * twentieths / 20, lacking),
      -twentieths,
      (choice.day - window.middle()).abs(),
      (celsius.units - tray.brood.celsius.units).abs(),
      (choice.day, choice.incubator, choice.tray),
    )
  })
}
