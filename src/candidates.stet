// The trays and incubators that a search for moves may try, by their positions.
import ./crop
import ./lab { Demand }
import ./moves { Moves }

pub type Candidates {
  pub readonly trays: List<Size>,  // These can be moved, and the most developed come first.
  pub readonly incubators: List<Size>,

  // For each of the lab's trays, whether an experiment could use it where it is. Those are tried
  // last.
  pub readonly suits_experiment: List<Bool>,

  // This is the warmest of all that are open, whichever of those a search may try.
  warmest: Size?,
}

// It has every movable tray and every open incubator, and knows of no experiment.
pub fn Candidates.new(listed: Moves) -> Candidates {
  incubators = listed.open_incubators()
  Candidates {
    trays: List<Size>
      .filled_by(listed.trays.size, tray => tray)
      .filter(tray => listed.trays[tray].is_movable())
      .sorted_by(tray => -listed.trays[tray].brood.heat.units),
    suits_experiment: List.filled(listed.trays.size, false),
    warmest: incubators.max_by(at => listed.incubators[at].celsius.units),
    incubators,
  }
}

pub fn Candidates.sparing(self, experiments: [Demand], listed: Moves) -> Candidates {
  suits_experiment = listed.trays.map(tray => tray.forecast.spread.days().any(day => {
    experiments.any(experiment => experiment.need.window.has(day))
  }))

  Candidates { ..self, suits_experiment }
}

pub fn Candidates.without_incubators(self, left_out: Set<Size>) -> Candidates {
  Candidates { ..self, incubators: @incubators.filter(at => not left_out.has(at)) }
}

pub fn Candidates.retain_trays(edit self, is_kept: fn(Size) -> Bool) {
  @trays.retain(tray => is_kept(tray))
}

// Rounding leaves most trays a few spare insects. They're only worth trying if they'd give a moth
// in the warmest incubator, where they'd be spread over the fewest days.
pub fn Candidates.fewest_for_a_moth(self, listed: Moves, tray: Size) -> Size? {
  spread = listed.spread_if_moved(tray, try @warmest)
  busiest = try spread.days().map(day => spread.twentieths_on(day)).max()
  crop.insects_for(1, listed.trays[tray].chance(), busiest)
}
