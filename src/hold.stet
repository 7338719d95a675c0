// What's kept from experiments while some week is short of breeders: the moths and the places that
// a later plan's moves might take. shortage.stet works out how many that is.
import ./allocation { Lot, Need, Window }
import ./development { Celsius, DegreeDays }
import ./lab { Demand, Lab }
import ./moves { Choice, Moves }
import ./shortage { Alike, Shortage }
import ./survival

pub type Hold {
  pub readonly shortage: Shortage,

  // The moths that are held on each day. These are served after the weeks, and before any booking.
  pub readonly demands: List<Demand>,

  // For each tray, the insects that have to stay in it beyond those that are assigned. There are
  // none unless trays emerge over several days.
  pub readonly slack: List<Size>,

  // The incubators that have fewer places than later moves for the breeders might take.
  pub readonly crowded: Set<Size>,
}
  claim every demand in @demands { demand.purpose is :held(_) }

// This is for a lab with no bookings.
pub fn Hold.nothing(state: Lab) -> Hold {
  claim result.demands.is_empty()

  slack = List<Size>.filled(state.broods.size, 0)
  Hold { shortage: Shortage(state, []), demands: [], slack, crowded: Set() }
}

// `lacking` has what each week still lacks with the breeders' moves, if it's too late for eggs. The
// places are kept in those moves, so that no other can take them.
pub fn hold_back(state: Lab, lacking: [Need], edit chosen: Moves) -> Hold {
  claim chosen.has_same_lab(old chosen)
  claim chosen.list == old chosen.list and chosen.unmoved == old chosen.unmoved

  shortage = Shortage(state, lacking)
  alike = trays_alike(chosen)
  Hold {
    demands: held_demands(shortage, alike),
    slack: chosen.trays.map(
      tray => shortage.slack(tray.chance(), tray.brood.heat, tray.brood.celsius)
    ),
    crowded: keep_places(edit chosen, shortage, alike),
    shortage,
  }
}

// Returns the movable trays as they'll be once the moves are made, by their heat and temperature.
// Those that develop alike count as one, so that splitting a tray doesn't hold back more.
fn trays_alike(chosen: Moves) -> Map<(DegreeDays, Celsius), Alike> {
  var alike = Map<(DegreeDays, Celsius), Alike>()
  for at, tray in chosen.trays {
    if not tray.is_movable() { continue }

    edit trays = alike.get_or_insert((tray.brood.heat, tray.brood.celsius), Alike {})
    trays.add(chosen.moths_left_in(at), tray.crop().lots(chosen.unmoved[at]))
  }

  for move in chosen.list {
    (tray, celsius) = (chosen.trays[move.from], chosen.incubators[move.to].celsius)
    moths = survival.survivors(move.count(), tray.chance())

    // A spread move's other moths aren't counted on yet, so none of those have to be held.
    lots: List<Lot> = if chosen.timing.is_spread() {
      move.lots()
    } else {
      [Lot { day: move.day, moths }]
    }

    alike.get_or_insert((tray.brood.heat, celsius), Alike {}).add(moths, lots)
  }

  alike
}

fn held_demands(shortage: Shortage, alike: Map<(DegreeDays, Celsius), Alike>) -> List<Demand> {
  claim every demand in result { demand.purpose is :held(_) }

  var by_day = Map<Int, Int>()
  for (heat, celsius), trays in alike {
    for Lot { day, moths } in shortage.held_lots(heat, celsius, trays) {
      if moths > 0 { by_day.get_or_insert(day, 0) += moths }
    }
  }

  by_day.map((day, moths) => Demand {
    purpose: :held(day),
    wanted: moths,
    need: Need { window: Window { first: day, last: day }, moths },
  })
}

// Incubators at one temperature share the places that are kept. Returns those that have too few.
fn keep_places(
  edit chosen: Moves,
  shortage: Shortage,
  alike: Map<(DegreeDays, Celsius), Alike>,
) -> Set<Size> {
  claim chosen.has_same_lab(old chosen)
  claim chosen.list == old chosen.list and chosen.unmoved == old chosen.unmoved

  var crowded = Set<Size>()
  for celsius, group in chosen.open_incubators().group_by(at => chosen.incubators[at].celsius) {
    has_enough = chosen.keep_places(group, shortage.places_at(celsius, alike))
    if not has_enough { crowded.extend(group) }
  }

  crowded
}

// Returns how many more insects a booking's move has to take, to cover those that might be moved
// again for the breeders. A move only takes them once.
pub fn Hold.extra_for(self, listed: Moves, choice: Choice) -> Size {
  if listed.position_of(choice) is some(at) and listed.list[at].extra > 0 { return 0 }

  tray = listed.trays[choice.tray]
  @shortage.extra(tray.chance(), tray.brood.heat, listed.incubators[choice.incubator].celsius)
}
