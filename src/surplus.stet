// The moths that a move will have anyway, beyond those that it has promised.
import ./allocation { Lot, Window }
import ./crop { Crop }
import ./moves { Choice, Move, Moves }
import ./outlook
import ./rivals
import ./survival { Chance }

// The insects that a move has for its helps, and the moths that it has promised from them.
pub data Surplus { given: Crop, helping: Size = 0, promised: List<Lot> = [] }

// Returns its other moths, if it took more insects.
pub fn Surplus.lots(self, more: Size) -> List<Lot> {
  @given.lots_beyond(@helping + more, @promised)
}

pub fn Surplus.moths_in(self, window: Window, more: Size) -> Size {
  @lots(more).sum(lot => if window.has(lot.day) { lot.moths } else { 0 })
}

pub fn Surplus.of(move: Move, chance: Chance) -> Surplus {
  claim result.helping == move.helping
  claim result.given.spread == move.spread
    and result.given.chance == chance
    and result.given.begins == 0
  claim every day: Int {
    allocation.moths_in(result.promised, day) == rivals.moths_on(move.helps, day)
  }

  Surplus {
    given: Crop.whole(move.spread, chance),
    helping: move.helping,
    promised: outlook.one_for_each_day(move.lots()),
  }
}

// The choice needn't be listed yet.
pub fn Surplus.of_choice(listed: Moves, choice: Choice) -> Surplus {
  chance = listed.trays[choice.tray].chance()
  if listed.position_of(choice) is some(at) { return Surplus.of(listed.list[at], chance) }

  Surplus { given: Crop.whole(listed.spread_if_moved(choice.tray, choice.incubator), chance) }
}
