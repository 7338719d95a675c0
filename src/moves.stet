// The moves that a plan suggests. Whatever chooses them, only safe ones can be listed here.
import json { Json }
import sql { Row }
import ./census { Count }
import ./colony { Limits }
import ./development { Celsius }

// An incubator as it is now. Only trays with living insects take up space.
pub data Shelf { incubator_id: Int, celsius: Celsius, capacity: Size, trays: Size }
pub Shelf is Json, Row

// Some insects that are moved for the need at position `need`, and the adults that they should
// give.
pub data Help { need: Size, count: Count, moths: Size }

// Takes insects from a tray that has `tray_count` to the shelf at position `to`, where they should
// emerge on `day`.
pub data Move {
  tray_id: Int,
  tray_count: Count,
  from_incubator_id: Int,
  to: Size,
  day: Int,
  helps: List<Help> = [],
  held: Count = 0,  // These go too, in case some are moved again for the breeders.
}

pub fn Move.count(self) -> Int { @helps.sum(help => help.count) + @held }

pub fn Move.moths_for(self, need: Int) -> Int {
  @helps.sum(help => if help.need == need { help.moths } else { 0 })
}

// Unless the whole tray goes, they're split into a new one.
pub fn Move.is_split(self) -> Bool { @count() < @tray_count }

// The space that a tray leaves isn't offered to another. So a keeper can make any of the moves, in
// any order.
pub type Moves {
  pub readonly limits: Limits,
  pub readonly shelves: List<Shelf>,
  pub readonly list: List<Move>,
  arrivals: List<Size>,
}
  claim @arrivals.size == @shelves.size
  claim every at in 0..@shelves.size { @arrivals[at] == @list.count(move => move.to == at) }

  // Every move is to a temperature within the keeper's limits.
  claim every move in @list {
    move.to < @shelves.size
      and @limits.min_celsius <= @shelves[move.to].celsius <= @limits.max_celsius
  }

  // No incubator is sent more trays than it has room for.
  claim every at in 0..@shelves.size {
    @list.count(move => move.to == at) <= max(@shelves[at].capacity - @shelves[at].trays, 0)
  }

pub fn Moves.new(limits: Limits, take shelves: List<Shelf>) -> Moves {
  Moves { limits, arrivals: List.filled(shelves.size, 0), shelves, list: [] }
}

pub fn Moves.moths_for(self, need: Int) -> Int { @list.sum(move => move.moths_for(need)) }

pub fn Moves.can_go_to(self, at: Size) -> Bool {
  shelf = @shelves[at]
  @limits.allow(shelf.celsius) and shelf.trays + @arrivals[at] < shelf.capacity
}

pub fn Moves.add(edit self, move: Move) {
  proved require move.to < @shelves.size and @can_go_to(move.to)

  @arrivals[move.to] += 1
  @list.push(move)
}

pub fn Moves.add_held(edit self, at: Size, count: Count) { @list[at].held += count }

// More insects can join a move that's listed, since they share its tray.
pub fn Moves.add_help(edit self, at: Size, help: Help) { @list[at].helps.push(help) }
