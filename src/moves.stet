// The moves that a plan suggests. Whatever chooses them, only safe ones can be listed here.
import json { Json }
import sql { Row }
import ./census { Count }
import ./colony { Limits }
import ./development { Celsius }

// An incubator as it is now. Only trays with living insects take up space.
pub data Shelf { incubator_id: Int, celsius: Celsius, capacity: Size, trays: Size }
pub Shelf is Json, Row

// Takes `count` insects to the shelf at position `to`, either in their tray or split into a new
// one. They should give `moths` adults on `day`, for the need at position `need`.
pub data Move {
  tray_id: Int,
  from_incubator_id: Int,
  count: Count,
  is_split: Bool,
  to: Size,
  need: Size,
  day: Int,
  moths: Size,
}

// The space that a tray leaves isn't offered to another. So a keeper can make any of the moves, in
// any order.
pub type Moves {
  pub readonly limits: Limits,
  pub readonly shelves: List<Shelf>,
  pub readonly list: List<Move>,
  arrivals: List<Size>,
}
  claim @arrivals.size == @shelves.size
  claim every at in 0..@shelves.size { @arrivals[at] == @list.count(move => move.to == at) }

  // Every move is to a temperature within the keeper's limits.
  claim every move in @list {
    move.to < @shelves.size
      and @limits.min_celsius <= @shelves[move.to].celsius <= @limits.max_celsius
  }

  // No incubator is sent more trays than it has room for.
  claim every at in 0..@shelves.size {
    @list.count(move => move.to == at) <= max(@shelves[at].capacity - @shelves[at].trays, 0)
  }

pub fn Moves.new(limits: Limits, take shelves: List<Shelf>) -> Moves {
  Moves { limits, arrivals: List.filled(shelves.size, 0), shelves, list: [] }
}

pub fn Moves.can_go_to(self, at: Size) -> Bool {
  shelf = @shelves[at]
  @limits.allow(shelf.celsius) and shelf.trays + @arrivals[at] < shelf.capacity
}

pub fn Moves.add(edit self, move: Move) {
  proved require move.to < @shelves.size and @can_go_to(move.to)

  @arrivals[move.to] += 1
  @list.push(move)
}
