// A piece that has been put in its place.
import ../rules/steps { Item }
import ./solids { Solid, Vector }
import ./units { Board }

// Where a piece sits, and the way that it would be pulled out from there.
pub data Seat { solid: Solid, away: Vector }

pub fn Seat.new(corner: Vector, size: Vector, away: Vector) -> Seat {
  Seat { solid: Solid { at: corner, size }, away }
}

// In an exploded view, a piece is pulled `away` from its place, and is also `carried` along by
// whatever it's fixed to.
pub data Placed {
  solid: Solid,
  item: Item?,
  is_new: Bool,
  is_metal: Bool = false,
  away: Vector,
  carried: Vector = Vector {},
}

// Only what the step adds is pulled out.
pub fn place_in(seat: Seat, added_as: Item?) -> Placed {
  is_new = added_as is not none
  Placed {
    solid: seat.solid,
    item: added_as,
    is_new,
    away: if is_new { seat.away } else { Vector {} },
  }
}

// `all` are its unit's boards. A lone one has nothing to be pulled away from.
pub fn place_board(board: Board, seat: Seat, all: [Board]) -> Placed {
  away = if all.size > 1 { seat.away } else { Vector {} }
  place_in(Seat { ..seat, away }, board.arrival.added_as)
}
