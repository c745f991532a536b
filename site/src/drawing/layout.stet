// Puts a unit's boards and fittings in place, going only by their sizes and where each kind goes.
import ./carcass { outer_size, place_carcass }
import ./doors { is_hinged_right }
import ./face { Extent, Spot, arrange }
import ./placed { Placed, Seat, place_board, place_in }
import ./solids { Solid, Vector, standing }
import ./trims { place_legs, place_on_front }
import ./units { Board, Drawer, Origin, Unit, in_place }

pub fn lay_out(unit: Unit) -> List<Placed> {
  room = outer_size(unit.boards)
  spots = face_spots(unit)
  var pieces = place_carcass(unit.boards, room)
  for spot in spots {
    pieces += match spot.kind {
      :front => place_front(unit.boards, spot, spots, room)
      :drawer => place_drawer(unit.drawers[spot.index], spot, spots, room)
    }
  }

  if not unit.boards.is_empty() { pieces += place_legs(unit.legs, room) }
  pieces
}

// Where each front panel and drawer that's drawn came from.
pub fn drawn_on_face(unit: Unit) -> List<Origin> {
  fronts = in_place(unit.boards, :front)
  face_spots(unit).map(spot => match spot.kind {
    :front => fronts[spot.index].arrival.origin()
    :drawer => unit.drawers[spot.index].arrival.origin()
  })
}

pub fn face_spots(unit: Unit) -> List<Spot> {
  fronts = in_place(unit.boards, :front)

  // A lone shelf has no face at all.
  if fronts.is_empty() and unit.drawers.is_empty() { return [] }
  arrange(
    Extent.covering(outer_size(unit.boards)),
    fronts.map(board => Extent.covering(standing(board.panel))),
    unit.drawers.map(drawer => Extent.covering(bulk(lay_out(Unit { boards: drawer.boards })).size)),
  )
}

// The box round all the boards among some pieces.
fn bulk(pieces: [Placed]) -> Solid {
  Solid.enclosing(pieces.filter(piece => not piece.is_metal).map(piece => piece.solid))
}

fn place_front(boards: [Board], spot: Spot, spots: [Spot], room: Vector) -> List<Placed> {
  board = in_place(boards, :front)[spot.index]
  seat = Seat(Vector(F64(spot.x), F64(spot.y), room.z), standing(board.panel), Vector { z: 1.3 })
  front = place_board(board, seat, boards)
  [front] + place_on_front(board.trims, front, is_hinged_right(spot, spots))
}

// The lower rows are pulled further out, so that each drawer can be seen. A fitting that the step
// adds to a drawer stays an item of its own.
fn place_drawer(drawer: Drawer, spot: Spot, spots: [Spot], room: Vector) -> List<Placed> {
  size = outer_size(drawer.boards)
  pieces = lay_out(Unit { boards: drawer.boards })
  edge = bulk(pieces).at
  corner = Vector(F64(spot.x) - edge.x, F64(spot.y) - edge.y, room.z - size.z)
  away = Vector { z: 0.4 + 0.55 * F64(spot.row(spots)) }
  whole = place_in(Seat(corner, size, away), drawer.arrival.added_as)
  pieces.map(piece => Placed {
    ..piece,
    solid: piece.solid.moved(corner),
    item: piece.item else whole.item,
    is_new: piece.is_new or whole.is_new,
    carried: whole.away,
  })
}
