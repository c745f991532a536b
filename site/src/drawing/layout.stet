// Puts a unit's boards and fittings in place, going only by their sizes and where each kind goes.
import ../rules/parts { Place }
import ../rules/steps { Item }
import ./backs { back_corners }
import ./doors
import ./face { Extent, Spot, arrange }
import ./solids { Solid, Vector, standing }
import ./stacking { stacked }
import ./units { Board, Drawer, Origin, Trim, Unit, grips_among }

// In an exploded view, a piece is pulled `away` from its place, and is also `carried` along by
// whatever it's fixed to.
pub data Placed {
  solid: Solid,
  item: Item?,
  is_new: Bool,
  is_metal: Bool = false,
  away: Vector,
  carried: Vector = Vector {},
}

fn placed(solid: Solid, added_as: Item?, away: Vector, is_metal: Bool = false) -> Placed {
  is_new = added_as is not none
  Placed { solid, item: added_as, is_new, is_metal, away: if is_new { away } else { Vector {} } }
}

pub fn lay_out(unit: Unit) -> List<Placed> {
  room = outer_size(unit.boards)
  spots = face_spots(unit)
  var pieces = place_frame(unit.boards, room)
  for taken in spots {
    (x, y) = (F64(taken.x), F64(taken.y))
    pieces += match taken.kind {
      :front => {
        board = in_place(unit.boards, :front)[taken.index]
        away = pull(Vector { z: 1.3 }, unit.boards)
        place_board(
          board,
          Vector(x, y, room.z),
          away,
          room,
          is_hinged_right: doors.is_hinged_right(taken, spots),
        )
      }
      :drawer => place_drawer(unit.drawers[taken.index], x, y, taken.row(spots), room)
    }
  }

  if not unit.boards.is_empty() { pieces += place_legs(unit.legs, room) }
  pieces
}

// Where each front panel and drawer that's drawn came from.
pub fn shown_on_face(unit: Unit) -> List<Origin> {
  fronts = in_place(unit.boards, :front)
  face_spots(unit).map(taken => match taken.kind {
    :front => fronts[taken.index].arrival.origin
    :drawer => unit.drawers[taken.index].arrival.origin
  })
}

pub fn face_spots(unit: Unit) -> List<Spot> {
  fronts = in_place(unit.boards, :front)

  // A lone shelf has no face at all.
  if fronts.is_empty() and unit.drawers.is_empty() { return [] }
  arrange(
    Extent.covering(outer_size(unit.boards)),
    fronts.map(board => Extent.covering(standing(board.panel))),
    unit.drawers.map(drawer => Extent.covering(bulk(lay_out(Unit { boards: drawer.boards })).size)),
  )
}

// The box round all the boards among some pieces.
fn bulk(pieces: [Placed]) -> Solid {
  Solid.enclosing(pieces.filter(piece => not piece.is_metal).map(piece => piece.solid))
}

fn in_place(boards: [Board], place: Place) -> List<Board> {
  boards.filter(board => board.panel.place == place)
}

fn largest(boards: [Board], place: Place) -> Vector? {
  in_place(boards, place).max_by(board => board.panel.length).map(board => standing(board.panel))
}

// The box that the boards enclose. Each measure comes from the boards that best show it, and is a
// guess if none does.
fn outer_size(boards: [Board]) -> Vector {
  (side, top) = (largest(boards, :side), largest(boards, :top))
  floor = largest(boards, :bottom) else largest(boards, :shelf)
  facing = loose_row(boards, :back)
    else loose_row(boards, :front)
    else largest(boards, :back)
    else largest(boards, :front)
  walls = 2.0 * (side?.x else 0.0)
  guess = if boards.size > 1 { 400.0 } else { 0.0 }
  Vector {
    x: floor.map(size => size.x + walls) else top?.x else facing?.x else max(guess, walls),
    y: side?.y else facing?.y else guess,
    z: side?.z else floor?.z else top?.z else guess,
  }
}

// Fronts or backs that have no carcass yet are set in a row, which is this large.
fn loose_row(boards: [Board], place: Place) -> Vector? {
  if boards.any(board => board.panel.place != place) { return none }
  sizes = boards.map(board => standing(board.panel))
  Vector { x: sizes.sum(size => size.x), y: try sizes.map(size => size.y).max() }
}

// Places all the boards but the fronts.
fn place_frame(boards: [Board], room: Vector) -> List<Placed> {
  var pieces = List<Placed>()
  for place in Place.all {
    alike = in_place(boards, place)
    sizes = alike.map(board => standing(board.panel))
    for at, (corner, away) in spots_in(place, sizes, room) {
      pieces += place_board(alike[at], corner, pull(away, boards), room)
    }
  }

  pieces
}

// Each board's corner, and the way that it's pulled out.
fn spots_in(place: Place, sizes: [Vector], room: Vector) -> List<(Vector, Vector)> {
  match place {
    :front => []
    :side => List.filled_by(sizes.size, at => side_spot(sizes[at], at, sizes.size, room))
    :back => back_corners(sizes, room).map(corner => (corner, Vector { z: -1.6 }))
    :shelf => List.filled_by(sizes.size, at => shelf_spot(sizes[at], at, sizes.size, room))
    :top => stacked(sizes, room.y, room).map(corner => (corner, Vector { y: 1.0 }))
    :bottom => stacked(sizes, 0.0, room).map(corner => (corner, Vector { y: -0.7 }))
  }
}

// A lone board has nothing to be pulled away from.
fn pull(away: Vector, boards: [Board]) -> Vector {
  if boards.size > 1 { away } else { Vector {} }
}

fn place_board(
  board: Board,
  corner: Vector,
  away: Vector,
  room: Vector,
  is_hinged_right: Bool = false,
) -> List<Placed> {
  host = placed(Solid { at: corner, size: standing(board.panel) }, board.arrival.added_as, away)
  var pieces: List<Placed> = [host]
  for at, trim in board.trims {
    // All of a board's knobs and handles make one row, so that none hides another.
    (before, all) = if trim.is_grip() {
      (grips_among(board.trims[..at]), grips_among(board.trims))
    } else {
      (0, trim.count)
    }

    for number in before..before + trim.count {
      share = (F64(number) + 0.5) / F64(all)
      (solid, out) = trim_spot(trim, share, host.solid, room, is_hinged_right)
      pieces.push(Placed {
        ..placed(solid, trim.added_as, out, is_metal: true),
        carried: host.away,
      })
    }
  }

  pieces
}

// The first two sides go left and right, and any more are dividers between them.
fn side_spot(size: Vector, at: Int, count: Int, room: Vector) -> (Vector, Vector) {
  match at {
    0 => (Vector {}, Vector { x: -1.0 })
    1 => (Vector { x: room.x - size.x }, Vector { x: 1.0 })
    else => (Vector { x: (room.x - size.x) * F64(at - 1) / F64(count - 1) }, Vector { z: 1.0 })
  }
}

// Shelves go side by side as far as they fit, in rows that are evenly spaced up the height.
fn shelf_spot(size: Vector, at: Int, count: Int, room: Vector) -> (Vector, Vector) {
  columns = (room.x / size.x).floor().to_int_clamped(1, count)
  x = (F64(at % columns) + 0.5) / F64(columns) * room.x - size.x / 2.0
  y = room.y * F64(at / columns + 1) / F64(count.ceil_div(columns) + 1)
  (Vector(x, y, 0.0), Vector { z: 1.5 })
}

// `share` says how far along the board this one of the fittings is.
fn trim_spot(
  trim: Trim,
  share: F64,
  board: Solid,
  room: Vector,
  is_hinged_right: Bool,
) -> (Solid, Vector) {
  outward = Vector { z: 0.8 }
  match trim.fitting {
    :runner => {
      inward = if board.at.x > room.x / 2.0 { -1.0 } else { 1.0 }
      middle = board.point(0.5 + inward / 2.0, share, 0.5).plus(Vector { x: inward * 6.0 })
      (around(middle, Vector(12.0, 32.0, board.size.z * 0.86)), Vector { x: inward })
    }
    :hinge => {
      // One on the right stands forward, or the next door would be painted over it.
      (edge, forward) = if is_hinged_right { (1.0, 1.0) } else { (-1.0, 0.5) }
      middle = board.point(0.5 + edge / 2.0, share, forward).plus(Vector { x: edge * 6.0 })
      (around(middle, Vector(12.0, 60.0, 30.0)), Vector { x: edge * 0.8 })
    }
    :handle => (
      around(board.point(share, 0.5, 1.0).plus(Vector { z: 12.0 }), Vector(130.0, 14.0, 24.0)),
      outward,
    )
    else => (
      around(board.point(share, 0.5, 1.0).plus(Vector { z: 12.0 }), Vector(28.0, 28.0, 24.0)),
      outward,
    )
  }
}

fn around(middle: Vector, size: Vector) -> Solid {
  Solid { at: middle.plus(size.times(-0.5)), size }
}

// The lower rows are pulled further out, so that each drawer can be seen. A fitting that the step
// adds to a drawer stays an item of its own.
fn place_drawer(drawer: Drawer, x: F64, y: F64, row: Int, room: Vector) -> List<Placed> {
  size = outer_size(drawer.boards)
  pieces = lay_out(Unit { boards: drawer.boards })
  edge = bulk(pieces).at
  corner = Vector(x - edge.x, y - edge.y, room.z - size.z)
  whole =
    placed(Solid { at: corner, size }, drawer.arrival.added_as, Vector { z: 0.4 + 0.55 * F64(row) })
  pieces.map(piece => Placed {
    ..piece,
    solid: piece.solid.moved(corner),
    item: piece.item else whole.item,
    is_new: piece.is_new or whole.is_new,
    carried: whole.away,
  })
}

// Legs go in pairs, one behind the other. Under a lone board they're long, as a table's are.
fn place_legs(legs: [Item?], room: Vector) -> List<Placed> {
  size = Vector(44.0, if room.y == 0.0 { room.z } else { 110.0 }, 44.0)
  gaps = max(1, legs.size.ceil_div(2) - 1)
  List.filled_by(legs.size, at => {
    x = 20.0 + (room.x - 84.0) * F64(at / 2) / F64(gaps)
    z = 20.0 + (room.z - 84.0) * F64((at + 1) % 2)
    placed(Solid { at: Vector(x, -size.y, z), size }, legs[at], Vector { y: -0.8 })
  })
}
