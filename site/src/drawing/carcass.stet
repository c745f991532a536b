// Measures a unit by its boards, and places all of those but the fronts.
import ../rules/parts { Place }
import ./backs { back_corners }
import ./placed { Placed, Seat, place_board }
import ./solids { Vector, standing }
import ./stacking { stacked }
import ./trims { place_runners }
import ./units { Board, in_place }

// The box that the boards enclose. Each measure comes from the boards that best show it, and is a
// guess if none does.
pub fn outer_size(boards: [Board]) -> Vector {
  (side, top) = (largest(boards, :side), largest(boards, :top))
  floor = largest(boards, :bottom) else largest(boards, :shelf)
  facing = loose_row(boards, :back)
    else loose_row(boards, :front)
    else largest(boards, :back)
    else largest(boards, :front)
  walls = 2.0 * (side?.x else 0.0)
  guess = if boards.size > 1 { 400.0 } else { 0.0 }
  Vector {
    x: floor.map(size => size.x + walls) else top?.x else facing?.x else max(guess, walls),
    y: side?.y else facing?.y else guess,
    z: side?.z else floor?.z else top?.z else guess,
  }
}

fn largest(boards: [Board], place: Place) -> Vector? {
  in_place(boards, place).max_by(board => board.panel.length).map(board => standing(board.panel))
}

// Fronts or backs that have no carcass yet are set in a row, which is this large.
fn loose_row(boards: [Board], place: Place) -> Vector? {
  if boards.any(board => board.panel.place != place) { return none }
  sizes = boards.map(board => standing(board.panel))
  Vector { x: sizes.sum(size => size.x), y: try sizes.map(size => size.y).max() }
}

pub fn place_carcass(boards: [Board], room: Vector) -> List<Placed> {
  var pieces = place_alike(:side, boards, room, side_seats)
  pieces += place_alike(:top, boards, room, top_seats)
  pieces += place_alike(:bottom, boards, room, bottom_seats)
  pieces += place_alike(:shelf, boards, room, shelf_seats)
  pieces + place_alike(:back, boards, room, back_seats)
}

// `seats_for` is given the sizes of the boards that go in this place, and the room.
fn place_alike(
  place: Place,
  boards: [Board],
  room: Vector,
  seats_for: fn([Vector], Vector) -> List<Seat>,
) -> List<Placed> {
  alike = in_place(boards, place)
  var pieces = List<Placed>()
  for at, seat in seats_for(alike.map(board => standing(board.panel)), room) {
    board = place_board(alike[at], seat, boards)
    pieces.push(board)
    if place == :side { pieces += place_runners(alike[at].trims, board, room) }
  }

  pieces
}

// The first two sides go left and right, and any more are dividers between them.
fn side_seats(sizes: [Vector], room: Vector) -> List<Seat> {
  List.filled_by(sizes.size, at => {
    size = sizes[at]
    right = room.x - size.x
    match at {
      0 => Seat(Vector {}, size, Vector { x: -1.0 })
      1 => Seat(Vector { x: right }, size, Vector { x: 1.0 })
      else => Seat(Vector { x: right * F64(at - 1) / F64(sizes.size - 1) }, size, Vector { z: 1.0 })
    }
  })
}

// Shelves go side by side as far as they fit, in rows that are evenly spaced up the height.
fn shelf_seats(sizes: [Vector], room: Vector) -> List<Seat> {
  List.filled_by(sizes.size, at => {
    size = sizes[at]
    columns = (room.x / size.x).floor().to_int_clamped(1, sizes.size)
    x = (F64(at % columns) + 0.5) / F64(columns) * room.x - size.x / 2.0
    y = room.y * F64(at / columns + 1) / F64(sizes.size.ceil_div(columns) + 1)
    Seat(Vector(x, y, 0.0), size, Vector { z: 1.5 })
  })
}

fn top_seats(sizes: [Vector], room: Vector) -> List<Seat> {
  seats_at(stacked(sizes, room.y, room), sizes, Vector { y: 1.0 })
}

fn bottom_seats(sizes: [Vector], room: Vector) -> List<Seat> {
  seats_at(stacked(sizes, 0.0, room), sizes, Vector { y: -0.7 })
}

fn back_seats(sizes: [Vector], room: Vector) -> List<Seat> {
  seats_at(back_corners(sizes, room), sizes, Vector { z: -1.6 })
}

fn seats_at(corners: [Vector], sizes: [Vector], away: Vector) -> List<Seat> {
  List.filled_by(sizes.size, at => Seat(corners[at], sizes[at], away))
}
