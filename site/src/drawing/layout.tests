import ../rules/example { cabinet }
import ../rules/parts { Panel, PanelSize }
import ./units { units_of }

fn board(place: Place, length: PanelSize, width: PanelSize) -> Board {
  Board { panel: Panel { place, length, width, thickness: 20 }, added_as: none }
}

fn corners(boards: [Board]) -> List<Vector> {
  lay_out(Unit { boards }).map(piece => piece.solid.at)
}

expect lay_out(Unit {}) == []

test "a bookcase has its sides round its base, and its shelves evenly spaced" {
  (side, shelf) = (board(:side, 900, 300), board(:shelf, 560, 300))
  expect corners([side, side, board(:top, 640, 300), board(:bottom, 560, 300), shelf, shelf]) == [
    Vector(0.0, 0.0, 0.0), Vector(580.0, 0.0, 0.0), Vector(-20.0, 900.0, 0.0),
    Vector(20.0, 0.0, 0.0), Vector(20.0, 300.0, 0.0), Vector(20.0, 600.0, 0.0),
  ]
}

test "two narrow doors hang side by side" {
  door = board(:front, 300, 900)
  expect corners([board(:top, 600, 300), door, door])[1..]
    == [Vector(0.0, 0.0, 300.0), Vector(300.0, 0.0, 300.0)]
}

fn overlap(a: Solid, b: Solid) -> Bool {
  (far_a, far_b) = (a.point(1.0, 1.0, 1.0), b.point(1.0, 1.0, 1.0))
  a.at.x < far_b.x
    and b.at.x < far_a.x
    and a.at.y < far_b.y
    and b.at.y < far_a.y
    and a.at.z < far_b.z
    and b.at.z < far_a.z
}

test "the example's finished cabinet has every piece, and none goes through another" {
  pieces = lay_out(units_of(cabinet).get(6) else panic("it has six steps"))
  expect pieces.size == 45  // That's 25 panels, 8 runners, 8 knobs and 4 legs.
  for at, piece in pieces {
    expect not pieces[..at].any(other => overlap(piece.solid, other.solid))
  }
}
