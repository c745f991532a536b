import ../rules/example { cabinet }
import ../rules/helpers as rules_helpers {
  Fit, add_panel, add_part, add_step, carcass_with, doors, drawers, open_carcass, panel,
}
import ../rules/parts { Panel, PanelSize, Place }
import ./assembly { units_of }
import ./helpers { drawn_fronts, last_solids, overlap }
import ./units { Arrival }

fn board(place: Place, length: PanelSize, width: PanelSize) -> Board {
  Board {
    panel: Panel { place, length, width, thickness: 20 },
    arrival: Arrival { step: 1, item: :part(1), is_fitted: false, added_as: none },
  }
}

fn corners(boards: [Board]) -> List<Vector> {
  lay_out(Unit { boards }).map(piece => piece.solid.at)
}

expect lay_out(Unit {}) == []

test "a bookcase has its sides round its base, and its shelves evenly spaced" {
  (side, shelf) = (board(:side, 900, 300), board(:shelf, 560, 300))
  expect corners([side, side, board(:top, 640, 300), board(:bottom, 560, 300), shelf, shelf]) == [
    Vector(0.0, 0.0, 0.0), Vector(580.0, 0.0, 0.0), Vector(-20.0, 900.0, 0.0),
    Vector(20.0, 0.0, 0.0), Vector(20.0, 300.0, 0.0), Vector(20.0, 600.0, 0.0),
  ]
}

test "a divider stands in the middle, and each bay has its shelves at the same heights" {
  var draft = open_carcass(1200, 720)
  add_part(edit draft, 1, "Divider", panel(:side, 684, 400))
  add_step(edit draft, works_on: 1)
  add_panel(edit draft, 4, :shelf, 573, 380)
  solids = last_solids(draft)
  expect solids.filter(it => it.size.y == 684.0).map(it => it.point(0.5, 0.5, 0.5).x) == [600.0]
  expect solids.filter(it => it.size.x == 573.0).map(it => (it.at.x, it.at.y))
    == [(13.5, 240.0), (613.5, 240.0), (13.5, 480.0), (613.5, 480.0)]
}

test "two narrow doors hang side by side" {
  door = board(:front, 300, 900)
  expect corners([board(:top, 600, 300), door, door])[1..]
    == [Vector(0.0, 0.0, 300.0), Vector(300.0, 0.0, 300.0)]
}

test "the example's finished cabinet has every piece, and none goes through another" {
  solids = last_solids(cabinet)
  expect solids.size == 45  // That's 25 panels, 8 runners, 8 knobs and 4 legs.
  for at, solid in solids { expect not solids[..at].any(other => overlap(solid, other)) }
}

// The lower left corner of each front that the fits give the carcass.
fn front_corners(fits: [Fit]) -> List<(F64, F64)> {
  drawn_fronts(carcass_with(fits)).map(it => (it.at.x, it.at.y))
}

test "two doors stand side by side on a plinth" {
  expect front_corners([doors(1, 796, 70), doors(2, 397, 640)])
    == [(2.0, 0.0), (2.0, 70.0), (399.0, 70.0)]
}

test "a door goes on the left of three drawers, whichever is fitted first" {
  (door, three) = (doors(1, 397, 716), drawers(3, 397, 228))
  expect front_corners(each([door, three], [three, door]))
    == [(3.0, 0.0), (400.0, 488.0), (400.0, 256.0), (400.0, 24.0)]
}

test "two small drawers go over two wide ones" {
  expect front_corners([drawers(2, 397, 150), drawers(2, 796, 265)])
    == [(2.0, 565.0), (399.0, 565.0), (2.0, 295.0), (2.0, 25.0)]
}

test "two doors that cover the top's edge are drawn, and a third isn't" {
  expect front_corners([doors(each(2, 3), 400, 738)]) == [(0.0, 0.0), (400.0, 0.0)]
}

test "the example's drawers are centered, and evenly spaced" {
  expect last_solids(cabinet).filter(it => it.size.x == 696.0).map(it => it.at)
    == [621.0, 422.0, 223.0, 24.0].map(y => Vector(2.0, y, 420.0))
}

test "fronts that are a little too large are drawn, and centered" {
  expect front_corners([doors(2, 410, 738)]) == [(-10.0, 0.0), (400.0, 0.0)]
  expect front_corners([doors(1, 900, 70), doors(2, 400, 668)])
    == [(-50.0, 0.0), (0.0, 70.0), (400.0, 70.0)]
  expect front_corners([doors(1, 20, 720), doors(1, 810, 720)]) == [(-10.0, 0.0), (10.0, 0.0)]
  expect front_corners([drawers(3, 804, 245)]) == [(-2.0, 475.0), (-2.0, 230.0), (-2.0, -15.0)]
}

test "centering a wide door doesn't push the strip beside it off the cabinet" {
  expect front_corners([doors(1, 18, 720), doors(1, 840, 720)]) == [(-9.0, 0.0), (9.0, 0.0)]
}

test "centering two wide doors doesn't push a drawer more than 20 mm past the side" {
  expect front_corners([doors(2, 430, 500), drawers(1, 796, 200)]).map(at => at.0)
    == [-20.0, 410.0, -20.0]
}

test "a piece that would do more than overhang isn't drawn" {
  expect front_corners([doors(2, 431, 716)]) == [(0.0, 0.0)]
  expect front_corners([doors(2, 397, 716), doors(1, 796, each(20, 70))]).size == 2
  expect front_corners([drawers(3, 796, 247)]).size == 2
}

test "drawers with no room don't keep out a later one that has it" {
  expect drawn_fronts(carcass_with([drawers(8, 796, 300), drawers(1, 796, 100)]))
      .map(solid => solid.size.y)
    == [300.0, 300.0, 100.0]
}

test "a door that would be the 25th panel isn't drawn, though it has a place" {
  expect front_corners(List.filled(5, doors(4, 1, 1))).size == 19
}

test "doors that have no carcass yet stand in a row" {
  door = board(:front, 300, 900)
  expect corners([door, door]).map(at => (at.x, at.y)) == [(0.0, 0.0), (300.0, 0.0)]
}

type Eighths = Int where 1 <= it <= 9
type Few = Int where 1 <= it <= 4
type Ease = Int where -6 <= it <= 20

// Sizes are near to eighths of the face, so that pieces often just fit, or just don't.
test "whatever is fitted, no front or drawer goes through another or stands off the face" (
  drawn: [(Bool, Few, Eighths, Eighths, Ease)],
) {
  fits = drawn.map(((is_drawer, count, across, up, ease)) => Fit {
    is_drawer,
    count,
    width: max(100, 100 * across + ease),
    height: 90 * (if is_drawer { min(up, 6) } else { up }) + ease,
  })

  for unit in units_of(carcass_with(fits)).values() {
    if unit.boards.all(board => board.panel.width != 400) { continue }  // It's a drawer.

    // Only the carcass itself reaches right to the back.
    fitted = lay_out(unit).map(piece => piece.solid).filter(solid => solid.at.z > 0.0)
    for at, solid in fitted {
      expect not fitted[..at].any(other => overlap(solid, other))
      middle = solid.point(0.5, 0.5, 0.5)
      if middle.z > 400.0 { expect 0.0 <= middle.x <= 800.0 and 0.0 <= middle.y <= 720.0 }
    }
  }

  expect drawn_fronts(carcass_with(fits)).is_empty() == fits.is_empty()
}

type Across = Int where 1 <= it <= 900
type Up = Int where 1 <= it <= 800

// The carcass takes 5 of a drawing's 24 panels, so five steps of four can just pass the limit.
const most_fronts = 19
type Fittings = List<(Bool, Few, Across, Up)> where it.size <= 5

// The proofs stop at `arrange`, so this tests what it's given and what's done with its answer.
test "each front and drawer is drawn at its own size, just where the rule puts it" (
  drawn: Fittings,
) {
  fits = drawn.map(((is_drawer, count, width, height)) => if is_drawer {
    drawers(count, 100 + width, 50 + height / 2)
  } else {
    doors(count, width, height)
  })

  var fronts = sizes(fits.filter(fit => not fit.is_drawer))
  fronts.truncate(most_fronts)
  spots =
    arrange(Extent { width: 800, height: 720 }, fronts, sizes(fits.filter(fit => fit.is_drawer)))
  expect drawn_fronts(carcass_with(fits)).map(it => [it.at.x, it.at.y, it.size.x, it.size.y])
    == spots.map(it => [F64(it.x), F64(it.y), F64(it.size.width), F64(it.size.height)])
}

fn sizes(fits: [Fit]) -> List<Extent> {
  fits.flat_map(fit => List.filled(fit.count, Extent { width: fit.width, height: fit.height }))
}
