// Turns a unit into flat shapes, either put together or with its new pieces pulled out.
import ../rules/steps { Item }
import ./depth { painting_order }
import ./layout { lay_out }
import ./placed { Placed }
import ./solids { Faces, Frame, Point, Solid, Vector }
import ./units { Unit }

// A cuboid has its callout's item, if the step adds it. A guide is the dashed line that leads a
// piece to its place.
pub type Mark = cuboid(faces: Faces, finish: Finish, item: Item?) | guide(ends: List<Point>)
pub type Finish = wood | metal | earlier

// A balloon holds an item's letter or number, and has a line to its `target`.
pub data Balloon { key item: Item, at: Point, target: Point }

// Balloons are one size on paper, however large their picture is drawn. They're spaced for the
// smallest that it may be drawn, and `balloon_radius` is in the picture's own measure at that size.
pub data Picture {
  frame: Frame,
  marks: List<Mark>,
  balloons: List<Balloon> = [],
  balloon_radius: F64 = 0.0,
}

pub fn assembled(unit: Unit) -> Picture {
  pieces = lay_out(unit).map(piece => Placed { ..piece, is_new: true })
  Picture { frame: Frame.around(outline(pieces), 0.02), marks: paint(pieces, []) }
}

// `items` are those in the step's callout. Each gets a balloon if the picture shows it as new.
pub fn exploded(unit: Unit, items: [Item]) -> Picture {
  in_place = lay_out(unit)
  gap = Frame.around(outline(in_place), 0.0).span() * 0.26
  pieces = in_place.map(piece => Placed {
    ..piece,
    solid: piece.solid.moved(piece.away.plus(piece.carried).times(gap)),
  })

  marks = paint(pieces, pieces.flat_map(piece => guides_for(piece, gap)))

  bounds = Frame.around(outline(pieces), 0.0)

  // This leaves room for a balloon on every side, on the smallest easel.
  balloon_radius = max(bounds.width / 17.5, bounds.height / 16.0)
  var balloons = List<Balloon>()

  // A fitting offers the fewest places to point at, so it chooses first.
  for item in items.sorted_by(
    it => not pieces.filter(piece => piece.item == it).any(piece => piece.is_metal)
  ) {
    target = target_of(item, marks, bounds, balloons) else continue
    at = balloon_center(target, bounds, balloon_radius, balloons)
    balloons.push(Balloon { item, at, target })
  }

  rims = balloons.flat_map(balloon => [-balloon_radius, balloon_radius].map(shift => Point {
    x: balloon.at.x + shift,
    y: balloon.at.y + shift,
  }))

  Picture { frame: Frame.around(outline(pieces) + rims, 0.02), marks, balloons, balloon_radius }
}

fn outline(pieces: [Placed]) -> List<Point> {
  pieces.flat_map(piece => piece.solid.faces().corners())
}

// A guide is a solid with no thickness, so it's hidden by whatever is in front of it.
fn guides_for(piece: Placed, gap: F64) -> List<Solid> {
  pull = piece.away.times(gap)
  if pull == Vector {} { return [] }
  shares: List<F64> = if piece.is_metal or piece.solid.is_slender() { [0.5] } else { [0.02, 0.98] }
  size = Vector(pull.x.abs(), pull.y.abs(), pull.z.abs())
  behind = pull.plus(size).times(-0.5)
  shares.flat_map(a => shares.map(b => Solid {
    at: on_joining_face(piece, a, b).plus(behind),
    size,
  }))
}

// A point on the face that leads as the piece goes into place.
fn on_joining_face(piece: Placed, a: F64, b: F64) -> Vector {
  (away, solid) = (piece.away, piece.solid)
  face = if away.x + away.y + away.z > 0.0 { 0.0 } else { 1.0 }
  if away.x != 0.0 { return solid.point(face, a, b) }
  if away.y != 0.0 { solid.point(a, face, b) } else { solid.point(a, b, face) }
}

// A balloon points at a place where its item can be seen, and near a corner if it can. What isn't
// drawn, such as a screw, or is hidden behind other things, has no such place.
fn target_of(item: Item, marks: [Mark], bounds: Frame, taken: [Balloon]) -> Point? {
  own = marks.filter_map(mark => {
    :cuboid(faces, _, drawn) = mark else return none
    if drawn == item { some(faces) } else { none }
  })

  best_in_sight(own.flat_map(faces => faces.near_corners()), item, marks, bounds, taken)
    else best_in_sight(own.flat_map(faces => faces.all_over()), item, marks, bounds, taken)
}

fn best_in_sight(
  points: [Point],
  item: Item,
  marks: [Mark],
  bounds: Frame,
  taken: [Balloon],
) -> Point? {
  points
    .sorted_by(point => -elbow_room(point, bounds, taken))
    .first_where(point => item_seen_at(point, marks) == item)
}

fn item_seen_at(point: Point, marks: [Mark]) -> Item? {
  for mark in reverse marks {
    if mark is :cuboid(faces, _, item) and faces.cover(point) { return item }
  }

  none
}

// The best target is out at the picture's edge, and far from the other balloons.
fn elbow_room(point: Point, bounds: Frame, taken: [Balloon]) -> F64 {
  point.distance_to(bounds.middle())
    + (taken.map(other => other.target.distance_to(point)).min() else 0.0)
}

// A point beside the target, on the side that's away from the picture, and clear of other balloons.
fn balloon_center(target: Point, bounds: Frame, radius: F64, taken: [Balloon]) -> Point {
  middle = bounds.middle()
  across = if target.x < middle.x { -radius } else { radius }
  down = if target.y < middle.y { -radius } else { radius }
  var center = Point { x: target.x + across * 2.0, y: target.y + down * 1.2 }
  while taken.any(other => other.at.distance_to(center) < radius * 2.3) { center.y += down }
  center
}

fn paint(pieces: [Placed], guides: [Solid]) -> List<Mark> {
  solids = pieces.map(piece => piece.solid) + guides
  painting_order(solids).map(at => {
    solid = solids[at]
    piece = pieces.get(at)
      else return Mark.guide([solid.at.on_paper(), solid.at.plus(solid.size).on_paper()])
    Mark.cuboid(solid.faces(), finish(piece.is_new, piece.is_metal), piece.item)
  })
}

table finish(is_new: Bool, is_metal: Bool) -> Finish {
  false | _     => :earlier
  true  | true  => :metal
  true  | false => :wood
}
