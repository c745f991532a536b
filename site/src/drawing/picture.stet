// Turns a unit into flat shapes, either put together or with its new pieces pulled out.
import ../rules/steps { Item }
import ./depth { is_behind, painting_order }
import ./layout { Placed, lay_out }
import ./solids { Faces, Frame, Point, Solid, Vector }
import ./units { Unit }

// A guide is the dashed line that leads a piece to its place.
pub type Mark = cuboid(faces: Faces, finish: Finish) | guide(ends: List<Point>)
pub type Finish = wood | metal | earlier

// A balloon holds an item's letter or number, and has a line to its `target`.
pub data Balloon { key item: Item, at: Point, target: Point }

pub data Picture {
  frame: Frame,
  marks: List<Mark>,
  balloons: List<Balloon> = [],
  balloon_radius: F64 = 0.0,
}

pub fn assembled(unit: Unit) -> Picture {
  pieces = lay_out(unit).map(piece => Placed { ..piece, is_new: true })
  Picture { frame: Frame.around(outline(pieces), 0.02), marks: paint(pieces, []) }
}

// `items` are those in the step's callout, which each get a balloon.
pub fn exploded(unit: Unit, items: [Item]) -> Picture {
  in_place = lay_out(unit)
  gap = Frame.around(outline(in_place), 0.0).span() * 0.26
  pieces = in_place.map(piece => Placed {
    ..piece,
    solid: piece.solid.moved(piece.away.plus(piece.carried).times(gap)),
  })

  guides = pieces.flat_map(piece => guides_for(piece, gap))

  bounds = Frame.around(outline(pieces), 0.0)
  balloon_radius = max(bounds.width * 0.03, bounds.height * 0.04)
  var balloons = List<Balloon>()

  // A fitting offers the fewest places to point at, so it chooses first.
  for item in items.sorted_by(
    it => not pieces.filter(piece => piece.item == it).any(piece => piece.is_metal)
  ) {
    // A front that's left out has nothing to point at, and mustn't be taken for a screw.
    is_board = unit.boards.any(board => board.added_as == item)
    if is_board and not pieces.any(piece => piece.item == item) { continue }
    target = targets(item, pieces, guides).max_by(point => elbow_room(point, bounds, balloons))
      else continue
    at = free_spot(target, bounds, balloon_radius, balloons)
    balloons.push(Balloon { item, at, target })
  }

  frame = Frame.around(outline(pieces) + balloons.map(balloon => balloon.at), 0.04)
  Picture { frame, marks: paint(pieces, guides), balloons, balloon_radius }
}

fn outline(pieces: [Placed]) -> List<Point> {
  pieces.flat_map(piece => piece.solid.faces().corners())
}

// A guide is a solid with no thickness, so it's hidden by whatever is in front of it.
fn guides_for(piece: Placed, gap: F64) -> List<Solid> {
  pull = piece.away.times(gap)
  if pull == Vector {} { return [] }
  spots: List<F64> = if piece.is_metal or piece.solid.is_slender() { [0.5] } else { [0.02, 0.98] }
  size = Vector(pull.x.abs(), pull.y.abs(), pull.z.abs())
  behind = pull.plus(size).times(-0.5)
  spots.flat_map(a => spots.map(b => Solid { at: on_joining_face(piece, a, b).plus(behind), size }))
}

// A point on the face that leads as the piece goes into place.
fn on_joining_face(piece: Placed, a: F64, b: F64) -> Vector {
  (away, solid) = (piece.away, piece.solid)
  face = if away.x + away.y + away.z > 0.0 { 0.0 } else { 1.0 }
  if away.x != 0.0 { return solid.point(face, a, b) }
  if away.y != 0.0 { solid.point(a, face, b) } else { solid.point(a, b, face) }
}

// Where an item's balloon could point. Screws and the like aren't drawn, so theirs point at a
// joint.
fn targets(item: Item, pieces: [Placed], guides: [Solid]) -> List<Point> {
  drawn = pieces.filter(piece => piece.item == item)
  if not drawn.is_empty() {
    return drawn.flat_map(
      piece => piece.solid.faces().corners().map(corner => corner.toward(piece.solid.middle(), 0.3))
    )
  }

  if item is :built(_) { return [] }
  guides
    .map(guide => Solid { at: guide.point(0.5, 0.5, 0.5), size: Vector {} })
    .filter(spot => not pieces.any(piece => is_behind(spot, piece.solid)))
    .map(spot => spot.middle())
}

// The best target is out at the picture's edge, and far from the other balloons.
fn elbow_room(point: Point, bounds: Frame, taken: [Balloon]) -> F64 {
  point.distance_to(bounds.middle())
    + (taken.map(other => other.target.distance_to(point)).min() else 0.0)
}

// A spot beside the target, on the side that's away from the picture, and clear of other balloons.
fn free_spot(target: Point, bounds: Frame, radius: F64, taken: [Balloon]) -> Point {
  middle = bounds.middle()
  across = if target.x < middle.x { -radius } else { radius }
  down = if target.y < middle.y { -radius } else { radius }
  var spot = Point { x: target.x + across * 3.2, y: target.y + down * 1.8 }
  while taken.any(other => other.at.distance_to(spot) < radius * 2.3) { spot.y += down }
  spot
}

fn paint(pieces: [Placed], guides: [Solid]) -> List<Mark> {
  solids = pieces.map(piece => piece.solid) + guides
  painting_order(solids).map(at => {
    solid = solids[at]
    piece = pieces.get(at)
      else return Mark.guide([solid.at.on_paper(), solid.at.plus(solid.size).on_paper()])
    Mark.cuboid(solid.faces(), finish(piece.is_new, piece.is_metal))
  })
}

table finish(is_new: Bool, is_metal: Bool) -> Finish {
  false | _     => :earlier
  true  | true  => :metal
  true  | false => :wood
}
