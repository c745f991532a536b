// Boxes in space, and how they look from above, in front and to the right. Sizes are in
// millimeters, with x to the right, y upward and z toward the reader.
import ../rules/parts { Panel }

pub data Vector { x: F64 = 0.0, y: F64 = 0.0, z: F64 = 0.0 }
pub data Point { x: F64, y: F64 }

pub fn Vector.new(x: F64, y: F64, z: F64) -> Vector { Vector { x, y, z } }

pub fn Vector.plus(self, other: Vector) -> Vector {
  Vector(@x + other.x, @y + other.y, @z + other.z)
}

pub fn Vector.times(self, factor: F64) -> Vector { Vector(@x * factor, @y * factor, @z * factor) }

pub fn Vector.on_paper(self) -> Point {
  Point { x: 0.83 * @x - 0.56 * @z, y: 0.22 * @x + 0.33 * @z - 0.92 * @y }
}

pub fn Point.distance_to(self, other: Point) -> F64 { (@x - other.x).hypot(@y - other.y) }

pub fn Point.toward(self, other: Point, share: F64) -> Point {
  Point { x: @x + (other.x - @x) * share, y: @y + (other.y - @y) * share }
}

pub data Solid { at: Vector = Vector {}, size: Vector }

pub fn Solid.moved(self, shift: Vector) -> Solid { Solid { ..self, at: @at.plus(shift) } }

// The smallest box that holds all of these. There has to be at least one.
pub fn Solid.enclosing(solids: [Solid]) -> Solid {
  var low = solids[0].at, high = solids[0].at
  for solid in solids {
    (near, far) = (solid.at, solid.at.plus(solid.size))
    low = Vector(min(low.x, near.x), min(low.y, near.y), min(low.z, near.z))
    high = Vector(max(high.x, far.x), max(high.y, far.y), max(high.z, far.z))
  }

  Solid { at: low, size: high.plus(low.times(-1.0)) }
}

// A point of the solid, where each share runs from 0 on one face to 1 on the opposite one.
pub fn Solid.point(self, x: F64, y: F64, z: F64) -> Vector {
  @at.plus(Vector(@size.x * x, @size.y * y, @size.z * z))
}

// Whether it's more like a post than a board.
pub fn Solid.is_slender(self) -> Bool { max(@size.x, @size.z) < 60.0 }

// A panel's size once it's turned the way that it goes in.
pub fn standing(panel: Panel) -> Vector {
  (length, width, thickness) = (F64(panel.length), F64(panel.width), F64(panel.thickness))
  match panel.place {
    :side => Vector(thickness, length, width)
    :top | :bottom | :shelf => Vector(length, thickness, width)
    :back | :front => Vector(length, width, thickness)
  }
}

pub fn rounded_up(length: F64) -> Int {
  length.ceil().to_int() else panic("panels have finite sizes")
}

// The three faces that can be seen.
pub data Faces { top: List<Point>, front: List<Point>, right: List<Point> }

const square = [(0.0, 0.0), (1.0, 0.0), (1.0, 1.0), (0.0, 1.0)]

pub fn Solid.faces(self) -> Faces {
  Faces {
    top: square.map(((a, b)) => @point(a, 1.0, b).on_paper()),
    front: square.map(((a, b)) => @point(a, b, 1.0).on_paper()),
    right: square.map(((a, b)) => @point(1.0, a, b).on_paper()),
  }
}

pub fn Faces.corners(self) -> List<Point> { @top + @front + @right }

pub fn Faces.near_corners(self) -> List<Point> {
  middle = @top[0].toward(@front[1], 0.5)
  @corners().map(corner => corner.toward(middle, 0.3))
}

const shares = [0.1, 0.3, 0.5, 0.7, 0.9]

// A grid of points on each face.
pub fn Faces.all_over(self) -> List<Point> {
  [@top, @front, @right].flat_map(face => shares.flat_map(across => {
    (from, to) = (face[0].toward(face[1], across), face[3].toward(face[2], across))
    shares.map(along => from.toward(to, along))
  }))
}

pub fn Faces.cover(self, point: Point) -> Bool {
  is_on(@top, point) or is_on(@front, point) or is_on(@right, point)
}

// A face is a parallelogram, so a point is on it if it's between both pairs of opposite edges.
fn is_on(face: [Point], point: Point) -> Bool {
  point.side_of(face[0], face[1]) * point.side_of(face[3], face[2]) <= 0.0
    and point.side_of(face[0], face[3]) * point.side_of(face[1], face[2]) <= 0.0
}

// This is positive on one side of the line, and negative on the other.
fn Point.side_of(self, from: Point, to: Point) -> F64 {
  (to.x - from.x) * (@y - from.y) - (to.y - from.y) * (@x - from.x)
}

// Points as an SVG polygon or polyline takes them.
pub fn listed(points: [Point]) -> Text {
  points.map(point => "{point.x.to_fixed(1)},{point.y.to_fixed(1)}").join(" ")
}

pub data Frame { left: F64, top: F64, width: F64, height: F64 }

// The rectangle round some points, with a margin that's a share of its longer side.
pub fn Frame.around(points: [Point], margin: F64) -> Frame {
  (xs, ys) = (points.map(point => point.x), points.map(point => point.y))
  (left, top) = (xs.min() else 0.0, ys.min() else 0.0)
  (width, height) = ((xs.max() else 0.0) - left, (ys.max() else 0.0) - top)
  room = max(width, height) * margin
  Frame {
    left: left - room,
    top: top - room,
    width: width + 2.0 * room,
    height: height + 2.0 * room,
  }
}

pub fn Frame.span(self) -> F64 { max(@width, @height) }
pub fn Frame.middle(self) -> Point { Point { x: @left + @width / 2.0, y: @top + @height / 2.0 } }

pub fn Frame.view_box(self) -> Text {
  [@left, @top, @width, @height].map(number => number.to_fixed(1)).join(" ")
}
