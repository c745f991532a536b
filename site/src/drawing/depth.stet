// Decides what to paint first, so that nearer things cover farther ones.
import ./solids { Solid, Vector }

// A point that moves this way comes straight toward the reader, and stays where it is on paper.
const toward_reader = Vector { x: 0.56, y: 0.4316, z: 0.83 }

expect toward_reader.on_paper().x.abs() < 0.001 and toward_reader.on_paper().y.abs() < 0.001

// Whether `far` would run into `near` if it slid toward the reader.
pub fn is_behind(far: Solid, near: Solid) -> Bool {
  enter = travel(far.at.plus(far.size), near.at)
  leave = travel(far.at, near.at.plus(near.size))
  (first, last) = (max(enter.x, max(enter.y, enter.z)), min(leave.x, min(leave.y, leave.z)))
  first < last and first + last > 0.0
}

// How far a point has to slide to draw level with another, along each axis.
fn travel(from: Vector, to: Vector) -> Vector {
  Vector(
    (to.x - from.x) / toward_reader.x,
    (to.y - from.y) / toward_reader.y,
    (to.z - from.z) / toward_reader.z,
  )
}

// The solids' positions, from the back to the front.
pub fn painting_order(solids: [Solid]) -> List<Int> {
  var order = List<Int>(), is_seen = List.filled(solids.size, false)
  for at in 0..solids.size { visit(at, solids, edit is_seen, edit order) }
  order
}

fn visit(at: Int, solids: [Solid], edit is_seen: List<Bool>, edit order: List<Int>) {
  if is_seen[at] { return }
  is_seen[at] = true
  for other in 0..solids.size {
    if not is_seen[other] and is_behind(solids[other], solids[at]) {
      visit(other, solids, edit is_seen, edit order)
    }
  }

  order.push(at)
}

test "a box is painted back, left, base, right and then top" {
  top = Solid { at: Vector(0.0, 10.0, 0.0), size: Vector(10.0, 1.0, 10.0) }
  right = Solid { at: Vector(9.0, 0.0, 0.0), size: Vector(1.0, 10.0, 10.0) }
  base = Solid { at: Vector(1.0, 0.0, 0.0), size: Vector(8.0, 1.0, 10.0) }
  left = Solid { size: Vector(1.0, 10.0, 10.0) }
  back = Solid { at: Vector(0.0, 0.0, -1.0), size: Vector(10.0, 10.0, 1.0) }
  expect painting_order([top, right, base, left, back]) == [4, 3, 2, 1, 0]
}
