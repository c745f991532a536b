// Reads back what's drawn.
import ../rules/draft { Draft }
import ../rules/parts { Fitting }
import ./assembly { units_of }
import ./layout { lay_out }
import ./solids { Solid, Vector }
import ./units { Unit }

// The unit as the step with this id leaves it.
pub fn unit_after(draft: Draft, step: Int) -> Unit {
  units_of(draft).get(step) else panic("every step has a unit")
}

// All that's in the picture of the last step, put together.
pub fn last_solids(draft: Draft) -> List<Solid> {
  lay_out(units_of(draft).values().last() else panic("it has a step")).map(piece => piece.solid)
}

// What's drawn across the face of that: front panels, and then drawers' fronts.
pub fn drawn_fronts(draft: Draft) -> List<Solid> {
  solids = last_solids(draft)
  face = solids[0].size.z  // That's the depth of the left side.
  solids.filter(it => it.at.z == face)
}

// The tests know a fitting by its size, as a reader does. These numbers aren't taken from the code,
// so that a slip there is noticed. A runner may be of any depth, and a leg of any height.
pub fn has_size_of(fitting: Fitting, size: Vector) -> Bool {
  match fitting {
    :runner => (size.x, size.y) == (12.0, 32.0)
    :hinge => size == Vector(12.0, 60.0, 30.0)
    :handle => size == Vector(130.0, 14.0, 24.0)
    :knob => size == Vector(28.0, 28.0, 24.0)
    :leg => (size.x, size.z) == (44.0, 44.0)
    else => false
  }
}

// The middle of each fitting of these kinds.
pub fn drawn_fittings(draft: Draft, kinds: [Fitting]) -> List<Vector> {
  last_solids(draft)
    .filter(it => kinds.any(kind => has_size_of(kind, it.size)))
    .map(it => it.point(0.5, 0.5, 0.5))
}

// For each front in turn, an L for each hinge on its left edge and an R for each on its right.
pub fn hinging(draft: Draft) -> List<Text> {
  hinges = drawn_fittings(draft, [:hinge])
  drawn_fronts(draft).map(door => {
    level = hinges.filter(it => door.at.y < it.y < door.at.y + door.size.y)
    "L".repeat(level.count(it => it.x == door.at.x - 6.0))
      + "R".repeat(level.count(it => it.x == door.at.x + door.size.x + 6.0))
  })
}

// How many knobs and handles are drawn on each front.
pub fn gripping(draft: Draft) -> List<Int> {
  grips = drawn_fittings(draft, [:knob, :handle])
  drawn_fronts(draft).map(front => {
    far = front.point(1.0, 1.0, 1.0)
    grips.count(it => front.at.x < it.x < far.x and front.at.y < it.y < far.y)
  })
}

pub fn overlap(a: Solid, b: Solid) -> Bool {
  (far_a, far_b) = (a.point(1.0, 1.0, 1.0), b.point(1.0, 1.0, 1.0))
  a.at.x < far_b.x
    and b.at.x < far_a.x
    and a.at.y < far_b.y
    and b.at.y < far_a.y
    and a.at.z < far_b.z
    and b.at.z < far_a.z
}
