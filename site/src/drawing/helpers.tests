// Reads back what's drawn.
import ../rules/draft { Draft }
import ./assembly { units_of }
import ./layout { lay_out }
import ./solids { Solid, Vector }

// All that's in the picture of the last step, put together.
pub fn last_solids(draft: Draft) -> List<Solid> {
  lay_out(units_of(draft).values().last() else panic("it has a step")).map(piece => piece.solid)
}

// For each front panel in turn, an L for each hinge on its left edge and an R for each on its
// right.
pub fn hinging(draft: Draft) -> List<Text> {
  solids = last_solids(draft)
  hinges =
    solids.filter(it => it.size == Vector(12.0, 60.0, 30.0)).map(it => it.point(0.5, 0.5, 0.5))
  solids.filter(it => it.at.z == 400.0).map(door => {
    level = hinges.filter(it => door.at.y < it.y < door.at.y + door.size.y)
    "L".repeat(level.count(it => it.x == door.at.x - 6.0))
      + "R".repeat(level.count(it => it.x == door.at.x + door.size.x + 6.0))
  })
}

pub fn is_grip(solid: Solid) -> Bool {
  solid.size == Vector(28.0, 28.0, 24.0) or solid.size == Vector(130.0, 14.0, 24.0)
}

// How many knobs and handles are drawn on each front panel, and then on each drawer's front.
pub fn gripping(draft: Draft) -> List<Int> {
  solids = last_solids(draft)
  grips = solids.filter(is_grip).map(it => it.point(0.5, 0.5, 0.5))
  face = solids[0].size.z  // That's the depth of the left side.
  solids.filter(it => it.at.z == face).map(front => {
    far = front.point(1.0, 1.0, 1.0)
    grips.count(it => front.at.x < it.x < far.x and front.at.y < it.y < far.y)
  })
}
