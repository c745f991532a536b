import ../rules/draft { Draft }
import ../rules/helpers as rules_helpers { add_panel, add_step, one_step }
import ../rules/parts { Place }
import ./helpers { last_solids, overlap }
import ./solids { Solid }

type Few = Int where 1 <= it <= 4
type Eighths = Int where 1 <= it <= 9
type Thickness = Int where 1 <= it <= 20

// Two sides of 720 × 400 stand 800 apart, with one panel across them at the other end.
fn frame_for(place: Place) -> Draft {
  var draft = one_step()
  add_panel(edit draft, 2, :side, 720, 400)
  if place == :top {
    add_panel(edit draft, 1, :bottom, 764, 400)
  } else {
    add_panel(edit draft, 1, :top, 800, 400)
  }

  draft
}

// All that's drawn besides that frame.
fn laid_on(draft: Draft, place: Place) -> List<Solid> {
  across = last_solids(draft)[2..].list()
  if place == :top { across[..across.size - 1].list() } else { across[1..].list() }
}

test "two top rails go at the back and the front, and a worktop lies on both" {
  var draft = frame_for(:top)
  add_panel(edit draft, 2, :top, 764, 80)
  add_step(edit draft, works_on: 1)
  add_panel(edit draft, 1, :top, 800, 420, thickness: each(18, 38))
  expect laid_on(draft, :top).map(it => it.at)
    == [Vector(18.0, 720.0, 0.0), Vector(18.0, 720.0, 320.0), Vector(0.0, 738.0, 0.0)]
}

test "three bottom rails are spread from the back to the front" {
  var draft = frame_for(:bottom)
  add_panel(edit draft, 3, :bottom, 764, 80)
  expect laid_on(draft, :bottom).map(it => it.at)
    == [0.0, 160.0, 320.0].map(z => Vector(18.0, 0.0, z))
}

type Slat = Int where 40 <= it <= 420
type Slats = List<(Few, Eighths, Slat, Thickness)> where it.size <= 4

test "whatever tops or bottoms there are, each lies flat, clear of the others and within the sides" (
  is_top: Bool,
  drawn: Slats,
) {
  (place, base) = if is_top { (Place.top, 720.0) } else { (Place.bottom, 0.0) }
  var draft = frame_for(place)
  add_panel(edit draft, 1, place, 764, 80)  // The longest bottom gives the carcass its width.
  for (count, across, depth, thickness) in drawn {
    add_panel(edit draft, count, place, 80 * across, depth, thickness: thickness)
  }

  laid = laid_on(draft, place)
  expect laid.size == 1 + drawn.sum(it => Int(it.0))
  for at, slat in laid {
    far = slat.point(1.0, 1.0, 1.0)
    expect not laid[..at].any(other => overlap(slat, other))
    expect slat.at.y == base or laid[..at].any(other => other.at.y + other.size.y == slat.at.y)
    expect 0.0 <= slat.at.x and far.x < 800.001 and (slat.at.z == 0.0 or far.z < 400.001)

    // Rails at one height reach from the back edge to the front one.
    level = laid.filter(other => other.at.y == slat.at.y)
    expect level.any(other => other.at.z == 0.0)
    expect slat.at.z == 0.0 or level.any(other => other.at.z + other.size.z > 399.999)
  }
}

test "tops of one size fill the width and then the depth, and only then stack" (
  count: Eighths,
  across: Eighths,
  depth: Slat,
) {
  var draft = frame_for(:top)
  for _ in 0..count { add_panel(edit draft, 1, :top, 100 * across, depth) }
  (abreast, deep) = (max(1, 8 / across), max(1, 400 / depth))
  laid = laid_on(draft, :top)
  for at, top in laid {
    expect top.at.y == F64(720 + 18 * (at / (abreast * deep)))
    expect top.at.x == laid[at % abreast].at.x and top.at.z == laid[at - at % abreast].at.z
  }
}

test "a rail that's fitted after the worktop lies on it, and doesn't slip in underneath" {
  var draft = frame_for(:top)
  for (length, depth) in [(764, 80), (800, 420), (764, 80)] {
    add_panel(edit draft, 1, :top, length, depth)
  }

  expect laid_on(draft, :top).map(it => it.at.y) == [720.0, 738.0, 756.0]
}

test "tops of different widths go side by side if they have room" {
  var draft = frame_for(:top)
  for length in [500, 300] { add_panel(edit draft, 1, :top, length, 400) }
  expect laid_on(draft, :top).map(it => it.at)
    == [Vector(0.0, 720.0, 0.0), Vector(500.0, 720.0, 0.0)]
}
