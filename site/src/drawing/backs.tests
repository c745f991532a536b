import ../rules/draft { Draft }
import ../rules/helpers as rules_helpers {
  add_built, add_panel, add_step, carcass_with, doors, open_carcass,
}
import ./helpers { drawn_fronts, last_solids, overlap }
import ./solids { Solid }

fn backed(width: Int, height: Int, backs: [(Int, Int)]) -> Draft {
  var draft = open_carcass(width, height)
  add_step(edit draft, works_on: 1)
  for size in backs {
    add_panel(edit draft, 1, :back, size.0, size.1, thickness: 3)
  }

  draft
}

fn drawn_backs(draft: Draft) -> List<Solid> { last_solids(draft).filter(it => it.at.z < 0.0) }
fn corners_of_backs(draft: Draft) -> List<Vector> { drawn_backs(draft).map(it => it.at) }

test "a back in two pieces covers the carcass" {
  expect corners_of_backs(backed(800, 1800, [(800, 1200), (800, 600)]))
    == [Vector(0.0, 0.0, -3.0), Vector(0.0, 1200.0, -3.0)]
  expect corners_of_backs(backed(800, 1800, [(401, 1800), (401, 1800)]))
    == [Vector(-1.0, 0.0, -3.0), Vector(400.0, 0.0, -3.0)]
  expect corners_of_backs(backed(1500, 1800, [(1000, 1800), (500, 1800)]))
    == [Vector(0.0, 0.0, -3.0), Vector(1000.0, 0.0, -3.0)]
}

test "a back that has no place goes in a layer behind" {
  expect corners_of_backs(backed(800, 720, [(764, 80), (800, 720)]))
    == [Vector(18.0, 0.0, -3.0), Vector(0.0, 0.0, -6.0)]
}

test "a lone back is centered, however narrow or wide it is" {
  expect corners_of_backs(backed(800, 720, [(301, 80)])) == [Vector(249.5, 0.0, -3.0)]
  expect corners_of_backs(backed(800, 720, [(1001, 900)])) == [Vector(-100.5, 0.0, -3.0)]
}

type Few = Int where 1 <= it <= 4
type Eighths = Int where 1 <= it <= 9
type Ease = Int where -6 <= it <= 20
type Thickness = Int where 1 <= it <= 20
type Backs = List<(Few, Eighths, Eighths, Ease, Thickness)> where 2 <= it.size <= 5

// Whether a back stays within what a front may overhang, along one of the carcass's measures.
fn is_within(from: F64, length: F64, room: F64) -> Bool {
  most = min(60.0, length / 2.0)
  (from >= -most and from + length <= room + most) or (from <= 0.0 and from + length >= room)
}

test "whatever backs there are, each is drawn, clear of the others and of the carcass's edges" (
  drawn: Backs,
) {
  var draft = open_carcass(800, 720)
  for (count, across, up, ease, thickness) in drawn {
    add_step(edit draft, works_on: 1)
    add_panel(edit draft, count, :back, 100 * across + ease, 90 * up + ease, thickness: thickness)
  }

  backs = drawn_backs(draft)
  expect backs.size == drawn.sum(it => Int(it.0))
  for at, back in backs {
    expect back.at.z + back.size.z <= 0.0 and not backs[..at].any(other => overlap(back, other))
    expect is_within(back.at.x, back.size.x, 800.0) and is_within(back.at.y, back.size.y, 720.0)
  }
}

test "each layer of backs is drawn just as the same panels would be on the face" (drawn: Backs) {
  var waiting = drawn.map(((_, across, up, ease, _)) => (100 * across + ease, 90 * up + ease))
  backs = drawn_backs(backed(800, 720, waiting))
  var z = -3.0
  while not waiting.is_empty() {
    fronts = drawn_fronts(carcass_with(waiting.map(size => doors(1, size.0, size.1))))
    expect backs.filter(it => it.at.z == z).map(it => [it.at.x, it.at.y, it.size.x, it.size.y])
      == fronts.map(it => [it.at.x, it.at.y, it.size.x, it.size.y])
    for front in fronts {
      at = waiting.find_where(size => (F64(size.0), F64(size.1)) == (front.size.x, front.size.y))
      _ = waiting.remove(at else panic("it was one of them"))
    }

    z -= 3.0
  }
}

test "the backs of one step keep its order, even if some come as a subassembly" {
  var draft = open_carcass(800, 720)
  add_step(edit draft)
  add_panel(edit draft, 2, :back, 400, 420)
  expect corners_of_backs(draft).map(at => (at.x, at.y)) == [(0.0, 0.0), (400.0, 0.0)]

  add_step(edit draft, works_on: 1)
  add_panel(edit draft, 1, :back, 800, 300)
  add_built(edit draft, 1, 2)
  expect corners_of_backs(draft).map(at => (at.x, at.y))
    == [(0.0, 0.0), (0.0, 300.0), (400.0, 300.0)]
}
