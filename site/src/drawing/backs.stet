// Places the backs, which share out the back of the carcass as the fronts do its face.
import ./face { Extent, Spot, are_apart, arrange, is_on_face }
import ./solids { Vector, rounded_up }

// Each back's corner, in the order that they're given. A lone one is centered, whatever its size.
pub fn back_corners(sizes: [Vector], room: Vector) -> List<Vector> {
  if sizes.size < 2 {
    return sizes.map(size => Vector((room.x - size.x) / 2.0, 0.0, -size.z))
  }

  backs = sizes.map(size => Back { size: Extent.covering(size), thickness: rounded_up(size.z) })
  layered(Extent.covering(room), backs)
    .sorted_by(it => it.spot.index)
    .map(it => Vector(F64(it.spot.x), F64(it.spot.y), -F64(it.depth) - sizes[it.spot.index].z))
}

data Back { size: Extent, thickness: Size }

// Where a back goes. `depth` is how far it is behind the carcass.
data Layered { spot: Spot, depth: Int }

// Backs are placed as fronts are, and those that find no place make another layer behind.
fn layered(face: Extent, backs: [Back]) -> List<Layered> {
  claim every at in 0..backs.size { result.any(it => it.spot.index == at) }
  claim every it in result { is_hung(it, face, backs) }
  claim share_no_space(result, backs)

  var placed = List<Layered>(), depth = 0
  var waiting = List.filled_by(backs.size, at => at)
  while not waiting.is_empty() {
    invariant depth >= 0 and every at in waiting { 0 <= at < backs.size }
    invariant every at in 0..backs.size { waiting.has(at) or placed.any(it => it.spot.index == at) }
    invariant every it in placed {
      is_hung(it, face, backs) and it.depth + backs[it.spot.index].thickness <= depth
    }

    invariant share_no_space(placed, backs)

    layer = arrange(face, waiting.map(at => backs[at].size), [])
      .map(spot => Spot { ..spot, index: waiting[spot.index] })
    placed += layer.map(spot => Layered { spot, depth })
    depth += layer.map(spot => backs[spot.index].thickness).max()
      else panic("the first has a place")
    waiting.retain(at => not layer.any(spot => spot.index == at))
  }

  placed
}

// Each back is wholly behind an earlier one, or else beside, above or below it.
spec fn share_no_space(placed: [Layered], backs: [Back]) -> Bool {
  every later, b in placed {
    every earlier in 0..later {
      a = placed[earlier]
      (backs.get(a.spot.index) is some(back) and a.depth + back.thickness <= b.depth)
        or are_apart([a.spot, b.spot])
    }
  }
}

// It's one of the backs, behind the carcass, and it passes no edge by more than a front may.
spec fn is_hung(it: Layered, face: Extent, backs: [Back]) -> Bool {
  0 <= it.spot.index < backs.size
    and it.spot.size == backs[it.spot.index].size
    and it.depth >= 0
    and it.spot.kind == :front
    and is_on_face(it.spot, face)
}
