// Shares out a cabinet's face among its front panels and drawers. Sizes are whole millimeters, from
// the face's lower left corner.
import ./solids { Vector, rounded_up }

part face_rule
part proofs/face

pub data Extent { width: Size, height: Size } where width > 0 and height > 0

// The whole millimeters that something of this size covers, seen from the front.
pub fn Extent.covering(size: Vector) -> Extent {
  Extent { width: rounded_up(size.x), height: rounded_up(size.y) }
}

// `overhang` is how far one may pass the face's edge. A drawer's box has to stay hidden inside.
pub table Kind | overhang: Int {
  front        | 60
  drawer       | 20
}

// Where a piece goes. `index` is its position among those of its kind.
pub data Spot { kind: Kind, index: Int, x: Int, y: Int, size: Extent }

fn Spot.right(self) -> Int { @x + @size.width }
pub fn Spot.top(self) -> Int { @y + @size.height }

fn Spot.is_beside(self, other: Spot) -> Bool { @right() <= other.x or other.right() <= @x }

fn Spot.is_clear_of(self, other: Spot) -> Bool {
  @is_beside(other) or @top() <= other.y or other.top() <= @y
}

// A drawing stops being readable past this.
const most_drawers = 8

// Both lists are in the order of fitting. A piece that finds no free place gets no spot.
pub fn arrange(face: Extent, fronts: [Extent], drawers: [Extent]) -> List<Spot> {
  claim are_apart(result)
  claim every spot in result { is_on_face(spot, face) }

  // Nothing stands clear of the cabinet, on any side.
  claim every spot in result {
    -spot.size.width < spot.x < face.width and -spot.size.height < spot.y < face.height
  }

  // It's the rule's arrangement, apart from centering and the gaps between drawers.
  claim any plain: List<Spot> {
    follows_the_rule(plain, face, fronts, drawers) and is_eased(result, plain, face)
  }

  claim every spot in result { is_one_of(spot, fronts, drawers) }

  // The face is never left bare if there's anything to put on it.
  claim result.is_empty() == (fronts.is_empty() and drawers.is_empty())

  spaced(centered(in_turn(face, fronts, drawers), face))
}

fn in_turn(face: Extent, fronts: [Extent], drawers: [Extent]) -> List<Spot> {
  claim are_apart(result) and every spot in result { is_in_bounds(spot, face) }
  claim follows_the_rule(result, face, fronts, drawers)
  claim every spot in result { is_one_of(spot, fronts, drawers) }
  claim result.is_empty() == (fronts.is_empty() and drawers.is_empty())

  var taken = List<Spot>()
  for index, size in fronts {
    invariant follows_the_rule(taken, face, fronts[..index], [])
    invariant every spot in taken { spot.kind == :front and spot.index < index }
    invariant taken.is_empty() == (index == 0)

    if free_spot(:front, index, size, face, taken) is some(spot) { taken.push(spot) }
  }

  for index, size in drawers {
    // The rule holds for the pieces so far, since a later one never moves an earlier one.
    invariant follows_the_rule(taken, face, fronts, drawers[..index])
    invariant every spot in taken { spot.kind == :front or spot.index < index }

    if taken.count(spot => spot.kind == :drawer) == most_drawers {
      proof rest_are_omitted(taken, face, fronts, drawers, index)
      break
    }

    if free_spot(:drawer, index, size, face, taken) is some(spot) { taken.push(spot) }
  }

  taken
}

// The lowest free place for a front, or the highest for a drawer, and the leftmost of those. A
// piece only overhangs if it has no place that's wholly on the face.
fn free_spot(kind: Kind, index: Int, size: Extent, face: Extent, taken: [Spot]) -> Spot? {
  claim if result is some(spot) {
    (spot.kind, spot.index, spot.size) == (kind, index, size) and is_best(spot, face, taken)
  } else {
    has_no_place(kind, size, face, taken)
  }

  claim if result is some(spot) {
    is_in_bounds(spot, face) and taken.all(other => spot.is_clear_of(other))
  }

  claim if taken.is_empty() { result is not none }

  prove if taken.is_empty() { is_free(Site { kind, size, x: 0, level: 0 }, face, taken) }
  if first_free(kind, index, size, face, taken, none) is some(spot) { return spot }
  first_free(kind, index, size, face, taken, kind.overhang)
}

fn first_free(
  kind: Kind,
  index: Int,
  size: Extent,
  face: Extent,
  taken: [Spot],
  overhang: Int?,
) -> Spot? {
  proved require overhang is none or overhang == kind.overhang
  claim if result is some(spot) {
    (spot.kind, spot.index, spot.size) == (kind, index, size)
      and is_open(site_of(spot, face), overhang, face, taken)
  }

  claim every site: Site {
    if site.kind == kind and site.size == size and is_open(site, overhang, face, taken) {
      result is some(spot) and not is_before(site, site_of(spot, face))
    }
  }

  // The best place always touches the face's edge or another piece, in both directions.
  lefts = stops(taken.map(spot => spot.right()))
  levels = stops(taken.map(spot => if kind == :front { spot.top() } else { face.height - spot.y }))
  prove every site: Site {
    if site.kind == kind and site.size == size and is_open(site, overhang, face, taken) {
      any level in levels {
        any x in lefts {
          level <= site.level
            and x <= site.x
            and is_open(Site { kind, size, x, level }, overhang, face, taken)
        }
      }
    }
  } by {
    slides_to_stops(site, overhang, face, taken, lefts, levels)
  }

  for row, level in levels {
    invariant every tried in levels[..row] {
      every x in lefts {
        not is_open(Site { kind, size, x, level: tried }, overhang, face, taken)
      }
    }

    if not fits(level, size.height, face.height, overhang) { break }
    y = if kind == :front { level } else { face.height - level - size.height }
    for column, x in lefts {
      invariant every tried in lefts[..column] {
        not is_open(Site { kind, size, x: tried, level }, overhang, face, taken)
      }

      if not fits(x, size.width, face.width, overhang) { break }
      spot = Spot { kind, index, x, y, size }
      if taken.all(other => spot.is_clear_of(other)) { return spot }
    }
  }

  none
}

fn stops(edges: [Int]) -> List<Int> {
  claim every stop in result { stop >= 0 }
  claim result.has(0) and every edge in edges { edge <= 0 or result.has(edge) }
  claim every later, stop in result {
    every earlier in 0..later { result[earlier] < stop }
  }

  var found: List<Int> = [0]
  rising = edges.sorted()
  for at, edge in rising {
    invariant every done in rising[..at] { done <= 0 or found.has(done) }
    invariant every stop in found { stop == 0 or rising[..at].has(stop) }

    if edge > found[found.size - 1] { found.push(edge) }
  }

  found
}

// Whether a length fits, `from` the edge that its kind starts at. If it may overhang, then one
// that's right at that edge can be any size, as a drawer's own front can.
fn fits(from: Int, length: Size, room: Size, overhang: Int?) -> Bool {
  most = overhang else return from + length <= room
  from == 0 or from + length <= room + min(most, length / 2)
}

const widest_margin = 60

// Pieces that about fill the width are centered together. One that spans more than the face has
// nothing beside it, and is centered by itself. If they overfill the width they move left, but
// only as far as each may overhang.
fn centered(spots: [Spot], face: Extent) -> List<Spot> {
  proved require are_apart(spots) and every spot in spots { is_in_bounds(spot, face) }
  claim are_apart(result)
  claim every spot in result { is_on_face(spot, face) }
  claim result.size == spots.size
    and every at, spot in spots { result[at].y == spot.y and is_near(result[at], spot, face) }

  together = spots.filter(spot => not spot.spans(face))
  shared = together.map(spot => spot.right()).max() else 0
  slack = (face.width - shared) / 2
  leeway = together.map(spot => spot.x + min(spot.kind.overhang, spot.size.width / 2)).min() else 0
  margin = if slack <= widest_margin { max(slack, -leeway) } else { 0 }
  spots.map(spot => Spot {
    ..spot,
    x: if spot.spans(face) { (face.width - spot.size.width) / 2 } else { spot.x + margin },
  })
}

fn Spot.spans(self, face: Extent) -> Bool { @x == 0 and @size.width > face.width }

const widest_gap = 8
const base_clearance = 24

// Opens the widest gap above each drawer that there's room for.
fn spaced(spots: [Spot]) -> List<Spot> {
  claim if are_apart(spots) { are_apart(result) }
  claim result.size == spots.size and every at, spot in spots {
    result[at] == spot
      or (spot.kind == :drawer
        and result[at] == Spot { ..spot, y: result[at].y }
        and max(0, spot.y - 8 * spots.count(it => it.kind == :drawer)) <= result[at].y <= spot.y)
  }

  for gap in reverse 1..=widest_gap {
    moved = spots.map(spot => Spot {
      ..spot,
      y: if spot.kind == :drawer { spot.y - gap * (spot.row(spots) + 1) } else { spot.y },
    })

    is_off_base = moved.all(spot => spot.kind == :front or spot.y >= base_clearance)
    if is_off_base and not any_overlap(moved) { return moved }
  }

  spots
}

fn any_overlap(spots: [Spot]) -> Bool {
  claim result or are_apart(spots)

  for at, spot in spots {
    if not spots[..at].all(other => spot.is_clear_of(other)) { return true }
  }

  false
}

// How many rows of drawers there are above this piece.
pub fn Spot.row(self, spots: [Spot]) -> Size {
  claim if @kind == :drawer and spots.has(self) { result < spots.count(it => it.kind == :drawer) }

  above = spots.filter(other => other.kind == :drawer and other.y > @y and not @is_beside(other))
  Set.of(above.map(other => other.top())).size
}
