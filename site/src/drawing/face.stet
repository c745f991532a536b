// Shares out a cabinet's face among its front panels and drawers. Sizes are whole millimeters, from
// the face's lower left corner.

pub data Extent { width: Size, height: Size } where width > 0 and height > 0

// `overhang` is how far one may pass the face's edge. A drawer's box has to stay hidden inside.
pub table Kind | overhang: Int {
  front        | 60
  drawer       | 20
}

// Where a piece goes. `index` is its position among those of its kind.
pub data Spot { kind: Kind, index: Int, x: Int, y: Int, size: Extent }

fn Spot.right(self) -> Int { @x + @size.width }
fn Spot.top(self) -> Int { @y + @size.height }

fn Spot.is_beside(self, other: Spot) -> Bool { @right() <= other.x or other.right() <= @x }

fn Spot.is_clear_of(self, other: Spot) -> Bool {
  @is_beside(other) or @top() <= other.y or other.top() <= @y
}

spec fn are_apart(spots: [Spot]) -> Bool {
  every later, b in spots {
    every earlier in 0..later {
      a = spots[earlier]
      a.x + a.size.width <= b.x
        or b.x + b.size.width <= a.x
        or a.y + a.size.height <= b.y
        or b.y + b.size.height <= a.y
    }
  }
}

// A front starts at the bottom of the face or is at least half on it, and no drawer is above it.
spec fn is_held(spot: Spot, face: Extent) -> Bool {
  match spot.kind {
    :front => spot.y == 0 or 2 * spot.y + spot.size.height <= 2 * face.height
    :drawer => spot.y + spot.size.height <= face.height
  }
}

// A piece passes no edge by more than its kind may, unless it covers the face that way. One that
// covers the width is about centered, and one that covers the height starts where its kind does.
spec fn is_on_face(spot: Spot, face: Extent) -> Bool {
  (width, height) = (spot.size.width, spot.size.height)
  (across, up) = (allowance(spot.kind, width), allowance(spot.kind, height))
  level = if spot.kind == :front { spot.y } else { face.height - spot.y - height }
  (-across <= spot.x <= face.width + across - width
      or (width > face.width and 0 <= 2 * spot.x + width - face.width <= 1))
    and (level == 0 or 0 <= level <= face.height + up - height)
}

spec fn allowance(kind: Kind, length: Int) -> Int {
  min(if kind == :front { 60 } else { 20 }, length / 2)
}

// Before it's centered, a piece is where `fits` lets it be, both ways.
spec fn is_in_bounds(spot: Spot, face: Extent) -> Bool {
  level = if spot.kind == :front { spot.y } else { face.height - spot.y - spot.size.height }
  reaches(spot.kind, spot.x, spot.size.width, face.width)
    and reaches(spot.kind, level, spot.size.height, face.height)
}

spec fn reaches(kind: Kind, from: Int, length: Int, room: Int) -> Bool {
  from == 0 or 0 <= from <= room + allowance(kind, length) - length
}

// A drawing stops being readable past this.
const most_drawers = 8

// Both lists are in the order of fitting. A piece that finds no free place gets no spot.
pub fn arrange(face: Extent, fronts: [Extent], drawers: [Extent]) -> List<Spot> {
  claim are_apart(result)
  claim every spot in result { is_held(spot, face) and is_on_face(spot, face) }

  // Nothing stands clear of the cabinet, on any side.
  claim every spot in result {
    -spot.size.width < spot.x < face.width and -spot.size.height < spot.y < face.height
  }

  var taken = List<Spot>()
  for index, size in fronts {
    invariant are_apart(taken)
    invariant every spot in taken { is_in_bounds(spot, face) }

    if free_spot(:front, index, size, face, taken) is some(spot) { taken.push(spot) }
  }

  for index, size in drawers {
    invariant are_apart(taken)
    invariant every spot in taken { is_in_bounds(spot, face) }

    if taken.count(spot => spot.kind == :drawer) == most_drawers { break }
    if free_spot(:drawer, index, size, face, taken) is some(spot) { taken.push(spot) }
  }

  spaced(centered(taken, face))
}

// The lowest free place for a front, or the highest for a drawer, and the leftmost of those. A
// piece only overhangs if it has no place that's wholly on the face.
fn free_spot(kind: Kind, index: Int, size: Extent, face: Extent, taken: [Spot]) -> Spot? {
  claim if result is some(spot) {
    is_in_bounds(spot, face) and taken.all(other => spot.is_clear_of(other))
  }

  // The best place always touches the face's edge or another piece, in both directions.
  lefts = stops(taken.map(spot => spot.right()))
  levels = stops(taken.map(spot => if kind == :front { spot.top() } else { face.height - spot.y }))
  for overhang in [none, some(kind.overhang)] {
    for level in levels {
      if not fits(level, size.height, face.height, overhang) { break }
      y = if kind == :front { level } else { face.height - level - size.height }
      for x in lefts {
        if not fits(x, size.width, face.width, overhang) { break }
        spot = Spot { kind, index, x, y, size }
        if taken.all(other => spot.is_clear_of(other)) { return spot }
      }
    }
  }

  none
}

fn stops(edges: [Int]) -> List<Int> {
  claim every stop in result { stop >= 0 }

  var found: List<Int> = [0]
  for edge in edges.sorted() {
    if edge > found[found.size - 1] { found.push(edge) }
  }

  found
}

// Whether a length fits, `from` the edge that its kind starts at. If it may overhang, then one
// that's right at that edge can be any size, as a drawer's own front can.
fn fits(from: Int, length: Size, room: Size, overhang: Int?) -> Bool {
  most = overhang else return from + length <= room
  from == 0 or from + length <= room + min(most, length / 2)
}

const widest_margin = 60

// Pieces that about fill the width are centered together. One that spans more than the face has
// nothing beside it, and is centered by itself. If they overfill the width they move left, but
// only as far as each may overhang.
fn centered(spots: [Spot], face: Extent) -> List<Spot> {
  proved require are_apart(spots) and every spot in spots { is_in_bounds(spot, face) }
  claim are_apart(result)
  claim every spot in result { is_on_face(spot, face) }

  together = spots.filter(spot => not spot.spans(face))
  shared = together.map(spot => spot.right()).max() else 0
  slack = (face.width - shared) / 2
  leeway = together.map(spot => spot.x + min(spot.kind.overhang, spot.size.width / 2)).min() else 0
  margin = if slack <= widest_margin { max(slack, -leeway) } else { 0 }
  spots.map(spot => Spot {
    ..spot,
    x: if spot.spans(face) { (face.width - spot.size.width) / 2 } else { spot.x + margin },
  })
}

fn Spot.spans(self, face: Extent) -> Bool { @x == 0 and @size.width > face.width }

const widest_gap = 8
const base_clearance = 24

// Opens the widest gap above each drawer that there's room for.
fn spaced(spots: [Spot]) -> List<Spot> {
  for gap in reverse 1..=widest_gap {
    moved = spots.map(spot => Spot {
      ..spot,
      y: if spot.kind == :drawer { spot.y - gap * (spot.row(spots) + 1) } else { spot.y },
    })

    is_off_base = moved.all(spot => spot.kind == :front or spot.y >= base_clearance)
    if is_off_base and not any_overlap(moved) { return moved }
  }

  spots
}

fn any_overlap(spots: [Spot]) -> Bool {
  claim result or are_apart(spots)

  for at, spot in spots {
    if not spots[..at].all(other => spot.is_clear_of(other)) { return true }
  }

  false
}

// How many rows of drawers there are above this piece.
pub fn Spot.row(self, spots: [Spot]) -> Size {
  above = spots.filter(other => other.kind == :drawer and other.y > @y and not @is_beside(other))
  Set.of(above.map(other => other.top())).size
}
