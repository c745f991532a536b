// Where fronts and drawers have to go, as README.md gives it. This is for proofs only.
part of face

pub spec fn are_apart(spots: [Spot]) -> Bool {
  every later, b in spots {
    every earlier in 0..later {
      a = spots[earlier]
      a.x + a.size.width <= b.x
        or b.x + b.size.width <= a.x
        or a.y + a.size.height <= b.y
        or b.y + b.size.height <= a.y
    }
  }
}

// A piece passes no edge by more than its kind may, unless it covers the face that way. One that
// covers the width is about centered, and one that covers the height starts where its kind does.
pub spec fn is_on_face(spot: Spot, face: Extent) -> Bool {
  (width, height) = (spot.size.width, spot.size.height)
  (across, up) = (allowance(spot.kind, width), allowance(spot.kind, height))
  level = site_of(spot, face).level
  (-across <= spot.x <= face.width + across - width
      or (width > face.width and 0 <= 2 * spot.x + width - face.width <= 1))
    and (level == 0 or 0 <= level <= face.height + up - height)
}

spec fn allowance(kind: Kind, length: Int) -> Int {
  min(if kind == :front { 60 } else { 20 }, length / 2)
}

// Each piece in its turn takes the best place that the earlier ones have left, and is omitted only
// if there's none, or if it would be a ninth drawer.
spec fn follows_the_rule(spots: [Spot], face: Extent, fronts: [Extent], drawers: [Extent]) -> Bool {
  decreases fronts.size + drawers.size

  if drawers.last() is some(size) {
    index = drawers.size - 1
    earlier = without_last(spots, :drawer, index)
    is_full = earlier.count(spot => spot.kind == :drawer) == 8
    follows_the_rule(earlier, face, fronts, drawers[..index])
      and if is_full {
        spots == earlier
      } else {
        takes_its_turn(spots, earlier, :drawer, size, face)
      }
  } else if fronts.last() is some(size) {
    index = fronts.size - 1
    earlier = without_last(spots, :front, index)
    follows_the_rule(earlier, face, fronts[..index], [])
      and takes_its_turn(spots, earlier, :front, size, face)
  } else {
    spots.size == 0
  }
}

// Takes off the last spot, if it's this piece's.
spec fn without_last(spots: [Spot], kind: Kind, index: Int) -> [Spot] {
  if spots.last() is some(last) and last.kind == kind and last.index == index {
    spots[..spots.size - 1]
  } else {
    spots
  }
}

spec fn takes_its_turn(
  spots: [Spot],
  earlier: [Spot],
  kind: Kind,
  size: Extent,
  face: Extent,
) -> Bool {
  spot = spots.get(earlier.size) else return has_no_place(kind, size, face, earlier)
  spot.size == size and is_best(spot, face, earlier)
}

// Somewhere that a piece might go. `level` is measured up from the face's bottom for a front, and
// down from its top for a drawer.
spec data Site { kind: Kind, size: Extent, x: Int, level: Int }

spec fn site_of(spot: Spot, face: Extent) -> Site {
  level = if spot.kind == :front { spot.y } else { face.height - spot.y - spot.size.height }
  Site { kind: spot.kind, size: spot.size, x: spot.x, level }
}

spec fn has_no_place(kind: Kind, size: Extent, face: Extent, taken: [Spot]) -> Bool {
  opaque
  every site: Site {
    if site.kind == kind and site.size == size { not is_free(site, face, taken) }
  }
}

// A place that's wholly on the face beats one that overhangs.
spec fn is_best(spot: Spot, face: Extent, taken: [Spot]) -> Bool {
  opaque
  chosen = site_of(spot, face)
  is_free(chosen, face, taken) and every site: Site {
    if site.kind == spot.kind and site.size == spot.size and is_free(site, face, taken) {
      if is_wholly_on(site, face) == is_wholly_on(chosen, face) {
        not is_before(site, chosen)
      } else {
        is_wholly_on(chosen, face)
      }
    }
  }
}

spec fn is_before(a: Site, b: Site) -> Bool {
  a.level < b.level or (a.level == b.level and a.x < b.x)
}

spec fn is_wholly_on(site: Site, face: Extent) -> Bool {
  0 <= site.x <= face.width - site.size.width and 0 <= site.level <= face.height - site.size.height
}

spec fn is_free(site: Site, face: Extent, taken: [Spot]) -> Bool {
  y = if site.kind == :front { site.level } else { face.height - site.level - site.size.height }
  is_allowed(site, face) and every other in taken {
    site.x + site.size.width <= other.x
      or other.x + other.size.width <= site.x
      or y + site.size.height <= other.y
      or other.y + other.size.height <= y
  }
}

spec fn is_allowed(site: Site, face: Extent) -> Bool {
  reaches(site.kind, site.x, site.size.width, face.width)
    and reaches(site.kind, site.level, site.size.height, face.height)
}

spec fn reaches(kind: Kind, from: Int, length: Int, room: Int) -> Bool {
  from == 0 or 0 <= from <= room + allowance(kind, length) - length
}

// These are the same pieces. A drawer may have dropped by 8 mm for each one that's drawn.
spec fn is_eased(spots: [Spot], plain: [Spot], face: Extent) -> Bool {
  spots.size == plain.size and every at, spot in spots {
    most_drop = if spot.kind == :front { 0 } else { 8 * spots.count(it => it.kind == :drawer) }
    is_near(spot, plain[at], face) and 0 <= plain[at].y - spot.y <= most_drop
  }
}

// It's the same piece, and unless it's wider than the face, it has moved at most 60 mm sideways.
spec fn is_near(spot: Spot, plain: Spot, face: Extent) -> Bool {
  (spot.kind, spot.index, spot.size) == (plain.kind, plain.index, plain.size)
    and (spot.size.width > face.width or -60 <= spot.x - plain.x <= 60)
}

// The spot has the size of the piece that it's for.
spec fn is_one_of(spot: Spot, fronts: [Extent], drawers: [Extent]) -> Bool {
  sizes = if spot.kind == :front { fronts } else { drawers }
  0 <= spot.index < sizes.size and sizes[spot.index] == spot.size
}
