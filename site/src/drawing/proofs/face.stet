part of face

// Where a piece may be before it's centered.
spec fn is_in_bounds(spot: Spot, face: Extent) -> Bool { is_allowed(site_of(spot, face), face) }

// The places that one search may choose from.
spec fn is_open(site: Site, overhang: Int?, face: Extent, taken: [Spot]) -> Bool {
  is_free(site, face, taken) and (overhang is not none or is_wholly_on(site, face))
}

// A piece that's in an open place can slide back to the nearest stop each way, and hit nothing.
proof fn slides_to_stops(
  site: Site,
  overhang: Int?,
  face: Extent,
  taken: [Spot],
  lefts: [Int],
  levels: [Int],
) {
  require is_open(site, overhang, face, taken), lefts.has(0), levels.has(0)
  require every other in taken {
    right = other.x + other.size.width
    far = if site.kind == :front { other.y + other.size.height } else { face.height - other.y }
    (right <= 0 or lefts.has(right)) and (far <= 0 or levels.has(far))
  }

  claim any level in levels {
    any x in lefts {
      level <= site.level
        and x <= site.x
        and is_open(Site { ..site, x, level }, overhang, face, taken)
    }
  }

  slid = Site { ..site, x: stop_before(lefts, site.x), level: stop_before(levels, site.level) }
  prove is_open(slid, overhang, face, taken)
}

spec fn stop_before(all: [Int], limit: Int) -> Int {
  claim result == 0 or (0 < result <= limit and all.has(result))
  claim every stop in all { stop > limit or stop <= result }

  last = all.last() else return 0
  max(stop_before(all[..all.size - 1], limit), if last <= limit { last } else { 0 })
}

proof fn rest_are_omitted(
  taken: [Spot],
  face: Extent,
  fronts: [Extent],
  drawers: [Extent],
  done: Int,
) {
  require 0 <= done <= drawers.size, follows_the_rule(taken, face, fronts, drawers[..done])
  require taken.count(spot => spot.kind == :drawer) == 8
  require every spot in taken { spot.kind == :front or spot.index < done }
  claim follows_the_rule(taken, face, fronts, drawers)

  if done < drawers.size {
    rest_are_omitted(taken, face, fronts, drawers[..drawers.size - 1], done)
  }
}
