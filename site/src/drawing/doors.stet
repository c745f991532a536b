// Tells doors from plinths, and says which edge each door is hinged on.
import ./face { Spot }

// A front panel that's this low is taken for a plinth, and any other for a door.
pub fn is_plinth(height: Int) -> Bool { height <= 100 }

// Among doors that stand side by side, every second one is hinged on the right, and so is the last.
// Doors that are one above another count as one, and a plinth only counts among plinths.
pub fn is_hinged_right(door: Spot, spots: [Spot]) -> Bool {
  spec has_left = any other in spots { stands_by(other, door) and other.x < door.x }
  spec has_right = any other in spots { stands_by(other, door) and other.x > door.x }

  // The doors at the ends of a row are hinged on the outside, where a side can carry them.
  claim if not has_left { not result }
  claim if has_left and not has_right { result }

  row = spots.filter(
    other => other.kind == :front
      and is_plinth(other.size.height) == is_plinth(door.size.height)
      and other.y < door.top()
      and door.y < other.top()
  )
  before = Set.of(row.filter(other => other.x < door.x).map(other => other.x)).size
  before % 2 == 1 or (before > 0 and row.all(other => other.x <= door.x))
}

// Both are doors or both are plinths, and some level line crosses them both.
spec fn stands_by(other: Spot, door: Spot) -> Bool {
  other.kind == :front
    and (other.size.height > 100) == (door.size.height > 100)
    and max(other.y, door.y) < min(other.y + other.size.height, door.y + door.size.height)
}
