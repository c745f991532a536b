// Finds the screws that someone could mix up, and says how to tell them apart.
import ./parts { Fastener, millimeters }

// Two screws look alike if they're within 1 mm in diameter and 10 mm in length.
pub spec fn are_similar(a: Fastener, b: Fastener) -> Bool {
  a.kind is :countersunk | :pan_head | :bolt
    and b.kind is :countersunk | :pan_head | :bolt
    and a.diameter <= b.diameter + 1
    and b.diameter <= a.diameter + 1
    and -10 <= a.length - b.length <= 10
}

pub fn look_alike(a: Fastener, b: Fastener) -> Bool {
  claim result == are_similar(a, b)

  a.kind.is_screw
    and b.kind.is_screw
    and (a.diameter.units - b.diameter.units).abs() <= 10
    and (a.length - b.length).abs() <= 10
}

// Whichever of the two the reader is holding, they're warned of the other.
pub proof fn warns_both_ways(a: Fastener, b: Fastener) {
  claim look_alike(a, b) == look_alike(b, a)
}

// The words that go between two letters, as in "C is 5 mm longer than D".
pub fn comparison(screw: Fastener, other: Fastener) -> Text {
  // The reader is never told to take the shorter screw for the longer one.
  spec extra = screw.length - other.length
  claim if extra > 0 { result.starts_with("is {extra} mm longer") }
  claim if extra < 0 { result.starts_with("is {-extra} mm shorter") }

  // Nor the thinner for the thicker, when that's all there is to go by.
  spec gap = millimeters((screw.diameter - other.diameter).abs())
  claim if extra == 0 and screw.diameter > other.diameter { result == "is {gap} mm thicker than" }
  claim if extra == 0 and screw.diameter < other.diameter { result == "is {gap} mm thinner than" }

  // Screws of one size are told apart by their heads, if those differ.
  claim if extra == 0 and screw.diameter == other.diameter and screw.kind != other.kind {
    result == "has a different head from"
  }

  var differences = List<Text>()
  if screw.length != other.length {
    word = if screw.length > other.length { "longer" } else { "shorter" }
    differences.push("{(screw.length - other.length).abs()} mm {word}")
  }

  if screw.diameter != other.diameter {
    word = if screw.diameter > other.diameter { "thicker" } else { "thinner" }
    differences.push("{millimeters((screw.diameter - other.diameter).abs())} mm {word}")
  }

  if not differences.is_empty() { return "is {differences.join(" and ")} than" }
  if screw.kind != other.kind { "has a different head from" } else { "is the same size as" }
}
