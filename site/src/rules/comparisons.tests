import ./helpers { screw, screwed_with }
import ./manual { Manual }
import ./parts { Tenths }
import ./sheet { Sheet }

// The letters of the screws that are drawn, each with the mark that's printed beside it.
fn drawn(compared: Comparison) -> Text {
  compared.screws.map(it => it.letter + if it.is_wanted { "✓" } else { "✗" }).join(" ")
}

// A is like B, and B is like D, but A isn't like D. C is a dowel, and F is like nothing.
const mixed = [
  screw(4, 20),
  screw(4, 30),
  screw(4, 30, kind: :dowel),
  screw(5, 40),
  screw(8, 30, kind: :bolt),
  screw(4, 90),
  screw(8, 30),
]

test "several similar pairs each get a note, in the steps that use them" {
  sheet = Sheet.of(Manual.of(screwed_with(mixed, [[0, 1, 2], [3, 4, 5], [6, 1], [2, 5]])))
  expect sheet.comparison.notes == [
    "A is 10 mm shorter than B.",
    "B is 10 mm shorter and 1 mm thinner than D.",
    "E has a different head from G.",
  ]
  expect sheet.blocks().map(it => it.comparison.notes) == [
    ["A is 10 mm shorter than B.", "B is 10 mm shorter and 1 mm thinner than D."],
    ["D is 10 mm longer and 1 mm thicker than B.", "E has a different head from G."],
    [
      "B is 10 mm longer than A.",
      "B is 10 mm shorter and 1 mm thinner than D.",
      "G has a different head from E.",
    ],
    [],
  ]
  expect sheet.blocks().map(it => drawn(it.comparison))
    == ["A✓ B✓ D✗", "B✗ D✓ E✓ G✗", "A✗ B✓ D✗ E✗ G✓", ""]
}

// Sizes go up by 0.5 mm and 5 mm, so screws are similar if they're within two of these both ways.
type Notch = Int where 0 <= it <= 4

test "no pair gets a second note" (sizes: [(Notch, Notch, Bool)]) {
  bag = sizes.map(((across, along, _)) => screw(Tenths.units(30 + 5 * across), 20 + 5 * along))
  all = List.filled_by(sizes.size, at => Int(at))
  sheet = Sheet.of(Manual.of(screwed_with(bag, [all, all.filter(at => sizes[at].2)])))
  var in_bag = 0, in_step = 0
  for at, a in sizes {
    for b in sizes[..at] {
      if (a.0 - b.0).abs() > 2 or (a.1 - b.1).abs() > 2 { continue }
      in_bag += 1
      if a.2 or b.2 { in_step += 1 }
    }
  }

  expect sheet.comparison.notes.size == in_bag
  expect sheet.blocks().map(it => it.comparison.notes.size) == [in_bag, in_step]
}
