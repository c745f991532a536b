import ./draft { Draft, Page }
import ./helpers { knob, part, step }
import ./manual { Manual }
import ./parts { Fastener, FastenerKind, Fitting, Shape }

fn bag_rows(manual: Manual) -> List<List<Text>> {
  csv.rows(hardware_bag_csv(Sheet.of(manual)), ',')
}

expect bag_rows(Manual.blank())
  == [["Letter", "Part", "Size (mm)", "Count", "Spare", "To pack", "Type"]]

test "a comma, a quote or a line break in a name doesn't move the count" {
  name = each("Knob, brass", `Knob 1"`, "Knob\nB,Leg,,9")
  manual = Manual.of(Draft {
    title: "",
    parts: [Part { ..knob(1), name }],
    pages: [Page { id: 1, steps: [step(1, [part(1, 2)], repeat: 3)] }],
  })

  expect bag_rows(manual)[1..] == [["A", name, "", "6", "0", "6", "Knob"]]
}

// It packs every fitting, and every type of fastener in up to four sizes.
test "no two different things in the bag read the same, even under one name" (
  first: Fastener,
  second: Fastener,
) {
  var shapes = Fitting.all.map(fitting => Shape.fitting(fitting))
  for kind in FastenerKind.all {
    for diameter in [first.diameter, second.diameter] {
      for length in [first.length, second.length] {
        shape = Shape.fastener(Fastener { kind, diameter, length })
        if not shapes.has(shape) { shapes.push(shape) }
      }
    }
  }

  rows = bag_rows(Manual.of(Draft {
    title: "",
    parts: List.filled_by(shapes.size, id => Part {
      id,
      name: "Part",
      shape: shapes[id],
      packed: 1,
    }),
    pages: [Page { id: 1, steps: [step(1, List.filled_by(shapes.size, id => part(id, 1)))] }],
  }))

  // The factory's shelves have no letters.
  expect Set.of(rows[1..].map(row => row[1..].list())).size == shapes.size
}
