import ./draft { Draft, Page }
import ./helpers { knob, part, step }
import ./manual { Manual }

fn bag_rows(manual: Manual) -> List<List<Text>> {
  csv.rows(hardware_bag_csv(Sheet.of(manual)), ',')
}

expect bag_rows(Manual.blank()) == [["Letter", "Part", "Size (mm)", "Count", "Spare", "To pack"]]

test "a comma, a quote or a line break in a name doesn't move the count" {
  name = each("Knob, brass", `Knob 1"`, "Knob\nB,Leg,,9")
  manual = Manual.of(Draft {
    title: "",
    parts: [Part { ..knob(1), name }],
    pages: [Page { id: 1, steps: [step(1, [part(1, 2)], repeat: 3)] }],
  })

  expect bag_rows(manual)[1..] == [["A", name, "", "6", "0", "6"]]
}
