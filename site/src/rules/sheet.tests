import ./changes { Change }
import ./draft { Slot }
import ./example { cabinet }

fn counts(entries: [Entry]) -> Text {
  entries.map(entry => "{entry.letter}{entry.count}").join(" ")
}

test "the example's inventory and callouts are what they come to by hand" {
  sheet = Sheet.of(Manual.of(cabinet))
  expect counts(sheet.inventory) == "A2 B8 C16 D1 E1 F8 G8 H1 J18 K4 L8 M4 N4 P24 Q4 R16 S8"
  expect counts(sheet.pages[1][1].parts) == "L2 M1 N1 P6"
  expect sheet.pages[2][1].pieces == [
    Piece { id: 3, number: 3, name: "Carcass", count: 1 },
    Piece { id: 5, number: 5, name: "Drawer", count: 4 },
  ]
  expect sheet.tools == [:cross_driver, :flat_driver, :hammer, :helper]
}

test "moving a step letters the parts afresh" {
  sheet = Sheet.of(Manual.of(cabinet).after(:move_step(4, Slot { page: 0, index: 0 })))
  expect sheet.inventory[..5].map(entry => "{entry.letter} {entry.part.name}")
    == ["A Drawer side", "B Drawer base", "C Drawer back", "D Screw", "E Side"]
  expect sheet.pages[2][0].pieces[0].number == 1
}

test "each step that uses a lookalike has a note from its own screw's side" {
  sheet = Sheet.of(Manual.of(cabinet))
  notes = sheet.pages.flat_map(page => page.map(it => it.comparison.notes))
  expect notes == [[], [], [], ["P is 5 mm longer than R."], ["R is 5 mm shorter than P."], []]
  expect sheet.comparison.notes == ["P is 5 mm longer than R."]
}

test "a screw that no step uses isn't in the bag, so it isn't compared" {
  sheet = Sheet.of(Manual.of(cabinet).after(:in_step(5, :take_out(:part(16)))))
  expect sheet.comparison == Comparison { screws: [], notes: [] }
}

// Small numbers make the edits land on the same few steps and parts.
type Few = Int where 1 <= it <= 7

type Edit =
  | add_part(Few, Few)
  | fit(Few, Few)
  | unfit(Few, Few)
  | repeat(Few, Few)
  | move(Few, Few)
  | add_step(Few)
  | remove(Few)

fn Edit.as_change(self, draft: Draft) -> Change {
  match self {
    :add_part(id, part) => :in_step(id, :add_one(:part(part)))
    :fit(id, source) => :in_step(id, :add_one(:built(source)))
    :unfit(id, source) => :in_step(id, :take_out(:built(source)))
    :repeat(id, times) => :in_step(id, :repeat(times))
    :move(id, to) => :move_step(id, Slot { page: (to - 1) / 2, index: to % 2 })
    :add_step(to) => :add_step(Step { id: draft.new_step_id() }, Slot { page: to / 2, index: 0 })
    :remove(id) => :remove_step(id)
  }
}

test "after any edits, following the callouts empties the box exactly" (edits: [Edit]) {
  var manual = Manual.of(cabinet)
  for next in edits {
    manual = manual.after(next.as_change(manual.draft)) catch _ { continue }
  }

  sheet = Sheet.of(manual)
  var box = Map.of(sheet.inventory, entry => (entry.letter, entry.count))
  var bench = Map<Int, Int>()
  for printed in sheet.pages.flat_map(page => page) {
    for _ in 0..printed.step.repeat {
      for entry in printed.parts { box.get_or_insert(entry.letter, 0) -= entry.count }
      for piece in printed.pieces { bench.get_or_insert(piece.number, 0) -= piece.count }
      expect bench.all((_, count) => count >= 0)
      bench.get_or_insert(printed.number, 0) += 1
    }
  }

  expect box.all((_, count) => count == 0)
}
