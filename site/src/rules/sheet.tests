import ./changes { Change }
import ./draft { Slot }
import ./example { cabinet }
import ./working { can_convert, choices }

test "the example's inventory and callouts are what they come to by hand" {
  sheet = Sheet.of(Manual.of(cabinet))
  expect sheet.inventory.map(it => "{it.letter}{it.count}").join(" ")
    == "A2 B8 C16 D1 E1 F8 G8 H1 J18 K4 L8 M4 N4 P24 Q4 R16 S8"
  expect sheet.pages[1][1].parts.map(it => "{it.letter}{it.count}").join(" ") == "L2 M1 N1 P6"
  expect sheet.pages[2][1].pieces == [
    Piece { id: 3, number: 3, name: "Carcass", count: 1, as_of: 3 },
    Piece { id: 5, number: 5, name: "Drawer", count: 4, as_of: 5 },
  ]
  expect sheet.tools == [:cross_driver, :flat_driver, :hammer, :helper]
}

test "moving a step letters the parts afresh" {
  sheet = Sheet.of(Manual.of(cabinet).after(:move_step(4, Slot { page: 0, index: 0 })))
  expect sheet.inventory[..5].map(entry => "{entry.letter} {entry.part.name}")
    == ["A Drawer side", "B Drawer base", "C Drawer back", "D Screw", "E Side"]
  expect sheet.pages[2][0].pieces[0].number == 1
}

test "each step that uses a lookalike has a note from its own screw's side" {
  sheet = Sheet.of(Manual.of(cabinet))
  notes = sheet.pages.flat_map(page => page.map(it => it.comparison.notes))
  expect notes == [[], [], [], ["P is 5 mm longer than R."], ["R is 5 mm shorter than P."], []]
  expect sheet.comparison.notes == ["P is 5 mm longer than R."]
}

test "a screw that no step uses isn't in the bag, so it isn't compared" {
  sheet = Sheet.of(Manual.of(cabinet).after(:in_step(5, :take_out(:part(16)))))
  expect sheet.comparison == Comparison { screws: [], notes: [] }
}

// Small numbers make the edits land on the same few steps and parts.
type Few = Int where 1 <= it <= 7

type Edit =
  | add_part(Few, Few)
  | fit(Few, Few)
  | unfit(Few, Few)
  | repeat(Few, Few)
  | move(Few, Few)
  | add_step(Few)
  | remove(Few)
  | work_on(Few, Few?)

fn Edit.as_change(self, draft: Draft) -> Change {
  match self {
    :add_part(id, part) => :in_step(id, :add_one(:part(part)))
    :fit(id, source) => :in_step(id, :add_one(:built(source)))
    :unfit(id, source) => :in_step(id, :take_out(:built(source)))
    :repeat(id, times) => :in_step(id, :repeat(times))
    :move(id, to) => :move_step(id, Slot { page: (to - 1) / 2, index: to % 2 })
    :add_step(to) => :add_step(Step { id: draft.new_step_id() }, Slot { page: to / 2, index: 0 })
    :remove(id) => :remove_step(id)
    :work_on(id, choice) => :work_on(id, choice.map(it => Int(it)))
  }
}

// The example, with these of its steps converted.
fn example_after(converted: (Bool, Bool, Bool), edits: [Edit]) -> Manual {
  var manual = Manual.of(cabinet)
  if converted.0 { manual = manual.after(:work_on(6, 3)) }
  if converted.1 { manual = manual.after(:work_on(5, 4)) }
  if converted.2 { manual = manual.after(:work_on(3, 2)) }
  for next in edits {
    manual = manual.after(next.as_change(manual.draft)) catch _ { continue }
  }

  manual
}

test "after any edits, following the callouts empties the box exactly" (
  converted: (Bool, Bool, Bool),
  edits: [Edit],
) {
  manual = example_after(converted, edits)
  sheet = Sheet.of(manual)
  var box = Map.of(sheet.inventory, entry => (entry.letter, entry.count))
  var bench = Map<Int, Int>(), ever_built = Map<Int, Int>()
  for printed in sheet.pages.flat_map(page => page) {
    // The reader goes round each of the things that she finds on the bench.
    thing = printed.step.works_on.map(id => manual.draft.number_of(id))
    times = printed.step.repeat * (thing.map(number => bench.get(number) else 0) else 1)
    expect printed.rounds == times and times > 0
    for _ in 0..times {
      for entry in printed.parts { box.get_or_insert(entry.letter, 0) -= entry.count }
      for piece in printed.pieces { bench.get_or_insert(piece.number, 0) -= piece.count }
      expect bench.all((_, count) => count >= 0)
      if thing is some(number) {
        expect bench.get(number) == ever_built.get(number)
      } else if not printed.step.uses.is_empty() {
        bench.get_or_insert(printed.number, 0) += 1
        ever_built.get_or_insert(printed.number, 0) += 1
      }
    }
  }

  expect box.all((_, count) => count == 0)
}

test "after any edits, each conversion that's offered is allowed, and leaves the inventory alone" (
  converted: (Bool, Bool, Bool),
  edits: [Edit],
) {
  manual = example_after(converted, edits)
  all = manual.draft.steps()
  for at, step in all {
    for thing in choices(all, at).filter(id => can_convert(step, id, all)) {
      expect Sheet.of(manual.after(:work_on(step.id, thing))).inventory
        == Sheet.of(manual).inventory
    }
  }
}
