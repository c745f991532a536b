import ../rules/example { cabinet }
import ../rules/helpers as rules_helpers {
  Fit, add_built, add_more, add_panel, add_step, carcass, carcass_with, doors, drawers, working,
}
import ../rules/manual { Manual }
import ../rules/report { report }
import ../rules/sheet { Sheet }
import ../rules/steps { Repeat, Use }
import ./assembly { units_of }
import ./helpers { drawn_fronts }
import ./layout { lay_out }
import ./picture { exploded }
import ./units { without }

fn notes(draft: Draft) -> List<Text> {
  units = units_of(draft)
  notes_on(omissions_in(draft, units, drawn_in(units)), draft)
    .map((id, said) => "{id}: {said.join(" ")}")
    .sorted()
}

expect notes(cabinet) == []
expect notes(carcass_with([doors(2, 400, 738)])) == []

test "only the step that fits a piece says that it isn't drawn" {
  expect notes(carcass_with([doors(2, 796, 500), drawers(3, 796, 100), doors(1, 796, 10)]))
    == ["3: There's no room to draw 1 × Door 796 × 500.", "4: There's no room to draw 1 × Drawer."]
}

test "drawers that lose their place to a later door are named in both steps" {
  expect notes(carcass_with([drawers(3, 796, 228), doors(1, 796, 400)])) == [
    "3: From step 4 on, there's no room to draw 2 × Drawer.",
    "4: There's no room to draw 2 × Drawer.",
  ]
}

test "a door that was made ready earlier is named as it is in the step that hangs it" {
  var draft = carcass()
  add_step(edit draft, repeat: 3, makes: "Hinged door")
  add_panel(edit draft, 1, :front, 400, 738)
  add_step(edit draft)
  add_built(edit draft, 1, 1)
  add_built(edit draft, 3, 2)
  expect notes(draft) == ["3: There's no room to draw 1 × Hinged door."]
}

type Span = Int where 100 <= it <= 600

test "every piece is either drawn or owned up to" (
  is_drawer: Bool,
  count: Repeat,
  width: Span,
  height: Span,
) {
  draft = carcass_with([Fit { is_drawer, count, width, height }])
  last = draft.steps().size
  missing = count - drawn_fronts(draft).size
  name = if is_drawer { "Drawer" } else { "Door" }
  expect notes(draft).join("")
    == if missing == 0 { "" } else { "{last}: There's no room to draw {missing} × {name}." }
}

type Few = Int where 1 <= it <= 9
type Fits = List<(Bool, Few, Span, Span)> where it.size <= 3

test "the report has just what each step fits and its picture lacks, last and in step order" (
  drawn: Fits,
) {
  fits = drawn.map(((is_drawer, count, width, height)) => Fit { is_drawer, count, width, height })
  var draft = carcass_with(fits)
  draft.parts[0].packed = 3
  draft.parts[0].name = "Wall"
  units = units_of(draft)
  var expected: List<Text> = ["Left over: 1 × Wall. The box has 3, and the steps use 2."]
  for at, fit in fits {
    number = draft.steps().size - fits.size + at + 1
    door = if fits.size > 1 { "Door {fit.width} × {fit.height}" } else { "Door" }
    (name, panels) = if fit.is_drawer { ("Drawer", 5) } else { (door, 1) }
    colored = exploded(unit_of(number, units), []).marks.count(mark => mark is :cuboid(_, :wood, _))
    missing = fit.count - colored / panels
    if missing > 0 {
      expected.push("Not drawn: {missing} × {name}, in step {number}.")
    }
  }

  found = report(Manual.of(draft), omissions_in(draft, units, drawn_in(units)))
  expect found.map(finding => finding.text) == expected
}

test "a working step has the picture and the notes of one that uses the thing and all of its times" (
  drawn: Fits,
) {
  fits = drawn.map(((is_drawer, count, width, height)) => Fit { is_drawer, count, width, height })
  ordinary = carcass_with(fits)
  var in_place = copy ordinary
  for edit page in in_place.pages[in_place.pages.size - fits.size..] {
    added = page.steps[0].uses[1]
    page.steps = [working(page.id, 1, [Use { item: added.item }], repeat: added.count)]
  }

  (units, expected) = (units_of(Manual.of(in_place).draft), units_of(ordinary))
  for id, unit in units { expect lay_out(unit) == lay_out(unit_of(id, expected)) }
  expect omissions_in(in_place, units, drawn_in(units))
    == omissions_in(ordinary, expected, drawn_in(expected))
}

test "doors that working steps put together are fitted by the step that uses them" {
  var draft = carcass()
  add_step(edit draft)
  add_panel(edit draft, 1, :front, 400, 738)
  add_step(edit draft, works_on: 2, repeat: 2)
  add_more(edit draft, 1, 5)
  add_step(edit draft, works_on: 1)
  add_built(edit draft, 1, 2)
  units = units_of(draft)
  found = report(Manual.of(draft), omissions_in(draft, units, drawn_in(units)))
  expect found.map(finding => finding.text) == ["Not drawn: 1 × Door, in step 4."]
}

test "leaving out pictures changes no count, letter or loose end, and no other picture" (
  drawn: Fits,
  left_out: List<Few>,
) {
  fits = drawn.map(((is_drawer, count, width, height)) => Fit { is_drawer, count, width, height })
  was = Manual.of(carcass_with(fits))
  var now = copy was
  for id in left_out {
    if id <= was.draft.steps().size { now = now.after(:in_step(id, :shows_picture(false))) }
  }

  expect Sheet.of(now).inventory == Sheet.of(was).inventory
  expect loose_ends(now) == loose_ends(was)
  ticked = without(units_of(now.draft), left_out.map(id => Int(id)))
  for id, unit in units_of(was.draft) {
    expect ticked.get(id) == if left_out.any(it => it == id) { none } else { some(unit) }
  }
}

fn loose_ends(manual: Manual) -> List<Text> {
  units = units_of(manual.draft)
  report(manual, omissions_in(manual.draft, units, drawn_in(units))).map(finding => finding.text)
}
