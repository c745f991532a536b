import ../rules/example { cabinet }
import ../rules/helpers as rules_helpers { built, cupboard, part, shelving, working }
import ../rules/manual { Manual }
import ../rules/parts { Part }
import ../rules/steps { Use }
import ./helpers {
  add_built, add_drawers, add_fitting, add_panel, add_step, carcass_with, doors, gripping, hinging,
  open_carcass, panel,
}
import ./picture { exploded }

fn unit(draft: Draft, step: Int) -> Unit {
  units_of(draft).get(step) else panic("every step has a unit")
}

test "a step marks just what it adds to the frame" {
  carcass = unit(cabinet, 3)
  expect carcass.boards.map(board => board.panel.place) == [:side, :side, :bottom, :top, :back]
  expect carcass.boards.map(board => board.added_as) == [none, none, none, none, some(:part(4))]
  expect carcass.boards[1].trims == [Trim { fitting: :runner, count: 4, added_as: none }]
  expect carcass.legs == List.filled(4, some(Item.part(14)))
}

test "a front joins its box, and the drawers go inside the carcass" {
  expect unit(cabinet, 5).boards.size == 5 and unit(cabinet, 5).drawers.is_empty()
  finished = unit(cabinet, 6)
  expect finished.boards.size == 5 and finished.boards.all(board => board.added_as is none)
  expect finished.drawers.size == 4 and finished.drawers.all(drawer => drawer.added_as == :built(5))
}

test "knobs that are fitted last are shared among the drawers" {
  manual = Manual.of(cabinet)
    .after(:in_step(5, :take_out(:part(17))))
    .after(:in_step(6, :add_one(:part(17))))
    .after(:in_step(6, :set_count(:part(17), 4)))
  expect unit(manual.draft, 6).drawers.map(drawer => drawer.boards[4].trims[0].count)
    == [1, 1, 1, 1]
}

test "a huge count doesn't make a huge drawing" {
  manual = Manual.of(cabinet).after(:in_step(1, :set_count(:part(1), 999)))
  expect unit(manual.draft, 1).boards.size == 8
}

test "the fronts of one step keep its order, even if some come as a subassembly" {
  var draft = carcass_with([doors(1, 796, 70), doors(2, 397, 640)])
  (carcass, plinth) = (Use { item: :built(1) }, Use { item: :part(5) })
  draft.pages[1].steps[0].uses = [Use { item: :part(6), count: 2 }]
  draft.pages[2].steps[0].uses = [carcass, plinth, Use { item: :built(2) }]
  expect unit(draft, 3).boards[5..].map(board => board.panel.width) == [70, 640, 640]
}

test "a working step's unit has all that goes onto one, and the earlier unit has none of it" {
  doors_hung = unit(cupboard(), 3).boards.filter(board => board.added_as is not none)
  expect doors_hung.map(board => board.panel.place) == [:front, :front]
  expect [1, 3].map(id => unit(cupboard(), id).boards.size) == [5, 7]
}

test "fittings go onto one thing, once for each time, and are still there when it's used" {
  var draft = shelving()
  draft.pages[0].steps[1].repeat = 2
  runners =
    [1, 2, 3, 4].map(id => unit(draft, id).boards.flat_map(it => it.trims).sum(it => it.count))
  expect runners == [0, 6, 6, 12]
}

test "the most that a working step can put onto one thing doesn't make a huge drawing" {
  var draft = shelving()
  draft.pages[0].steps[1] = Step { id: 2, works_on: 1, repeat: 99, uses: [part(3, 999)] }
  expect unit(draft, 2).boards.size == 9
}

test "a sideboard's door and its three drawers get a knob each" {
  has_one_already = each(false, true)
  var draft = open_carcass(800, 720)
  add_drawers(edit draft, 3, 397, 228)
  add_step(edit draft, makes: "Door")
  add_panel(edit draft, 1, :front, 397, 716)
  if has_one_already { add_fitting(edit draft, 1, :knob) }
  add_step(edit draft, works_on: 1)
  add_built(edit draft, 1, 3)
  add_built(edit draft, 3, 2)
  add_step(edit draft, works_on: 1)
  add_fitting(edit draft, if has_one_already { 3 } else { 4 }, :knob)
  expect gripping(draft) == [1, 1, 1, 1]
}

fn example_with_no_knobs() -> Draft {
  Manual.of(cabinet).after(:in_step(5, :take_out(:part(17)))).draft
}

test "knobs that don't divide evenly go to the top drawers, and have a balloon" {
  (count, dealt) = each((6, [2, 2, 1, 1]), (3, [1, 1, 1, 0]))
  var draft = example_with_no_knobs()
  draft.pages[2].steps[1].uses.push(part(17, count))
  expect gripping(draft) == dealt
  expect exploded(unit(draft, 6), [:part(17)]).balloons.size == 1
}

test "a plinth gets none of the drawers' knobs" {
  var draft = example_with_no_knobs()
  draft.parts.push(Part { id: 19, name: "Plinth", shape: panel(:front, 696, 20), packed: 1 })
  draft.pages[1].steps[0].uses.push(part(19, 1))
  draft.pages[2].steps.push(working(7, 6, [part(17, 8)]))
  expect gripping(draft) == [0, 2, 2, 2, 2]
}

test "a plinth gets none of the knobs or hinges of the doors that it's fitted with" {
  var draft = open_carcass(800, 720)
  add_step(edit draft, works_on: 1)
  add_panel(edit draft, 1, :front, 796, 70)
  add_panel(edit draft, 2, :front, 397, 640)
  add_fitting(edit draft, 4, :hinge)
  add_fitting(edit draft, 2, :knob)
  expect gripping(draft) == [0, 1, 1] and hinging(draft) == ["", "LL", "RR"]
}
