import ../rules/example { cabinet }
import ../rules/helpers as rules_helpers {
  add_built, add_panel, add_step, carcass, cupboard, one_step, open_carcass, part, shelving,
}
import ../rules/manual { Manual }
import ./helpers { unit_after }

test "a step marks just what it adds to the frame" {
  frame = unit_after(cabinet, 3)
  expect frame.boards.map(board => board.panel.place) == [:side, :side, :bottom, :top, :back]
  expect frame.boards.map(board => board.arrival.added_as)
    == [none, none, none, none, some(:part(4))]
  expect frame.boards[1].trims == [Trim { fitting: :runner, count: 4, added_as: none }]
  expect frame.legs == List.filled(4, some(Item.part(14)))
}

test "a front joins its box, and the drawers go inside the carcass" {
  expect unit_after(cabinet, 5).boards.size == 5 and unit_after(cabinet, 5).drawers.is_empty()
  finished = unit_after(cabinet, 6)
  expect finished.boards.size == 5 and finished.boards.all(board => board.arrival.added_as is none)
  expect finished.drawers.size == 4
    and finished.drawers.all(drawer => drawer.arrival.added_as == :built(5))
}

test "a huge count doesn't make a huge drawing" {
  manual = Manual.of(cabinet).after(:in_step(1, :set_count(:part(1), 999)))
  expect unit_after(manual.draft, 1).boards.size == 8
}

test "the fronts of one step keep its order, even if some come as a subassembly" {
  var draft = carcass()
  add_step(edit draft)
  add_panel(edit draft, 2, :front, 397, 640)
  add_step(edit draft)
  add_built(edit draft, 1, 1)
  add_panel(edit draft, 1, :front, 796, 70)
  add_built(edit draft, 1, 2)
  expect unit_after(draft, 3).boards[5..].map(board => board.panel.width) == [70, 640, 640]
}

test "a step fits the doors that it builds a carcass round, and doesn't add them" {
  var draft = one_step()
  add_panel(edit draft, 2, :front, 397, 716)
  add_step(edit draft)
  add_built(edit draft, 1, 1)
  add_panel(edit draft, 2, :side, 720, 400)
  door = Arrival { step: 1, item: :part(1), is_fitted: true, added_as: none }
  expect unit_after(draft, 2).fronts_and_drawers() == [door, door]
}

test "a step adds the door of a cupboard that it joins on, and doesn't fit it" {
  var draft = open_carcass(400, 720, repeat: 2)
  add_panel(edit draft, 1, :front, 397, 716)
  add_step(edit draft)
  add_built(edit draft, 2, 1)
  door = Arrival { step: 1, item: :part(4), is_fitted: false, added_as: none }
  expect unit_after(draft, 2).fronts_and_drawers()
    == [door, Arrival { ..door, added_as: :built(1) }]
}

test "a working step's unit has all that goes onto one, and the earlier unit has none of it" {
  doors_hung = unit_after(cupboard(), 3).boards.filter(board => board.arrival.added_as is not none)
  expect doors_hung.map(board => board.panel.place) == [:front, :front]
  expect [1, 3].map(id => unit_after(cupboard(), id).boards.size) == [5, 7]
}

test "the most that a working step can put onto one thing doesn't make a huge drawing" {
  var draft = shelving()
  draft.pages[0].steps[1] = Step { id: 2, works_on: 1, repeat: 99, uses: [part(3, 999)] }
  expect unit_after(draft, 2).boards.size == 9
}
