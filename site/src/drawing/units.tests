import ../rules/example { cabinet }
import ../rules/helpers as rules_helpers { cupboard, part, shelving }
import ../rules/manual { Manual }
import ../rules/steps { Use }
import ./helpers { carcass_with, doors }

fn unit(draft: Draft, step: Int) -> Unit {
  units_of(draft).get(step) else panic("every step has a unit")
}

test "a step marks just what it adds to the frame" {
  carcass = unit(cabinet, 3)
  expect carcass.boards.map(board => board.panel.place) == [:side, :side, :bottom, :top, :back]
  expect carcass.boards.map(board => board.added_as) == [none, none, none, none, some(:part(4))]
  expect carcass.boards[1].trims == [Trim { fitting: :runner, count: 4, added_as: none }]
  expect carcass.legs == List.filled(4, some(Item.part(14)))
}

test "a front joins its box, and the drawers go inside the carcass" {
  expect unit(cabinet, 5).boards.size == 5 and unit(cabinet, 5).drawers.is_empty()
  finished = unit(cabinet, 6)
  expect finished.boards.size == 5 and finished.boards.all(board => board.added_as is none)
  expect finished.drawers.size == 4 and finished.drawers.all(drawer => drawer.added_as == :built(5))
}

test "knobs that are fitted last are shared among the drawers" {
  manual = Manual.of(cabinet)
    .after(:in_step(5, :take_out(:part(17))))
    .after(:in_step(6, :add_one(:part(17))))
    .after(:in_step(6, :set_count(:part(17), 4)))
  expect unit(manual.draft, 6).drawers.map(drawer => drawer.boards[4].trims[0].count)
    == [1, 1, 1, 1]
}

test "a huge count doesn't make a huge drawing" {
  manual = Manual.of(cabinet).after(:in_step(1, :set_count(:part(1), 999)))
  expect unit(manual.draft, 1).boards.size == 8
}

test "the fronts of one step keep its order, even if some come as a subassembly" {
  var draft = carcass_with([doors(1, 796, 70), doors(2, 397, 640)])
  (carcass, plinth) = (Use { item: :built(1) }, Use { item: :part(5) })
  draft.pages[1].steps[0].uses = [Use { item: :part(6), count: 2 }]
  draft.pages[2].steps[0].uses = [carcass, plinth, Use { item: :built(2) }]
  expect unit(draft, 3).boards[5..].map(board => board.panel.width) == [70, 640, 640]
}

test "a working step's unit has all that goes onto one, and the earlier unit has none of it" {
  doors_hung = unit(cupboard(), 3).boards.filter(board => board.added_as is not none)
  expect doors_hung.map(board => board.panel.place) == [:front, :front]
  expect [1, 3].map(id => unit(cupboard(), id).boards.size) == [5, 7]
}

test "fittings go onto one thing, once for each time, and are still there when it's used" {
  var draft = shelving()
  draft.pages[0].steps[1].repeat = 2
  runners =
    [1, 2, 3, 4].map(id => unit(draft, id).boards.flat_map(it => it.trims).sum(it => it.count))
  expect runners == [0, 6, 6, 12]
}

test "the most that a working step can put onto one thing doesn't make a huge drawing" {
  var draft = shelving()
  draft.pages[0].steps[1] = Step { id: 2, works_on: 1, repeat: 99, uses: [part(3, 999)] }
  expect unit(draft, 2).boards.size == 9
}
