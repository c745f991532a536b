// Follows the steps, to find what each one leaves built.
import ../rules/draft { Draft }
import ../rules/parts { Shape }
import ../rules/steps { Item, Step, last_to_handle }
import ./fittings { attach }
import ./units { Arrival, Board, Drawer, Origin, Trim, Unit, most_alike }

// A drawing stops being readable past this.
const most_boards = 24

pub data Ingredient { item: Item, count: Int }

// What a step's picture brings together. For a working step, that's one of the thing, and all that
// goes onto that one.
pub fn ingredients(step: Step) -> List<Ingredient> {
  id = step.works_on
    else return step.uses.map(use => Ingredient { item: use.item, count: use.count })
  added = step.uses.map(use => Ingredient { item: use.item, count: Int(use.count) * step.repeat })
  [Ingredient { item: :built(id), count: 1 }] + added
}

// The unit that each step builds or works on, as that step leaves it, by the step's id.
pub fn units_of(draft: Draft) -> Map<Int, Unit> {
  var units = Map<Int, Unit>()
  all = draft.steps()
  for at, step in all {
    var inputs = List<Input>()
    for use in ingredients(step) {
      origin = Origin { step: step.id, item: use.item }
      unit = match use.item {
        :built(id) => units.get(last_to_handle(all[..at], id)) else panic("every step has a unit")
        :part(id) => {
          :panel(panel) = shape_of(id, draft) else continue
          Unit { boards: [Board { panel, arrival: fitted_as(origin) }] }
        }
      }

      for _ in 0..min(use.count, most_alike) { inputs.push(Input { origin, unit }) }
    }

    units[step.id] = with_fittings(joined(inputs), step, draft)
  }

  units
}

fn shape_of(id: Int, draft: Draft) -> Shape {
  (draft.part(id) else panic("a manual knows its parts")).shape
}

data Input { origin: Origin, unit: Unit }

// The subassembly with the most boards stays where it is, and everything else is added to it. A box
// whose sides are well short of the tallest ones goes inside, as a drawer.
fn joined(inputs: [Input]) -> Unit {
  tallest = inputs.map(input => input.unit.side_height()).max() else 0
  (drawers, outer) = (
    inputs.filter(it => it.unit.is_drawer_in(tallest)),
    inputs.filter(it => not it.unit.is_drawer_in(tallest)),
  )

  var whole = Unit {}
  for at, input in outer.sorted_by(it => -it.unit.boards.size) {
    stays =
      at == 0 and input.origin.item is :built(_) and (input.unit.boards.size > 1 or outer.size == 1)
    merge(edit whole, input, if stays { none } else { input.origin.item })
  }

  for input in drawers {
    whole.drawers.push(Drawer {
      boards: settled(input.unit.boards),
      arrival: fitted_as(input.origin),
    })
  }

  if whole.boards.size > most_boards {
    whole.past_limit = whole.boards[most_boards..]
    whole.boards.truncate(most_boards)
  }

  // Fronts and backs take their places in turn, so the new ones go last, in the step's order.
  whole.boards.sort_by(board => if board.panel.place is :front | :back {
    inputs.find_where(input => board.arrival.added_as == input.origin.item) else -1
  } else {
    -1
  })

  whole
}

// This is where a step comes to fit a board. A door that has only been given its hinges is still
// loose, and so are doors that were made ready together.
fn merge(edit whole: Unit, input: Input, added_as: Item?) {
  Unit { boards, drawers, legs, .. } = input.unit
  is_lone = boards.size == 1
  is_fitted = is_lone or boards.all(board => board.panel.place == :front)
  whole.boards += boards.map(board => board_after(board, Arrival {
    origin: if is_lone { input.origin } else { board.arrival.origin },
    is_fitted,
    added_as,
  }))

  whole.drawers += drawers.map(drawer => Drawer {
    boards: settled(drawer.boards),
    arrival: Arrival { ..drawer.arrival, is_fitted: false, added_as },
  })

  if not legs.is_empty() { whole.legs = List.filled(legs.size, added_as) }
}

fn fitted_as(origin: Origin) -> Arrival {
  Arrival { origin, is_fitted: true, added_as: origin.item }
}

// A drawer goes in whole, so the step neither fits nor adds its boards.
fn settled(boards: [Board]) -> List<Board> {
  boards.map(board => board_after(board, Arrival {
    ..board.arrival,
    is_fitted: false,
    added_as: none,
  }))
}

// The fittings that a board comes with are an earlier step's work.
fn board_after(board: Board, arrival: Arrival) -> Board {
  Board {
    panel: board.panel,
    trims: board.trims.map(trim => Trim { ..trim, added_as: none }),
    arrival,
  }
}

fn with_fittings(take unit: Unit, step: Step, draft: Draft) -> Unit {
  for use in ingredients(step) {
    :part(id) = use.item else continue
    :fitting(fitting) = shape_of(id, draft) else continue
    attach(edit unit, Trim { fitting, count: use.count, added_as: use.item })
  }

  unit
}
