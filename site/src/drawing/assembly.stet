// Follows the steps, to find what each one leaves built.
import ../rules/draft { Draft }
import ../rules/parts { Shape }
import ../rules/steps { Item, Step, last_to_handle }
import ./fittings { attach }
import ./units { Board, Drawer, Origin, Trim, Unit, most_alike }

// A drawing stops being readable past this.
const most_boards = 24

pub data Ingredient { item: Item, count: Int }

// What a step's picture brings together. For a working step, that's one of the thing, and all that
// goes onto that one.
pub fn ingredients(step: Step) -> List<Ingredient> {
  id = step.works_on
    else return step.uses.map(use => Ingredient { item: use.item, count: use.count })
  added = step.uses.map(use => Ingredient { item: use.item, count: Int(use.count) * step.repeat })
  [Ingredient { item: :built(id), count: 1 }] + added
}

// The unit that each step builds or works on, as that step leaves it, by the step's id.
pub fn units_of(draft: Draft) -> Map<Int, Unit> {
  var units = Map<Int, Unit>()
  all = draft.steps()
  for at, step in all {
    var inputs = List<Input>()
    for use in ingredients(step) {
      origin = Origin { step: step.id, item: use.item }
      var unit = match use.item {
        :built(id) => units.get(last_to_handle(all[..at], id)) else panic("every step has a unit")
        :part(id) => {
          :panel(panel) = shape_of(id, draft) else continue
          Unit { boards: [Board { panel, origin, added_as: none }] }
        }
      }

      // A door that has only been given its hinges is still to be fitted.
      if unit.boards.size == 1 { unit.boards[0].origin = origin }
      if unit.boards.all(board => board.panel.place == :front) {
        for edit board in unit.boards { board.fitted_in = step.id }
      }

      for _ in 0..min(use.count, most_alike) { inputs.push(Input { item: use.item, unit }) }
    }

    units[step.id] = with_fittings(joined(inputs, step.id), step, draft)
  }

  units
}

fn shape_of(id: Int, draft: Draft) -> Shape {
  (draft.part(id) else panic("a manual knows its parts")).shape
}

data Input { item: Item, unit: Unit }

// The subassembly with the most boards stays where it is, and everything else is added to it. A box
// whose sides are well short of the tallest ones goes inside, as a drawer.
fn joined(inputs: [Input], step: Int) -> Unit {
  tallest = inputs.map(input => input.unit.side_height()).max() else 0
  (drawers, outer) = (
    inputs.filter(it => it.unit.is_drawer_in(tallest)),
    inputs.filter(it => not it.unit.is_drawer_in(tallest)),
  )

  var whole = Unit {}
  for at, input in outer.sorted_by(it => -it.unit.boards.size) {
    stays = at == 0 and input.item is :built(_) and (input.unit.boards.size > 1 or outer.size == 1)
    merge(edit whole, input.unit, if stays { none } else { input.item })
  }

  for input in drawers {
    whole.drawers.push(Drawer {
      boards: marked(input.unit.boards, none),
      origin: Origin { step, item: input.item },
      added_as: input.item,
    })
  }

  whole.boards.truncate(most_boards)

  // Fronts and backs take their places in turn, so the new ones go last, in the step's order.
  whole.boards.sort_by(board => if board.panel.place is :front | :back {
    inputs.find_where(input => board.added_as == input.item) else -1
  } else {
    -1
  })

  whole
}

fn merge(edit whole: Unit, other: Unit, added_as: Item?) {
  whole.boards += marked(other.boards, added_as)
  whole.drawers += other.drawers.map(drawer => Drawer {
    ..drawer,
    boards: marked(drawer.boards, none),
    added_as,
  })

  if not other.legs.is_empty() { whole.legs = List.filled(other.legs.size, added_as) }
}

fn marked(boards: [Board], added_as: Item?) -> List<Board> {
  boards.map(board => Board {
    panel: board.panel,
    origin: board.origin,
    trims: board.trims.map(trim => Trim { ..trim, added_as: none }),
    added_as,
    fitted_in: board.fitted_in,
  })
}

fn with_fittings(take unit: Unit, step: Step, draft: Draft) -> Unit {
  for use in ingredients(step) {
    :part(id) = use.item else continue
    :fitting(fitting) = shape_of(id, draft) else continue
    attach(edit unit, Trim { fitting, count: use.count, added_as: use.item }, step.id)
  }

  unit
}
