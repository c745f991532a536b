// What each subassembly is made of, as far as a drawing can show it.
import ../rules/draft { Draft }
import ../rules/parts { Fitting, Panel, Shape }
import ../rules/steps { Item, Step, last_to_handle }
import ./fittings { attach }

// A drawing stops being readable past these, so it leaves the rest to the callout.
pub const most_alike = 8
const most_boards = 24

// The step that fits a board or a drawer, and what its callout lists that as.
pub data Origin { step: Int, item: Item }

// In each of these, `added_as` is the callout's item if the step adds it, and otherwise none.
pub data Trim { fitting: Fitting, count: Int, added_as: Item? }
pub data Drawer { boards: List<Board>, origin: Origin, added_as: Item? }

pub data Board {
  panel: Panel,
  trims: List<Trim> = [],
  origin: Origin,
  added_as: Item?,
  fitted_in: Int? = none,  // For a front, this is the last step that got it with no carcass.
}

// Knobs and handles are dealt out and spaced together.
pub fn Trim.is_grip(self) -> Bool { @fitting is :knob | :handle }

pub fn grips_among(trims: [Trim]) -> Int {
  trims.sum(trim => if trim.is_grip() { trim.count } else { 0 })
}

// `legs` has each leg's `added_as`.
pub data Unit { boards: List<Board> = [], drawers: List<Drawer> = [], legs: List<Item?> = [] }

pub data Ingredient { item: Item, count: Int }

// What a step's picture brings together. For a working step, that's one of the thing, and all that
// goes onto that one.
pub fn ingredients(step: Step) -> List<Ingredient> {
  id = step.works_on
    else return step.uses.map(use => Ingredient { item: use.item, count: use.count })
  added = step.uses.map(use => Ingredient { item: use.item, count: Int(use.count) * step.repeat })
  [Ingredient { item: :built(id), count: 1 }] + added
}

// The unit that each step builds or works on, as that step leaves it, by the step's id.
pub fn units_of(draft: Draft) -> Map<Int, Unit> {
  var units = Map<Int, Unit>()
  all = draft.steps()
  for at, step in all {
    var inputs = List<Input>()
    for use in ingredients(step) {
      origin = Origin { step: step.id, item: use.item }
      var unit = match use.item {
        :built(id) => units.get(last_to_handle(all[..at], id)) else panic("every step has a unit")
        :part(id) => {
          :panel(panel) = shape_of(id, draft) else continue
          Unit { boards: [Board { panel, origin, added_as: none }] }
        }
      }

      // A door that has only been given its hinges is still to be fitted.
      if unit.boards.size == 1 { unit.boards[0].origin = origin }
      if unit.boards.all(board => board.panel.place == :front) {
        for edit board in unit.boards { board.fitted_in = step.id }
      }

      for _ in 0..min(use.count, most_alike) { inputs.push(Input { item: use.item, unit }) }
    }

    units[step.id] = with_fittings(joined(inputs, step.id), step, draft)
  }

  units
}

// The units of all but some steps.
pub fn without(units: Map<Int, Unit>, steps: [Int]) -> Map<Int, Unit> {
  claim every id: Int { result.has(id) == (units.has(id) and not steps.has(id)) }
  claim every id, unit in result { units.get(id) == unit }

  var rest = copy units
  rest.retain((id, _) => not steps.has(id))
  rest
}

fn shape_of(id: Int, draft: Draft) -> Shape {
  (draft.part(id) else panic("a manual knows its parts")).shape
}

data Input { item: Item, unit: Unit }

// The subassembly with the most boards stays where it is, and everything else is added to it. A box
// whose sides are well short of the tallest ones goes inside, as a drawer.
fn joined(inputs: [Input], step: Int) -> Unit {
  tallest = inputs.map(input => input.unit.side_height()).max() else 0
  (drawers, outer) = (
    inputs.filter(it => it.unit.is_drawer_in(tallest)),
    inputs.filter(it => not it.unit.is_drawer_in(tallest)),
  )

  var whole = Unit {}
  for at, input in outer.sorted_by(it => -it.unit.boards.size) {
    stays = at == 0 and input.item is :built(_) and (input.unit.boards.size > 1 or outer.size == 1)
    whole.merge(input.unit, if stays { none } else { input.item })
  }

  for input in drawers {
    whole.drawers.push(Drawer {
      boards: marked(input.unit.boards, none),
      origin: Origin { step, item: input.item },
      added_as: input.item,
    })
  }

  whole.boards.truncate(most_boards)

  // Fronts and backs take their places in turn, so the new ones go last, in the step's order.
  whole.boards.sort_by(board => if board.panel.place is :front | :back {
    inputs.find_where(input => board.added_as == input.item) else -1
  } else {
    -1
  })

  whole
}

fn Unit.side_height(self) -> Int {
  @boards.filter(board => board.panel.place == :side).map(board => Int(board.panel.length)).max()
    else 0
}

fn Unit.is_drawer_in(self, height: Int) -> Bool {
  @boards.size > 1 and 0 < @side_height() * 5 < height * 4
}

fn Unit.merge(edit self, other: Unit, added_as: Item?) {
  @boards += marked(other.boards, added_as)
  @drawers += other.drawers.map(drawer => Drawer {
    ..drawer,
    boards: marked(drawer.boards, none),
    added_as,
  })

  if not other.legs.is_empty() { @legs = List.filled(other.legs.size, added_as) }
}

fn marked(boards: [Board], added_as: Item?) -> List<Board> {
  boards.map(board => Board {
    panel: board.panel,
    origin: board.origin,
    trims: board.trims.map(trim => Trim { ..trim, added_as: none }),
    added_as,
    fitted_in: board.fitted_in,
  })
}

fn with_fittings(take unit: Unit, step: Step, draft: Draft) -> Unit {
  for use in ingredients(step) {
    :part(id) = use.item else continue
    :fitting(fitting) = shape_of(id, draft) else continue
    attach(edit unit, Trim { fitting, count: use.count, added_as: use.item }, step.id)
  }

  unit
}
