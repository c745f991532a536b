// Follows the steps, to find what each one leaves built.
import ../rules/draft { Draft }
import ../rules/parts { Shape }
import ../rules/steps { Item, Step, last_to_handle }
import ./fittings { attach }
import ./units { Arrival, Board, Drawer, Origin, Trim, Unit, arrivals_of_fronts, most_alike }

// A drawing stops being readable past this.
const most_boards = 24

pub data Ingredient { item: Item, count: Int }

// What a step's picture brings together. For a working step, that's one of the thing, and all that
// goes onto that one.
pub fn ingredients(step: Step) -> List<Ingredient> {
  id = step.works_on
    else return step.uses.map(use => Ingredient { item: use.item, count: use.count })
  added = step.uses.map(use => Ingredient { item: use.item, count: Int(use.count) * step.repeat })
  [Ingredient { item: :built(id), count: 1 }] + added
}

// The unit that each step builds or works on, as that step leaves it, by the step's id.
pub fn units_of(draft: Draft) -> Map<Int, Unit> {
  var units = Map<Int, Unit>()
  all = draft.steps()
  for at, step in all {
    inputs = ingredients(step).filter_map(use => input_for(use, step, all[..at], draft, units))
    units[step.id] = with_fittings(joined(inputs), step, draft)
  }

  units
}

// A panel or a subassembly that a step uses. `count` is how many of them are drawn.
data Input { origin: Origin, unit: Unit, count: Int }

// There's none for hardware, which goes on after the rest has been joined.
fn input_for(
  use: Ingredient,
  step: Step,
  earlier: [Step],
  draft: Draft,
  units: Map<Int, Unit>,
) -> Input? {
  origin = Origin { step: step.id, item: use.item }
  unit = match use.item {
    :built(id) => units.get(last_to_handle(earlier, id)) else panic("every step has a unit")
    :part(id) => {
      :panel(panel) = shape_of(id, draft) else return none
      Unit { boards: [Board { panel, arrival: fitted_as(origin) }] }
    }
  }

  Input { origin, unit, count: min(use.count, most_alike) }
}

fn shape_of(id: Int, draft: Draft) -> Shape {
  (draft.part(id) else panic("a manual knows its parts")).shape
}

// The shorter boxes become drawers, and all the rest makes one frame round them.
fn joined(inputs: [Input]) -> Unit {
  tallest = inputs.map(input => input.unit.side_height()).max() else 0
  var whole = frame_of(inputs.filter(input => not input.unit.is_drawer_in(tallest)))
  for input in inputs {
    if input.unit.is_drawer_in(tallest) { whole.drawers += drawers_of(input) }
  }

  keep_to_limit(edit whole)
  put_in_turn(edit whole.boards, inputs)
  whole
}

// The input with the most boards may stay where it is, and everything else is added to it.
fn frame_of(inputs: [Input]) -> Unit {
  pieces = inputs.sum(input => input.count)
  var whole = Unit {}
  for at, input in inputs.sorted_by(it => -it.unit.boards.size) {
    for number in 0..input.count {
      stays = at == 0 and number == 0 and input.may_stay(pieces)
      merge(edit whole, input, if stays { none } else { input.origin.item })
    }
  }

  whole
}

// Only a subassembly stays, and one that's a single board only does if nothing joins it.
fn Input.may_stay(self, pieces: Int) -> Bool {
  @origin.item is :built(_) and (@unit.boards.size > 1 or pieces == 1)
}

fn drawers_of(input: Input) -> List<Drawer> {
  drawer = Drawer { boards: settled(input.unit.boards), arrival: fitted_as(input.origin) }
  List.filled(input.count, drawer)
}

fn keep_to_limit(edit unit: Unit) {
  if unit.boards.size <= most_boards { return }
  unit.fronts_past_limit = arrivals_of_fronts(unit.boards[most_boards..])
  unit.boards.truncate(most_boards)
}

// Fronts and backs take their places in turn, so those that the step adds go last, in its order.
fn put_in_turn(edit boards: List<Board>, inputs: [Input]) {
  waiting = boards.filter(takes_a_turn)
  boards.retain(board => not takes_a_turn(board))
  for input in inputs {
    boards += waiting.filter(board => board.arrival.added_as == input.origin.item)
  }
}

fn takes_a_turn(board: Board) -> Bool {
  board.panel.place is :front | :back and board.arrival.added_as is not none
}

// This is where a step comes to fit a board. A door that has only been given its hinges is still
// loose, and so are doors that were made ready together.
fn merge(edit whole: Unit, input: Input, added_as: Item?) {
  Unit { boards, drawers, legs, .. } = input.unit
  is_lone = boards.size == 1
  is_fitted = is_lone or boards.all(board => board.panel.place == :front)
  whole.boards += boards.map(board => board_after(board, Arrival {
    ..(if is_lone { fitted_as(input.origin) } else { board.arrival }),
    is_fitted,
    added_as,
  }))

  whole.drawers += drawers.map(drawer => Drawer {
    boards: settled(drawer.boards),
    arrival: Arrival { ..drawer.arrival, is_fitted: false, added_as },
  })

  if not legs.is_empty() { whole.legs = List.filled(legs.size, added_as) }
}

fn fitted_as(origin: Origin) -> Arrival {
  Arrival { step: origin.step, item: origin.item, is_fitted: true, added_as: origin.item }
}

// A drawer goes in whole, so the step neither fits nor adds its boards.
fn settled(boards: [Board]) -> List<Board> {
  boards.map(board => board_after(board, Arrival {
    ..board.arrival,
    is_fitted: false,
    added_as: none,
  }))
}

// The fittings that a board comes with are an earlier step's work.
fn board_after(board: Board, arrival: Arrival) -> Board {
  Board {
    panel: board.panel,
    trims: board.trims.map(trim => Trim { ..trim, added_as: none }),
    arrival,
  }
}

fn with_fittings(take unit: Unit, step: Step, draft: Draft) -> Unit {
  for use in ingredients(step) {
    :part(id) = use.item else continue
    :fitting(fitting) = shape_of(id, draft) else continue
    attach(edit unit, Trim { fitting, count: use.count, added_as: use.item })
  }

  unit
}
