// Finds the front panels and drawers that the pictures leave out, so that the writer can be told.
import ../rules/draft { Draft }
import ../rules/findings { Omission }
import ../rules/steps { Item, Step, last_to_handle }
import ./assembly { ingredients }
import ./layout { shown_on_face }
import ./units { Origin, Unit }

// The fronts and drawers in each step's picture, by the step's id.
pub fn shown_in(units: Map<Int, Unit>) -> Map<Int, List<Origin>> {
  Map.of(units.keys(), id => (id, shown_on_face(unit_of(id, units))))
}

// What each step's picture leaves out, in the order of the steps.
pub fn omissions_in(
  draft: Draft,
  units: Map<Int, Unit>,
  shown: Map<Int, List<Origin>>,
) -> List<Omission> {
  var found = List<Omission>()
  all = draft.steps()
  for at, step in all {
    drawn = shown.get(step.id) else panic("every step has a picture")
    for origin, count in brought_together(step, all[..at], draft, units, shown) {
      missing = count - drawn.count(it => it == origin)
      if missing <= 0 { continue }

      found.push(Omission {
        step: step.id,
        name: name_of(origin.item, draft),
        count: missing,
        first_in: origin.step,
        is_fitted_here: is_fitted_by(step, all[..at], origin, units),
      })
    }
  }

  found
}

// Each step's sentences, by its id. A piece can lose its place to a front that's fitted later, and
// then both steps say so.
pub fn omission_notes(omissions: [Omission], draft: Draft) -> Map<Int, List<Text>> {
  var notes = Map<Int, List<Text>>()
  for Omission { step, name, count, first_in, .. } in omissions {
    problem = "no room to draw {count} × {name}."
    notes.get_or_insert(step, []).push("There's {problem}")
    if first_in != step {
      notes.get_or_insert(first_in, [])
        .push("From step {draft.number_of(step)} on, there's {problem}")
    }
  }

  notes
}

// Doors that were made ready together, with no carcass, are fitted by the step that uses them.
fn is_fitted_by(step: Step, earlier: [Step], origin: Origin, units: Map<Int, Unit>) -> Bool {
  origin.step == step.id or ingredients(step).any(use => {
    :built(id) = use.item else return false
    boards = unit_of(last_to_handle(earlier, id), units).boards
    boards.all(board => board.panel.place == :front) and boards.any(board => board.origin == origin)
  })
}

// Counts the fronts and drawers that a step fits, and those that its subassemblies were `shown`
// with.
fn brought_together(
  step: Step,
  earlier: [Step],
  draft: Draft,
  units: Map<Int, Unit>,
  shown: Map<Int, List<Origin>>,
) -> Map<Origin, Int> {
  var counts = Map<Origin, Int>()
  for use in ingredients(step) {
    here = Origin { step: step.id, item: use.item }
    is_drawer = unit_of(step.id, units).drawers.any(drawer => drawer.origin == here)
    if is_drawer or is_front(use.item, earlier, draft, units) {
      counts[here] = use.count
    } else if use.item is :built(id) {
      for origin in (shown.get(last_to_handle(earlier, id))
          else panic("every step has a picture")) {
        counts.get_or_insert(origin, 0) += use.count
      }
    }
  }

  counts
}

fn is_front(item: Item, earlier: [Step], draft: Draft, units: Map<Int, Unit>) -> Bool {
  match item {
    :part(id) => draft.part(id)?.shape is some(:panel(panel)) and panel.place == :front
    :built(id) =>
      unit_of(last_to_handle(earlier, id), units).boards is [board] and board.panel.place == :front
  }
}

fn unit_of(id: Int, units: Map<Int, Unit>) -> read Unit {
  units.get(id) else panic("every step has a unit")
}

fn name_of(item: Item, draft: Draft) -> Text {
  match item {
    :part(id) => (draft.part(id) else panic("a manual knows its parts")).label(draft.parts)
    :built(id) => draft.name_of(id)
  }
}
