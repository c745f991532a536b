// Finds the front panels and drawers that there's no room to draw, so that the writer can be told.
import ../rules/draft { Draft }
import ../rules/findings { Omission }
import ../rules/steps { Item, Step, last_to_handle }
import ./assembly { ingredients }
import ./layout { drawn_on_face }
import ./units { Arrival, Origin, Unit }

// The fronts and drawers in each step's picture, by the step's id.
pub fn drawn_in(units: Map<Int, Unit>) -> Map<Int, List<Origin>> {
  Map.of(units.keys(), id => (id, drawn_on_face(unit_of(id, units))))
}

// What each step's picture omits, in the order of the steps.
pub fn omissions_in(
  draft: Draft,
  units: Map<Int, Unit>,
  drawn: Map<Int, List<Origin>>,
) -> List<Omission> {
  var found = List<Omission>()
  all = draft.steps()
  for at, step in all {
    in_picture = drawn.get(step.id) else panic("every step has a picture")
    arrivals = unit_of(step.id, units).fronts_and_drawers()
    for origin, count in brought_together(step, all[..at], arrivals, drawn) {
      missing = count - in_picture.count(it => it == origin)
      if missing <= 0 { continue }

      found.push(Omission {
        step: step.id,
        name: name_of(origin.item, draft),
        count: missing,
        first_in: origin.step,
        is_fitted_here: arrivals.any(it => it.origin() == origin and it.is_fitted),
      })
    }
  }

  found
}

// Each step's sentences, by its id. A piece can lose its place to a front that's fitted later, and
// then both steps say so.
pub fn notes_on(omissions: [Omission], draft: Draft) -> Map<Int, List<Text>> {
  var notes = Map<Int, List<Text>>()
  for Omission { step, name, count, first_in, .. } in omissions {
    problem = "no room to draw {count} × {name}."
    notes.get_or_insert(step, []).push("There's {problem}")
    if first_in != step {
      notes.get_or_insert(first_in, [])
        .push("From step {draft.number_of(step)} on, there's {problem}")
    }
  }

  notes
}

// Counts the fronts and drawers that a step's callout lists, and those that its other subassemblies
// were drawn with.
fn brought_together(
  step: Step,
  earlier: [Step],
  arrivals: [Arrival],
  drawn: Map<Int, List<Origin>>,
) -> Map<Origin, Int> {
  var counts = Map<Origin, Int>()
  for use in ingredients(step) {
    here = Origin { step: step.id, item: use.item }
    if arrivals.any(it => it.origin() == here) {
      counts[here] = use.count
    } else if use.item is :built(id) {
      for origin in (drawn.get(last_to_handle(earlier, id))
          else panic("every step has a picture")) {
        counts.get_or_insert(origin, 0) += use.count
      }
    }
  }

  counts
}

fn unit_of(id: Int, units: Map<Int, Unit>) -> read Unit {
  units.get(id) else panic("every step has a unit")
}

fn name_of(item: Item, draft: Draft) -> Text {
  match item {
    :part(id) => (draft.part(id) else panic("a manual knows its parts")).label(draft.parts)
    :built(id) => draft.name_of(id)
  }
}
