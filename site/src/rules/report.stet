// The findings in words, each with what the writer can do about it.
import ./draft { Draft, has_nothing_twice }
import ./findings { Omission, Unattached, is_miscounted, is_unattached, miscounts, unattached }
import ./manual { Manual }
import ./parts { Part, Tally }
import ./steps { Step }
import ./sums { left, may_have_spares, spares_of, used }

// `repack` has the part as it would be with just enough packed for the steps and its spares, and
// `keep_spares` as it would be with all that the steps leave kept.
pub type Remedy = repack(Part) | keep_spares(Part) | remove(Part) | visit(step: Int)

// Its remedies are in the order that they're offered.
pub data Finding { text: Text, remedies: List<Remedy> }

// `omissions` are what the manual's pictures omit, in the order of its steps.
pub fn report(manual: Manual, omissions: [Omission]) -> List<Finding> {
  spec written = manual.draft
  spec steps = written.in_order()
  spec undrawn = omissions.filter(it => it.is_fitted_here)

  // Every loose end is named, with its count.
  claim every id: Int {
    if is_unattached(steps, id) {
      any found in result { names_unattached(found, id, written) }
    }
  }

  claim every part in written.parts {
    if is_miscounted(part, steps) {
      any found in result { names_miscount(found, part, written) }
    }
  }

  claim every at, step in steps {
    if is_blank(step) {
      any found in result { names_blank(found, step, at + 1) }
    }
  }

  // What a step fits and its picture omits comes last, in the same order.
  claim every at, omission in undrawn {
    names_undrawn(result[result.size - undrawn.size + at], omission, written)
  }

  // Nothing else is named, and nothing twice.
  claim every found in result {
    is_loose_end(found, written)
      or any omission in undrawn { names_undrawn(found, omission, written) }
  }

  claim result.size
    == steps.count(step => is_unattached(steps, step.id))
      + written.parts.count(part => is_miscounted(part, steps))
      + steps.count(step => is_blank(step))
      + Int(steps.size == 0)
      + undrawn.size

  // A sheet is only called ready if it leaves no part short, and none over but hardware that's used
  // and that the writer kept.
  claim if result.is_empty() {
    every part in written.parts {
      extra = part.packed - used(steps, :part(part.id))
      extra == 0 or (0 < extra <= part.kept and part.shape is not :panel(_) and extra < part.packed)
    }
  }

  draft = manual.draft
  all = draft.steps()
  var found = unattached(all).map(it => about_subassembly(it, draft))
  found += miscounts(draft.parts, all).map(it => about_part(it, draft))
  found += all.filter(step => step.is_blank()).map(step => about_blank(step, draft))
  if all.is_empty() {
    found.push(Finding { text: "There are no steps yet.", remedies: [] })
  }

  prove found.size
    == steps.count(step => is_unattached(steps, step.id))
      + written.parts.count(part => is_miscounted(part, steps))
      + steps.count(step => is_blank(step))
      + Int(steps.size == 0)
  found + omissions.filter(it => it.is_fitted_here).map(it => about_undrawn(it, draft))
}

pub fn as_lines(listed: [Finding]) -> Text {
  claim every found in listed { result.contains(found.text) }

  listed.map(found => found.text).join("\n")
}

fn about_subassembly(loose: Unattached, draft: Draft) -> Finding {
  claim if loose.count == left(draft.in_order(), loose.subassembly) {
    names_unattached(result, loose.subassembly, draft)
  }

  id = loose.subassembly
  Finding {
    text: "Unattached: {loose.count} × {draft.name_of(id)}, from step {draft.number_of(id)}.",
    remedies: [:visit(id)],
  }
}

fn about_part(count: Tally, draft: Draft) -> Finding {
  claim every listed in draft.parts {
    if has_nothing_twice(draft)
        and is_miscounted(listed, draft.in_order())
        and count.part == listed.id
        and count.packed == listed.packed
        and count.used == used(draft.in_order(), :part(listed.id))
        and count.spares == spares_of(listed, count.used) {
      names_miscount(result, listed, draft)
    }
  }

  part = draft.part(count.part) else panic("it was counted from this draft")
  left_over = count.left_over()
  problem = if left_over > 0 { "Left over" } else { "Short" }
  summary = "{problem}: {left_over.abs()} × {part.label(draft.parts)}."
  if count.used == 0 {
    return Finding { text: "{summary} No step uses it.", remedies: [:remove(part)] }
  }

  enough = Part { ..part, packed: count.used + count.spares, kept: count.spares }
  var remedies: List<Remedy> = [:repack(enough)]
  if part.is_hardware() and left_over > 0 {
    remedies.push(:keep_spares(Part { ..part, kept: part.room_for_spares(count.used) }))
  }

  spare = if count.spares > 0 { ", including {count.spares} spare" } else { "" }
  Finding {
    text: "{summary} The box has {count.packed}{spare}, and the steps use {count.used}.",
    remedies,
  }
}

fn about_blank(step: Step, draft: Draft) -> Finding {
  claim every at, listed in draft.in_order() {
    if has_nothing_twice(draft) and listed.id == step.id { names_blank(result, listed, at + 1) }
  }

  Finding { text: "Step {draft.number_of(step.id)} is blank.", remedies: [:visit(step.id)] }
}

fn about_undrawn(omission: Omission, draft: Draft) -> Finding {
  claim names_undrawn(result, omission, draft)

  number = draft.number_of(omission.step)
  Finding {
    text: "Not drawn: {omission.count} × {omission.name}, in step {number}.",
    remedies: [:visit(omission.step)],
  }
}

spec fn is_loose_end(found: Finding, draft: Draft) -> Bool {
  steps = draft.in_order()
  (any id: Int {
    is_unattached(steps, id) and names_unattached(found, id, draft)
  })
    or (any part in draft.parts {
      is_miscounted(part, steps) and names_miscount(found, part, draft)
    })
    or (any at, step in steps { is_blank(step) and names_blank(found, step, at + 1) })
    or (steps.size == 0 and found == Finding { text: "There are no steps yet.", remedies: [] })
}

spec fn is_blank(step: Step) -> Bool {
  step.uses.size == 0 and step.tools.size == 0 and step.text.is_blank() and step.caution.is_blank()
}

spec fn only_visits(found: Finding, step: Int) -> Bool {
  found.remedies.size == 1 and found.remedies[0] == :visit(step)
}

spec fn names_unattached(found: Finding, id: Int, draft: Draft) -> Bool {
  opaque
  only_visits(found, id) and any at, step in draft.in_order() {
    step.id == id
      and found.text
        == "Unattached: {left(draft.in_order(), id)} × {draft.name_of(id)}, from step {at + 1}."
  }
}

// The first remedy leaves the box with just what the steps use, and the spares that it had.
spec fn names_miscount(found: Finding, part: Part, draft: Draft) -> Bool {
  opaque
  total = used(draft.in_order(), :part(part.id))
  label = part.label(draft.parts)
  spares = spares_of(part, total)
  counts = if spares == 0 {
    "The box has {part.packed}, and the steps use {total}."
  } else {
    "The box has {part.packed}, including {spares} spare, and the steps use {total}."
  }

  offers_spares_rightly(found.remedies, part, total) and match found.remedies.first() {
    some(:remove(gone)) => gone == part
      and total == 0
      and found.text == "Left over: {part.packed} × {label}. No step uses it."
    some(:repack(mended)) => Part { ..mended, packed: part.packed, kept: part.kept } == part
      and mended.packed == total + spares
      and mended.kept == spares
      and total > 0
      and if part.packed > total {
        found.text == "Left over: {part.packed - total - spares} × {label}. {counts}"
      } else {
        found.text == "Short: {total - part.packed} × {label}. {counts}"
      }
    else => false
  }
}

// A second remedy is offered just for leftovers that may be spares. It keeps them all, and changes
// nothing else.
spec fn offers_spares_rightly(remedies: [Remedy], part: Part, total: Int) -> Bool {
  if not may_have_spares(part, total) or part.packed <= total { return remedies.size == 1 }
  remedies is [_, :keep_spares(mended)]
    and Part { ..mended, kept: part.kept } == part
    and mended.kept == part.packed - total
}

spec fn names_blank(found: Finding, step: Step, number: Int) -> Bool {
  opaque
  only_visits(found, step.id) and found.text == "Step {number} is blank."
}

spec fn names_undrawn(found: Finding, omission: Omission, draft: Draft) -> Bool {
  opaque
  only_visits(found, omission.step) and any at, step in draft.in_order() {
    step.id == omission.step
      and found.text == "Not drawn: {omission.count} × {omission.name}, in step {at + 1}."
  }
}
