// The findings in words, each with what the writer can do about it.
import ./draft { Draft }
import ./findings { Miscount, Unattached, is_unattached, miscounts, unattached }
import ./parts { Part }
import ./sums { left, used }

// `repack` has the part as it would be with just enough packed.
pub type Remedy = repack(Part) | remove(Part) | visit(step: Int)

pub data Finding { text: Text, remedy: Remedy? }

pub fn report(draft: Draft) -> List<Finding> {
  // A sheet is only called ready if it leaves no part over or short, and nothing unattached.
  claim if result.is_empty() {
    every part in draft.parts { part.packed == used(draft.steps(), :part(part.id)) }
  }

  claim if result.is_empty() {
    every id: Int { not is_unattached(draft.steps(), id) }
  }

  all = draft.steps()
  var found = unattached(all).map(it => about_subassembly(it, draft))
  found += miscounts(draft.parts, all).map(it => about_part(it, draft))
  found += all.filter(step => step.is_blank()).map(step => Finding {
    text: "Step {draft.number_of(step.id)} is blank.",
    remedy: :visit(step.id),
  })

  if all.is_empty() {
    found.push(Finding { text: "There are no steps yet.", remedy: none })
  }

  found
}

fn about_subassembly(loose: Unattached, draft: Draft) -> Finding {
  id = loose.subassembly
  Finding {
    text: "Unattached: {loose.count} × {draft.name_of(id)}, from step {draft.number_of(id)}.",
    remedy: :visit(id),
  }
}

fn about_part(count: Miscount, draft: Draft) -> Finding {
  part = draft.part(count.part) else panic("it was counted from this draft")
  problem = if count.packed > count.used { "Left over" } else { "Short" }
  summary = "{problem}: {(count.packed - count.used).abs()} × {part.label()}."
  if count.used == 0 {
    return Finding { text: "{summary} No step uses it.", remedy: :remove(part) }
  }

  Finding {
    text: "{summary} The box has {count.packed}, and the steps use {count.used}.",
    remedy: :repack(Part { ..part, packed: count.used }),
  }
}
