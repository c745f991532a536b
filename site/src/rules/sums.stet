// The sums that the claims are stated in. They're for proofs only, and never run.
import ./steps { Item, Step, Use }

pub spec fn needed(step: Step, item: Item) -> Int {
  claim result >= 0
  claim (result > 0) == step.uses.any(use => use.item == item)

  step.uses.sum(use => if use.item == item { use.count * step.repeat } else { 0 })
}

pub spec fn used(steps: [Step], item: Item) -> Int {
  claim result >= 0
  claim (result > 0) == steps.any(step => needed(step, item) > 0)

  steps.sum(step => needed(step, item))
}

pub spec fn made(steps: [Step], id: Int) -> Int {
  claim result >= 0
  claim (result > 0) == steps.any(step => step.id == id and step.uses.size > 0)

  steps.sum(step => if step.id == id and step.uses.size > 0 { step.repeat } else { 0 })
}

pub spec fn left(steps: [Step], id: Int) -> Int { made(steps, id) - used(steps, :built(id)) }

pub spec fn parts_in(uses: [Use]) -> [Int] {
  claim every id: Int { result.has(id) == uses.any(use => use.item == :part(id)) }

  uses.filter_map(use => if use.item is :part(id) { some(id) } else { none })
}
