// The sums that the claims are stated in. They're for proofs only, and never run.
import ./parts { Part }
import ./steps { Item, Step, Use }

pub spec fn is_builder(step: Step, id: Int) -> Bool {
  step.id == id and step.works_on is none and step.uses.size > 0
}

pub spec fn made(steps: [Step], id: Int) -> Int {
  claim result >= 0
  claim (result > 0) == steps.any(step => is_builder(step, id))

  steps.sum(step => if is_builder(step, id) { step.repeat } else { 0 })
}

// A working step is done its number of times on each one that's made. `all` is the whole sheet.
pub spec fn rounds(step: Step, all: [Step]) -> Int {
  claim result >= 0

  if step.works_on is some(id) { step.repeat * made(all, id) } else { step.repeat }
}

pub spec fn per_round(step: Step, item: Item) -> Int {
  claim result >= 0
  claim (result > 0) == step.uses.any(use => use.item == item)

  step.uses.sum(use => if use.item == item { use.count } else { 0 })
}

pub spec fn needed(step: Step, item: Item, all: [Step]) -> Int {
  claim result >= 0
  claim (result > 0) == (per_round(step, item) > 0 and rounds(step, all) > 0)

  per_round(step, item) * rounds(step, all)
}

// These two are for some of a sheet's steps, and the next two are for all of them.
pub spec fn used_by(steps: [Step], item: Item, all: [Step]) -> Int {
  claim result >= 0
  claim (result > 0) == steps.any(step => needed(step, item, all) > 0)

  steps.sum(step => needed(step, item, all))
}

pub spec fn left_by(steps: [Step], id: Int, all: [Step]) -> Int {
  made(steps, id) - used_by(steps, :built(id), all)
}

pub spec fn used(all: [Step], item: Item) -> Int { used_by(all, item, all) }
pub spec fn left(all: [Step], id: Int) -> Int { left_by(all, id, all) }

// Only a fastener or a fitting that the steps use can have spares. `total` is how many they use.
pub spec fn may_have_spares(part: Part, total: Int) -> Bool {
  part.shape is :fastener(_) | :fitting(_) and total > 0
}

// Those that were kept, as far as the box has them once the steps have had theirs.
pub spec fn spares_of(part: Part, total: Int) -> Int {
  if not may_have_spares(part, total) or part.packed <= total { return 0 }
  if total + part.kept <= part.packed { part.kept } else { part.packed - total }
}

// No step works on something that's never built, and so has no rounds.
pub spec fn are_all_done(all: [Step]) -> Bool {
  every step in all { rounds(step, all) > 0 }
}

pub spec fn parts_in(uses: [Use]) -> [Int] {
  claim every id: Int { result.has(id) == uses.any(use => use.item == :part(id)) }

  uses.filter_map(use => if use.item is :part(id) { some(id) } else { none })
}

// A subassembly's id belongs to one step, so that step alone says how many are made.
pub proof fn is_made_by_one(steps: [Step], at: Int) {
  require steps.all_distinct(step => step.id), 0 <= at < steps.size

  spec id = steps[at].id
  claim made(steps, id) == if is_builder(steps[at], id) { steps[at].repeat } else { 0 }
}
