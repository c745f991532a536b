// Follows the subassemblies through the steps, as they'd lie on a workbench.
import ./steps { Step, count_used }
import ./sums { left, made, needed, used }

// No step uses a subassembly before it's built or after it's used up.
pub spec fn is_buildable(steps: [Step]) -> Bool {
  every at in 0..steps.size {
    every id: Int { needed(steps[at], :built(id)) <= left(steps[..at], id) }
  }
}

// Whoever follows the sheet is never sent to fetch something that they haven't yet been told to
// build, and never fits more of a thing than they built.
pub proof fn reader_is_never_stuck(steps: [Step], at: Size, id: Int) {
  require is_buildable(steps) and at < steps.size
  claim if steps[at].uses.any(use => use.item == :built(id)) {
    steps[..at].any(step => step.id == id)
  }

  claim used(steps[..at + 1], :built(id)) <= made(steps[..at], id)

  prove needed(steps[at], :built(id)) <= left(steps[..at], id)
}

// How many of a subassembly are lying on the bench once these steps are done.
pub fn on_bench(steps: [Step], id: Int) -> Int {
  claim result == left(steps, id)

  steps.sum(step => if step.id == id and step.builds() { step.repeat } else { 0 })
    - count_used(steps, :built(id))
}

// The step in position `at` needs more of a subassembly than is on the bench by then.
pub data Shortage { at: Size, subassembly: Int }

pub fn first_shortage(steps: [Step]) -> Shortage? {
  claim (result is none) == is_buildable(steps)
  claim if result is some(Shortage { at, subassembly }) {
    at < steps.size and needed(steps[at], :built(subassembly)) > left(steps[..at], subassembly)
  }

  for at, step in steps {
    invariant every id: Int { left(steps[..at], id) >= 0 }

    if lacking(step, steps[..at]) is some(subassembly) { return Shortage { at, subassembly } }
  }

  none
}

// Finds a subassembly that the step needs more of than the earlier ones have left for it.
fn lacking(step: Step, earlier: [Step]) -> Int? {
  claim if result is some(id) { needed(step, :built(id)) > left(earlier, id) }
  claim if result is none {
    every id: Int { needed(step, :built(id)) <= max(0, left(earlier, id)) }
  }

  for use in step.uses {
    if use.item is :built(id) and step.needs(use.item) > on_bench(earlier, id) { return id }
  }

  none
}
