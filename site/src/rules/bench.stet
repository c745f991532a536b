// Follows the subassemblies through the steps, as they'd lie on a workbench.
import ./steps { Step, count_made, count_used }
import ./sums { are_all_done, left_by, made, needed, used_by }

// No step uses a subassembly before it's built or after it's used up.
pub spec fn is_buildable(steps: [Step]) -> Bool {
  every at in 0..steps.size {
    every id: Int {
      needed(steps[at], :built(id), steps) <= left_by(steps[..at], id, steps)
    }
  }
}

// Whoever follows the sheet is never sent to fetch something that they haven't yet been told to
// build, and never fits more of a thing than they built.
pub proof fn reader_is_never_stuck(steps: [Step], at: Size, id: Int) {
  require is_buildable(steps) and are_all_done(steps) and at < steps.size
  claim if steps[at].uses.any(use => use.item == :built(id)) {
    steps[..at].any(step => step.id == id)
  }

  claim used_by(steps[..at + 1], :built(id), steps) <= made(steps[..at], id)

  prove needed(steps[at], :built(id), steps) <= left_by(steps[..at], id, steps)
}

// How many of a subassembly are lying on the bench once these, out of `all` the steps, are done.
pub fn on_bench(done: [Step], id: Int, all: [Step]) -> Int {
  claim result == left_by(done, id, all)

  count_made(done, id) - count_used(done, :built(id), all)
}

// The step in position `at` needs more of a subassembly than is on the bench by then.
pub data Shortage { at: Size, subassembly: Int }

pub fn first_shortage(steps: [Step]) -> Shortage? {
  claim (result is none) == is_buildable(steps)
  claim if result is some(Shortage { at, subassembly }) {
    at < steps.size
      and needed(steps[at], :built(subassembly), steps) > left_by(steps[..at], subassembly, steps)
  }

  for at, step in steps {
    // Nothing is overdrawn so far, so only what this step lists can fall short.
    invariant every id: Int { left_by(steps[..at], id, steps) >= 0 }

    if lacking(step, steps[..at], steps) is some(subassembly) {
      return Shortage { at, subassembly }
    }
  }

  none
}

// Finds a subassembly that the step needs more of than the earlier ones have left for it.
fn lacking(step: Step, earlier: [Step], all: [Step]) -> Int? {
  claim if result is some(id) { needed(step, :built(id), all) > left_by(earlier, id, all) }
  claim if result is none {
    every id: Int {
      needed(step, :built(id), all) <= max(0, left_by(earlier, id, all))
    }
  }

  for use in step.uses {
    if use.item is :built(id) and step.needs(use.item, all) > on_bench(earlier, id, all) {
      return id
    }
  }

  none
}
