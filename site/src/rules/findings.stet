// What the writer is told before printing. None of it stops an edit, since every sheet has loose
// ends while it's being written.
import ./bench { on_bench }
import ./parts { Part, Tally }
import ./steps { Step, count_made, count_used }
import ./sums { is_builder, left, made, spares_of, used }

// The box has more of this part than the steps use and its spares, or fewer than they use.
pub spec fn is_miscounted(part: Part, steps: [Step]) -> Bool {
  total = used(steps, :part(part.id))
  part.packed != total + spares_of(part, total)
}

pub fn miscounts(parts: [Part], steps: [Step]) -> List<Tally> {
  claim every part in parts {
    total = used(steps, :part(part.id))
    spares = spares_of(part, total)
    part.packed == total + spares
      or result.any(
        it => it.part == part.id
          and it.packed == part.packed
          and it.used == total
          and it.spares == spares
      )
  }

  claim every found in result {
    found.used == used(steps, :part(found.part))
      and found.packed != found.used + found.spares
      and parts.any(
        part => part.id == found.part
          and part.packed == found.packed
          and spares_of(part, found.used) == found.spares
      )
  }

  claim result.size == parts.count(part => is_miscounted(part, steps))

  parts
    .map(part => {
      total = count_used(steps, :part(part.id), steps)
      Tally { part: part.id, packed: part.packed, used: total, spares: part.spares(total) }
    })
    .filter(it => it.left_over() != 0)
}

// The step in position `at` is the last to build or work on anything. What it builds or works on is
// the finished product, as long as there's only one of it.
spec fn is_finish(steps: [Step], at: Int, thing: Int) -> Bool {
  0 <= at < steps.size
    and (is_builder(steps[at], thing) or steps[at].works_on == thing)
    and made(steps, thing) == 1
    and every later in at + 1..steps.size {
      steps[later].uses.size == 0 and steps[later].works_on is none
    }
}

pub spec fn is_product(steps: [Step], id: Int) -> Bool {
  any at in 0..steps.size { is_finish(steps, at, id) }
}

pub spec fn is_finishing_step(steps: [Step], id: Int) -> Bool {
  any at, step in steps {
    step.id == id and is_finish(steps, at, step.works_on else id)
  }
}

pub spec fn is_unattached(steps: [Step], id: Int) -> Bool {
  left(steps, id) > 0 and not is_product(steps, id)
}

// The finished product, and the step that finishes it.
pub data Product { subassembly: Int, last_step: Int }

pub fn product(steps: [Step]) -> Product? {
  claim every id: Int { (result?.subassembly == id) == is_product(steps, id) }
  claim every id: Int { (result?.last_step == id) == is_finishing_step(steps, id) }

  last = try steps.last_where(step => step.subject() is not none)
  subassembly = try last.subject()
  if count_made(steps, subassembly) == 1 {
    Product { subassembly, last_step: last.id }
  } else {
    none
  }
}

pub data Unattached { key subassembly: Int, count: Int }

// Everything that's still on the bench at the end, apart from the finished product.
pub fn unattached(steps: [Step]) -> List<Unattached> {
  claim every found in result {
    found.count == left(steps, found.subassembly) and is_unattached(steps, found.subassembly)
  }

  claim every id: Int {
    if is_unattached(steps, id) { result.any(it => it.subassembly == id) }
  }

  claim result.size == steps.count(step => is_unattached(steps, step.id))

  // If nothing is reported, the reader doesn't end up holding two different things.
  claim if result.is_empty() {
    every a: Int {
      every b: Int { a == b or left(steps, a) <= 0 or left(steps, b) <= 0 }
    }
  }

  // Nor do they end up with two of one thing.
  claim if result.is_empty() and steps.all_distinct(step => step.id) {
    every id: Int { left(steps, id) <= 1 }
  }

  finished = product(steps)?.subassembly
  steps
    .map(step => Unattached { subassembly: step.id, count: on_bench(steps, step.id, steps) })
    .filter(it => it.count > 0 and finished != it.subassembly)
}

// A step's picture omits `count` of a front panel or a drawer, which step `first_in` brought in.
// Both steps are given by their ids. It's only a loose end if this step is the one that fits it.
pub data Omission { step: Int, name: Text, count: Int, first_in: Int, is_fitted_here: Bool }
