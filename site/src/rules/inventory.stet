// The inventory is never typed in. It's worked out from the steps.
import ./steps { Step, count_used }
import ./sums { are_all_done, parts_in, used, used_by }

part proofs/inventory

pub data Line { part: Int, count: Int }

// The id of a part for each time that a step lists it, in reading order.
fn mentions(steps: [Step]) -> List<Int> {
  proved require are_all_done(steps)
  claim every id: Int { result.has(id) == (used(steps, :part(id)) > 0) }

  claim result == all_parts_in(steps)

  steps.flat_map(step => step.parts())
}

// Keeps just the first of each id.
fn first_of_each(ids: [Int]) -> List<Int> {
  claim every id: Int { result.has(id) == ids.has(id) }
  claim every later in 0..result.size {
    every earlier in 0..later { comes_first(ids, result[earlier], result[later]) }
  }

  var kept = List<Int>()
  for id in ids {
    if not kept.has(id) { kept.push(id) }
  }

  kept
}

// Whether `a` appears before `b` ever does.
spec fn comes_first(ids: [Int], a: Int, b: Int) -> Bool {
  ids.find(a) is some(first) and ids.find(b) is some(second) and first < second
}

// Wherever a step lists part `b`, part `a` is in an earlier step, or higher up in that one.
pub spec fn appears_before(steps: [Step], a: Int, b: Int) -> Bool {
  every at, step in steps {
    every place, use in step.uses {
      if use.item == :part(b) {
        used_by(steps[..at], :part(a), steps) > 0
          or step.uses[..place].any(above => above.item == :part(a))
      }
    }
  }
}

// Has one line for each part that's used, in the order of their first appearance.
pub fn inventory(steps: [Step]) -> List<Line> {
  proved require are_all_done(steps)
  claim every line in result { line.count == used(steps, :part(line.part)) }
  claim every id: Int {
    result.any(line => line.part == id) == (used(steps, :part(id)) > 0)
  }

  claim every later in 0..result.size {
    every earlier in 0..later {
      appears_before(steps, result[earlier].part, result[later].part)
    }
  }

  // Someone who is given just these parts never runs out partway through.
  claim every line in result {
    every done in 0..=steps.size {
      used_by(steps[..done], :part(line.part), steps) <= line.count
    }
  }

  prove every a: Int {
    every b: Int {
      if comes_first(all_parts_in(steps), a, b) { appears_before(steps, a, b) }
    }
  } by {
    steps_keep_order(steps, a, b)
  }

  first_of_each(mentions(steps))
    .map(part => Line { part, count: count_used(steps, :part(part), steps) })
}

// It goes only by how many of each part are used, and the order in which the steps list them.
pub proof fn is_the_same_for(one: [Step], other: [Step]) {
  require are_all_done(one), are_all_done(other), one.size == other.size
  require every at, step in other { parts_in(one[at].uses) == parts_in(step.uses) }
  require every id: Int { used(one, :part(id)) == used(other, :part(id)) }
  claim if inventory(one) returns these and inventory(other) returns those { these == those }

  prove all_parts_in(one) == all_parts_in(other)
}
