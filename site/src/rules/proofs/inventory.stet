part of inventory

spec fn all_parts_in(steps: [Step]) -> [Int] {
  claim every id: Int { result.has(id) == steps.any(step => step.lists(:part(id))) }

  steps.flat_map(step => parts_in(step.uses))
}

proof fn steps_keep_order(steps: [Step], a: Int, b: Int) {
  require are_all_done(steps), comes_first(all_parts_in(steps), a, b)
  claim appears_before(steps, a, b)

  prove every at, step in steps {
    every place, use in step.uses {
      if use.item == :part(b) {
        used_by(steps[..at], :part(a), steps) > 0
          or step.uses[..place].any(above => above.item == :part(a))
      }
    }
  } by {
    mentions_up_to(steps, at, place)
  }
}

proof fn mentions_up_to(steps: [Step], at: Size, place: Size) {
  require at < steps.size and place < steps[at].uses.size
  claim if steps[at].uses[place].item is :part(id) {
    (all_parts_in(steps[..at]) + parts_in(steps[at].uses[..place]) + [id]).is_prefix_of(
      all_parts_in(steps)
    )
  }

  uses = steps[at].uses
  prove if uses[place].item is :part(id) {
    parts_in(uses) == parts_in(uses[..place]) + [id] + parts_in(uses[place + 1..])
  }
}
