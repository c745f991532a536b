// When a step may work on a subassembly.
import ./steps { Step, Use, count_made }
import ./sums { are_all_done, is_builder, left_by, made }

// It's built before the step in position `at`, and neither that step nor an earlier one uses any.
pub spec fn is_whole_at(steps: [Step], at: Int, id: Int) -> Bool {
  (any earlier in 0..at { is_builder(steps[earlier], id) }) and every so_far in 0..=at {
    every use in steps[so_far].uses { use.item != :built(id) }
  }
}

// No step works on a subassembly before it's built, or after any of it has been used.
pub spec fn works_in_order(steps: [Step]) -> Bool {
  every at, step in steps {
    if step.works_on is some(id) { is_whole_at(steps, at, id) }
  }
}

pub proof fn every_step_is_done(steps: [Step]) {
  require works_in_order(steps)
  claim are_all_done(steps)
}

// Whoever is told to work on each of a thing finds every one that's ever built lying on the bench,
// and none shut away inside something else.
pub proof fn reader_has_every_one(steps: [Step], at: Size, id: Int) {
  require works_in_order(steps), steps.all_distinct(step => step.id)
  require at < steps.size, steps[at].works_on == id
  claim left_by(steps[..at], id, steps) == made(steps, id) and made(steps, id) > 0
  claim left_by(steps[..at + 1], id, steps) == made(steps, id)
}

fn can_work_on(steps: [Step], at: Size, id: Int) -> Bool {
  proved require at < steps.size
  claim result == is_whole_at(steps, at, id)

  steps[..at].any(step => step.id == id and step.builds())
    and not steps[..at + 1].any(step => step.lists(:built(id)))
}

// An ordinary step that uses all of a subassembly, one in each round, could work on it instead.
pub spec fn is_convertible(step: Step, id: Int, all: [Step]) -> Bool {
  step.works_on is none
    and step.repeat == made(all, id)
    and any use in step.uses { use.item == :built(id) and use.count == 1 }
}

pub fn can_convert(step: Step, id: Int, all: [Step]) -> Bool {
  claim result == is_convertible(step, id, all)

  step.works_on is none
    and step.uses.has(Use { item: :built(id), count: 1 })
    and step.repeat == count_made(all, id)
}

spec fn is_offered(steps: [Step], at: Int, id: Int) -> Bool {
  opaque
  0 <= at < steps.size and (is_whole_at(steps, at, id) or is_convertible(steps[at], id, steps))
}

// The subassemblies that the step in position `at` is offered to work on.
pub fn choices(steps: [Step], at: Size) -> List<Int> {
  require at < steps.size
  claim every id: Int { result.has(id) == is_offered(steps, at, id) }

  prove every id: Int {
    if is_offered(steps, at, id) {
      any step in steps { step.id == id }
    }
  }

  steps.map(step => step.id).filter(id => can_choose(steps, at, id))
}

fn can_choose(steps: [Step], at: Size, id: Int) -> Bool {
  require at < steps.size
  claim result == is_offered(steps, at, id)

  can_work_on(steps, at, id) or can_convert(steps[at], id, steps)
}

// The step in position `at` works on a subassembly when it may not.
pub data Mistimed { at: Size, subassembly: Int }

pub fn first_mistimed(steps: [Step]) -> Mistimed? {
  claim (result is none) == works_in_order(steps)

  for at, step in steps {
    if step.works_on is some(id) and not can_work_on(steps, at, id) {
      return Mistimed { at, subassembly: id }
    }
  }

  none
}
