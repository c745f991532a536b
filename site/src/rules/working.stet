// When a step may work on a subassembly.
import ./steps { Step }
import ./sums { are_all_done, is_builder, left_by, made }

// It's built before the step in position `at`, and neither that step nor an earlier one uses any.
pub spec fn is_whole_at(steps: [Step], at: Int, id: Int) -> Bool {
  (any earlier in 0..at { is_builder(steps[earlier], id) }) and every so_far in 0..=at {
    every use in steps[so_far].uses { use.item != :built(id) }
  }
}

// No step works on a subassembly before it's built, or after any of it has been used.
pub spec fn works_in_order(steps: [Step]) -> Bool {
  every at, step in steps {
    if step.works_on is some(id) { is_whole_at(steps, at, id) }
  }
}

pub proof fn every_step_is_done(steps: [Step]) {
  require works_in_order(steps)
  claim are_all_done(steps)
}

// Whoever is told to work on each of a thing finds every one that's ever built lying on the bench,
// and none shut away inside something else.
pub proof fn reader_has_every_one(steps: [Step], at: Size, id: Int) {
  require works_in_order(steps), steps.all_distinct(step => step.id)
  require at < steps.size, steps[at].works_on == id
  claim left_by(steps[..at], id, steps) == made(steps, id) and made(steps, id) > 0
  claim left_by(steps[..at + 1], id, steps) == made(steps, id)
}

fn can_work_on(steps: [Step], at: Size, id: Int) -> Bool {
  proved require at < steps.size
  claim result == is_whole_at(steps, at, id)

  steps[..at].any(step => step.id == id and step.builds())
    and not steps[..at + 1].any(step => step.lists(:built(id)))
}

// The step in position `at` works on a subassembly when it may not.
pub data Mistimed { at: Size, subassembly: Int }

pub fn first_mistimed(steps: [Step]) -> Mistimed? {
  claim (result is none) == works_in_order(steps)

  for at, step in steps {
    if step.works_on is some(id) and not can_work_on(steps, at, id) {
      return Mistimed { at, subassembly: id }
    }
  }

  none
}
