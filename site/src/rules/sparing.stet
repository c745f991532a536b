// Keeping spares, or taking that back, changes no step and no letter. It's for proofs only.
import ./inventory { is_the_same_for }
import ./manual { Manual }
import ./outcomes { is_outcome }
import ./parts { Part }
import ./sheet { Sheet }
import ./working { every_step_is_done }

// The button and the form both do it by saving the part, so this is about any part that's saved.
pub proof fn saving_a_part_keeps_steps_and_letters(now: Manual, saved: Part, was: Manual) {
  require is_outcome(now.draft, :save_part(saved), was.draft)
  claim now.draft.pages == was.draft.pages
  claim if Sheet.of(now) returns after and Sheet.of(was) returns before {
    after.inventory.size == before.inventory.size and every at, entry in before.inventory {
      after.inventory[at].letter == entry.letter
        and after.inventory[at].part.id == entry.part.id
        and after.inventory[at].count == entry.count
    }
  }

  if now.draft.steps() returns these and was.draft.steps() returns those {
    is_the_same_for(these, those)
  }
}
