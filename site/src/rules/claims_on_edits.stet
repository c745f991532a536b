// Three edits that change no count or letter in the inventory. This file has only claims, and the
// edits themselves are in changes.stet.
import ./bench { reader_is_never_stuck }
import ./inventory { inventory, is_the_same_for }
import ./manual { Manual }
import ./outcomes { are_converted, converts, is_converted, is_outcome, is_redirected }
import ./parts { Part }
import ./sheet { Sheet }
import ./steps { Step, Use }
import ./sums { is_builder, is_made_by_one, made, needed, parts_in, per_round, rounds, used }
import ./working { every_step_is_done, is_convertible, works_in_order }

part proofs/claims_on_edits

// Both inventories have the same parts, in the same order, with the same letters and counts.
spec fn keeps_counts_and_letters(now: Manual, was: Manual) -> Bool {
  if Sheet.of(now) returns after and Sheet.of(was) returns before {
    after.inventory.size == before.inventory.size and every at, entry in before.inventory {
      after.inventory[at].letter == entry.letter
        and after.inventory[at].part.id == entry.part.id
        and after.inventory[at].count == entry.count
    }
  }
}

pub proof fn converting_keeps_the_inventory(now: Manual, id: Int, thing: Int, was: Manual) {
  require converts(id, thing, was.draft.in_order())
  require is_outcome(now.draft, :work_on(id, thing), was.draft)
  claim keeps_counts_and_letters(now, was)

  keeps_the_lines(now.draft.in_order(), id, thing, was.draft.in_order())
  has_the_same_lines(now, was)
}

// Spares are kept, and taken back, by saving the part, so this is about any part that's saved.
pub proof fn saving_a_part_keeps_steps_and_letters(now: Manual, saved: Part, was: Manual) {
  require is_outcome(now.draft, :save_part(saved), was.draft)
  claim now.draft.pages == was.draft.pages
  claim keeps_counts_and_letters(now, was)

  has_the_same_lines(now, was)
}

pub proof fn leaving_out_a_picture_keeps_the_inventory(
  now: Manual,
  id: Int,
  shows: Bool,
  was: Manual,
) {
  require is_outcome(now.draft, :in_step(id, :shows_picture(shows)), was.draft)
  claim keeps_counts_and_letters(now, was)

  uses_as_many(now.draft.in_order(), was.draft.in_order())
  has_the_same_lines(now, was)
}
