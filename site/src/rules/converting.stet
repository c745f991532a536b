// Converting a step changes no count or letter in the inventory. It's for proofs only.
import ./bench { reader_is_never_stuck }
import ./inventory { inventory, is_the_same_for }
import ./manual { Manual }
import ./outcomes { are_converted, converts, is_converted, is_outcome, is_redirected }
import ./sheet { Sheet }
import ./steps { Step, Use }
import ./sums { is_builder, is_made_by_one, made, needed, parts_in, per_round, rounds, used }
import ./working { every_step_is_done, is_convertible, works_in_order }

part proofs/converting

pub proof fn converting_keeps_the_inventory(now: Manual, id: Int, thing: Int, was: Manual) {
  require converts(id, thing, was.draft.in_order())
  require is_outcome(now.draft, :work_on(id, thing), was.draft)
  claim if Sheet.of(now) returns after and Sheet.of(was) returns before {
    after.inventory.size == before.inventory.size and every at, entry in before.inventory {
      after.inventory[at].letter == entry.letter
        and after.inventory[at].part.id == entry.part.id
        and after.inventory[at].count == entry.count
    }
  }

  keeps_the_lines(now.draft.in_order(), id, thing, was.draft.in_order())
  if now.draft.steps() returns these and was.draft.steps() returns those {
    is_the_same_for(these, those)
  }
}
