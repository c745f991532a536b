// Leaving out a picture changes no count or letter. It's for proofs only.
import ./inventory { is_the_same_for }
import ./manual { Manual }
import ./outcomes { is_outcome }
import ./sheet { Sheet }
import ./steps { Step }
import ./sums { made, needed, used }
import ./working { every_step_is_done }

pub proof fn leaving_out_a_picture_keeps_the_inventory(
  now: Manual,
  id: Int,
  shows: Bool,
  was: Manual,
) {
  require is_outcome(now.draft, :in_step(id, :shows_picture(shows)), was.draft)
  claim if Sheet.of(now) returns after and Sheet.of(was) returns before {
    after.inventory.size == before.inventory.size and every at, entry in before.inventory {
      after.inventory[at].letter == entry.letter
        and after.inventory[at].part.id == entry.part.id
        and after.inventory[at].count == entry.count
    }
  }

  uses_as_many(now.draft.in_order(), was.draft.in_order())
  if now.draft.steps() returns these and was.draft.steps() returns those {
    is_the_same_for(these, those)
  }
}

proof fn uses_as_many(now: [Step], was: [Step]) {
  require now.size == was.size
  require every at, step in was {
    now[at] == Step { ..step, shows_picture: now[at].shows_picture }
  }

  claim every part: Int { used(now, :part(part)) == used(was, :part(part)) }

  // As many of each thing are made, so each working step has as many rounds.
  prove every id: Int { made(now, id) == made(was, id) }
  prove every at, step in was {
    every part: Int {
      needed(now[at], :part(part), now) == needed(step, :part(part), was)
    }
  }
}
