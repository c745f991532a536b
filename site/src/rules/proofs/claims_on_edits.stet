part of claims_on_edits

// An inventory goes only by how many of each part are used, and the order in which they're listed.
proof fn has_the_same_lines(now: Manual, was: Manual) {
  spec (steps, earlier) = (now.draft.in_order(), was.draft.in_order())

  require steps.size == earlier.size
  require every at, step in earlier { parts_in(steps[at].uses) == parts_in(step.uses) }
  require every id: Int { used(steps, :part(id)) == used(earlier, :part(id)) }

  claim keeps_counts_and_letters(now, was)

  if now.draft.steps() returns these and was.draft.steps() returns those {
    is_the_same_for(these, those)
  }
}

proof fn keeps_the_lines(now: [Step], id: Int, thing: Int, was: [Step]) {
  require was.all_distinct(step => step.id), works_in_order(was), works_in_order(now)
  require converts(id, thing, was), are_converted(now, id, thing, was)
  claim every part: Int { used(now, :part(part)) == used(was, :part(part)) }
  claim every at, step in was { parts_in(now[at].uses) == parts_in(step.uses) }

  prove every at, step in was { parts_in(now[at].uses) == parts_in(step.uses) } by {
    keeps_its_parts(now[at], id, thing, step)
  }

  prove every at, step in was {
    every part: Int {
      needed(now[at], :part(part), now) == needed(step, :part(part), was)
    }
  } by {
    keeps_its_parts(now[at], id, thing, step)
    keeps_its_rounds(now, id, thing, was, at)
  }
}

proof fn keeps_its_parts(now: Step, id: Int, thing: Int, was: Step) {
  require is_converted(now, id, thing, was)
  claim parts_in(now.uses) == parts_in(was.uses)
  claim every part: Int { per_round(now, :part(part)) == per_round(was, :part(part)) }

  if was.id == id {
    drops_no_part(was.uses, thing)
  } else {
    prove is_redirected(now, id, thing, was)
  }
}

proof fn drops_no_part(uses: [Use], thing: Int) {
  claim parts_in(uses.filter(use => use.item != :built(thing))) == parts_in(uses)

  if uses.size > 0 { drops_no_part(uses[..uses.size - 1], thing) }
}

proof fn keeps_its_rounds(now: [Step], id: Int, thing: Int, was: [Step], at: Int) {
  require was.all_distinct(step => step.id), works_in_order(now), 0 <= at < was.size
  require converts(id, thing, was), are_converted(now, id, thing, was)
  claim rounds(now[at], now) == rounds(was[at], was)

  place = was.find_where(step => step.id == id) else return
  prove is_convertible(was[place], thing, was)
  prove is_converted(now[at], id, thing, was[at])
  is_made_by_one(was, place)

  // The step made one for each of the thing, so whatever worked on those is done as often as
  // before.
  prove made(was, id) == made(was, thing)
  makes_as_many(now, id, thing, was, thing)
}

proof fn makes_as_many(now: [Step], id: Int, thing: Int, was: [Step], other: Int) {
  require are_converted(now, id, thing, was), other != id
  claim made(now, other) == made(was, other)
}

proof fn uses_as_many(now: [Step], was: [Step]) {
  require now.size == was.size
  require every at, step in was {
    now[at] == Step { ..step, shows_picture: now[at].shows_picture }
  }

  claim every part: Int { used(now, :part(part)) == used(was, :part(part)) }

  // As many of each thing are made, so each working step has as many rounds.
  prove every id: Int { made(now, id) == made(was, id) }
  prove every at, step in was {
    every part: Int {
      needed(now[at], :part(part), now) == needed(step, :part(part), was)
    }
  }
}
