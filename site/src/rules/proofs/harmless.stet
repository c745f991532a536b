part of harmless

proof fn removing_a_page(now: Draft, id: Int, was: Draft) {
  require keeps_the_rules(was), is_outcome(now, :remove_empty_page(id), was)
  claim keeps_the_rules(now)

  filter_flat_map(was.pages, page => page != Page { id, steps: [] }, page => page.steps)
}

proof fn adding_a_step(now: Draft, step: Step, slot: Slot, was: Draft) {
  require keeps_the_rules(was),
    is_outcome(now, :add_step(step, slot), was),
    is_harmless(:add_step(step, slot), was)
  claim keeps_the_rules(now)

  at = was.pages[..slot.page].flat_map(page => page.steps).size + slot.index
  goes_between(now.pages, step, slot, was.pages)
  words_need_nothing(was.in_order(), step, at)
}

proof fn goes_between(now: [Page], step: Step, slot: Slot, was: [Page]) {
  require is_put(now, step, slot, was)

  spec steps = was.flat_map(page => page.steps)
  spec at = was[..slot.page].flat_map(page => page.steps).size + slot.index
  claim at <= steps.size and now.flat_map(page => page.steps) == steps[..at] + [step] + steps[at..]
}

proof fn words_need_nothing(steps: [Step], step: Step, at: Int) {
  require is_buildable(steps), step.uses.size == 0, 0 <= at <= steps.size

  spec now = steps[..at] + [step] + steps[at..]
  claim is_buildable(now)

  prove every place in 0..now.size {
    every id: Int {
      needed(now[place], :built(id), now) <= left_by(now[..place], id, now)
    }
  } by {
    counts_alike(now[..place], now[place], id, now, steps)
    words_leave_enough(steps, step, at, place, id)
  }
}

proof fn counts_alike(done: [Step], next: Step, id: Int, all: [Step], others: [Step]) {
  require every thing: Int { made(all, thing) == made(others, thing) }
  claim needed(next, :built(id), all) == needed(next, :built(id), others)
  claim left_by(done, id, all) == left_by(done, id, others)

  prove every step in done { rounds(step, all) == rounds(step, others) }
}

proof fn words_leave_enough(steps: [Step], step: Step, at: Int, place: Int, id: Int) {
  require is_buildable(steps), step.uses.size == 0, 0 <= at <= steps.size, 0 <= place <= steps.size

  spec now = steps[..at] + [step] + steps[at..]
  claim needed(now[place], :built(id), steps) <= left_by(now[..place], id, steps)

  is_never_overdrawn(steps, at, id)
  if place > at {
    prove now[..place] == steps[..at] + [step] + steps[at..place - 1]
    prove steps[..place - 1] == steps[..at] + steps[at..place - 1]
    prove left_by(now[..place], id, steps) == left_by(steps[..place - 1], id, steps)
  }
}

proof fn is_never_overdrawn(steps: [Step], done: Int, id: Int) {
  require is_buildable(steps), 0 <= done <= steps.size
  claim left_by(steps[..done], id, steps) >= 0
}

proof fn changing_a_step(now: Draft, id: Int, change: StepChange, was: Draft) {
  require keeps_the_rules(was),
    is_outcome(now, :in_step(id, change), was),
    is_harmless_in_step(change, was.parts)
  claim keeps_the_rules(now)

  prove every at, step in was.in_order() {
    is_sound(now.in_order()[at], was.parts) and works_alike(now.in_order()[at], step)
  } by {
    if step.id == id { stays_sound(now.in_order()[at], change, step, was.parts) }
  }

  builds_alike(now.in_order(), was.in_order())
}

// What the rules ask of one step, apart from the order of assembly.
spec fn is_sound(step: Step, parts: [Part]) -> Bool {
  step.uses.all_distinct(use => use.item)
    and step.tools.all_distinct(tool => tool)
    and every use in step.uses {
      if use.item is :part(id) {
        any part in parts { part.id == id }
      }
    }
}

spec fn works_alike(now: Step, was: Step) -> Bool {
  now.id == was.id
    and now.repeat == was.repeat
    and now.works_on == was.works_on
    and now.uses.size >= was.uses.size
    and every id: Int { per_round(now, :built(id)) == per_round(was, :built(id)) }
}

proof fn stays_sound(now: Step, change: StepChange, was: Step, parts: [Part]) {
  require is_sound(was, parts),
    is_step_outcome(now, change, was),
    is_harmless_in_step(change, parts)
  claim is_sound(now, parts)
  claim works_alike(now, was)
}

spec fn all_work_alike(now: [Step], was: [Step]) -> Bool {
  now.size == was.size and every at, step in was { works_alike(now[at], step) }
}

proof fn has_the_same_rounds(now: [Step], was: [Step], at: Int) {
  require works_in_order(was), was.all_distinct(step => step.id), all_work_alike(now, was)
  require 0 <= at < was.size
  claim rounds(now[at], now) == rounds(was[at], was)

  if was[at].works_on is some(id) and was.find_where(step => is_builder(step, id)) is some(source) {
    is_made_by_one(was, source)
    is_made_by_one(now, source)
  }
}

proof fn builds_alike(now: [Step], was: [Step]) {
  require is_buildable(was), works_in_order(was), was.all_distinct(step => step.id)
  require all_work_alike(now, was)
  claim is_buildable(now)

  prove every at, step in was {
    every id: Int {
      needed(now[at], :built(id), now) == needed(step, :built(id), was)
    }
  } by {
    has_the_same_rounds(now, was, at)
  }

  prove every at in 0..now.size {
    every id: Int {
      needed(now[at], :built(id), now) <= left_by(now[..at], id, now)
    }
  } by {
    prove used_by(now[..at], :built(id), now) == used_by(was[..at], :built(id), was)
    prove made(now[..at], id) >= made(was[..at], id)
  }
}

proof fn removing_a_part(now: Draft, id: Int, was: Draft) {
  require keeps_the_rules(was), is_outcome(now, :remove_part(id), was)
  claim keeps_the_rules(now)

  losses_leave_it_in_order(now.in_order(), :part(id), was.in_order())
  losses_leave_it_buildable(now.in_order(), :part(id), was.in_order(), was.in_order())
  losses_leave_it_sound(now.in_order(), now.parts, :part(id), was.in_order(), was.parts)
}

proof fn removing_a_step(now: Draft, id: Int, was: Draft) {
  require keeps_the_rules(was), is_outcome(now, :remove_step(id), was)
  claim keeps_the_rules(now)

  rest = was.in_order().filter(step => step.id != id)
  lifting_filters(was.pages, id)
  others_are_still_built(was.in_order(), id, was.in_order())
  others_are_still_whole(was.in_order(), id)
  losses_leave_it_in_order(now.in_order(), :built(id), rest)
  losses_leave_it_buildable(now.in_order(), :built(id), rest, was.in_order())
  losses_leave_it_sound(now.in_order(), now.parts, :built(id), rest, was.parts)
}

proof fn lifting_filters(pages: [Page], id: Int) {
  claim lifted(pages, id).flat_map(page => page.steps)
    == pages.flat_map(page => page.steps).filter(step => step.id != id)

  if pages.size > 0 { lifting_filters(pages[..pages.size - 1], id) }
}

// These two are the rules of order, for every subassembly but the item. The rounds are counted as
// they were in `all`.
spec fn lacks_only(steps: [Step], item: Item, all: [Step]) -> Bool {
  every at in 0..steps.size {
    every id: Int {
      item == :built(id) or needed(steps[at], :built(id), all) <= left_by(steps[..at], id, all)
    }
  }
}

spec fn mistimes_only(steps: [Step], item: Item) -> Bool {
  every at, step in steps {
    if step.works_on is some(id) { item == :built(id) or is_whole_at(steps, at, id) }
  }
}

proof fn others_are_still_built(steps: [Step], id: Int, all: [Step]) {
  require lacks_only(steps, :built(id), all)

  spec rest = steps.filter(step => step.id != id)
  claim every other: Int { made(rest, other) <= made(steps, other) }
  claim every other: Int {
    other == id or left_by(rest, other, all) >= left_by(steps, other, all)
  }

  claim lacks_only(rest, :built(id), all)

  if steps.size > 0 { others_are_still_built(steps[..steps.size - 1], id, all) }
}

proof fn others_are_still_whole(steps: [Step], id: Int) {
  require works_in_order(steps)
  claim mistimes_only(steps.filter(step => step.id != id), :built(id))

  if steps.size > 0 { others_are_still_whole(steps[..steps.size - 1], id) }
}

proof fn losses_leave_it_sound(
  now: [Step],
  parts: [Part],
  item: Item,
  was: [Step],
  old_parts: [Part],
) {
  require have_lost(now, [item], was), was.all_distinct(step => step.id)
  require every step in was { is_sound(step, old_parts) }
  require every part in old_parts { item == :part(part.id) or parts.has(part) }
  claim now.all_distinct(step => step.id)
  claim every step in now { is_sound(step, parts) }

  prove every at, step in now { step.id == was[at].id and is_sound(step, parts) } by {
    prove has_lost(step, [item], was[at], now[..at])
  }
}

proof fn losses_leave_it_in_order(now: [Step], item: Item, was: [Step]) {
  require have_lost(now, [item], was), mistimes_only(was, item)
  claim works_in_order(now)
}

proof fn losses_leave_it_buildable(now: [Step], item: Item, was: [Step], all: [Step]) {
  require have_lost(now, [item], was), lacks_only(was, item, all), mistimes_only(was, item)
  require was.all_distinct(step => step.id), every step in was { rounds(step, all) > 0 }
  require every id: Int { made(was, id) <= made(all, id) }
  claim is_buildable(now)

  prove every at, step in now { step.id == was[at].id and step.repeat == was[at].repeat }

  prove every at, step in was { rounds(now[at], now) <= rounds(step, all) } by {
    if now[at].works_on is some(id) {
      if was.find_where(it => is_builder(it, id)) is some(source) { is_made_by_one(was, source) }
    }
  }

  prove every at in 0..now.size {
    every id: Int {
      needed(now[at], :built(id), now) <= left_by(now[..at], id, now)
    }
  } by {
    is_still_supplied(now, item, was, all, at, id)
  }
}

// A subassembly is either gone, and no longer needed, or else built as it was and used no more.
proof fn is_still_supplied(now: [Step], item: Item, was: [Step], all: [Step], at: Int, id: Int) {
  require have_lost(now, [item], was), lacks_only(was, item, all), 0 <= at < now.size
  require every place, step in was { rounds(now[place], now) <= rounds(step, all) }
  decreases at
  claim is_gone(:built(id), [item], now[..at])
    or left_by(now[..at], id, now) >= left_by(was[..at], id, all)
  claim needed(now[at], :built(id), now) <= left_by(now[..at], id, now)

  needs_no_more(now, item, was, all, at, id)
  if at > 0 {
    is_still_supplied(now, item, was, all, at - 1, id)
    needs_no_more(now, item, was, all, at - 1, id)
  }
}

proof fn needs_no_more(now: [Step], item: Item, was: [Step], all: [Step], at: Int, id: Int) {
  require have_lost(now, [item], was), 0 <= at < now.size
  require rounds(now[at], now) <= rounds(was[at], all)
  claim now[at].id == was[at].id and now[at].repeat == was[at].repeat
  claim if was[at].works_on is none { now[at].works_on is none }
  claim needed(now[at], :built(id), now)
    <= if is_gone(:built(id), [item], now[..at]) { 0 } else { needed(was[at], :built(id), all) }
}
