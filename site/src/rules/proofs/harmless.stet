part of harmless

proof fn removing_a_page(now: Draft, id: Int, was: Draft) {
  require keeps_the_rules(was), is_outcome(now, :remove_empty_page(id), was)
  claim keeps_the_rules(now)

  filter_flat_map(was.pages, page => page != Page { id, steps: [] }, page => page.steps)
}

proof fn adding_a_step(now: Draft, step: Step, slot: Slot, was: Draft) {
  require keeps_the_rules(was),
    is_outcome(now, :add_step(step, slot), was),
    is_harmless(:add_step(step, slot), was)
  claim keeps_the_rules(now)

  at = was.pages[..slot.page].flat_map(page => page.steps).size + slot.index
  goes_between(now.pages, step, slot, was.pages)
  words_need_nothing(was.in_order(), step, at)
}

proof fn goes_between(now: [Page], step: Step, slot: Slot, was: [Page]) {
  require is_put(now, step, slot, was)

  spec steps = was.flat_map(page => page.steps)
  spec at = was[..slot.page].flat_map(page => page.steps).size + slot.index
  claim at <= steps.size and now.flat_map(page => page.steps) == steps[..at] + [step] + steps[at..]
}

proof fn words_need_nothing(steps: [Step], step: Step, at: Int) {
  require is_buildable(steps), step.uses.size == 0, 0 <= at <= steps.size

  spec now = steps[..at] + [step] + steps[at..]
  claim is_buildable(now)

  prove every place in 0..now.size {
    every id: Int {
      needed(now[place], :built(id), now) <= left_by(now[..place], id, now)
    }
  } by {
    is_never_overdrawn(steps, at, id)
    if place <= at {
      prove now[..place] == steps[..place]
    } else {
      prove now[..place] == steps[..at] + [step] + steps[at..place - 1]
      prove left_by(now[..place], id, now) == left_by(steps[..place - 1], id, steps)
      prove now[place] == steps[place - 1]
    }
  }
}

proof fn is_never_overdrawn(steps: [Step], done: Int, id: Int) {
  require is_buildable(steps), 0 <= done <= steps.size
  claim left_by(steps[..done], id, steps) >= 0
}

proof fn changing_a_step(now: Draft, id: Int, change: StepChange, was: Draft) {
  require keeps_the_rules(was),
    is_outcome(now, :in_step(id, change), was),
    is_harmless_in_step(change, was.parts)
  claim keeps_the_rules(now)

  prove every at, step in was.in_order() {
    is_sound(now.in_order()[at], was.parts) and works_alike(now.in_order()[at], step)
  } by {
    if step.id == id { stays_sound(now.in_order()[at], change, step, was.parts) }
  }

  builds_alike(now.in_order(), was.in_order())
}

// What the rules ask of one step, apart from the order of assembly.
spec fn is_sound(step: Step, parts: [Part]) -> Bool {
  step.uses.all_distinct(use => use.item)
    and step.tools.all_distinct(tool => tool)
    and every use in step.uses {
      if use.item is :part(id) {
        any part in parts { part.id == id }
      }
    }
}

spec fn works_alike(now: Step, was: Step) -> Bool {
  now.id == was.id
    and now.repeat == was.repeat
    and now.uses.size >= was.uses.size
    and every id: Int { per_round(now, :built(id)) == per_round(was, :built(id)) }
}

proof fn stays_sound(now: Step, change: StepChange, was: Step, parts: [Part]) {
  require is_sound(was, parts),
    is_step_outcome(now, change, was),
    is_harmless_in_step(change, parts)
  claim is_sound(now, parts)
  claim works_alike(now, was)
}

proof fn builds_alike(now: [Step], was: [Step]) {
  require is_buildable(was),
    now.size == was.size,
    every at, step in was { works_alike(now[at], step) }
  claim is_buildable(now)

  prove every at in 0..now.size {
    every id: Int {
      needed(now[at], :built(id), now) <= left_by(now[..at], id, now)
    }
  } by {
    prove used_by(now[..at], :built(id), now) == used_by(was[..at], :built(id), was)
    prove made(now[..at], id) >= made(was[..at], id)
  }
}

proof fn removing_a_part(now: Draft, id: Int, was: Draft) {
  require keeps_the_rules(was), is_outcome(now, :remove_part(id), was)
  claim keeps_the_rules(now)

  losses_leave_it_buildable(now.in_order(), :part(id), was.in_order())
  losses_leave_it_sound(now.in_order(), now.parts, :part(id), was.in_order(), was.parts)
}

proof fn removing_a_step(now: Draft, id: Int, was: Draft) {
  require keeps_the_rules(was), is_outcome(now, :remove_step(id), was)
  claim keeps_the_rules(now)

  rest = was.in_order().filter(step => step.id != id)
  lifting_filters(was.pages, id)
  others_are_still_built(was.in_order(), id)
  losses_leave_it_buildable(now.in_order(), :built(id), rest)
  losses_leave_it_sound(now.in_order(), now.parts, :built(id), rest, was.parts)
}

proof fn lifting_filters(pages: [Page], id: Int) {
  claim lifted(pages, id).flat_map(page => page.steps)
    == pages.flat_map(page => page.steps).filter(step => step.id != id)

  if pages.size > 0 { lifting_filters(pages[..pages.size - 1], id) }
}

spec fn lacks_only(steps: [Step], item: Item) -> Bool {
  every at in 0..steps.size {
    every id: Int {
      item == :built(id) or needed(steps[at], :built(id), steps) <= left_by(steps[..at], id, steps)
    }
  }
}

proof fn others_are_still_built(steps: [Step], id: Int) {
  require is_buildable(steps)

  spec rest = steps.filter(step => step.id != id)
  claim every other: Int { other == id or left(rest, other) >= left(steps, other) }
  claim lacks_only(rest, :built(id))

  if steps.size > 0 { others_are_still_built(steps[..steps.size - 1], id) }
}

proof fn losses_leave_it_sound(
  now: [Step],
  parts: [Part],
  item: Item,
  was: [Step],
  old_parts: [Part],
) {
  require have_lost(now, [item], was), was.all_distinct(step => step.id)
  require every step in was { is_sound(step, old_parts) }
  require every part in old_parts { item == :part(part.id) or parts.has(part) }
  claim now.all_distinct(step => step.id)
  claim every step in now { is_sound(step, parts) }

  prove every at, step in now { step.id == was[at].id and is_sound(step, parts) } by {
    prove has_lost(step, [item], was[at], now[..at])
  }
}

proof fn losses_leave_it_buildable(now: [Step], item: Item, was: [Step]) {
  require have_lost(now, [item], was), lacks_only(was, item)
  claim is_buildable(now)

  prove every at in 0..now.size {
    every id: Int {
      needed(now[at], :built(id), now) <= left_by(now[..at], id, now)
    }
  } by {
    is_still_supplied(now, item, was, at, id)
  }
}

// A subassembly is either gone, and no longer needed, or else built and used just as it was.
proof fn is_still_supplied(now: [Step], item: Item, was: [Step], at: Int, id: Int) {
  require have_lost(now, [item], was), lacks_only(was, item), 0 <= at < now.size
  decreases at
  claim is_gone(:built(id), [item], now[..at])
    or left_by(now[..at], id, now) == left_by(was[..at], id, was)
  claim needed(now[at], :built(id), now) <= left_by(now[..at], id, now)

  needs_all_or_nothing(now[at], item, was[at], now[..at], id)
  if at > 0 {
    is_still_supplied(now, item, was, at - 1, id)
    needs_all_or_nothing(now[at - 1], item, was[at - 1], now[..at - 1], id)
  }
}

proof fn needs_all_or_nothing(now: Step, item: Item, was: Step, earlier: [Step], id: Int) {
  require has_lost(now, [item], was, earlier)
  claim now.id == was.id and now.repeat == was.repeat and now.uses.size <= was.uses.size
  claim per_round(now, :built(id))
    == if is_gone(:built(id), [item], earlier) { 0 } else { per_round(was, :built(id)) }
}
