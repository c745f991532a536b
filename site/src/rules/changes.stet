// Every edit that the writer can make. Whether one is allowed is for manual.stet to say.
import ./draft { Draft, Page, Slot, has_nothing_twice }
import ./outcomes {
  applies_to, applies_to_step, has_lost, has_slot, have_lost, have_same_breaks, is_gone,
  are_converted, converts, is_chosen, is_converted, is_only_chosen, is_one_changed, is_outcome,
  is_redirected, is_put, is_step_outcome, is_withdrawn, lifted,
}
import ./parts { Part }
import ./steps { Count, Item, Repeat, Step, Tool, Use }
import ./working { can_convert }

part proofs/changes

pub type Change =
  | replace(Draft)
  | retitle(Text)
  | save_part(Part)
  | remove_part(Int)
  | add_page
  | remove_empty_page(Int)
  | add_step(Step, Slot)
  | move_step(Int, Slot)
  | remove_step(Int)
  | work_on(step: Int, subassembly: Int?)
  | in_step(Int, StepChange)

pub type StepChange =
  | text(Text)
  | caution(Text)
  | makes(Text)
  | repeat(Repeat)
  | shows_picture(Bool)
  | add_one(Item)
  | set_count(Item, Count)
  | take_out(Item)
  | add_tool(Tool)
  | remove_tool(Tool)

// Whether both changes are typing in the same field.
pub fn Change.types_on_from(self, earlier: Change) -> Bool {
  match (self, earlier) {
    (:retitle(_), :retitle(_)) => true
    (:in_step(a, :text(_)), :in_step(b, :text(_))) => a == b
    (:in_step(a, :caution(_)), :in_step(b, :caution(_))) => a == b
    (:in_step(a, :makes(_)), :in_step(b, :makes(_))) => a == b
    else => false
  }
}

// A change is `stale` if what it names has gone, as when another tab has removed it.
pub type ChangeError = stale | too_many

pub fn make(change: Change, edit draft: Draft) {
  proved require has_nothing_twice(draft)
  claim succeeds == applies_to(change, old draft)
  claim if succeeds { is_outcome(draft, change, old draft) }

  match change {
    :replace(other) => draft = other
    :retitle(title) => draft.title = title
    :save_part(part) => save_part(edit draft, part)
    :remove_part(id) => remove_part(edit draft, id)
    :add_page => draft.pages.push(Page { id: draft.new_page_id() })
    :remove_empty_page(id) => draft.pages.retain(page => page.id != id or page.steps.size > 0)
    :add_step(step, slot) => put_step(edit draft, step, slot)
    :move_step(id, slot) => {
      step = lift_step(edit draft, id)
      put_step(edit draft, step, slot)
    }
    :remove_step(id) => {
      _ = lift_step(edit draft, id)
      withdraw(edit draft, :built(id))
    }
    :work_on(id, choice) => work_on(edit draft, id, choice)
    :in_step(id, step_change) => change_in(edit draft, id, step_change)
  }
}

fn change_in(edit draft: Draft, id: Int, change: StepChange) {
  proved require has_nothing_twice(draft)
  spec was = (old draft).in_order()
  claim succeeds == was.any(step => step.id == id and applies_to_step(change, step))
  claim draft == Draft { ..old draft, pages: draft.pages }
    and have_same_breaks(draft.pages, old draft.pages)
  claim if succeeds { is_one_changed(draft.in_order(), id, change, was) }

  edit step = draft.step(id) else fail ChangeError.stale
  change_step(edit step, change)
}

fn work_on(edit draft: Draft, id: Int, choice: Int?) {
  proved require has_nothing_twice(draft)
  spec was = (old draft).in_order()
  claim succeeds == was.any(step => step.id == id)
  claim draft == Draft { ..old draft, pages: draft.pages }
    and have_same_breaks(draft.pages, old draft.pages)
  claim if succeeds { is_chosen(draft.in_order(), id, choice, was) }

  if choice is some(thing) and would_convert(draft.steps(), id, thing) {
    convert(edit draft, id, thing)
  } else {
    choose(edit draft, id, choice)
  }
}

fn would_convert(all: [Step], id: Int, thing: Int) -> Bool {
  claim result == converts(id, thing, all)

  all.any(step => step.id == id and can_convert(step, thing, all))
}

fn choose(edit draft: Draft, id: Int, choice: Int?) {
  proved require has_nothing_twice(draft)
  spec was = (old draft).in_order()
  claim succeeds == was.any(step => step.id == id)
  claim draft == Draft { ..old draft, pages: draft.pages }
    and have_same_breaks(draft.pages, old draft.pages)
  claim if succeeds { is_only_chosen(draft.in_order(), id, choice, was) }

  edit step = draft.step(id) else fail ChangeError.stale
  step.works_on = choice
}

// Has a step work on the thing that it used, which then stands in for what the step made.
fn convert(edit draft: Draft, id: Int, thing: Int) {
  spec was = old draft.pages
  claim draft == Draft { ..old draft, pages: draft.pages } and have_same_breaks(draft.pages, was)
  claim are_converted(draft.in_order(), id, thing, steps_on(was))

  for edit page in draft.pages { convert_in(edit page.steps, id, thing) }
  proof conversions_join(draft.pages, id, thing, was)
}

fn convert_in(edit steps: List<Step>, id: Int, thing: Int) {
  claim are_converted(steps, id, thing, old steps)

  for edit step in steps { convert_step(edit step, id, thing) }
}

fn convert_step(edit step: Step, id: Int, thing: Int) {
  claim is_converted(step, id, thing, old step)

  if step.id != id { return redirect(edit step, id, thing) }
  step.uses.retain(use => use.item != :built(thing))
  step.works_on = thing
  step.repeat = 1
}

fn redirect(edit step: Step, from: Int, to: Int) {
  claim is_redirected(step, from, to, old step)

  if step.works_on == from { step.works_on = to }
  for edit use in step.uses {
    if use.item == :built(from) { use.item = :built(to) }
  }
}

fn save_part(edit draft: Draft, part: Part) {
  if edit draft.part(part.id) is some(saved) { saved = part } else { draft.parts.push(part) }
}

fn remove_part(edit draft: Draft, id: Int) {
  draft.parts.retain(part => part.id != id)
  withdraw(edit draft, :part(id))
}

fn lift_step(edit draft: Draft, id: Int) -> Step {
  proved require draft.in_order().all_distinct(step => step.id)
  claim succeeds == (old draft).in_order().any(step => step.id == id)
  claim draft == Draft { ..old draft, pages: draft.pages }
  claim if succeeds { result.id == id and (old draft).in_order().has(result) }
  claim if succeeds { draft.pages == lifted(old draft.pages, id) }

  slot = draft.slot_of(id) else fail ChangeError.stale
  proof lifts_just_one(draft.pages, slot)
  draft.pages[slot.page].steps.remove(slot.index)
}

// A slot just past the last page starts a new one.
fn put_step(edit draft: Draft, step: Step, slot: Slot) {
  claim succeeds == has_slot(old draft.pages, slot)
  claim draft == Draft { ..old draft, pages: draft.pages }
  claim if succeeds { is_put(draft.pages, step, slot, old draft.pages) }

  if slot.page == draft.pages.size { draft.pages.push(Page { id: draft.new_page_id() }) }
  edit page = draft.pages.get(slot.page) else fail ChangeError.stale
  if slot.index > page.steps.size { fail ChangeError.stale }
  page.steps.insert(slot.index, step)
}

// Takes an item out of every step. A step that's left with nothing no longer builds anything, so
// its subassembly is taken out of the later ones too, and those that worked on it become ordinary.
fn withdraw(edit draft: Draft, item: Item) {
  spec was = old draft.pages
  claim draft == Draft { ..old draft, pages: draft.pages } and is_withdrawn(draft.pages, item, was)

  var gone: List<Item> = [item]
  for at in 0..draft.pages.size {
    // `gone` carries what the earlier pages have lost over to this one.
    invariant every other: Item {
      gone.has(other) == is_gone(other, [item], steps_on(draft.pages[..at]))
    }

    spec earlier = steps_on(draft.pages[..at])
    spec gone_earlier = gone
    withdraw_from(edit draft.pages[at].steps, edit gone)
    proof {
      splits_at(draft.pages, at)
      losses_join(
        earlier,
        steps_on(was[..at]),
        draft.pages[at].steps,
        was[at].steps,
        item,
        gone_earlier,
      )
    }
  }
}

fn withdraw_from(edit steps: List<Step>, edit gone: List<Item>) {
  claim have_lost(steps, old gone, old steps)
  claim every other: Item { gone.has(other) == is_gone(other, old gone, steps) }

  for at, edit step in steps {
    invariant have_lost(steps[..at], old gone, (old steps)[..at])
    invariant every other: Item { gone.has(other) == is_gone(other, old gone, steps[..at]) }

    step.uses.retain(use => not gone.has(use.item))
    if step.works_on is some(id) and gone.has(:built(id)) { step.works_on = none }
    if step.uses.is_empty() { gone.push(:built(step.id)) }
  }
}

fn change_step(edit step: Step, change: StepChange) {
  proved require step.uses.all_distinct(use => use.item)
  claim succeeds == applies_to_step(change, old step)
  claim if succeeds { is_step_outcome(step, change, old step) }

  match change {
    :text(text) => step.text = text
    :caution(caution) => step.caution = caution
    :makes(name) => step.makes = name
    :repeat(repeat) => step.repeat = repeat
    :shows_picture(shows) => step.shows_picture = shows
    :add_one(item) => add_one(edit step, item)
    :set_count(item, count) => {
      edit use = step.uses.first_where(use => use.item == item) else fail ChangeError.stale
      use.count = count
    }
    :take_out(item) => step.uses.retain(use => use.item != item)
    :add_tool(tool) => if not step.tools.has(tool) { step.tools.push(tool) }
    :remove_tool(tool) => step.tools.retain(other => other != tool)
  }
}

fn add_one(edit step: Step, item: Item) {
  if edit step.uses.first_where(use => use.item == item) is some(use) {
    use.count = Count.of(use.count + 1) else fail ChangeError.too_many
  } else {
    step.uses.push(Use { item })
  }
}
