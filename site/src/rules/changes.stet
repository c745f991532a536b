// Every edit that the writer can make. Whether one is allowed is for manual.stet to say.
import ./draft { Draft, Page, Slot }
import ./parts { Part }
import ./steps { Count, Item, Repeat, Step, Tool, Use }

pub type Change =
  | replace(Draft)
  | retitle(Text)
  | save_part(Part)
  | remove_part(Int)
  | add_page
  | remove_empty_page(Int)
  | add_step(Step, Slot)
  | move_step(Int, Slot)
  | remove_step(Int)
  | in_step(Int, StepChange)

pub type StepChange =
  | text(Text)
  | caution(Text)
  | makes(Text)
  | repeat(Repeat)
  | add_one(Item)
  | set_count(Item, Count)
  | take_out(Item)
  | add_tool(Tool)
  | remove_tool(Tool)

// Whether both changes are typing in the same field.
pub fn Change.types_on_from(self, earlier: Change) -> Bool {
  match (self, earlier) {
    (:retitle(_), :retitle(_)) => true
    (:in_step(a, :text(_)), :in_step(b, :text(_))) => a == b
    (:in_step(a, :caution(_)), :in_step(b, :caution(_))) => a == b
    (:in_step(a, :makes(_)), :in_step(b, :makes(_))) => a == b
    else => false
  }
}

// A change is `stale` if what it names has gone, as when another tab has removed it.
pub type ChangeError = stale | too_many

pub fn make(change: Change, edit draft: Draft) {
  match change {
    :replace(other) => draft = other
    :retitle(title) => draft.title = title
    :save_part(part) => save_part(edit draft, part)
    :remove_part(id) => remove_part(edit draft, id)
    :add_page => draft.pages.push(Page { id: draft.new_page_id() })
    :remove_empty_page(id) => draft.pages.retain(page => page.id != id or page.steps.size > 0)
    :add_step(step, slot) => put_step(edit draft, step, slot)
    :move_step(id, slot) => {
      step = lift_step(edit draft, id)
      put_step(edit draft, step, slot)
    }
    :remove_step(id) => {
      _ = lift_step(edit draft, id)
      withdraw(edit draft, :built(id))
    }
    :in_step(id, step_change) => {
      edit step = draft.step(id) else fail ChangeError.stale
      change_step(edit step, step_change)
    }
  }
}

fn save_part(edit draft: Draft, part: Part) {
  if edit draft.part(part.id) is some(saved) { saved = part } else { draft.parts.push(part) }
}

fn remove_part(edit draft: Draft, id: Int) {
  draft.parts.retain(part => part.id != id)
  withdraw(edit draft, :part(id))
}

fn lift_step(edit draft: Draft, id: Int) -> Step {
  slot = draft.slot_of(id) else fail ChangeError.stale
  draft.pages[slot.page].steps.remove(slot.index)
}

// A slot just past the last page starts a new one.
fn put_step(edit draft: Draft, step: Step, slot: Slot) {
  if slot.page == draft.pages.size { draft.pages.push(Page { id: draft.new_page_id() }) }
  edit page = draft.pages.get(slot.page) else fail ChangeError.stale
  if slot.index > page.steps.size { fail ChangeError.stale }
  page.steps.insert(slot.index, step)
}

// Takes an item out of every step. A step that's left with nothing no longer builds anything, so
// its subassembly is taken out of the later ones too.
fn withdraw(edit draft: Draft, item: Item) {
  var gone: List<Item> = [item]
  for edit page in draft.pages {
    for edit step in page.steps {
      step.uses.retain(use => not gone.has(use.item))
      if not step.builds() { gone.push(:built(step.id)) }
    }
  }
}

fn change_step(edit step: Step, change: StepChange) {
  match change {
    :text(text) => step.text = text
    :caution(caution) => step.caution = caution
    :makes(name) => step.makes = name
    :repeat(repeat) => step.repeat = repeat
    :add_one(item) => add_one(edit step, item)
    :set_count(item, count) => {
      edit use = step.uses.first_where(use => use.item == item) else fail ChangeError.stale
      use.count = count
    }
    :take_out(item) => step.uses.retain(use => use.item != item)
    :add_tool(tool) => if not step.tools.has(tool) { step.tools.push(tool) }
    :remove_tool(tool) => step.tools.retain(other => other != tool)
  }
}

fn add_one(edit step: Step, item: Item) {
  if edit step.uses.first_where(use => use.item == item) is some(use) {
    use.count = Count.of(use.count + 1) else fail ChangeError.too_many
  } else {
    step.uses.push(Use { item })
  }
}
