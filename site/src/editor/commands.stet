// Edits that take more than one change, or that tell the writer what they did.
import widgets/toasts
import ../rules/changes { Change }
import ../rules/draft { Slot }
import ../rules/sheet { Block }
import ../rules/steps { Item, Repeat, Step, Tool }
import ./work

// The blocks in the tray. They differ only in how a step starts out.
pub table Template | label: Str | repeat: Repeat | caution: Str {
  step             | "Step"     | 1              | ""
  repeated         | "Repeated" | 2              | ""
  warning          | "Warning"  | 1              | "Read this before you go on."
}

// Something from the tray.
pub type Cargo = block(Template) | item(Item) | tool(Tool)

// A block goes after the selected step, and anything else goes into it.
pub fn add_at_selection(cargo: Cargo) {
  if cargo is :block(template) {
    return add_step(template, work.written.slot_after(work.selected?.step.id))
  }

  if work.selected is none { add_step(:step, work.written.slot_after(none)) }
  add_to_step(cargo, work.selected?.step.id else return)
}

pub fn add_to_step(cargo: Cargo, id: Int) {
  if work.apply(cargo.change_to(id) else return) { go_to_step(id) }
}

// The change that puts this into a step. A block doesn't go into one.
pub fn Cargo.change_to(self, step: Int) -> Change? {
  match self {
    :block(_) => none
    :item(item) => Change.in_step(step, :add_one(item))
    :tool(tool) => Change.in_step(step, :add_tool(tool))
  }
}

pub fn add_step(template: Template, slot: Slot) {
  id = work.written.new_step_id()
  step = Step { id, repeat: template.repeat, caution: template.caution }
  if work.apply(:add_step(step, slot)) { go_to_step(id) }
}

pub fn go_to_step(id: Int) {
  work.select(id)
  Window.scroll_into_view("step-{work.written.number_of(id)}")
}

pub fn delete_step(block: Block) {
  was_used = work.written.steps().any(step => step.lists(:built(block.step.id)))
  was_worked_on = work.written.steps().any(step => step.works_on == block.step.id)
  if not work.apply(:remove_step(block.step.id)) { return }
  if work.written.steps().get(block.number - 2) is some(previous) { work.select(previous.id) }
  if was_used {
    toasts.show("{block.name} was also taken out of the later steps that used it.")
  }

  if was_worked_on {
    toasts.show("The steps that worked on {block.name} now work on nothing.")
  }
}
