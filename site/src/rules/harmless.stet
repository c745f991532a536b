// The edits that can't break a rule, whatever is on the sheet. It's for proofs only.
import ./bench { is_buildable }
import ./changes { Change, StepChange }
import ./draft { Draft, Page, Slot }
import ./manual { keeps_the_rules }
import ./outcomes {
  has_lost, have_lost, is_gone, is_one_changed, is_outcome, is_put, is_step_outcome, lifted,
}
import ./parts { Part }
import ./steps { Item, Step }
import ./sums { is_builder, is_made_by_one, left_by, made, needed, per_round, rounds, used_by }
import ./working { is_whole_at, works_in_order }

part proofs/harmless

// Only moving a step, changing its repeats, its subassemblies or what it works on, or taking a part
// out of it can upset the order of assembly.
pub spec fn is_harmless(change: Change, draft: Draft) -> Bool {
  match change {
    :retitle(_) | :save_part(_) | :add_page | :remove_empty_page(_) => true
    :add_step(added, _) => added.uses.size == 0
      and added.tools.size == 0
      and added.works_on is none
      and every step in draft.in_order() { step.id != added.id }
    :in_step(_, step_change) => is_harmless_in_step(step_change, draft.parts)
    :replace(other) => keeps_the_rules(other)
    :remove_part(_) | :remove_step(_) => true
    :move_step(_, _) | :work_on(_, _) => false
  }
}

spec fn is_harmless_in_step(change: StepChange, parts: [Part]) -> Bool {
  match change {
    :text(_) | :caution(_) | :makes(_) | :shows_picture(_) | :add_tool(_) | :remove_tool(_) => true
    :add_one(item) | :set_count(item, _) => any part in parts { item == :part(part.id) }
    :repeat(_) | :take_out(_) => false
  }
}

pub proof fn breaks_no_rule(now: Draft, change: Change, was: Draft) {
  require keeps_the_rules(was), is_outcome(now, change, was)
  claim if is_harmless(change, was) { keeps_the_rules(now) }

  if not is_harmless(change, was) { return }
  if change is :remove_part(id) { removing_a_part(now, id, was) }
  if change is :remove_step(id) { removing_a_step(now, id, was) }
  if change is :remove_empty_page(id) { removing_a_page(now, id, was) }
  if change is :add_step(step, slot) { adding_a_step(now, step, slot, was) }
  if change is :in_step(id, step_change) { changing_a_step(now, id, step_change, was) }
}
