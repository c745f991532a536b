// What each edit has to do, and leave alone. It's for proofs only, and shares no code with the
// edits.
import ./changes { Change, StepChange }
import ./draft { Draft, Page, Slot }
import ./steps { Item, Step, Use }
import ./working { is_convertible }

// What the change names is on the sheet, and it takes no count past 999.
pub spec fn applies_to(change: Change, draft: Draft) -> Bool {
  match change {
    :add_step(_, slot) => has_slot(draft.pages, slot)
    :move_step(id, slot) =>
      draft.in_order().any(step => step.id == id) and has_slot(lifted(draft.pages, id), slot)
    :remove_step(id) | :work_on(id, _) => draft.in_order().any(step => step.id == id)
    :in_step(id, step_change) =>
      draft.in_order().any(step => step.id == id and applies_to_step(step_change, step))
    else => true
  }
}

pub spec fn applies_to_step(change: StepChange, step: Step) -> Bool {
  match change {
    :add_one(item) => every use in step.uses { use.item != item or use.count < 999 }
    :set_count(item, _) => any use in step.uses { use.item == item }
    else => true
  }
}

pub spec fn has_slot(pages: [Page], slot: Slot) -> Bool {
  if slot.page < pages.size {
    slot.index <= pages[slot.page].steps.size
  } else {
    slot.page == pages.size and slot.index == 0
  }
}

// This settles all of the draft as it is `now`, apart from which unused id a new page gets.
pub spec fn is_outcome(now: Draft, change: Change, was: Draft) -> Bool {
  is_only_pages = now.title == was.title and now.parts == was.parts
  match change {
    :replace(other) => now == other
    :retitle(title) => now == Draft { ..was, title }
    :save_part(saved) => now.title == was.title
      and now.pages == was.pages
      and if was.parts.any(part => part.id == saved.id) {
        now.parts == was.parts.map(part => if part.id == saved.id { saved } else { part })
      } else {
        now.parts == was.parts + [saved]
      }
    :remove_part(id) => now.title == was.title
      and now.parts == was.parts.filter(part => part.id != id)
      and is_withdrawn(now.pages, :part(id), was.pages)
    :add_page => is_only_pages and has_new_page(now.pages, [], was.pages)
    :remove_empty_page(id) =>
      is_only_pages and now.pages == was.pages.filter(page => page != Page { id, steps: [] })
    :add_step(step, slot) => is_only_pages and is_put(now.pages, step, slot, was.pages)
    :move_step(id, slot) => is_only_pages and any step in was.in_order() {
      step.id == id and is_put(now.pages, step, slot, lifted(was.pages, id))
    }
    :remove_step(id) => is_only_pages and is_withdrawn(now.pages, :built(id), lifted(was.pages, id))
    :work_on(id, choice) => is_only_pages
      and have_same_breaks(now.pages, was.pages)
      and is_chosen(now.in_order(), id, choice, was.in_order())
    :in_step(id, step_change) => is_only_pages
      and have_same_breaks(now.pages, was.pages)
      and is_one_changed(now.in_order(), id, step_change, was.in_order())
  }
}

// Unless it converts the step, a choice of what to work on changes nothing else.
pub spec fn is_chosen(now: [Step], id: Int, choice: Int?, was: [Step]) -> Bool {
  if choice is some(thing) and converts(id, thing, was) {
    are_converted(now, id, thing, was)
  } else {
    is_only_chosen(now, id, choice, was)
  }
}

pub spec fn converts(id: Int, thing: Int, steps: [Step]) -> Bool {
  any step in steps { step.id == id and is_convertible(step, thing, steps) }
}

pub spec fn is_only_chosen(now: [Step], id: Int, choice: Int?, was: [Step]) -> Bool {
  now.size == was.size and every at, step in was {
    now[at] == if step.id == id { Step { ..step, works_on: choice } } else { step }
  }
}

pub spec fn are_converted(now: [Step], id: Int, thing: Int, was: [Step]) -> Bool {
  now.size == was.size and every at, step in was { is_converted(now[at], id, thing, step) }
}

// What becomes of any one step, when the step with this id is converted to work on the thing.
pub spec fn is_converted(now: Step, id: Int, thing: Int, was: Step) -> Bool {
  opaque
  if was.id != id { return is_redirected(now, id, thing, was) }
  now == Step { ..was, works_on: thing, repeat: 1, uses: now.uses }
    and now.uses == was.uses.filter(use => use.item != :built(thing))
}

// Wherever the step used or worked on the one subassembly, it has the other instead.
pub spec fn is_redirected(now: Step, from: Int, to: Int, was: Step) -> Bool {
  now == Step { ..was, uses: now.uses, works_on: now.works_on }
    and (if was.works_on == from { now.works_on == to } else { now.works_on == was.works_on })
    and now.uses.size == was.uses.size
    and every at, use in was.uses {
      now.uses[at] == if use.item == :built(from) { Use { ..use, item: :built(to) } } else { use }
    }
}

pub spec fn is_one_changed(now: [Step], id: Int, change: StepChange, was: [Step]) -> Bool {
  now.size == was.size and every at, step in was {
    if step.id == id { is_step_outcome(now[at], change, step) } else { now[at] == step }
  }
}

pub spec fn is_step_outcome(now: Step, change: StepChange, was: Step) -> Bool {
  is_only_uses = now == Step { ..was, uses: now.uses }
  is_only_tools = now == Step { ..was, tools: now.tools }
  match change {
    :text(text) => now == Step { ..was, text }
    :caution(caution) => now == Step { ..was, caution }
    :makes(makes) => now == Step { ..was, makes }
    :repeat(repeat) => now == Step { ..was, repeat }
    :shows_picture(shows_picture) => now == Step { ..was, shows_picture }
    :add_one(item) => is_only_uses
      and if was.uses.first_where(use => use.item == item) is some(listed) {
        is_recounted(now.uses, item, listed.count + 1, was.uses)
      } else {
        now.uses == was.uses + [Use { item, count: 1 }]
      }
    :set_count(item, count) => is_only_uses and is_recounted(now.uses, item, count, was.uses)
    :take_out(item) => is_only_uses and now.uses == was.uses.filter(use => use.item != item)
    :add_tool(tool) => is_only_tools
      and if was.tools.has(tool) { now.tools == was.tools } else { now.tools == was.tools + [tool] }
    :remove_tool(tool) => is_only_tools and now.tools == was.tools.filter(other => other != tool)
  }
}

spec fn is_recounted(now: [Use], item: Item, count: Int, was: [Use]) -> Bool {
  now.size == was.size and every at, use in was {
    now[at].item == use.item and now[at].count == if use.item == item { count } else { use.count }
  }
}

// The pages are the same ones, and each has as many steps as it had.
pub spec fn have_same_breaks(now: [Page], was: [Page]) -> Bool {
  now.size == was.size and every at, page in was {
    now[at].id == page.id and now[at].steps.size == page.steps.size
  }
}

spec fn has_new_page(now: [Page], steps: [Step], was: [Page]) -> Bool {
  now.last() is some(added)
    and now == was + [added]
    and added.steps == steps
    and every page in was { page.id != added.id }
}

pub spec fn is_put(now: [Page], step: Step, slot: Slot, was: [Page]) -> Bool {
  if not has_slot(was, slot) { return false }
  page = was.get(slot.page) else return has_new_page(now, [step], was)
  now.get(slot.page) is some(grown)
    and now == was.with_item_at(slot.page, grown)
    and grown.id == page.id
    and grown.steps == page.steps[..slot.index] + [step] + page.steps[slot.index..]
}

pub spec fn lifted(pages: [Page], id: Int) -> [Page] {
  pages.map(page => Page { ..page, steps: page.steps.filter(step => step.id != id) })
}

pub spec fn is_withdrawn(now: [Page], item: Item, was: [Page]) -> Bool {
  have_same_breaks(now, was)
    and have_lost(now.flat_map(page => page.steps), [item], was.flat_map(page => page.steps))
}

// Each step has lost just what's gone by the time that it's reached.
pub spec fn have_lost(now: [Step], items: [Item], was: [Step]) -> Bool {
  now.size == was.size and every at, step in was { has_lost(now[at], items, step, now[..at]) }
}

pub spec fn has_lost(now: Step, items: [Item], was: Step, earlier: [Step]) -> Bool {
  opaque
  is_orphaned = was.works_on is some(id) and is_gone(:built(id), items, earlier)
  now == Step { ..was, uses: now.uses, works_on: now.works_on }
    and now.uses == was.uses.filter(use => not is_gone(use.item, items, earlier))
    and if is_orphaned { now.works_on is none } else { now.works_on == was.works_on }
}

// That's one of the items themselves, or the subassembly of an earlier step that has nothing left
// to use.
pub spec fn is_gone(other: Item, items: [Item], earlier: [Step]) -> Bool {
  items.has(other) or earlier.any(step => step.uses.size == 0 and other == :built(step.id))
}
