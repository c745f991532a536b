// Everything that the writer has entered. A draft may break the rules, but a Manual can't.
import json { Json }
import ./parts { Part }
import ./steps { Step }

pub data Page { key id: Int, steps: List<Step> = [] }
pub Page is Json

pub data Draft { title: Text, parts: List<Part>, pages: List<Page> }
pub Draft is Json

// All the steps, in the order that they're read.
pub spec fn Draft.in_order(self) -> [Step] { @pages.flat_map(page => page.steps) }

pub fn Draft.steps(self) -> List<Step> {
  claim result == @in_order()

  @pages.flat_map(page => page.steps)
}

pub fn Draft.part(self, id: Int) -> edit Part? { @parts.first_where(part => part.id == id) }

// A page's position, and a position among that page's steps.
pub data Slot { page: Size, index: Size }

pub fn Draft.slot_of(self, id: Int) -> Slot? {
  claim (result is none) == every step in @in_order() { step.id != id }
  claim if result is some(Slot { page, index }) {
    page < @pages.size and index < @pages[page].steps.size and @pages[page].steps[index].id == id
  }

  for at, page in @pages {
    if page.steps.find_where(step => step.id == id) is some(index) {
      return Slot { page: at, index }
    }
  }

  none
}

const steps_to_a_page = 3

// Where a new step goes, to follow this one or else to come first. It starts a new page if the
// last one is full.
pub fn Draft.slot_after(self, id: Int?) -> Slot {
  first = Slot { page: 0, index: 0 }
  slot = @slot_of(id else return first) else return first
  is_last = slot.page + 1 == @pages.size and slot.index + 1 == @pages[slot.page].steps.size
  if is_last and slot.index + 1 >= steps_to_a_page { return Slot { page: @pages.size, index: 0 } }
  Slot { ..slot, index: slot.index + 1 }
}

pub fn Draft.step(self, id: Int) -> edit Step? {
  slot = try @slot_of(id)
  @pages[slot.page].steps[slot.index]
}

// The number that's printed beside a step, which has to be one of this draft's.
pub fn Draft.number_of(self, id: Int) -> Int {
  claim 1 <= result <= @in_order().size and @in_order()[result - 1].id == id

  (@steps().find_where(step => step.id == id) else panic("there's no such step")) + 1
}

// What a step's subassembly is called. One that has no name goes by its step's number.
pub fn Draft.name_of(self, id: Int) -> Text {
  step = @step(id) else panic("there's no such step")
  if step.makes.is_blank() { "Assembly {@number_of(id)}" } else { step.makes.trim() }
}

pub fn Draft.new_part_id(self) -> Int { unused_id(@parts.map(part => part.id)) }
pub fn Draft.new_step_id(self) -> Int { unused_id(@steps().map(step => step.id)) }
pub fn Draft.new_page_id(self) -> Int { unused_id(@pages.map(page => page.id)) }

fn unused_id(ids: [Int]) -> Int {
  claim not ids.has(result)

  var id = ids.size + 1
  while ids.has(id) { id += 1 }
  id
}

// Every part that a step uses is one of the draft's own, so the inventory can name it.
pub spec fn uses_only_its_parts(draft: Draft) -> Bool {
  every step in draft.in_order() {
    every use in step.uses {
      if use.item is :part(id) {
        any part in draft.parts { part.id == id }
      }
    }
  }
}

pub spec fn has_nothing_twice(draft: Draft) -> Bool {
  draft.parts.all_distinct(part => part.id)
    and draft.pages.all_distinct(page => page.id)
    and draft.in_order().all_distinct(step => step.id)
    and every step in draft.in_order() {
      step.uses.all_distinct(use => use.item) and step.tools.all_distinct(tool => tool)
    }
}

pub fn Draft.knows_its_parts(self) -> Bool {
  claim result == uses_only_its_parts(self)

  @steps().all(step => step.parts().all(id => @parts.any(part => part.id == id)))
}

pub fn Draft.lists_nothing_twice(self) -> Bool {
  claim result == has_nothing_twice(self)

  steps = @steps()
  are_distinct(@parts.map(part => part.id))
    and are_distinct(@pages.map(page => page.id))
    and are_distinct(steps.map(step => step.id))
    and steps.all(step => are_distinct(step.uses.map(use => use.item)) and are_distinct(step.tools))
}

fn are_distinct<T: Key + Copy + Owned>(values: [T]) -> Bool {
  claim result == values.all_distinct(value => value)

  Set.of(values).size == values.size
}
