import json { Json }
import ./sums

pub const max_count = 999
pub const max_repeat = 99

pub type Count = Int where 1 <= it <= max_count, "must be from 1 to 999"
pub type Repeat = Int where 1 <= it <= max_repeat, "must be from 1 to 99"

// Something that a step uses up. A subassembly is known by the id of the step that builds it.
pub type Item = part(Int) | built(Int)
pub Item is Json

// The count is for one round of the step, however often that's repeated.
pub data Use { item: Item, count: Count = 1 }
pub Use is Json

pub table Tool | label: Str {
  cross_driver | "Cross screwdriver"
  flat_driver  | "Flat screwdriver"
  hex_key      | "Hex key"
  hammer       | "Hammer"
  drill        | "Drill"
  level        | "Spirit level"
  pencil       | "Pencil"
  helper       | "Second person"
}

pub Tool is Json

// Each round of a step turns what it uses into one subassembly, which is called `makes`.
pub data Step {
  key id: Int,
  text: Text = "",
  caution: Text = "",
  makes: Text = "",
  repeat: Repeat = 1,
  uses: List<Use> = [],
  tools: List<Tool> = [],
}

pub Step is Json

// A step that uses nothing, such as "Clear the floor", is only words.
pub fn Step.builds(self) -> Bool { not @uses.is_empty() }

pub fn Step.is_blank(self) -> Bool {
  not @builds() and @tools.is_empty() and @text.is_blank() and @caution.is_blank()
}

// How many of an item the step uses, over all its rounds.
pub fn Step.needs(self, item: Item) -> Int {
  claim result == sums.needed(self, item)

  @uses.sum(use => if use.item == item { use.count * @repeat } else { 0 })
}

pub fn Step.parts(self) -> List<Int> {
  claim every id: Int { result.has(id) == (sums.needed(self, :part(id)) > 0) }
  claim result == sums.parts_in(@uses)

  @uses.filter_map(use => if use.item is :part(id) { some(id) } else { none })
}

pub fn count_used(steps: [Step], item: Item) -> Int {
  claim result == sums.used(steps, item)

  steps.sum(step => step.needs(item))
}
