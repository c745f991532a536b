import json { Json }
import ./sums

pub const max_count = 999
pub const max_repeat = 99

pub type Count = Int where 1 <= it <= max_count, "must be from 1 to 999"
pub type Repeat = Int where 1 <= it <= max_repeat, "must be from 1 to 99"

// Something that a step uses up. A subassembly is known by the id of the step that builds it.
pub type Item = part(Int) | built(Int)
pub Item is Json

// The count is for one round of the step, however often that's repeated.
pub data Use { item: Item, count: Count = 1 }
pub Use is Json

pub table Tool | label: Str {
  cross_driver | "Cross screwdriver"
  flat_driver  | "Flat screwdriver"
  hex_key      | "Hex key"
  hammer       | "Hammer"
  drill        | "Drill"
  level        | "Spirit level"
  pencil       | "Pencil"
  helper       | "Second person"
}

pub Tool is Json

// Each round of an ordinary step turns what it uses into one subassembly, which is called `makes`.
// A step that `works_on` a subassembly makes nothing, and is done `repeat` times on each of those.
pub data Step {
  key id: Int,
  text: Text = "",
  caution: Text = "",
  makes: Text = "",
  repeat: Repeat = 1,
  uses: List<Use> = [],
  tools: List<Tool> = [],
  works_on: Int? = none,
  shows_picture: Bool = true,
}

pub Step is Json

// An ordinary step that uses nothing, such as "Clear the floor", is only words.
pub fn Step.builds(self) -> Bool { @works_on is none and not @uses.is_empty() }

// The subassembly that the step builds or works on.
pub fn Step.subject(self) -> Int? {
  if @builds() { @id } else { @works_on }
}

pub fn Step.is_blank(self) -> Bool {
  @uses.is_empty() and @tools.is_empty() and @text.is_blank() and @caution.is_blank()
}

pub fn Step.lists(self, item: Item) -> Bool { @uses.any(use => use.item == item) }

// How often the step is done in all. Here and below, `all` is every step on the sheet.
pub fn Step.rounds(self, all: [Step]) -> Int {
  claim result == sums.rounds(self, all)

  if @works_on is some(id) { @repeat * count_made(all, id) } else { @repeat }
}

// How many of an item the step uses, over all its rounds.
pub fn Step.needs(self, item: Item, all: [Step]) -> Int {
  claim result == sums.needed(self, item, all)

  if not @lists(item) { return 0 }
  @uses.sum(use => if use.item == item { Int(use.count) } else { 0 }) * @rounds(all)
}

pub fn Step.parts(self) -> List<Int> {
  claim every id: Int { result.has(id) == (sums.per_round(self, :part(id)) > 0) }
  claim result == sums.parts_in(@uses)

  @uses.filter_map(use => if use.item is :part(id) { some(id) } else { none })
}

// The id of the last of these steps to build or work on a subassembly, which one of them has to.
pub fn last_to_handle(steps: [Step], id: Int) -> Int {
  (steps.last_where(step => step.subject() == id) else panic("it's built by then")).id
}

pub fn count_made(steps: [Step], id: Int) -> Int {
  claim result == sums.made(steps, id)

  steps.sum(step => if step.id == id and step.builds() { step.repeat } else { 0 })
}

pub fn count_used(steps: [Step], item: Item, all: [Step]) -> Int {
  claim result == sums.used_by(steps, item, all)

  steps.sum(step => step.needs(item, all))
}
