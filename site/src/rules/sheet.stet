// Works out all that's printed, so that the views have only to loop over it.
import ./bench { is_buildable, reader_is_never_stuck }
import ./comparisons { Comparison, compare, compares }
import ./draft { Draft, Page }
import ./findings { Product, is_finishing_step, is_product, product }
import ./inventory { Line, appears_before, inventory }
import ./letters { letter, line_number }
import ./manual { Manual }
import ./parts { Part, Tally }
import ./steps { Item, Step, Tool, count_made, last_to_handle }
import ./working { works_in_order }
import ./sums { are_all_done, made, needed, per_round, rounds, spares_of, used }

part proofs/sheet

// A line of the inventory. Its count is for all the rounds of all the steps.
pub data Entry { key letter: Text, part: Part, label: Text, count: Int, spares: Int }

// There's no limit to what's packed, so the total may not fit in an Int.
pub fn total_spares(entries: [Entry]) -> i128 {
  claim result == entries.sum(entry => entry.spares)

  entries.sum(entry => i128(entry.spares))
}

// A part in a callout, under the letter and the label that it has in the inventory.
pub data CalloutPart { key letter: Text, part: Part, label: Text, count: Int }

// A subassembly in a callout. `number` is that of the step that built it, and it looks as the step
// with the id `as_of` left it.
pub data Piece { key id: Int, number: Int, name: Text, count: Int, as_of: Int }

// A step as it's printed. The counts in its callout are for one round, and `name` is that of what
// it makes or works on.
pub data Block {
  step: Step,
  key number: Int,
  rounds: Int,
  name: Text,
  finishes: Bool,
  worked_on: Piece?,  // Its count is the number built.
  parts: List<CalloutPart>,
  pieces: List<Piece>,
  comparison: Comparison,
}

// The letter or the step number that one of the callout's items goes by.
pub fn Block.mark_of(self, item: Item) -> Text {
  mark = match item {
    :part(id) => @parts.first_where(line => line.part.id == id).map(line => "{line.letter}")
    :built(id) if @worked_on is some(thing) and thing.id == id => some("{thing.number}")
    :built(id) => @pieces.first_where(piece => piece.id == id).map(piece => "{piece.number}")
  }

  mark else panic("it isn't in this callout")
}

pub data Sheet {
  inventory: List<Entry>,
  tools: List<Tool>,
  product: Product?,
  comparison: Comparison,
  pages: List<List<Block>>,
}

pub fn Sheet.of(manual: Manual) -> Sheet {
  spec steps = manual.draft.in_order()
  claim every entry in result.inventory { entry.count == used(steps, :part(entry.part.id)) }
  claim every id: Int {
    result.inventory.any(entry => entry.part.id == id) == (used(steps, :part(id)) > 0)
  }

  claim every later in 0..result.inventory.size {
    every earlier in 0..later {
      result.inventory[earlier].part.id != result.inventory[later].part.id
    }
  }

  // The letters run on from A, in the order that the parts first appear.
  claim every at, entry in result.inventory {
    line_number(entry.letter.bytes) == at + 1 and manual.draft.parts.has(entry.part)
  }

  claim every later, entry in result.inventory {
    every earlier in 0..later {
      appears_before(steps, result.inventory[earlier].part.id, entry.part.id)
    }
  }

  claim every entry in result.inventory { entry.spares == spares_of(entry.part, entry.count) }

  // The reader is never told of a spare that isn't in the box, or isn't on the packer's list.
  claim every entry in result.inventory {
    entry.spares == 0
      or (entry.count < entry.count + entry.spares <= entry.part.packed
        and result.hardware_bag().has(entry))
  }

  // Each step is printed once, in order, on the page where it was put. They're numbered from 1.
  spec blocks = result.pages.flat_map(page => page)
  claim blocks.map(it => it.step) == steps and is_paged_like(result.pages, manual.draft.pages)
  claim every at, printed in blocks { printed.number == at + 1 } by {
    is_numbered_from_one(blocks, steps)
  }

  claim every id: Int { (result.product?.subassembly == id) == is_product(steps, id) }
  claim every id: Int {
    (result.product?.last_step == id) == is_finishing_step(steps, id)
  }

  claim every printed in blocks {
    printed.finishes == is_finishing_step(steps, printed.step.id)
  }

  claim every tool: Tool {
    result.tools.has(tool) == steps.any(step => step.tools.has(tool))
  }

  // A callout has just what one round of its step uses, under the inventory's letters.
  claim every printed in blocks {
    is_callout_of(printed.parts, printed.step, result.inventory)
      and are_pieces_of(printed.pieces, printed.step, steps)
  }

  // A reader who goes by the letters and does every round on every one empties the box exactly.
  claim every printed in blocks { printed.rounds == rounds(printed.step, steps) }
  claim every entry in result.inventory {
    entry.count == blocks.sum(it => it.rounds * count_under(entry.letter, it.parts))
  } by {
    callouts_add_up(blocks, steps, result.inventory, entry)
  }

  // A working step names its thing by the step that built it, and says how many there are.
  claim every printed in blocks { is_thing_of(printed.worked_on, printed.step, steps) }

  // Nobody is sent to a later step for a subassembly.
  claim every at, printed in blocks {
    if printed.worked_on is some(thing) { thing.number < printed.number }
  } by {
    thing_comes_from_earlier(printed.worked_on, steps, at)
  }

  claim every at, printed in blocks {
    every piece in printed.pieces { piece.number < printed.number }
  } by {
    pieces_come_from_earlier(printed.pieces, steps, at)
  }

  // Similar screws are compared on the inventory page, and in each step that uses either one.
  claim compares(result.comparison, result.inventory.map(it => it.letter), result.inventory)
  claim every printed in blocks {
    compares(printed.comparison, printed.parts.map(it => it.letter), result.inventory)
  }

  draft = manual.draft
  entries = lettered(inventory(draft.steps()), draft)
  Sheet {
    tools: tools_for(draft.steps()),
    product: product(draft.steps()),
    comparison: compare(entries.map(it => it.letter), entries),
    pages: pages_of(draft, entries),
    inventory: entries,
  }
}

pub fn Sheet.blocks(self) -> List<Block> { @pages.flat_map(page => page) }

pub fn Sheet.entry(self, part: Int) -> read Entry? {
  @inventory.first_where(entry => entry.part.id == part)
}

pub fn Sheet.tally(self, part: Part) -> Tally {
  entry = @entry(part.id)
  Tally {
    part: part.id,
    packed: part.packed,
    used: entry?.count else 0,
    spares: entry?.spares else 0,
  }
}

pub fn Sheet.hardware_bag(self) -> List<Entry> {
  claim result == @inventory.filter(entry => entry.part.shape is :fastener(_) | :fitting(_))

  @inventory.filter(entry => entry.part.is_hardware())
}

pub fn Sheet.panels(self) -> List<Entry> {
  claim result == @inventory.filter(entry => entry.part.shape is :panel(_))

  @inventory.filter(entry => not entry.part.is_hardware())
}

// Whoever packs from the two lists leaves nothing out, and packs nothing twice.
pub proof fn two_lists_make_the_inventory(printed: Sheet) {
  claim is_permutation(printed.panels() + printed.hardware_bag(), printed.inventory)
}

fn lettered(lines: [Line], draft: Draft) -> List<Entry> {
  claim result.size == lines.size
  claim every at, entry in result {
    entry.part.id == lines[at].part and entry.count == lines[at].count
  }

  claim every entry in result { entry.spares == spares_of(entry.part, entry.count) }
  claim every at, entry in result { entry.letter == letter(at) }
  claim every at, entry in result {
    line_number(entry.letter.bytes) == at + 1 and draft.parts.has(entry.part)
  }

  claim result.all_distinct(entry => entry.letter)

  var entries = List<Entry>()
  for at, line in lines {
    part = draft.part(line.part) else panic("a manual knows its parts")
    entries.push(Entry {
      letter: letter(at),
      part,
      label: part.label(draft.parts),
      count: line.count,
      spares: part.spares(line.count),
    })
  }

  entries
}

fn tools_for(steps: [Step]) -> List<Tool> {
  claim every tool: Tool { result.has(tool) == steps.any(step => step.tools.has(tool)) }

  listed = steps.flat_map(step => step.tools)
  Tool.all.filter(tool => listed.has(tool))
}

spec fn is_paged_like(printed: [List<Block>], written: [Page]) -> Bool {
  printed.size == written.size
    and every at, page in printed { page.map(it => it.step) == written[at].steps }
}

spec fn is_number_of(number: Int, id: Int, steps: [Step]) -> Bool {
  1 <= number <= steps.size and steps[number - 1].id == id
}

fn pages_of(draft: Draft, entries: [Entry]) -> List<List<Block>> {
  proved require entries.all_distinct(entry => entry.letter)
  spec blocks = result.flat_map(page => page)
  claim is_paged_like(result, draft.pages)
  claim blocks.map(it => it.step) == draft.in_order() by { reads_in_order(result, draft.pages) }
  claim every printed in blocks { is_made_from(printed, draft.in_order(), entries) }

  draft.pages.map(page => page.steps.map(step => block(step, draft, entries)))
}

spec fn is_made_from(printed: Block, steps: [Step], entries: [Entry]) -> Bool {
  is_number_of(printed.number, printed.step.id, steps)
    and printed.rounds == rounds(printed.step, steps)
    and printed.finishes == is_finishing_step(steps, printed.step.id)
    and is_callout_of(printed.parts, printed.step, entries)
    and is_thing_of(printed.worked_on, printed.step, steps)
    and are_pieces_of(printed.pieces, printed.step, steps)
    and compares(printed.comparison, printed.parts.map(it => it.letter), entries)
}

fn block(step: Step, draft: Draft, entries: [Entry]) -> Block {
  proved require entries.all_distinct(entry => entry.letter)
  claim result.step == step and is_made_from(result, draft.in_order(), entries)

  (all, number, parts) = (draft.steps(), draft.number_of(step.id), callout(step, entries))
  earlier = all[..number - 1]
  Block {
    step,
    number,
    rounds: step.rounds(all),
    name: draft.name_of(step.works_on else step.id),
    finishes: product(all)?.last_step == step.id,
    worked_on: step.works_on.map(id => piece_after(earlier, id, count_made(all, id), draft)),
    pieces: pieces(step, earlier, draft),
    comparison: compare(parts.map(it => it.letter), entries),
    parts,
  }
}

spec fn count_under(mark: Text, lines: [CalloutPart]) -> Int {
  lines.sum(line => if line.letter == mark { line.count } else { 0 })
}

// These are the inventory's lines for the step's parts, each with the step's own count.
spec fn is_callout_of(lines: [CalloutPart], step: Step, entries: [Entry]) -> Bool {
  opaque
  own = entries.filter(entry => step.uses.any(use => use.item == :part(entry.part.id)))
  lines.size == own.size and every at, line in lines {
    line.letter == own[at].letter
      and line.part == own[at].part
      and step.uses.any(use => use.item == :part(line.part.id) and use.count == line.count)
  }
}

// The step's parts, in the order of their letters.
fn callout(step: Step, entries: [Entry]) -> List<CalloutPart> {
  claim is_callout_of(result, step, entries)

  entries.filter_map(entry => {
    use = try step.uses.first_where(it => it.item == :part(entry.part.id))
    some(CalloutPart {
      letter: entry.letter,
      part: entry.part,
      label: entry.label,
      count: use.count,
    })
  })
}

spec fn are_pieces_of(listed: [Piece], step: Step, steps: [Step]) -> Bool {
  opaque
  own = step.uses.filter(use => use.item is :built(_))
  listed.size == own.size and every at, piece in listed {
    own[at].item == :built(piece.id)
      and own[at].count == piece.count
      and is_number_of(piece.number, piece.id, steps)
  }
}

fn pieces(step: Step, earlier: [Step], draft: Draft) -> List<Piece> {
  claim are_pieces_of(result, step, draft.in_order())

  step.uses.filter_map(use => {
    :built(id) = use.item else return none
    some(piece_after(earlier, id, use.count, draft))
  })
}

spec fn is_thing_of(shown: Piece?, step: Step, steps: [Step]) -> Bool {
  thing = shown else return step.works_on is none
  step.works_on == thing.id
    and thing.count == made(steps, thing.id)
    and is_number_of(thing.number, thing.id, steps)
}

fn piece_after(earlier: [Step], id: Int, count: Int, draft: Draft) -> Piece {
  Piece {
    id,
    number: draft.number_of(id),
    name: draft.name_of(id),
    count,
    as_of: last_to_handle(earlier, id),
  }
}
