part of sheet

proof fn reads_in_order(printed: [List<Block>], written: [Page]) {
  require is_paged_like(printed, written)
  claim printed.flat_map(page => page).map(it => it.step) == written.flat_map(page => page.steps)

  if printed.size > 0 {
    reads_in_order(printed[..printed.size - 1], written[..written.size - 1])
  }
}

proof fn is_numbered_from_one(blocks: [Block], steps: [Step]) {
  require blocks.map(it => it.step) == steps, steps.all_distinct(step => step.id)
  require every printed in blocks { is_number_of(printed.number, printed.step.id, steps) }
  claim every at, printed in blocks { printed.number == at + 1 }
}

proof fn callouts_add_up(blocks: [Block], steps: [Step], entries: [Entry], entry: Entry) {
  require blocks.map(it => it.step) == steps
  require every step in steps { step.uses.all_distinct(use => use.item) }
  require entries.has(entry), entries.all_distinct(it => it.letter)
  require every printed in blocks { is_callout_of(printed.parts, printed.step, entries) }
  require every printed in blocks { printed.rounds == rounds(printed.step, steps) }
  claim blocks.sum(it => it.rounds * count_under(entry.letter, it.parts))
    == used(steps, :part(entry.part.id))

  prove every it in blocks {
    it.rounds * count_under(entry.letter, it.parts) == needed(it.step, :part(entry.part.id), steps)
  } by {
    callout_adds_up(it.parts, it.step, entries, entry)
  }
}

proof fn callout_adds_up(lines: [CalloutPart], step: Step, entries: [Entry], entry: Entry) {
  require step.uses.all_distinct(use => use.item), is_callout_of(lines, step, entries)
  require entries.has(entry), entries.all_distinct(it => it.letter)
  claim count_under(entry.letter, lines) == per_round(step, :part(entry.part.id))

  prove lines.all_distinct(it => it.letter)
}

proof fn pieces_come_from_earlier(listed: [Piece], steps: [Step], at: Size) {
  require is_buildable(steps), are_all_done(steps), steps.all_distinct(step => step.id)
  require at < steps.size, are_pieces_of(listed, steps[at], steps)
  claim every piece in listed { piece.number <= at } by {
    reader_is_never_stuck(steps, at, piece.id)
  }
}

proof fn thing_comes_from_earlier(shown: Piece?, steps: [Step], at: Size) {
  require works_in_order(steps), steps.all_distinct(step => step.id)
  require at < steps.size, is_thing_of(shown, steps[at], steps)
  claim if shown is some(thing) { thing.number <= at }
}
