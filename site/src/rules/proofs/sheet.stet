part of sheet

proof fn reads_in_order(printed: [List<Block>], written: [Page]) {
  require is_paged_like(printed, written)
  claim printed.flat_map(page => page).map(it => it.step) == written.flat_map(page => page.steps)

  if printed.size > 0 {
    reads_in_order(printed[..printed.size - 1], written[..written.size - 1])
  }
}

proof fn is_numbered_from_one(blocks: [Block], steps: [Step]) {
  require blocks.map(it => it.step) == steps, steps.all_distinct(step => step.id)
  require every printed in blocks { is_number_of(printed.number, printed.step.id, steps) }
  claim every at, printed in blocks { printed.number == at + 1 }
}
