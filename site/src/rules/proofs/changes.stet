part of changes

spec fn steps_on(pages: [Page]) -> [Step] { pages.flat_map(page => page.steps) }

proof fn lifts_just_one(pages: [Page], slot: Slot) {
  require steps_on(pages).all_distinct(step => step.id)
  require slot.page < pages.size and slot.index < pages[slot.page].steps.size

  spec page = pages[slot.page]
  spec id = page.steps[slot.index].id
  claim lifted(pages, id)
    == pages.with_item_at(slot.page, Page { ..page, steps: page.steps.without(slot.index) })

  prove every at, other in pages {
    every index, step in other.steps { step.id != id or (at == slot.page and index == slot.index) }
  } by {
    has_one_slot(pages, slot, Slot { page: at, index })
  }

  prove page.steps.filter(step => step.id != id) == page.steps.without(slot.index)
  prove every at, other in pages {
    at == slot.page or other.steps.filter(step => step.id != id) == other.steps
  }
}

proof fn has_one_slot(pages: [Page], a: Slot, b: Slot) {
  require steps_on(pages).all_distinct(step => step.id)
  require a.page < pages.size and a.index < pages[a.page].steps.size
  require b.page < pages.size and b.index < pages[b.page].steps.size
  claim if pages[a.page].steps[a.index].id == pages[b.page].steps[b.index].id { a == b }
}

proof fn splits_at(pages: [Page], at: Size) {
  require at < pages.size
  claim steps_on(pages) == steps_on(pages[..at]) + pages[at].steps + steps_on(pages[at + 1..])
  claim steps_on(pages[..at + 1]) == steps_on(pages[..at]) + pages[at].steps
}

proof fn losses_join(
  now: [Step],
  was: [Step],
  more: [Step],
  more_was: [Step],
  item: Item,
  gone: [Item],
) {
  require have_lost(now, [item], was), have_lost(more, gone, more_was)
  require every other: Item { gone.has(other) == is_gone(other, [item], now) }
  claim have_lost(now + more, [item], was + more_was)

  prove every at, step in more_was { has_lost(more[at], [item], step, now + more[..at]) } by {
    loses_the_same(more[at], step, gone, more[..at], [item], now + more[..at])
  }
}

proof fn loses_the_same(
  now: Step,
  was: Step,
  items: [Item],
  earlier: [Step],
  other_items: [Item],
  other_earlier: [Step],
) {
  require has_lost(now, items, was, earlier)
  require every item: Item {
    is_gone(item, items, earlier) == is_gone(item, other_items, other_earlier)
  }

  claim has_lost(now, other_items, was, other_earlier)

  filter_same(
    was.uses,
    use => not is_gone(use.item, items, earlier),
    use => not is_gone(use.item, other_items, other_earlier),
  )
}

proof fn conversions_join(now: [Page], id: Int, thing: Int, was: [Page]) {
  require now.size == was.size
  require every at, page in was { are_converted(now[at].steps, id, thing, page.steps) }
  claim are_converted(steps_on(now), id, thing, steps_on(was))

  if was.size > 0 {
    conversions_join(now[..now.size - 1], id, thing, was[..was.size - 1])
  }
}
