import ../rules/draft { Draft, Page }
import ../rules/parts { Part, Shape }
import ../rules/steps { Count, Step, Use }
import ./helpers { carcass_with, doors }
import ./units { units_of }

test "any heap of parts can be drawn, with its balloons apart" (heap: [(Shape, Count)]) {
  parts = List.filled_by(heap.size, id => Part { id, name: "", shape: heap[id].0, packed: 0 })
  uses = List.filled_by(heap.size, id => Use { item: :part(id), count: heap[id].1 })
  draft = Draft { title: "", parts, pages: [Page { id: 1, steps: [Step { id: 1, uses }] }] }
  picture = exploded(units_of(draft).values()[0], uses.map(use => use.item))
  expect picture.marks.is_empty() == parts.all(part => part.is_hardware())
  expect picture.frame.span().is_finite()
  for at, balloon in picture.balloons {
    expect picture.balloons[..at].all(
      other => other.at.distance_to(balloon.at) > 2.0 * picture.balloon_radius
    )
  }
}

test "a front that's left out gets no balloon" {
  var draft = carcass_with([doors(2, 397, 716), doors(1, 796, 70)])
  draft.pages[1].steps[0].uses.push(Use { item: :part(6) })
  picture = exploded(units_of(draft).values()[1], [:part(5), :part(6)])
  expect picture.balloons.map(balloon => balloon.item) == [:part(5)]
}
