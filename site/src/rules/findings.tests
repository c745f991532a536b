import ./helpers { built, knob, part, step, working }

expect miscounts([], []) == [] and unattached([]) == [] and product([]) is none

test "a part is reported if it's left over, never used or short, counting repeats" {
  box = [knob(1, packed: 10), knob(2, packed: 4), knob(3, packed: 2), knob(4, packed: 3)]
  steps = [step(1, [part(1, 2), part(2, 1), part(4, 1)], repeat: 4)]
  expect miscounts(box, steps) == [
    Tally { part: 1, packed: 10, used: 8 },
    Tally { part: 3, packed: 2, used: 0 },
    Tally { part: 4, packed: 3, used: 4 },
  ]
}

test "a drawer that's never fitted is unattached, and the cabinet isn't" {
  drawers = step(1, [part(1, 1)], repeat: 4)
  expect unattached([drawers, step(2, [built(1, 3)])]) == [Unattached { subassembly: 1, count: 1 }]
  expect unattached([drawers, step(2, [built(1, 4)])]) == []
}

test "four drawers aren't a finished product" {
  expect unattached([step(1, [part(1, 1)], repeat: 4)]) == [Unattached { subassembly: 1, count: 4 }]
}

test "a step that's only words builds nothing, wherever it comes" {
  steps = [step(1, []), step(2, [part(1, 1)]), step(3, [])]
  expect product(steps) == Product { subassembly: 2, last_step: 2 }
  expect unattached(steps) == []
}

test "a carcass isn't the finished product if drawers are built after it" {
  steps = [step(1, [part(1, 1)]), step(2, [part(2, 1)], repeat: 2)]
  expect product(steps) is none
  expect unattached(steps)
    == [Unattached { subassembly: 1, count: 1 }, Unattached { subassembly: 2, count: 2 }]
}

test "of two things that are never joined, the later is the finished product" {
  steps = [step(2, [part(1, 1)]), step(1, [part(2, 1)])]
  expect product(steps) == Product { subassembly: 1, last_step: 1 }
  expect unattached(steps) == [Unattached { subassembly: 2, count: 1 }]
}

test "the last thing worked on is the finished product, though something else was built after it" {
  steps = [step(1, [part(1, 1)]), step(2, [part(2, 1)]), working(3, 1, [], repeat: 2), step(4, [])]
  expect product(steps) == Product { subassembly: 1, last_step: 3 }
  expect unattached(steps) == [Unattached { subassembly: 2, count: 1 }]
}

test "four drawers that are worked on last aren't a finished product" {
  steps = [step(1, [part(1, 1)], repeat: 4), step(2, [part(2, 1)]), working(3, 1, [part(3, 1)])]
  expect product(steps) is none
  expect unattached(steps)
    == [Unattached { subassembly: 1, count: 4 }, Unattached { subassembly: 2, count: 1 }]
}
