import ./helpers { built, part, step, working }

expect inventory([]) == []

test "repeats are multiplied through, and parts come in the order they first appear" {
  steps = [
    step(1, [part(9, 2), part(3, 6)], repeat: 4),
    step(2, [part(5, 1), part(3, 8), built(1, 4)]),
  ]
  expect inventory(steps)
    == [Line { part: 9, count: 8 }, Line { part: 3, count: 32 }, Line { part: 5, count: 1 }]
}

test "a subassembly isn't counted as the part that has the same id" {
  expect inventory([step(1, [part(1, 2)]), step(2, [built(1, 1)])]) == [Line { part: 1, count: 2 }]
}

test "a working step is done its number of times on each one that's built" {
  steps = [step(1, [part(1, 1)], repeat: 4), working(2, 1, [part(2, 5)], repeat: 3)]
  expect inventory(steps) == [Line { part: 1, count: 4 }, Line { part: 2, count: 60 }]
}
