import ./example { cabinet }
import ./helpers { built, part, step, working }

const uprights = step(1, [part(1, 1)], repeat: 2)
const runners = working(2, 1, [part(2, 3)])
const half = step(3, [built(1, 1)])

expect first_mistimed([]) is none

test "a subassembly is worked on between being built and the first use of one" {
  expect first_mistimed([uprights, runners, working(4, 1, []), half]) is none
  expect first_mistimed([runners, uprights, half]) == Mistimed { at: 0, subassembly: 1 }
  expect first_mistimed([uprights, half, runners]) == Mistimed { at: 2, subassembly: 1 }
  expect first_mistimed([uprights, working(2, 1, [built(1, 1)])]) is not none
}

test "neither words nor a working step make anything to work on" {
  expect first_mistimed([step(1, []), runners]) is not none
  expect first_mistimed([uprights, runners, working(3, 2, [])]) is not none
}

test "a step is offered what's built and still whole, and what it uses all of, one in a round" {
  all = cabinet.steps()
  offered: List<List<Int>> = [[], [], [2], [3], [3, 4], [3]]
  expect List.filled_by(6, at => choices(all, at)) == offered
}

test "a step isn't offered what it uses only some of, and a working step isn't converted again" {
  expect choices([uprights, half], 1) == []
  expect choices([uprights, step(2, [part(2, 1)]), working(3, 2, [built(1, 1)], repeat: 2)], 2)
    == [2]
}
