import ./helpers { built, part, step, working }

const drawers = step(1, [part(1, 4)], repeat: 4)

expect first_shortage([]) is none

test "four drawers can be shared between steps until they're used up" {
  steps = [drawers, step(2, [built(1, 3)]), step(3, [built(1, 1)])]
  expect first_shortage(steps) is none
  expect [0, 1, 2, 3].map(done => on_bench(steps[..done], 1, steps)) == [0, 4, 1, 0]
  expect first_shortage(steps + [step(4, [built(1, 1)])]) == Shortage { at: 3, subassembly: 1 }
}

test "a subassembly can't be used before it's built, or by the step that builds it" {
  expect first_shortage([step(2, [built(1, 1)]), drawers]) == Shortage { at: 0, subassembly: 1 }
  expect first_shortage([step(1, [built(1, 1)])]) == Shortage { at: 0, subassembly: 1 }
}

test "a repeated step uses its subassemblies in every round" {
  expect first_shortage([drawers, step(2, [built(1, 2)], repeat: 2)]) is none
  expect first_shortage([drawers, step(2, [built(1, 2)], repeat: 3)]) is not none
}

test "a working step makes nothing, and uses its subassemblies in every round on every one" {
  steps = [drawers, step(2, [part(2, 1)], repeat: 9), working(3, 1, [built(2, 1)], repeat: 2)]
  expect [1, 2, 3].map(id => on_bench(steps, id, steps)) == [4, 1, 0]
  expect first_shortage(steps + [working(4, 1, [built(2, 1)])])
    == Shortage { at: 3, subassembly: 2 }
}

type Few = Int where 1 <= it <= 3

// This acts the steps out, picking up one subassembly at a time.
fn can_be_acted_out(steps: [Step]) -> Bool {
  var pile = List<Int>()
  for current in steps {
    for _ in 0..current.repeat {
      for use in current.uses {
        :built(id) = use.item else continue
        for _ in 0..use.count { _ = pile.remove(pile.find(id) else return false) }
      }
    }

    if current.uses.is_empty() { continue }
    for _ in 0..current.repeat { pile.push(current.id) }
  }

  true
}

test "agrees with acting the steps out" (plans: [(Few, List<(Few, Few)>)]) {
  var steps = List<Step>()
  for at, (repeat, uses) in plans {
    steps.push(step(at + 1, uses.map(((id, count)) => built(id, count)), repeat: repeat))
  }

  expect (first_shortage(steps) is none) == can_be_acted_out(steps)
}
