import ./draft { Draft, Page }
import ./parts { Fastener, Packed, Part }
import ./steps { Count, Repeat, Step, Use }

pub fn part(id: Int, count: Count) -> Use { Use { item: :part(id), count } }
pub fn built(id: Int, count: Count) -> Use { Use { item: :built(id), count } }

pub fn step(id: Int, uses: [Use], repeat: Repeat = 1) -> Step { Step { id, uses, repeat } }

pub fn working(id: Int, thing: Int, uses: [Use], repeat: Repeat = 1) -> Step {
  Step { id, works_on: thing, uses, repeat }
}

pub fn knob(id: Int, packed: Packed = 1) -> Part {
  Part { id, name: "Knob", shape: :fitting(:knob), packed }
}

// Each step uses one each of the fasteners in these positions.
pub fn screwed_with(fasteners: [Fastener], used: [List<Int>]) -> Draft {
  parts = List.filled_by(fasteners.size, id => Part {
    id,
    name: "Screw",
    shape: :fastener(fasteners[id]),
    packed: 1,
  })

  all = List.filled_by(used.size, id => step(id, used[id].map(at => part(at, 1))))
  Draft { title: "Screws", parts, pages: [Page { id: 1, steps: all }] }
}
