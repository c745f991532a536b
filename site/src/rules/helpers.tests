import ./draft { Draft, Page }
import ./example { cabinet }
import ./parts { Fastener, Packed, Panel, PanelSize, Part, Place, Shape }
import ./steps { Count, Repeat, Step, Use }

pub fn part(id: Int, count: Count) -> Use { Use { item: :part(id), count } }
pub fn built(id: Int, count: Count) -> Use { Use { item: :built(id), count } }

pub fn step(id: Int, uses: [Use], repeat: Repeat = 1) -> Step { Step { id, uses, repeat } }

pub fn working(id: Int, thing: Int, uses: [Use], repeat: Repeat = 1) -> Step {
  Step { id, works_on: thing, uses, repeat }
}

pub fn knob(id: Int, packed: Packed = 1, kept: Packed = 0) -> Part {
  Part { id, name: "Knob", shape: :fitting(:knob), packed, kept }
}

// The example without its wall brackets, and with more nails than the 18 that step 3 uses.
pub fn nails(packed: Packed = 20, kept: Packed = 0) -> Draft {
  var draft = cabinet
  draft.parts.retain(it => it.name != "Wall bracket")
  for edit it in draft.parts {
    if it.name == "Nail" { it = Part { ..it, packed, kept } }
  }

  draft
}

// Each step uses one each of the fasteners in these positions.
pub fn screwed_with(fasteners: [Fastener], used: [List<Int>]) -> Draft {
  parts = List.filled_by(fasteners.size, id => Part {
    id,
    name: "Screw",
    shape: :fastener(fasteners[id]),
    packed: 1,
  })

  all = List.filled_by(used.size, id => step(id, used[id].map(at => part(at, 1))))
  Draft { title: "Screws", parts, pages: [Page { id: 1, steps: all }] }
}

pub fn board(
  id: Int,
  name: Str,
  place: Place,
  size: (PanelSize, PanelSize),
  packed: Packed,
) -> Part {
  shape = Shape.panel(Panel { place, length: size.0, width: size.1, thickness: 18 })
  Part { id, name, shape, packed }
}

// Step 1 builds it, step 2 gives two doors their hinges, and step 3 works on it to hang them.
pub fn cupboard() -> Draft {
  screw = Fastener { kind: :countersunk, diameter: 4, length: 16 }
  parts = [
    board(1, "Side", :side, (720, 400), 2),
    board(2, "Bottom", :bottom, (764, 400), 1),
    board(3, "Top", :top, (800, 400), 1),
    board(4, "Back", :back, (800, 720), 1),
    board(5, "Door", :front, (397, 716), 2),
    Part { id: 6, name: "Hinge", shape: :fitting(:hinge), packed: 4 },
    Part { id: 7, name: "Screw", shape: :fastener(screw), packed: 8 },
  ]

  all = [
    Step { ..step(1, [part(1, 2), part(2, 1), part(3, 1), part(4, 1)]), makes: "Cupboard" },
    Step { ..step(2, [part(5, 1), part(6, 2)], repeat: 2), makes: "Hinged door" },
    working(3, 1, [built(2, 1), part(7, 4)], repeat: 2),
  ]

  Draft { title: "Cupboard", parts, pages: [Page { id: 1, steps: all }] }
}

// Two uprights are given their runners in step 2, and then used one at a time.
pub fn shelving() -> Draft {
  parts = [
    board(1, "Side", :side, (720, 400), 2),
    Part { id: 2, name: "Runner", shape: :fitting(:runner), packed: 6 },
    board(3, "Bottom", :bottom, (764, 400), 1),
  ]

  all = [
    Step { ..step(1, [part(1, 1)], repeat: 2), makes: "Upright" },
    working(2, 1, [part(2, 3)]),
    step(3, [built(1, 1), part(3, 1)]),
    step(4, [built(3, 1), built(1, 1)]),
  ]

  Draft { title: "Shelving", parts, pages: [Page { id: 1, steps: all }] }
}
