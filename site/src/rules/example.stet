// The sheet that a first visit opens on. Its wall brackets are left over on purpose, so that
// there's something to put right.
import ./draft { Draft, Page }
import ./parts { Diameter, Fastener, FastenerKind, Length, Panel, PanelSize, Part, Place, Shape }
import ./steps { Count, Step, Use }

fn panel(place: Place, length: PanelSize, width: PanelSize, thickness: PanelSize) -> Shape {
  :panel(Panel { place, length, width, thickness })
}

fn fastener(kind: FastenerKind, diameter: Diameter, length: Length) -> Shape {
  :fastener(Fastener { kind, diameter, length })
}

const side = Part { id: 1, name: "Side", shape: panel(:side, 820, 420, 18), packed: 2 }
const base = Part { id: 2, name: "Base", shape: panel(:bottom, 664, 420, 18), packed: 1 }
const top = Part { id: 3, name: "Top", shape: panel(:top, 724, 450, 24), packed: 1 }
const back = Part { id: 4, name: "Back", shape: panel(:back, 700, 820, 5), packed: 1 }
const box_side = Part { id: 5, name: "Drawer side", shape: panel(:side, 150, 390, 14), packed: 8 }
const box_back = Part { id: 6, name: "Drawer back", shape: panel(:back, 638, 150, 14), packed: 4 }
const box_base = Part { id: 7, name: "Drawer base", shape: panel(:bottom, 610, 390, 8), packed: 4 }
const front = Part { id: 8, name: "Drawer front", shape: panel(:front, 696, 194, 18), packed: 4 }
const runner = Part { id: 9, name: "Runner", shape: :fitting(:runner), packed: 8 }
const screw_14 = Part { id: 10, name: "Screw", shape: fastener(:pan_head, 4, 14), packed: 16 }
const dowel = Part { id: 11, name: "Dowel", shape: fastener(:dowel, 8, 30), packed: 8 }
const cam = Part { id: 12, name: "Cam lock", shape: :fitting(:cam), packed: 8 }
const nail = Part { id: 13, name: "Nail", shape: fastener(:nail, 1.5, 20), packed: 18 }
const leg = Part { id: 14, name: "Leg", shape: :fitting(:leg), packed: 4 }
const screw_35 = Part { id: 15, name: "Screw", shape: fastener(:countersunk, 4, 35), packed: 24 }
const screw_30 = Part { id: 16, name: "Screw", shape: fastener(:countersunk, 4, 30), packed: 16 }
const knob = Part { id: 17, name: "Knob", shape: :fitting(:knob), packed: 8 }
const bracket = Part { id: 18, name: "Wall bracket", shape: :fitting(:bracket), packed: 2 }

fn use(count: Count, part: Part) -> Use { Use { item: :part(part.id), count } }
fn fit(count: Count, step: Step) -> Use { Use { item: :built(step.id), count } }

const sides = Step {
  id: 1,
  text: "Screw four runners to the inner face of each side, with their wheels to the front.",
  makes: "Side with runners",
  repeat: 2,
  uses: [use(1, side), use(4, runner), use(8, screw_14)],
  tools: [:cross_driver],
}

const frame = Step {
  id: 2,
  text: "Dowel the base and the top to the sides, then turn each cam lock until it stops.",
  makes: "Frame",
  uses: [fit(2, sides), use(1, base), use(1, top), use(8, dowel), use(8, cam)],
  tools: [:flat_driver, :helper],
}

const carcass = Step {
  id: 3,
  text: "Check that the frame is square. Nail on the back, and twist in the legs.",
  makes: "Carcass",
  uses: [fit(1, frame), use(1, back), use(18, nail), use(4, leg)],
  tools: [:hammer],
}

const boxes = Step {
  id: 4,
  text: "Slot the base between the two sides, and screw on the back.",
  makes: "Drawer box",
  repeat: 4,
  uses: [use(2, box_side), use(1, box_base), use(1, box_back), use(6, screw_35)],
  tools: [:cross_driver],
}

const drawers = Step {
  id: 5,
  text: "Screw the front to the box from inside, and twist on the knobs.",
  caution: "A longer screw would come through the front.",
  makes: "Drawer",
  repeat: 4,
  uses: [fit(1, boxes), use(1, front), use(4, screw_30), use(2, knob)],
  tools: [:cross_driver],
}

const finish = Step {
  id: 6,
  text: "Slide in the drawers, starting at the bottom.",
  makes: "Cabinet",
  uses: [fit(1, carcass), fit(4, drawers)],
}

pub const cabinet = Draft {
  title: "Linden four-drawer cabinet",
  parts: [
    side,
    base,
    top,
    back,
    box_side,
    box_back,
    box_base,
    front,
    runner,
    screw_14,
    dowel,
    cam,
    nail,
    leg,
    screw_35,
    screw_30,
    knob,
    bracket,
  ],
  pages: [
    Page { id: 1, steps: [sides, frame] },
    Page { id: 2, steps: [carcass, boxes] },
    Page { id: 3, steps: [drawers, finish] },
  ],
}
