// The one kit for building a sheet in a test, and the sheets that several tests share.
import ./draft { Draft, Page }
import ./example { cabinet }
import ./parts {
  Diameter, Fastener, FastenerKind, Fitting, Length, Packed, Panel, PanelSize, Part, Place, Shape,
}
import ./steps { Count, Repeat, Step, Use }

// These give single values, for a test that chooses its own ids or breaks the rules.
pub fn part(id: Int, count: Count) -> Use { Use { item: :part(id), count } }
pub fn built(id: Int, count: Count) -> Use { Use { item: :built(id), count } }

pub fn step(id: Int, uses: [Use], repeat: Repeat = 1) -> Step { Step { id, uses, repeat } }

pub fn working(id: Int, thing: Int, uses: [Use], repeat: Repeat = 1) -> Step {
  Step { id, works_on: thing, uses, repeat }
}

pub fn knob(id: Int, packed: Packed = 1, kept: Packed = 0) -> Part {
  Part { id, name: "Knob", shape: :fitting(:knob), packed, kept }
}

pub fn screw(diameter: Diameter, length: Length, kind: FastenerKind = :countersunk) -> Fastener {
  Fastener { kind, diameter, length }
}

pub fn panel(
  place: Place,
  length: PanelSize,
  width: PanelSize,
  thickness: PanelSize = 18,
) -> Shape {
  :panel(Panel { place, length, width, thickness })
}

// A sheet is built by starting from this, and adding to its end. Steps and parts get ids from 1 in
// the order that they're added, and the box is packed with just what the steps use.
pub fn one_step(repeat: Repeat = 1, makes: Str = "") -> Draft {
  var draft = Draft { title: "Test", parts: [], pages: [] }
  add_page(edit draft)
  add_step(edit draft, repeat: repeat, makes: makes)
  draft
}

fn add_page(edit draft: Draft) { draft.pages.push(Page { id: draft.pages.size + 1 }) }

// Adds an empty step to the last page, and returns its id.
pub fn add_step(
  edit draft: Draft,
  works_on: Int? = none,
  repeat: Repeat = 1,
  makes: Str = "",
) -> ignorable Int {
  id = draft.steps().size + 1
  draft.pages[draft.pages.size - 1].steps.push(Step { id, works_on, repeat, makes })
  id
}

// Has the last step use `count` of a new part in each round.
pub fn add_part(edit draft: Draft, count: Count, name: Str, shape: Shape) {
  id = draft.parts.size + 1
  draft.parts.push(Part { id, name, shape, packed: 0 })
  add_more(edit draft, count, id)
}

pub fn add_panel(
  edit draft: Draft,
  count: Count,
  place: Place,
  length: Int,
  width: Int,
  thickness: Int = 18,
) {
  name = if place == :front { "Door" } else { place.label }
  add_part(edit draft, count, name, panel(place, length, width, thickness: thickness))
}

pub fn add_fitting(edit draft: Draft, count: Count, fitting: Fitting) {
  add_part(edit draft, count, fitting.label, :fitting(fitting))
}

// Has the last step use a part that's in the box already, and packs that many more.
pub fn add_more(edit draft: Draft, count: Count, id: Int) {
  all = draft.steps()
  add_use(edit draft, part(id, count))
  edit used = draft.part(id) else panic("it's in the box")
  used.packed += count * all[all.size - 1].rounds(all)
}

// Has the last step use what an earlier one built.
pub fn add_built(edit draft: Draft, count: Count, id: Int) { add_use(edit draft, built(id, count)) }

fn add_use(edit draft: Draft, use: Use) {
  edit last = draft.step(draft.steps().size) else panic("steps are numbered by their ids")
  last.uses.push(use)
}

// Adds a step that makes some drawers of five panels, and returns its id. The sizes are those of
// the front, which it uses last.
pub fn add_drawers(edit draft: Draft, count: Repeat, width: Int, height: Int) -> ignorable Int {
  id = add_step(edit draft, repeat: count, makes: "Drawer")
  add_panel(edit draft, 2, :side, height - 40, 370)
  add_panel(edit draft, 1, :back, width - 60, height - 40)
  add_panel(edit draft, 1, :bottom, width - 96, 370)
  add_panel(edit draft, 1, :front, width, height)
  id
}

// Its one step builds a carcass that's 400 deep and has no back.
pub fn open_carcass(width: Int, height: Int, repeat: Repeat = 1, makes: Str = "Carcass") -> Draft {
  var draft = one_step(repeat: repeat, makes: makes)
  add_panel(edit draft, 2, :side, height, 400)
  add_panel(edit draft, 1, :bottom, width - 36, 400)
  add_panel(edit draft, 1, :top, width, 400)
  draft
}

// Its one step builds a carcass that's 800 wide and 720 high, and has a back.
pub fn carcass(makes: Str = "Carcass") -> Draft {
  var draft = open_carcass(800, 720, makes: makes)
  add_panel(edit draft, 1, :back, 800, 720)
  draft
}

// Some front panels or drawers, which are fitted in one step.
pub data Fit { is_drawer: Bool, count: Repeat, width: PanelSize, height: PanelSize }

pub fn doors(count: Repeat, width: PanelSize, height: PanelSize) -> Fit {
  Fit { is_drawer: false, count, width, height }
}

pub fn drawers(count: Repeat, width: PanelSize, height: PanelSize) -> Fit {
  Fit { is_drawer: true, count, width, height }
}

// Step 1 builds that carcass. The next steps build any drawers, and then there's a step for each
// fit. Every step has a page to itself.
pub fn carcass_with(fits: [Fit]) -> Draft {
  var draft = carcass(), drawer_steps = Map<Int, Int>()
  for at, fit in fits {
    if not fit.is_drawer { continue }
    add_page(edit draft)
    drawer_steps[at] = add_drawers(edit draft, fit.count, fit.width, fit.height)
  }

  var so_far = 1
  for at, fit in fits {
    add_page(edit draft)
    id = add_step(edit draft, makes: "Cabinet")
    add_built(edit draft, 1, so_far)
    if drawer_steps.get(at) is some(source) {
      add_built(edit draft, fit.count, source)
    } else {
      add_panel(edit draft, fit.count, :front, fit.width, fit.height)
    }

    so_far = id
  }

  draft
}

// Step 1 builds it, step 2 gives two doors their hinges, and step 3 works on it to hang them.
pub fn cupboard() -> Draft {
  var draft = carcass(makes: "Cupboard")
  add_step(edit draft, repeat: 2, makes: "Hinged door")
  add_panel(edit draft, 1, :front, 397, 716)
  add_fitting(edit draft, 2, :hinge)
  add_step(edit draft, works_on: 1, repeat: 2)
  add_built(edit draft, 1, 2)
  add_part(edit draft, 4, "Screw", :fastener(screw(4, 16)))
  draft
}

// Two uprights are given their runners in step 2, and then used one at a time.
pub fn shelving() -> Draft {
  var draft = one_step(repeat: 2, makes: "Upright")
  add_panel(edit draft, 1, :side, 720, 400)
  add_step(edit draft, works_on: 1)
  add_part(edit draft, 3, "Runner", :fitting(:runner))
  add_step(edit draft)
  add_built(edit draft, 1, 1)
  add_panel(edit draft, 1, :bottom, 764, 400)
  add_step(edit draft)
  add_built(edit draft, 1, 3)
  add_built(edit draft, 1, 1)
  draft
}

// Each step uses one each of the fasteners in these positions.
pub fn screwed_with(fasteners: [Fastener], used: [List<Int>]) -> Draft {
  parts = List.filled_by(fasteners.size, id => Part {
    id,
    name: "Screw",
    shape: :fastener(fasteners[id]),
    packed: 1,
  })

  all = List.filled_by(used.size, id => step(id, used[id].map(at => part(at, 1))))
  Draft { title: "Screws", parts, pages: [Page { id: 1, steps: all }] }
}

// The example without its wall brackets, so that it has no loose ends.
pub fn ready_example() -> Draft {
  Draft { ..cabinet, parts: cabinet.parts.filter(it => it.name != "Wall bracket") }
}

// That example, with a different number of nails from the 18 that step 3 uses.
pub fn nails(packed: Packed = 20, kept: Packed = 0) -> Draft {
  var draft = ready_example()
  for edit it in draft.parts {
    if it.name == "Nail" { it = Part { ..it, packed, kept } }
  }

  draft
}
