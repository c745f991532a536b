import ../rules/draft { Draft, Page }
import ../rules/parts { Fitting, Panel, PanelSize, Part, Place, Shape }
import ../rules/steps { Count, Repeat, Step, Use }
import ./layout { lay_out }
import ./solids { Solid, Vector }
import ./assembly { units_of }

// Some front panels or drawers, which are fitted in one step.
pub data Fit { is_drawer: Bool, count: Repeat, width: PanelSize, height: PanelSize }

pub fn doors(count: Repeat, width: PanelSize, height: PanelSize) -> Fit {
  Fit { is_drawer: false, count, width, height }
}

pub fn drawers(count: Repeat, width: PanelSize, height: PanelSize) -> Fit {
  Fit { is_drawer: true, count, width, height }
}

// Step 1 builds a carcass that's 800 wide, 720 high and 400 deep. The next steps build any drawers,
// and then there's a step for each fit.
pub fn carcass_with(fits: [Fit]) -> Draft {
  var parts = List<Part>(), steps = List<Step>()
  carcass = [
    pack(edit parts, 2, :side, 720, 400),
    pack(edit parts, 1, :bottom, 764, 400),
    pack(edit parts, 1, :top, 800, 400),
    pack(edit parts, 1, :back, 800, 720),
  ]

  var so_far = build(edit steps, "Carcass", carcass), fitted = List<Use>()
  for fit in fits { fitted.push(prepare(fit, edit parts, edit steps)) }
  for use in fitted { so_far = build(edit steps, "Cabinet", [so_far, use]) }
  Draft { title: "Cabinet", parts, pages: steps.map(step => Page { id: step.id, steps: [step] }) }
}

// Packs a new part, and has the last step use `count` of it in each round.
pub fn add_part(edit draft: Draft, count: Count, name: Str, shape: Shape) {
  (id, all) = (draft.parts.size + 1, draft.steps())
  draft.parts.push(Part { id, name, shape, packed: count * all[all.size - 1].rounds(all) })
  add_use(edit draft, Use { item: :part(id), count })
}

pub fn add_panel(
  edit draft: Draft,
  count: Count,
  place: Place,
  length: Int,
  width: Int,
  thickness: Int = 18,
) {
  add_part(edit draft, count, place.label, :panel(Panel { place, length, width, thickness }))
}

pub fn add_fitting(edit draft: Draft, count: Count, fitting: Fitting) {
  add_part(edit draft, count, fitting.label, :fitting(fitting))
}

// Has the last step use what an earlier one built.
pub fn add_built(edit draft: Draft, count: Count, step: Int) {
  add_use(edit draft, Use { item: :built(step), count })
}

fn add_use(edit draft: Draft, use: Use) {
  edit last = draft.step(draft.steps().size) else panic("steps are numbered by their ids")
  last.uses.push(use)
}

// Adds an empty step to the last page.
pub fn add_step(edit draft: Draft, works_on: Int? = none, repeat: Repeat = 1, makes: Str = "") {
  id = draft.steps().size + 1
  draft.pages[draft.pages.size - 1].steps.push(Step { id, works_on, repeat, makes })
}

// Adds a step that makes some drawers, with fronts of this size, and returns its id.
pub fn add_drawers(edit draft: Draft, count: Repeat, width: Int, height: Int) -> ignorable Int {
  add_step(edit draft, repeat: count, makes: "Drawer")
  add_panel(edit draft, 2, :side, height - 48, 380)
  add_panel(edit draft, 1, :bottom, width - 60, 380)
  add_panel(edit draft, 1, :front, width, height)
  draft.steps().size
}

// Its one step builds a carcass that's 400 deep and has no back.
pub fn open_carcass(width: Int, height: Int, repeat: Repeat = 1) -> Draft {
  var draft = one_step()
  draft.pages[0].steps[0] = Step { id: 1, makes: "Cupboard", repeat }
  add_panel(edit draft, 2, :side, height, 400)
  add_panel(edit draft, 1, :bottom, width - 36, 400)
  add_panel(edit draft, 1, :top, width, 400)
  draft
}

pub fn one_step() -> Draft {
  Draft { title: "One step", parts: [], pages: [Page { id: 1, steps: [Step { id: 1 }] }] }
}

pub fn panel(place: Place, length: PanelSize, width: PanelSize) -> Shape {
  :panel(Panel { place, length, width, thickness: 18 })
}

fn prepare(fit: Fit, edit parts: List<Part>, edit steps: List<Step>) -> Use {
  Fit { is_drawer, count, width, height } = fit
  front = pack(edit parts, count, :front, width, height)
  if not is_drawer { return front }

  all = [
    front,
    pack(edit parts, 2 * count, :side, height - 40, 370),
    pack(edit parts, count, :back, width - 60, height - 40),
    pack(edit parts, count, :bottom, width - 96, 370),
  ]

  build(edit steps, "Drawer", all.map(use => Use { ..use, count: use.count / count }), count)
}

fn pack(edit parts: List<Part>, count: Int, place: Place, length: Int, width: Int) -> Use {
  id = parts.size + 1
  name = if place == :front { "Door" } else { place.label }
  parts.push(Part { id, name, shape: panel(place, length, width), packed: count })
  Use { item: :part(id), count }
}

fn build(edit steps: List<Step>, makes: Str, uses: [Use], repeat: Repeat = 1) -> Use {
  id = steps.size + 1
  steps.push(Step { id, makes, uses, repeat })
  Use { item: :built(id), count: repeat }
}

// All that's in the picture of the last step, put together.
pub fn last_solids(draft: Draft) -> List<Solid> {
  lay_out(units_of(draft).values().last() else panic("it has a step")).map(piece => piece.solid)
}

// For each front panel in turn, an L for each hinge on its left edge and an R for each on its
// right.
pub fn hinging(draft: Draft) -> List<Text> {
  solids = last_solids(draft)
  hinges =
    solids.filter(it => it.size == Vector(12.0, 60.0, 30.0)).map(it => it.point(0.5, 0.5, 0.5))
  solids.filter(it => it.at.z == 400.0).map(door => {
    level = hinges.filter(it => door.at.y < it.y < door.at.y + door.size.y)
    "L".repeat(level.count(it => it.x == door.at.x - 6.0))
      + "R".repeat(level.count(it => it.x == door.at.x + door.size.x + 6.0))
  })
}

pub fn is_grip(solid: Solid) -> Bool {
  solid.size == Vector(28.0, 28.0, 24.0) or solid.size == Vector(130.0, 14.0, 24.0)
}

// How many knobs and handles are drawn on each front panel, and then on each drawer's front.
pub fn gripping(draft: Draft) -> List<Int> {
  solids = last_solids(draft)
  grips = solids.filter(is_grip).map(it => it.point(0.5, 0.5, 0.5))
  face = solids[0].size.z  // That's the depth of the left side.
  solids.filter(it => it.at.z == face).map(front => {
    far = front.point(1.0, 1.0, 1.0)
    grips.count(it => front.at.x < it.x < far.x and front.at.y < it.y < far.y)
  })
}
