// What each subassembly is made of, as far as a drawing can show it.
import ../rules/parts { Fitting, Panel }
import ../rules/steps { Item }

// A drawing stops being readable past this many of a thing from one step, so it leaves the rest to
// the callout.
pub const most_alike = 8

// The step that fits a board or a drawer, and what its callout lists that as.
pub data Origin { step: Int, item: Item }

// In each of these, `added_as` is the callout's item if the step adds it, and otherwise none.
pub data Trim { fitting: Fitting, count: Int, added_as: Item? }
pub data Drawer { boards: List<Board>, origin: Origin, added_as: Item? }

pub data Board {
  panel: Panel,
  trims: List<Trim> = [],
  origin: Origin,
  added_as: Item?,
  fitted_in: Int? = none,  // For a front, this is the last step that got it with no carcass.
}

// Knobs and handles are dealt out and spaced together.
pub fn Trim.is_grip(self) -> Bool { @fitting is :knob | :handle }

pub fn grips_among(trims: [Trim]) -> Int {
  trims.sum(trim => if trim.is_grip() { trim.count } else { 0 })
}

// `legs` has each leg's `added_as`.
pub data Unit { boards: List<Board> = [], drawers: List<Drawer> = [], legs: List<Item?> = [] }

pub fn Unit.side_height(self) -> Int {
  @boards.filter(board => board.panel.place == :side).map(board => Int(board.panel.length)).max()
    else 0
}

// A box whose sides are well short of a carcass's `height` goes inside it.
pub fn Unit.is_drawer_in(self, height: Int) -> Bool {
  @boards.size > 1 and 0 < @side_height() * 5 < height * 4
}

// The units of all but some steps.
pub fn without(units: Map<Int, Unit>, steps: [Int]) -> Map<Int, Unit> {
  claim every id: Int { result.has(id) == (units.has(id) and not steps.has(id)) }
  claim every id, unit in result { units.get(id) == unit }

  var rest = copy units
  rest.retain((id, _) => not steps.has(id))
  rest
}
