// What each subassembly is made of, as far as a drawing can show it.
import ../rules/parts { Fitting, Panel, Place }
import ../rules/steps { Item }

// A drawing stops being readable past this many of a thing from one step, so it leaves the rest to
// the callout.
pub const most_alike = 8

// The last step whose callout lists a board or a drawer by itself, and what it's listed as. The
// writer is told of the piece by that name.
pub data Origin { step: Int, item: Item }

// How a board or a drawer came into a unit, as the unit's own step sees it.
//
// The step *fits* a piece that comes to it loose: a lone board, fronts with no carcass, or a box
// that becomes a drawer. It *adds* all but the subassembly that stays where it is, and its picture
// colors and pulls out just what it adds. So a step that builds a carcass round a pair of doors
// fits them without adding them, and one that joins on a cupboard adds its door without fitting it.
//
// `step` and `item` are its origin. They aren't a record of their own here, since the page compares
// all the units after each edit, and gives up on values that have too many parts.
pub data Arrival { step: Int, item: Item, is_fitted: Bool, added_as: Item? }

pub fn Arrival.origin(self) -> Origin { Origin { step: @step, item: @item } }

pub data Board { panel: Panel, trims: List<Trim> = [], arrival: Arrival }
pub data Drawer { boards: List<Board>, arrival: Arrival }

pub fn in_place(boards: [Board], place: Place) -> List<Board> {
  boards.filter(board => board.panel.place == place)
}

// Some fittings on a board. `added_as` is the callout's item if the unit's step adds them.
pub data Trim { fitting: Fitting, count: Int, added_as: Item? }

// Knobs and handles are dealt out and spaced together.
pub fn Trim.is_grip(self) -> Bool { @fitting is :knob | :handle }

pub fn grips_among(trims: [Trim]) -> Int {
  trims.sum(trim => if trim.is_grip() { trim.count } else { 0 })
}

pub data Unit {
  boards: List<Board> = [],
  drawers: List<Drawer> = [],

  // Each is the callout's item if the unit's step adds that leg.
  legs: List<Item?> = [],

  // The step brought these front panels too, but a drawing can't hold them.
  fronts_past_limit: List<Arrival> = [],
}

// The arrivals of all its front panels and drawers, whether or not they can be drawn.
pub fn Unit.fronts_and_drawers(self) -> List<Arrival> {
  arrivals_of_fronts(@boards) + @fronts_past_limit + @drawers.map(drawer => drawer.arrival)
}

pub fn arrivals_of_fronts(boards: [Board]) -> List<Arrival> {
  boards.filter_map(board => if board.panel.place == :front { some(board.arrival) } else { none })
}

pub fn Unit.side_height(self) -> Int {
  @boards.filter(board => board.panel.place == :side).map(board => Int(board.panel.length)).max()
    else 0
}

// A box whose sides are well short of a carcass's `height` goes inside it.
pub fn Unit.is_drawer_in(self, height: Int) -> Bool {
  @boards.size > 1 and 0 < @side_height() * 5 < height * 4
}

// The units of all but some steps.
pub fn without(units: Map<Int, Unit>, steps: [Int]) -> Map<Int, Unit> {
  claim every id: Int { result.has(id) == (units.has(id) and not steps.has(id)) }
  claim every id, unit in result { units.get(id) == unit }

  var rest = copy units
  rest.retain((id, _) => not steps.has(id))
  rest
}
