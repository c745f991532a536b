import json { Json }
import ./sums

pub type PanelSize = Int where 1 <= it <= 3000, "must be from 1 to 3000 mm"
pub type Packed = Int where 0 <= it, "can't be negative"

// Fasteners are printed at their real size, so the longest has to fit across a page.
pub type Length = Int where 4 <= it <= 150, "must be from 4 to 150 mm"
pub type Tenths = Decimal(1)
pub type Diameter = Tenths where 1 <= it <= 16, "must be from 1 to 16 mm"

// Where a panel goes, which is all that the drawings need to know to put it in place.
pub table Place | label: Str      | length_label: Str | width_label: Str {
  side          | "Side"          | "Height"          | "Depth"
  top           | "Top"           | "Width"           | "Depth"
  bottom        | "Bottom"        | "Width"           | "Depth"
  shelf         | "Shelf"         | "Width"           | "Depth"
  back          | "Back"          | "Width"           | "Height"
  front         | "Front or door" | "Width"           | "Height"
}

pub table FastenerKind | label: Str          | is_screw: Bool {
  countersunk          | "Countersunk screw" | true
  pan_head             | "Pan-head screw"    | true
  bolt                 | "Bolt"              | true
  dowel                | "Dowel"             | false
  nail                 | "Nail"              | false
}

pub table Fitting | label: Str {
  cam             | "Cam lock"
  runner          | "Drawer runner"
  hinge           | "Hinge"
  knob            | "Knob"
  handle          | "Handle"
  leg             | "Leg"
  bracket         | "Bracket"
  washer          | "Washer"
  other           | "Other fitting"
}

pub data Panel { place: Place, length: PanelSize, width: PanelSize, thickness: PanelSize }
pub data Fastener { kind: FastenerKind, diameter: Diameter, length: Length }
pub type Shape = panel(Panel) | fastener(Fastener) | fitting(Fitting)

// `packed` is how many the factory puts in the box, which may not be what the steps use.
// `kept` is how many of those the writer has chosen to keep as spares.
pub data Part { key id: Int, name: Text, shape: Shape, packed: Packed, kept: Packed = 0 }

pub Place is Json
pub FastenerKind is Json
pub Fitting is Json
pub Panel is Json
pub Fastener is Json
pub Shape is Json
pub Part is Json

// Everything but the panels goes in the hardware bag.
pub fn Part.is_hardware(self) -> Bool { @shape is not :panel(_) }

// The most spares that it could have when the steps use this many.
pub fn Part.room_for_spares(self, used: Int) -> Packed {
  if @is_hardware() and 0 < used < @packed { @packed - used } else { 0 }
}

// The spares that it has when the steps use this many. They come first, so it may be fewer than
// were kept.
pub fn Part.spares(self, used: Int) -> Packed {
  claim result == sums.spares_of(self, used)

  min(@kept, @room_for_spares(used))
}

// How many of a part are packed, how many the steps use, and how many are spares.
pub data Tally { key part: Int, packed: Int, used: Int, spares: Int = 0 }

// It's negative if the part is short.
pub fn Tally.left_over(self) -> Int { @packed - @used - @spares }

pub fn Part.size(self) -> Text {
  match @shape {
    :panel(panel) => "{panel.length} × {panel.width}"
    :fastener(fastener) => "{millimeters(fastener.diameter)} × {fastener.length}"
    :fitting(_) => ""
  }
}

// Its type, in the words of its form. Unlike its name, that's never out of date.
pub fn Part.type_label(self) -> Str {
  match @shape {
    :panel(panel) => panel.place.label
    :fastener(fastener) => fastener.kind.label
    :fitting(fitting) => fitting.label
  }
}

// Screws often share a name, so a fastener's label has its size too. So does a panel's, while
// another panel in the `box` has its name.
pub fn Part.label(self, box: [Part]) -> Text {
  needs_size = match @shape {
    :panel(_) =>
      box.any(other => other.id != @id and other.name == @name and not other.is_hardware())
    :fastener(_) => true
    :fitting(_) => false
  }

  if needs_size { "{@name} {@size()}" } else { @name }
}

pub fn millimeters(size: Tenths) -> Text {
  if size.units % 10 == 0 { "{size.units / 10}" } else { "{size}" }
}

expect millimeters(4.0) == "4" and millimeters(3.5) == "3.5" and millimeters(0.5) == "0.5"
