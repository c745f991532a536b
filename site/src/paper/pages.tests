import test_tabs { css, open_tab }
import ../helpers as page_helpers { open_sheet }
import ../rules/draft { Draft, Page }
import ../rules/helpers {
  add_fitting, add_panel, add_part, add_step, carcass_with, doors, drawers, nails, one_step,
  open_carcass, panel, screw, screwed_with,
}
import ../rules/parts { Part }
import ../rules/steps { Step }

with test_tabs

test "the inventory lists every part that's used, with repeats multiplied through" {
  tab = open_tab("/")
  expect tab.texts(css(".contents h3")) == ["Panels 25 pieces", "Hardware bag 110 pieces"]
  expect tab.texts(css(".panels li")) == [
    "A 2× Side 820 × 420",
    "D 1× Base 664 × 420",
    "E 1× Top 724 × 450",
    "H 1× Back 700 × 820",
    "L 8× Drawer side 150 × 390",
    "M 4× Drawer base 610 × 390",
    "N 4× Drawer back 638 × 150",
    "Q 4× Drawer front 696 × 194",
  ]
  expect tab.texts(css(".bag li")) == [
    "B 8× Runner",
    "C 16× Screw 4 × 14",
    "F 8× Dowel 8 × 30",
    "G 8× Cam lock",
    "J 18× Nail 1.5 × 20",
    "K 4× Leg",
    "P 24× Screw 4 × 35",
    "R 16× Screw 4 × 30",
    "S 8× Knob",
  ]
  expect tab.texts(css(".tools-needed li"))
    == ["Cross screwdriver", "Flat screwdriver", "Hammer", "Second person"]
  expect tab.texts(css(".bag-notes .note")) == ["P is 5 mm longer than R."]
  expect tab.texts(css(".folio")) == ["1 / 4", "2 / 4", "3 / 4", "4 / 4"]
}

test "spares follow their part's count and the bag's, on the screen and on paper" {
  tab = open_sheet(nails(kept: 2))
  tab.set_printing(each(false, true))
  expect tab.texts(css(".contents h3")) == ["Panels 25 pieces", "Hardware bag 110 pieces, +2 spare"]
  expect tab.texts(css(".paper li")).filter(line => line.contains("spare"))
    == ["J 18× +2 spare Nail 1.5 × 20"]
  expect tab.texts(css("#step-3 .callout li")).has("J Nail 1.5 × 20 18×")
}

test "the bag's heading adds up the spares, however many are packed" {
  var draft = nails()
  for edit part in draft.parts {
    part = Part { ..part, packed: Int.max_value(), kept: Int.max_value() }
  }

  // That's nine times the most that can be packed, less the 110 that are used.
  expect open_sheet(draft).texts(css(".contents h3"))
    == ["Panels 25 pieces", "Hardware bag 110 pieces, +83010348331692982153 spare"]
}

test "a repeated step calls out one round's parts, and warns of the screw that it doesn't use" {
  tab = open_tab("/")
  expect tab.texts(css("#step-5 .callout h4")) == ["For each of the 4"]
  expect tab.texts(css("#step-5 .repeat")) == ["4×"]
  expect tab.texts(css("#step-5 .callout li"))
    == ["4 Drawer box 1×", "Q Drawer front 1×", "R Screw 4 × 30 4×", "S Knob 2×"]
  expect tab.texts(css("#step-5 .screw")) == ["P ✗", "R ✓"]
  expect tab.texts(css("#step-5 .lookalikes p")) == ["R is 5 mm shorter than P."]
}

test "a step's drawing colors and labels just what the step adds" {
  tab = open_tab("/")
  expect tab.texts(css("#step-3 .balloon")) == ["H", "K"]  // The nails, J, aren't drawn.
  expect tab.count(css("#step-3 .exploded .wood")) == 5    // These are the back and four legs.

  // These are four panels and eight runners.
  expect tab.count(css("#step-3 .exploded .earlier")) == 12
  expect tab.texts(css("#step-6 .balloon")) == ["5"]
  expect tab.texts(css(".makes"))[4..] == ["Makes 4 × Drawer", "Finished: Cabinet"]
}

fn door_with_hardware() -> Draft {
  var draft = one_step()
  add_part(edit draft, 1, "Door", panel(:front, 497, 1300))
  add_part(edit draft, 3, "Hinge", :fitting(:hinge))
  add_part(edit draft, 6, "Screw", :fastener(screw(3.5, 16)))
  add_part(edit draft, 1, "Handle", :fitting(:handle))
  add_part(edit draft, 2, "Screw", :fastener(screw(4, 22, kind: :pan_head)))
  draft
}

test "a door's screws are in the callout, but have no balloons to point at a hinge" {
  tab = open_sheet(door_with_hardware())
  expect tab.texts(css(".balloon")).sorted() == ["A", "B", "D"]
  expect tab.texts(css(".callout .letter")) == ["A", "B", "C", "D", "E"]
}

test "each step is on paper once, on its page and in order, whatever its id" {
  said = List.filled_by(4, id => Step { id, text: "Words {id}" })
  pages = [
    Page { id: 3, steps: [said[2], said[0]] },
    Page { id: 1 },
    Page { id: 2, steps: [said[3], said[1]] },
  ]
  tab = open_sheet(Draft { title: "Words", parts: [], pages })
  tab.set_printing(true)
  expect [0, 1, 2].map(at => tab.texts(css("#leaf-{at} .step-head")))
    == [["1 Words 2", "2 Words 0"], [], ["3 Words 3", "4 Words 1"]]
  expect tab.texts(css(".step-head h3")) == ["1", "2", "3", "4"]
}

test "all the notes on three similar screws are printed" {
  screws = List.filled_by(3, at => screw(4, 30 + 2 * at, kind: :pan_head))
  tab = open_sheet(screwed_with(screws, [[0, 1], [2]]))
  tab.set_printing(true)
  expect tab.texts(css(".bag-notes .note"))
    == ["A is 2 mm shorter than B.", "A is 4 mm shorter than C.", "B is 2 mm shorter than C."]
  expect tab.texts(css("#step-2 .lookalikes p"))
    == ["C is 4 mm longer than A.", "C is 2 mm longer than B."]
  expect tab.texts(css("#step-2 .screw")) == ["A ✗", "B ✗", "C ✓"]
}

test "a note on screws that differ in size and in kind says both" {
  screws = [screw(4, 16), screw(4, 14, kind: :pan_head), screw(4, 16, kind: :pan_head)]
  tab = open_sheet(screwed_with(screws, [[0, 1, 2]]))
  for place in [css(".bag-notes .note"), css(".lookalikes p")] {
    expect tab.texts(place) == [
      "A is 2 mm longer than B, and has a different head.",
      "A has a different head from C.",
      "B is 2 mm shorter than C.",
    ]
  }

  expect open_sheet(door_with_hardware()).texts(css(".lookalikes p"))
    == ["C is 6 mm shorter and 0.5 mm thinner than E, and has a different head."]
}

test "the cover has a door on the left of a column of drawers" {
  tab = open_sheet(carcass_with([drawers(3, 397, 228), doors(1, 397, 716)]))
  faces = tab.bounding_boxes(css(".cover .front"))
  widest = faces.map(box => box.width).max() else panic("the back is drawn")
  fronts = faces.filter(box => 0.48 < box.width / widest < 0.52).sorted_by(box => -box.height)
  expect fronts.size == 4
  for drawer in fronts[1..] {
    expect (drawer.x - fronts[0].x - fronts[0].width).abs() < 2.0
  }

  expect tab.count(css(".undrawn")) == 0
}

test "the cover has a pair of doors hinged at their outer edges, with a knob in the middle of each" {
  var draft = open_carcass(800, 720)
  add_step(edit draft, works_on: 1)
  add_panel(edit draft, 1, :front, 796, 70)
  add_panel(edit draft, 2, :front, 397, 640)
  add_fitting(edit draft, 4, :hinge)
  add_fitting(edit draft, 2, :knob)
  tab = open_sheet(draft)
  expect tab.texts(css(".checks h2")) == ["Ready to print"]

  // The doors have the largest faces. Each fitting is so many half doors from where they meet.
  faces = tab.bounding_boxes(css(".cover .wood .front")).sorted_by(box => -box.width * box.height)
  door = faces[..2].max_by(box => box.x) else panic("there are two")
  across = tab.bounding_boxes(css(".cover .metal"))
    .map(box => (box.x + box.width / 2.0 - door.x) / door.width)
  expect across.map(share => (2.0 * share).round()).sorted() == [-2.0, -2.0, -1.0, 1.0, 2.0, 2.0]
}

test "the cover has a back in two pieces, with the small one on top of the large one" {
  var draft = open_carcass(800, 1800)
  add_step(edit draft, works_on: 1)
  add_panel(edit draft, 1, :back, 800, 1200, thickness: 3)
  add_panel(edit draft, 1, :back, 800, 600, thickness: 3)
  faces = open_sheet(draft).bounding_boxes(css(".cover .front"))
  [large, small, ..] = faces.sorted_by(box => -box.width * box.height) else panic("they're drawn")

  // The small one is 600 higher at its top, and 600 shorter.
  expect (small.x - large.x).abs() < 0.5
  expect ((large.y - small.y) - (large.height - small.height)).abs() < 0.5
}

test "a door that has no room is named in its step on the screen alone, and still counted" {
  tab = open_sheet(carcass_with([doors(3, 400, 738)]))
  expect tab.count(css(".cover .solid")) == 7 and tab.count(css("#step-2 .exploded .wood")) == 2
  expect tab.texts(css("#step-2 .undrawn")) == ["There's no room to draw 1 × Door."]
  expect tab.texts(css("#step-2 .callout li")) == ["1 Carcass 1×", "E Door 3×"]
  expect tab.texts(css(".panels li")).last() == "E 3× Door 400 × 738"
  expect tab.texts(css(".checks h2")) == ["1 loose end"]
  tab.set_printing(true)
  expect tab.texts(css(".undrawn")) == []
}

test "with just the two doors that have room, the sheet is ready" {
  tab = open_sheet(carcass_with([doors(2, 400, 738)]))
  expect tab.texts(css(".checks h2")) == ["Ready to print"]
}

// One step uses them all, so both its page and the inventory fill up.
fn crowded(panels: Int, hardware: Int) -> Draft {
  var draft = one_step()
  for _ in 0..panels { add_part(edit draft, 1, "Part", panel(:shelf, 600, 300)) }
  for _ in 0..hardware { add_part(edit draft, 1, "Part", :fitting(:cam)) }
  draft
}

test "the warning on an overfull inventory hides no letter or count" {
  tab = open_sheet(crowded(12, 16))
  warning = tab.bounding_box(css("#inventory .too-full"))
  expect not tab.bounding_boxes(css(".contents li")).any(box => box.overlaps(warning))
}

test "just the pages that outgrow A4 have the warning, and it's never over anything" {
  set_time_limit(120s)
  tab = open_sheet(crowded(each(4, 12, 30), 16))
  for width in [720, 1030, 1600] {
    tab.resize(width, 800)
    for page in ["#inventory", "#leaf-0"] {
      paper = tab.bounding_box(css(page))
      is_too_full = paper.height > paper.width * 297.0 / 210.0 + 1.0
      if not is_too_full and not tab.is_visible(css("{page} .too-full")) { continue }

      warning = tab.bounding_box(css("{page} .too-full"))
      expect (warning.height >= 12.0 and warning.overlaps(paper)) == is_too_full
      contents = tab.bounding_boxes(css("{page} :is(li, svg, h3, .paper-foot)"))
      expect not contents.any(box => box.overlaps(warning))
    }
  }
}
