import test_tabs { css, open_tab }
import ../helpers as page_helpers { open_sheet }
import ../rules/helpers { nails }

with test_tabs

test "a new screw is compared with those that it looks like, once a step uses it" {
  tab = open_tab("/")
  tab.click("New part")
  tab.click("Fastener")
  tab.type("Diameter (mm)", "3.5")
  tab.type("Length (mm)", "16")
  tab.click("Save part")
  expect tab.texts(css("#step-1 .lookalikes p")) == []
  tab.click("Add Countersunk screw 3.5 × 16")
  expect tab.texts(css("#step-1 .lookalikes p"))
    == ["C is 2 mm shorter and 0.5 mm thicker than D, and has a different head."]
  expect tab.texts(css("#step-1 .screw")) == ["C ✓", "D ✓"]
}

test "a screw that's made much longer needs no comparison" {
  tab = open_tab("/")
  tab.click("Edit Screw 4 × 35")
  tab.type("Length (mm)", "50")
  tab.click("Save part")
  expect tab.texts(css(".bag li"))[6] == "P 24× Screw 4 × 50" and tab.count(css(".lookalikes")) == 0
}

test "a form with a bad size isn't saved, and Cancel forgets it" {
  set_time_limit(120s)
  tab = open_tab("/")
  tab.click("Edit Side")
  tab.type("Height (mm)", each("", "0", "tall"))
  tab.click("Save part")
  tab.click("Cancel")
  expect tab.is_disabled("Undo")
  tab.click("Edit Side")
  expect tab.value("Height (mm)") == "820"
}

test "deleting a part takes it out of its steps and the inventory" {
  tab = open_tab("/")
  tab.click("Edit Runner")
  tab.click("Delete part")
  expect tab.is_visible("Runner was also taken out of the steps that used it.")
  expect tab.texts(css("#step-1 .callout li")) == ["A Side 1×", "B Screw 4 × 14 8×"]
  expect tab.texts(css(".bag h3")) == ["Hardware bag 102 pieces"]
}

test "a form that was left open doesn't save over a new part that has taken its part's id" {
  (tab, other) = (open_tab("/"), open_tab("/"))
  tab.click("Edit Wall bracket")
  other.click("Remove")
  other.click("New part")
  other.type("Name", "Plinth")
  other.click("Save part")
  other.click("Add Plinth")
  tab.click("Save part")
  expect other.texts(css("#step-1 .callout li")).last() == "D Plinth 1×"
}

const edit_nail = "Edit Nail 1.5 × 20"
const spares_box = css(".part-dialog [type=checkbox]")

test "spares are taken back by saving with their box unticked, and not by Cancel" {
  tab = open_sheet(nails(kept: 2))
  for button in ["Cancel", "Save part"] {
    expect tab.texts(css(".checks h2")) == ["Ready to print"] and tab.is_disabled("Undo")
    tab.click(edit_nail)
    expect tab.is_checked("Keep 2 as spares") and tab.count(spares_box) == 1
    tab.click("Keep 2 as spares")
    tab.click(button)
  }

  expect tab.texts(css(".checks li p"))
    == ["Left over: 2 × Nail 1.5 × 20. The box has 20, and the steps use 18."]
  expect tab.texts(css(".checks li button")) == ["Pack 18", "Keep as spares"]
  tab.click(edit_nail)
  expect tab.count(spares_box) == 0
}

test "a part that's renamed keeps its spares, after a reload too" {
  tab = open_sheet(nails(kept: 2))
  tab.click(edit_nail)
  tab.type("Name", "Panel pin")
  tab.click("Save part")
  for _ in 0..2 {
    expect tab.texts(css(".bag li"))[4] == "J 18× +2 spare Panel pin 1.5 × 20"
    expect tab.texts(css(".checks h2")) == ["Ready to print"]
    tab.reload()
  }
}

test "packing more makes no more spares than the form showed" {
  tab = open_sheet(nails(packed: 19, kept: 2))
  tab.click(edit_nail)
  expect tab.is_checked("Keep 1 as spares")
  tab.type("Packed in the box", "22")
  tab.click("Save part")
  expect tab.texts(css(".checks li p"))
    == ["Left over: 3 × Nail 1.5 × 20. The box has 22, including 1 spare, and the steps use 18."]
}

test "packing fewer gives up the spares for good" {
  tab = open_sheet(nails(kept: 2))
  tab.click(edit_nail)
  tab.type("Packed in the box", "18")
  tab.click("Save part")
  tab.click("Go to step 3")
  tab.click("Count of Nail 1.5 × 20: one less")
  expect tab.texts(css(".checks li p"))
    == ["Left over: 1 × Nail 1.5 × 20. The box has 18, and the steps use 17."]
}

test "spares that were given up by packing fewer don't come back when the steps use fewer" {
  tab = open_sheet(nails(packed: 22))
  tab.resize(1280, 1600)
  tab.click("Keep as spares")
  tab.click(edit_nail)
  tab.type("Packed in the box", "20")
  tab.click("Save part")
  tab.click("Go to step 3")
  tab.type("Count of Nail 1.5 × 20", "15")
  tab.press("enter")
  expect tab.texts(css(".checks li p"))
    == ["Left over: 3 × Nail 1.5 × 20. The box has 20, including 2 spare, and the steps use 15."]
  expect tab.texts(css(".checks li button")) == ["Pack 17", "Keep as spares"]
  expect tab.texts("Add Nail 1.5 × 20") == ["Nail 1.5 × 20 J 3 left 2 spare"]
  tab.click("Parts list")
  expect tab.texts(css(".parts-list tbody tr:has(button)"))[8] == "Nail J 1.5 × 20 3 20 15 2 3"
}

test "a part that becomes a panel has its spares left over" {
  tab = open_sheet(nails(kept: 2))
  tab.click(edit_nail)
  tab.click("Panel")
  expect tab.count(spares_box) == 0
  tab.click("Save part")
  expect tab.texts(css(".checks li p"))[0]
    == "Left over: 2 × Nail. The box has 20, and the steps use 18."
  expect tab.texts(css(".contents h3")) == ["Panels 43 pieces", "Hardware bag 92 pieces"]
}

test "a form that was left open doesn't bring back spares that another tab took back" {
  (tab, other) = (open_sheet(nails(kept: 2)), open_tab("/"))
  tab.click(edit_nail)
  other.click(edit_nail)
  other.click("Keep 2 as spares")
  other.click("Save part")
  tab.click("Save part")
  expect tab.has_text(css(".toasts"), "Not changed. Another tab has changed this part")
  expect other.texts(css(".bag h3")) == ["Hardware bag 110 pieces"]
}
