import test_tabs { css, open_tab }
import ../helpers as page_helpers { open_sheet }
import ../rules/draft { Draft }
import ../rules/example { cabinet }
import ../rules/helpers {
  add_built, add_panel, add_step, carcass, carcass_with, doors, drawers, nails,
}

with test_tabs

test "the example's brackets are left over until a step uses both" {
  tab = open_tab("/")
  expect tab.texts(css(".checks li p")) == ["Left over: 2 × Wall bracket. No step uses it."]
  tab.click(css("#step-6"))
  tab.click("Add Wall bracket")
  expect tab.texts(css(".checks li p"))
    == ["Left over: 1 × Wall bracket. The box has 2, and the steps use 1."]
  tab.click("Add Wall bracket")
  expect tab.texts(css(".checks h2")) == ["Ready to print"]
}

test "a drawer that isn't fitted is reported, and Show goes to its step" {
  tab = open_tab("/")
  tab.click(css("#step-6"))
  tab.click("Count of Drawer: one less")
  expect tab.texts(css(".checks li p"))[0] == "Unattached: 1 × Drawer, from step 5."
  expect tab.texts(css(".checks h2")) == ["2 loose ends"]
  tab.click("Show")
  expect tab.texts(css(".inspector h2")) == ["Step 5"]
}

test "a shortage is mended by packing more, and a leftover by removing it" {
  tab = open_tab("/")
  tab.click("Count of Runner: one more")
  expect tab.texts(css(".checks li p"))[0]
    == "Short: 2 × Runner. The box has 8, and the steps use 10."
  tab.double_click("Pack 10")
  tab.click("Remove")
  expect tab.texts(css(".checks h2")) == ["Ready to print"]
}

test "a sheet that's ready only speaks of spares while it has some" {
  tab = open_sheet(nails(packed: 19, kept: 1))
  expect tab.texts(css(".checks p"))
    == ["Every part in the box is used or spare, and nothing is left unattached."]
  tab.click("Go to step 3")
  tab.click("Add Nail 1.5 × 20")
  expect tab.texts(css(".checks p"))
    == ["Every part in the box is used, and nothing is left unattached."]
}

test "a step is blank until it says something" {
  tab = open_tab("/")
  tab.click("Remove")
  tab.click("Add Step")
  expect tab.texts(css(".checks li p")) == ["Step 2 is blank."]
  tab.type("Instruction", "Clear the floor.")
  expect tab.texts(css(".checks h2")) == ["Ready to print"]
}

test "a second Enter on Pack doesn't delete the next loose end's part" {
  tab = open_tab("/")
  tab.click("Count of Runner: one more")
  tab.press_in("Pack 10", "enter")
  tab.press("enter")
  expect tab.texts(css(".checks li p")) == ["Left over: 2 × Wall bracket. No step uses it."]
}

test "a key that's pressed over and over mends just the loose end that it began on" {
  set_time_limit(120s)
  (row, key) = (each(0..3), each("enter", "space"))
  tab = open_tab("/")
  tab.click("Count of Runner: one more")
  tab.click("Take out Screw 4 × 14")
  var others = tab.texts(css(".checks li p"))
  _ = others.remove(row)
  tab.focus(css(".checks li:nth-child({row + 1}) button"))
  for _ in 0..3 { tab.press(key) }
  expect tab.texts(css(".checks li p")) == others
}

test "the loose ends for what isn't drawn come last, in step order" {
  var draft = carcass_with([doors(2, 431, 391), drawers(3, 796, 300)])
  draft.parts[0].packed = 3
  tab = open_sheet(draft)
  expect [3, 4].map(number => tab.count(css("#step-{number} .exploded .wood"))) == [1, 5]
  expect tab.texts(css(".checks li p")) == [
    "Left over: 1 × Side 720 × 400. The box has 3, and the steps use 2.",
    "Not drawn: 1 × Door 431 × 391, in step 3.",
    "Not drawn: 2 × Drawer, in step 4.",
  ]
}

test "a drawer that only loses its place to later doors keeps just its screen messages" {
  tab = open_sheet(carcass_with([drawers(1, 796, 150), doors(2, 397, 716)]))
  expect tab.texts(css("#step-3 .undrawn"))
    == ["From step 4 on, there's no room to draw 1 × Drawer."]
  expect tab.texts(css("#step-4 .undrawn")) == ["There's no room to draw 1 × Drawer."]
  expect tab.texts(css(".checks h2")) == ["Ready to print"]
}

test "doors that were made ready together are fitted by the step that hangs them" {
  var draft = carcass()
  add_step(edit draft)
  add_panel(edit draft, 3, :front, 400, 738)
  add_step(edit draft)
  add_built(edit draft, 1, 1)
  add_built(edit draft, 1, 2)
  expect open_sheet(draft).texts(css(".checks li p")) == ["Not drawn: 1 × Door, in step 3."]
}

test "leftover nails are kept as spares in one edit, and then Print asks nothing" {
  tab = open_sheet(nails())
  expect tab.texts(css(".checks li button")) == ["Pack 18", "Keep as spares"]
  steps = tab.texts(css(".step"))
  tab.click("Keep as spares")
  expect steps.size == 6 and tab.texts(css(".step")) == steps
  expect tab.texts(css(".checks :is(h2, p)"))
    == ["Ready to print", "Every part in the box is used or spare, and nothing is left unattached."]
  tab.click("Undo")
  expect tab.texts(css(".checks li p"))
    == ["Left over: 2 × Nail 1.5 × 20. The box has 20, and the steps use 18."]
  expect tab.texts(css(".bag h3")) == ["Hardware bag 110 pieces"] and tab.is_disabled("Undo")
  tab.click("Redo")
  expect tab.texts(css(".bag h3")) == ["Hardware bag 110 pieces, +2 spare"]
  tab.click("Print")
  expect tab.count(css("dialog")) == 0
}

const dowels = "Left over: 1 × Dowel 8 × 30. The box has 9, and the steps use 8."

fn nails_and_dowels() -> Draft {
  var draft = nails()
  draft.parts[10].packed = 9
  draft
}

test "each part's spares are kept by themselves, and the bag's heading adds them up" {
  tab = open_sheet(nails_and_dowels())
  tab.click(css(".checks li:nth-child(2) button", text: "Keep as spares"))
  tab.click("Print")
  expect tab.texts(css("dialog.confirm p")) == [dowels]
  tab.click("Keep editing")
  tab.click("Keep as spares")
  expect tab.texts(css(".bag li")).filter(line => line.contains("spare"))
    == ["F 8× +1 spare Dowel 8 × 30", "J 18× +2 spare Nail 1.5 × 20"]
  expect tab.texts(css(".bag h3")) == ["Hardware bag 110 pieces, +3 spare"]
}

test "a double press on Keep as spares doesn't keep the next loose end's too" {
  tab = open_sheet(nails_and_dowels())
  button = css(".checks li:nth-child(1) button", text: "Keep as spares")
  if each(true, false) {
    tab.double_click(button)
  } else {
    tab.press_in(button, "enter")
    tab.press("enter")
  }

  expect tab.texts(css(".bag h3")) == ["Hardware bag 110 pieces, +1 spare"]
}

test "a panel, a shortage and a part that no step uses can't be kept as spares" {
  var draft = cabinet
  draft.parts[2].packed = 2
  draft.parts[16].packed = 6
  tab = open_sheet(draft)
  expect tab.texts(css(".checks li")) == [
    "Left over: 1 × Top. The box has 2, and the steps use 1. Pack 1",
    "Short: 2 × Knob. The box has 6, and the steps use 8. Pack 8",
    "Left over: 2 × Wall bracket. No step uses it. Remove",
  ]
  tab.click("Edit Knob")
  tab.type("Packed in the box", "9")
  tab.click("Save part")
  expect tab.texts(css(".checks li"))[1]
    == "Left over: 1 × Knob. The box has 9, and the steps use 8. Pack 8 Keep as spares"
}
