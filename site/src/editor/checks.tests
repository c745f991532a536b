import test_tabs { css, open_tab }
import ../drawing/helpers { carcass_with, doors, drawers }
import ../helpers as page_helpers { open_sheet }
import ../rules/helpers as rules_helpers { nails }
import ../rules/steps { Use }

with test_tabs

test "the example's brackets are left over until a step uses both" {
  tab = open_tab("/")
  expect tab.texts(css(".checks li p")) == ["Left over: 2 × Wall bracket. No step uses it."]
  tab.click(css("#step-6"))
  tab.click("Add Wall bracket")
  expect tab.texts(css(".checks li p"))
    == ["Left over: 1 × Wall bracket. The box has 2, and the steps use 1."]
  tab.click("Add Wall bracket")
  expect tab.texts(css(".checks h2")) == ["Ready to print"]
}

test "a drawer that isn't fitted is reported, and Show goes to its step" {
  tab = open_tab("/")
  tab.click(css("#step-6"))
  tab.click("Count of Drawer: one less")
  expect tab.texts(css(".checks li p"))[0] == "Unattached: 1 × Drawer, from step 5."
  expect tab.texts(css(".checks h2")) == ["2 loose ends"]
  tab.click("Show")
  expect tab.texts(css(".inspector h2")) == ["Step 5"]
}

test "a shortage is mended by packing more, and a leftover by removing it" {
  tab = open_tab("/")
  tab.click("Count of Runner: one more")
  expect tab.texts(css(".checks li p"))[0]
    == "Short: 2 × Runner. The box has 8, and the steps use 10."
  tab.double_click("Pack 10")
  tab.click("Remove")
  expect tab.texts(css(".checks h2")) == ["Ready to print"]
}

test "a sheet that's ready only speaks of spares while it has some" {
  tab = open_sheet(nails(packed: 19, kept: 1))
  expect tab.texts(css(".checks p"))
    == ["Every part in the box is used or spare, and nothing is left unattached."]
  tab.click("Go to step 3")
  tab.click("Add Nail 1.5 × 20")
  expect tab.texts(css(".checks p"))
    == ["Every part in the box is used, and nothing is left unattached."]
}

test "a step is blank until it says something" {
  tab = open_tab("/")
  tab.click("Remove")
  tab.click("Add Step")
  expect tab.texts(css(".checks li p")) == ["Step 2 is blank."]
  tab.type("Instruction", "Clear the floor.")
  expect tab.texts(css(".checks h2")) == ["Ready to print"]
}

test "a second Enter on Pack doesn't delete the next loose end's part" {
  tab = open_tab("/")
  tab.click("Count of Runner: one more")
  tab.press_in("Pack 10", "enter")
  tab.press("enter")
  expect tab.texts(css(".checks li p")) == ["Left over: 2 × Wall bracket. No step uses it."]
}

test "a key that's pressed over and over mends just the loose end that it began on" {
  set_time_limit(120s)
  (row, key) = (each(0..3), each("enter", "space"))
  tab = open_tab("/")
  tab.click("Count of Runner: one more")
  tab.click("Take out Screw 4 × 14")
  var others = tab.texts(css(".checks li p"))
  _ = others.remove(row)
  tab.focus(css(".checks li:nth-child({row + 1}) button"))
  for _ in 0..3 { tab.press(key) }
  expect tab.texts(css(".checks li p")) == others
}

test "the loose ends for what isn't drawn come last, in step order" {
  var draft = carcass_with([doors(2, 431, 391), drawers(3, 796, 300)])
  draft.parts[0].packed = 3
  tab = open_sheet(draft)
  expect [3, 4].map(number => tab.count(css("#step-{number} .exploded .wood"))) == [1, 5]
  expect tab.texts(css(".checks li p")) == [
    "Left over: 1 × Side 720 × 400. The box has 3, and the steps use 2.",
    "Not drawn: 1 × Door 431 × 391, in step 3.",
    "Not drawn: 2 × Drawer, in step 4.",
  ]
}

test "a drawer that only loses its place to later doors keeps just its screen messages" {
  tab = open_sheet(carcass_with([drawers(1, 796, 150), doors(2, 397, 716)]))
  expect tab.texts(css("#step-3 .undrawn"))
    == ["From step 4 on, there's no room to draw 1 × Drawer."]
  expect tab.texts(css("#step-4 .undrawn")) == ["There's no room to draw 1 × Drawer."]
  expect tab.texts(css(".checks h2")) == ["Ready to print"]
}

test "doors that were made ready together are fitted by the step that hangs them" {
  var draft = carcass_with([doors(3, 400, 738), doors(1, 400, 738)])
  _ = draft.parts.pop()
  _ = draft.pages[1].steps[0].uses.remove(0)
  draft.pages[2].steps[0].uses = [Use { item: :built(1) }, Use { item: :built(2) }]
  expect open_sheet(draft).texts(css(".checks li p")) == ["Not drawn: 1 × Door, in step 3."]
}
