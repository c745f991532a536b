import test_tabs { css, open_tab }

with test_tabs

test "the example's brackets are left over until a step uses both" {
  tab = open_tab("/")
  expect tab.texts(css(".checks li p")) == ["Left over: 2 × Wall bracket. No step uses it."]
  tab.click(css("#step-6"))
  tab.click("Add Wall bracket")
  expect tab.texts(css(".checks li p"))
    == ["Left over: 1 × Wall bracket. The box has 2, and the steps use 1."]
  tab.click("Add Wall bracket")
  expect tab.texts(css(".checks h2")) == ["Ready to print"]
}

test "a drawer that isn't fitted is reported, and Show goes to its step" {
  tab = open_tab("/")
  tab.click(css("#step-6"))
  tab.click("Count of Drawer: one less")
  expect tab.texts(css(".checks li p"))[0] == "Unattached: 1 × Drawer, from step 5."
  expect tab.texts(css(".checks h2")) == ["2 loose ends"]
  tab.click("Show")
  expect tab.texts(css(".inspector h2")) == ["Step 5"]
}

test "a shortage is mended by packing more, and a leftover by removing it" {
  tab = open_tab("/")
  tab.click("Count of Runner: one more")
  expect tab.texts(css(".checks li p"))[0]
    == "Short: 2 × Runner. The box has 8, and the steps use 10."
  tab.double_click("Pack 10")
  tab.click("Remove")
  expect tab.texts(css(".checks h2")) == ["Ready to print"]
}

test "a step is blank until it says something" {
  tab = open_tab("/")
  tab.click("Remove")
  tab.click("Add Step")
  expect tab.texts(css(".checks li p")) == ["Step 2 is blank."]
  tab.type("Instruction", "Clear the floor.")
  expect tab.texts(css(".checks h2")) == ["Ready to print"]
}

test "a second Enter on Pack doesn't delete the next loose end's part" {
  tab = open_tab("/")
  tab.click("Count of Runner: one more")
  tab.press_in("Pack 10", "enter")
  tab.press("enter")
  expect tab.texts(css(".checks li p")) == ["Left over: 2 × Wall bracket. No step uses it."]
}

test "a key that's pressed over and over mends just the loose end that it began on" {
  set_time_limit(120s)
  (row, key) = (each(0..3), each("enter", "space"))
  tab = open_tab("/")
  tab.click("Count of Runner: one more")
  tab.click("Take out Screw 4 × 14")
  var others = tab.texts(css(".checks li p"))
  _ = others.remove(row)
  tab.focus(css(".checks li:nth-child({row + 1}) button"))
  for _ in 0..3 { tab.press(key) }
  expect tab.texts(css(".checks li p")) == others
}
