import test_tabs { css, open_tab }

with test_tabs

test "the outline selects a step and brings it into view" {
  tab = open_tab("/")
  tab.press_in("Go to step 5", "enter")
  expect tab.texts(css(".inspector h2")) == ["Step 5"]
  expect tab.bounding_box(css("#step-5")).overlaps(tab.bounding_box(css("#desk")))
  tab.click("Inventory")
  expect tab.bounding_box(css(".cover")).overlaps(tab.bounding_box(css("#desk")))
}

test "a part can be dropped on a step in the outline" {
  tab = open_tab("/")
  tab.drag("Add Wall bracket", "Go to step 6")
  expect tab.texts(css("#step-6 .callout li")).last() == "T Wall bracket 1×"
}
