import test_tabs { css, open_tab }
import ../helpers { move_by_keys }

with test_tabs

test "moving a step renumbers the steps and letters the parts afresh" {
  tab = open_tab("/")
  move_by_keys(tab, 4, ["up"])
  expect tab.texts(css("#step-3 .callout li"))
    == ["H Drawer side 2×", "J Drawer base 1×", "K Drawer back 1×", "L Screw 4 × 35 6×"]
  expect tab.texts(css("#step-6 .callout li")) == ["4 Carcass 1×", "5 Drawer 4×"]
  expect tab.texts(css("#step-5 .lookalikes p")) == ["R is 5 mm shorter than L."]
}

test "a step can't be moved ahead of what it uses" {
  tab = open_tab("/")
  move_by_keys(tab, 2, ["up"])
  expect tab.is_visible("Not changed. Side with runners would be used before it's built.")
  expect tab.texts(css(".makes"))[..2] == ["Makes 2 × Side with runners", "Makes 1 × Frame"]
}

test "deleting a step takes its subassembly out of later ones, and Undo puts it all back" {
  tab = open_tab("/")
  tab.click(css("#step-5"))
  tab.click("Delete step")
  expect tab.is_visible("Drawer was also taken out of the later steps that used it.")
  expect tab.texts(css("#step-5 .callout li")) == ["3 Carcass 1×"]
  expect tab.texts(css(".inspector h2")) == ["Step 4"]
  tab.click("Undo")
  expect tab.texts(css("#step-6 .callout li")) == ["3 Carcass 1×", "5 Drawer 4×"]
}

test "a new page can be given a step, or removed while it's empty" {
  tab = open_tab("/")
  tab.click("Add a page")
  tab.click("Add a page")
  tab.click("Add a step to page 6")
  tab.click("Remove page 5")
  expect tab.texts(css(".folio")).last() == "5 / 5"
  expect tab.texts(css("#leaf-3 h3")) == ["7"] and tab.texts(css(".inspector h2")) == ["Step 7"]
}

test "a step is dragged by its handle onto an empty page" {
  tab = open_tab("/")
  tab.resize(1280, 5000)
  tab.click("Add a page")
  tab.hover("Move step 6")
  tab.pointer_down()
  tab.point_at(css("#leaf-3"), 200.0, 100.0)
  tab.point_at(css("#leaf-3"), 200.0, 120.0)
  tab.pointer_up()
  expect tab.texts(css("#leaf-2 h3")) == ["5"] and tab.texts(css("#leaf-3 h3")) == ["6"]
}

test "a double click on Delete deletes only one step" {
  tab = open_tab("/")
  tab.double_click("Delete step")
  expect tab.count(css(".step")) == 5
}
