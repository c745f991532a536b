import test_tabs { BrowserTab, css, open_tab, role, wait }

with test_tabs

// The window is tall enough to show every page.
fn open_tall() -> BrowserTab {
  tab = open_tab("/")
  tab.resize(1280, 4000)
  tab
}

fn hold_over(tab: BrowserTab, tile: Str, selector: Str, y: F64 = 30.0) {
  tab.hover(tile)
  tab.pointer_down()
  tab.point_at(css(selector), 100.0, y)
}

test "a part goes into the step that it's dropped on, and is lettered from there" {
  tab = open_tall()
  hold_over(tab, "Add Wall bracket", "#step-3")
  expect tab.texts(css(".carried")) == ["Wall bracket Add to this step"]
  tab.pointer_up()
  expect tab.texts(css("#step-3 .callout li")).last() == "L Wall bracket 1×"
  expect tab.texts("Add Wall bracket") == ["Wall bracket L 1 left"]
  expect tab.count(css(".carried")) == 0
}

test "a drop that would be refused says so beforehand, and changes nothing" {
  tab = open_tall()
  tab.click(role(:tab, "Built"))
  hold_over(tab, "Add Drawer", "#step-2")
  expect tab.texts(css(".carried.refused small")) == ["Drawer would be used before it's built."]
  tab.pointer_up()
  expect tab.is_disabled("Undo")
}

test "a block lands between the steps where it's dropped, or on a new page" {
  tab = open_tall()
  hold_over(tab, "Add Repeated", "#step-2")
  tab.pointer_up()
  expect tab.texts(css("#leaf-0 h3")) == ["1", "2", "3"]
    and tab.texts(css("#step-2 .repeat")) == ["2×"]
  hold_over(tab, "Add Step", "#new-page")
  expect tab.texts(css(".carried small")) == ["Put on page 5"]
  tab.pointer_up()
  expect tab.texts(css("#leaf-3 h3")) == ["8"]
  hold_over(tab, "Add Warning", "#step-1")
  tab.pointer_up()
  expect tab.texts(css("#step-1 .caution")) == ["Read this before you go on."]
}

test "a drag that ends on the inventory, or back in the tray, changes nothing" {
  tab = open_tall()
  hold_over(tab, "Add Side", "#inventory")
  tab.pointer_up()
  hold_over(tab, "Add Side", "#step-1")
  tab.point_at("Add Side", 20.0, 20.0)
  tab.pointer_up()
  expect tab.is_disabled("Undo")
}

test "Escape calls a drag off" {
  tab = open_tall()
  hold_over(tab, "Add Side", "#step-1")
  tab.press("escape")
  expect tab.count(css(".carried")) == 0
  tab.pointer_up()
  expect tab.is_disabled("Undo")
}

test "holding a part at the desk's edge scrolls to the steps below" {
  tab = open_tab("/")
  hold_over(tab, "Add Side", "#desk", y: tab.bounding_box(css("#desk")).height - 6.0)
  wait(2s)
  expect tab.bounding_box(css("#step-1")).y < 700.0
}
