import test_tabs { css, open_tab, role }

with test_tabs

test "printing reports the loose ends first, and can be called off" {
  tab = open_tab("/")
  tab.click(css("#step-6"))
  tab.click("Count of Drawer: one less")
  if each(true, false) { tab.click("Print") } else { tab.press("ctrl+p") }
  expect tab.is_visible("Print with 2 loose ends?")
  expect tab.has_text(css("dialog"), "Unattached: 1 × Drawer, from step 5.")
  expect tab.has_text(css("dialog"), "Left over: 2 × Wall bracket. No step uses it.")
  tab.click("Keep editing")
  expect tab.count(css("dialog")) == 0 and tab.count(css(".printed-report")) == 1
}

test "a sheet that's ready prints with no question, and without the editor round it" {
  tab = open_tab("/")
  tab.click("Remove")
  tab.click("Print")
  expect tab.count(css("dialog")) == 0
  tab.set_printing(true)
  expect tab.texts(role(:button)) == [] and tab.texts(css(".printed-report li")) == []
  expect tab.texts(css(".folio")).size == 4
}

test "the browser's own Print gets the report on paper, even after an earlier Print anyway" {
  tab = open_tab("/")
  tab.click("Print")
  tab.click("Print anyway")
  tab.set_printing(true)
  expect tab.texts(css(".printed-report li")) == []
  tab.set_printing(false)
  tab.set_printing(true)
  expect tab.texts(css(".printed-report li")) == ["Left over: 2 × Wall bracket. No step uses it."]
}

fn millimeters(pixels: F64) -> F64 { (pixels * 25.4 / 96.0).round() }

test "the example's pages are A4, and its screws and ruler are their real size" {
  tab = open_tab("/")
  tab.set_printing(true)
  for box in tab.bounding_boxes(css(".paper")) {
    expect (millimeters(box.width), millimeters(box.height)) == (210.0, 297.0)
  }

  expect millimeters(tab.bounding_box(css(".ruler")).width) == 50.0
  expect tab.bounding_boxes(css("#step-4 .screw .outline")).map(box => millimeters(box.width))
    == [35.0, 30.0]
}
