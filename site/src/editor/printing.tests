import test_tabs { BrowserTab, css, open_tab, role, wait }
import ../helpers as page_helpers { open_sheet }
import ../rules/helpers { carcass_with, doors }

with test_tabs

test "printing reports the loose ends first, and can be called off" {
  tab = open_tab("/")
  tab.click(css("#step-6"))
  tab.click("Count of Drawer: one less")
  if each(true, false) { tab.click("Print") } else { tab.press("ctrl+p") }
  expect tab.is_visible("Print with 2 loose ends?")
  expect tab.has_text(css("dialog"), "Unattached: 1 × Drawer, from step 5.")
  expect tab.has_text(css("dialog"), "Left over: 2 × Wall bracket. No step uses it.")
  tab.click("Keep editing")
  expect tab.count(css("dialog")) == 0 and tab.count(css(".printed-report")) == 1
}

test "a sheet that's ready prints with no question, and without the editor round it" {
  tab = open_tab("/")
  tab.click("Remove")
  tab.click("Print")
  expect tab.count(css("dialog")) == 0
  tab.set_printing(true)
  expect tab.texts(role(:button)) == [] and tab.texts(css(".printed-report li")) == []
  expect tab.texts(css(".paper")).size == 4
}

test "the browser's own Print gets the report on paper, even after an earlier Print anyway" {
  tab = open_tab("/")
  tab.click("Print")
  tab.click("Print anyway")
  tab.set_printing(true)
  expect tab.texts(css(".printed-report li")) == []
  tab.set_printing(false)
  tab.set_printing(true)
  expect tab.texts(css(".printed-report li")) == ["Left over: 2 × Wall bracket. No step uses it."]
}

const brackets = "Left over: 2 × Wall bracket. No step uses it."
const runners = "Left over: 2 × Runner. The box has 8, and the steps use 6."

// The question's heading and its list, or nothing if none is being asked.
fn question(tab: BrowserTab) -> List<Text> { tab.texts(css("dialog.confirm :is(h2, p)")) }

test "Ctrl+P takes in a count that's still being typed" {
  tab = open_tab("/")
  tab.type("Count of Runner", "3")
  tab.press("ctrl+p")
  expect question(tab) == ["Print with 2 loose ends?", "{runners} {brackets}"]
  tab.click("Keep editing")
  expect tab.is_focused("Count of Runner")
}

test "Ctrl+P takes in the times to do a step, on a sheet that was ready" {
  tab = open_tab("/")
  tab.click("Remove")
  tab.type("Times to do it", "3")
  tab.press("ctrl+p")
  listed = [
    "Unattached: 1 × Side with runners, from step 1.",
    "Short: 1 × Side. The box has 2, and the steps use 3.",
    "Short: 4 × Runner. The box has 8, and the steps use 12.",
    "Short: 8 × Screw 4 × 14. The box has 16, and the steps use 24.",
  ]
  expect question(tab) == ["Print with 4 loose ends?", listed.join(" ")]
}

test "Ctrl+P refuses a typed count that can't be built" {
  tab = open_tab("/")
  tab.click("Go to step 6")
  tab.type("Count of Drawer", "7")
  tab.press("ctrl+p")
  expect question(tab) == ["Print with 1 loose end?", brackets]
  expect tab.is_visible("Not changed. Step 6 would need 7 × Drawer, with only 4 to hand.")
  tab.click("Keep editing")
  expect tab.value("Count of Drawer") == "4"
}

test "Ctrl+P asks its question from inside a dialog too" {
  tab = open_tab("/")
  tab.click(each("Parts list", "New part"))
  tab.press("ctrl+p")
  expect question(tab) == ["Print with 1 loose end?", brackets]
}

test "Print anyway asks again if another tab has made a loose end meanwhile" {
  (tab, other) = (open_tab("/"), open_tab("/"))
  tab.click("Print")
  other.click("Count of Runner: one less")
  tab.click("Print anyway")
  expect question(tab) == ["Print with 2 loose ends?", "{runners} {brackets}"]
  goes_ahead = each(true, false)
  wait(1s)
  tab.click(if goes_ahead { "Print anyway" } else { "Keep editing" })
  expect question(tab) == []
  tab.set_printing(true)
  expect tab.texts(css(".printed-report li")).size == if goes_ahead { 0 } else { 2 }
}

test "an open dialog isn't printed over the report" {
  tab = open_tab("/")
  tab.click(each("Parts list", "New part", "Print"))
  expect tab.is_visible(css("dialog"))
  tab.set_printing(true)
  expect not tab.is_visible(css("dialog"))
  expect tab.texts(css(".printed-report li")) == [brackets]
}

type Way = button | shortcut | browser_menu

// Starts to print, and returns the loose ends that the writer is then shown.
fn start_printing(tab: BrowserTab, way: Way) -> Text {
  match way {
    :button => tab.click("Print")
    :shortcut => tab.press("ctrl+p")
    :browser_menu => tab.set_printing(true)
  }

  tab.texts(css("dialog.confirm p, .printed-report li")).join(" ")
}

test "however printing starts, what's being typed counts just as if it had been entered" {
  set_time_limit(240s)
  field = each("Times to do it", "Count of Runner")
  typed = each("3", "1", "0", "")
  tab = open_tab("/")
  tab.type(field, typed)
  tab.press("tab")
  loose_ends = tab.texts(css(".checks li p")).join(" ")
  inventory = tab.texts(css(".contents li"))
  for way in Way.all {
    tab.press("escape")
    if tab.is_enabled("Undo") { tab.click("Undo") }
    tab.type(field, typed)
    expect start_printing(tab, way) == loose_ends
    expect tab.texts(css(".contents li")) == inventory
  }
}

test "a door that's missing from its picture is a loose end, however printing starts" {
  missing = "Not drawn: 1 × Door, in step 2."
  tab = open_sheet(carcass_with([doors(3, 400, 738)]))
  expect tab.texts(css(".checks li p")) == [missing]
  tab.click("Show")
  expect tab.texts(css(".inspector h2")) == ["Step 2"]
  way = each(Way.all)
  expect start_printing(tab, way) == missing
  expect way == :browser_menu or question(tab)[0] == "Print with 1 loose end?"
}

test "a step that's been lifted isn't printed above the one that it needs" {
  tab = open_tab("/")
  tab.click("Remove")
  tab.press_in("Move step 2", "space")
  tab.press("up")
  tab.press("ctrl+p")
  tab.set_printing(true)
  expect tab.bounding_box(css("#step-1")).y < tab.bounding_box(css("#step-2")).y
}

type Hold = step_by_keys | step_by_click | step_by_pointer | block | part

fn start_holding(tab: BrowserTab, hold: Hold) {
  match hold {
    :step_by_keys => {
      tab.press_in("Move step 4", "space")
      return tab.press("up")
    }
    :step_by_click => return tab.click("Move step 4")
    :step_by_pointer => tab.hover("Move step 4")
    :block => tab.hover("Add Step")
    :part => tab.hover("Add Knob")
  }

  tab.pointer_down()
  for y in [100.0, 120.0] { tab.point_at(css("#leaf-0"), 200.0, y) }
}

test "whatever the writer is holding, the paper is laid out as if her hands were empty" {
  set_time_limit(240s)
  (hold, way) = (each(Hold.all), each(Way.shortcut, Way.browser_menu))
  tab = open_tab("/")
  tab.resize(1280, 3000)
  tab.click("Remove")
  tab.set_printing(true)
  at_rest = tab.bounding_boxes(css(".paper, .step"))
  tab.set_printing(false)

  start_holding(tab, hold)
  marks = css(".lifted, .receiving, .accepting")
  expect tab.is_visible(marks)
  _ = start_printing(tab, way)
  tab.set_printing(true)
  expect tab.bounding_boxes(css(".paper, .step")) == at_rest and not tab.is_visible(marks)
}

fn millimeters(pixels: F64) -> F64 { (pixels * 25.4 / 96.0).round() }

// The last 16 mm of A4 are the margin with the foot, which test/paper.mjs reads.
test "the example's pages fill A4, and its screws and ruler are their real size" {
  tab = open_tab("/")
  tab.set_printing(true)
  for box in tab.bounding_boxes(css(".paper")) {
    expect (millimeters(box.width), millimeters(box.height)) == (210.0, 297.0 - 16.0)
  }

  expect millimeters(tab.bounding_box(css(".ruler")).width) == 50.0
  expect tab.bounding_boxes(css("#step-4 .screw .outline")).map(box => millimeters(box.width))
    == [35.0, 30.0]
}
