import json
import test_tabs { BrowserTab, css, open_tab, role }
import ../helpers as page_helpers { move_by_keys, open_sheet, open_sheet_file }
import ../rules/example { cabinet }
import ../rules/helpers { cupboard }

with test_tabs

test "changing a repeated step's count changes the hardware bag four times as much" {
  tab = open_tab("/")
  tab.click(css("#step-4"))
  tab.click("Count of Screw 4 × 35: one more")
  expect tab.texts(css("#step-4 .callout li"))[3] == "P Screw 4 × 35 7×"
  expect tab.texts(css(".bag li"))[6] == "P 28× Screw 4 × 35"
  tab.click("Times to do it: one more")
  expect tab.texts(css(".bag li"))[6] == "P 35× Screw 4 × 35"
}

test "taking a part out moves the later letters up, and a tool leaves the cover" {
  tab = open_tab("/")
  tab.click(css("#step-3"))
  tab.click("Take out Back")
  tab.click("Take out Hammer")
  expect tab.texts(css("#step-3 .callout li")) == ["2 Frame 1×", "H Nail 1.5 × 20 18×", "J Leg 4×"]
  expect tab.texts(css(".bag-notes .note")) == ["N is 5 mm longer than Q."]
  expect tab.texts(css(".tools-needed li"))
    == ["Cross screwdriver", "Flat screwdriver", "Second person"]
}

test "making fewer drawers than a later step fits is refused, and the field goes back" {
  tab = open_tab("/")
  tab.click(css("#step-5"))
  tab.type("Times to do it", "3")
  tab.press("enter")
  expect tab.is_visible("Not changed. Step 6 would need 4 × Drawer, with only 3 to hand.")
  expect tab.value("Times to do it") == "4" and tab.is_disabled("Undo")
}

test "a count that's out of range changes nothing" {
  tab = open_tab("/")
  tab.type("Count of Runner", each("0", "1000"))
  tab.press("enter")
  expect tab.is_visible("A step uses from 1 to 999 of a thing.")
  expect tab.value("Count of Runner") == "4"
}

test "a count that's left half entered goes to its own step, and not the next one picked" {
  tab = open_tab("/")
  tab.type("Times to do it", "3")
  tab.click(css("#step-2"))
  expect tab.texts(css(".makes"))[..2] == ["Makes 3 × Side with runners", "Makes 1 × Frame"]
}

test "words show on the page as they're typed, and a new name follows its subassembly" {
  tab = open_tab("/")
  tab.type("Instruction", "Fit the runners.")
  tab.type("Caution", "Sharp edges.")
  tab.type("Makes", "Gable")
  expect tab.texts(css("#step-1 :is(.step-text, .caution)")) == ["Fit the runners.", "Sharp edges."]
  expect tab.texts(css("#step-2 .callout li"))[0] == "1 Gable 2×"
}

fn offered(tab: BrowserTab) -> List<Text> { tab.texts(css(".inspector option")) }
fn report(tab: BrowserTab) -> List<Text> { tab.texts(css(".checks li p")) }

fn work_on(tab: BrowserTab, number: Int, name: Str) {
  tab.click("Go to step {number}")
  tab.type("Works on", name)
}

fn enter(tab: BrowserTab, field: Str, number: Int) {
  tab.type(field, "{number}")
  tab.press("enter")
}

test "a working step has no Makes, and can neither outrun its doors nor use its cupboard" {
  tab = open_sheet(cupboard())
  expect tab.count(css(".makes-fields label")) == 1
  tab.click("Go to step 3")
  expect tab.count(css(".makes-fields label")) == 0
  enter(tab, "Times to do it", 3)
  expect tab.is_visible("Not changed. Step 3 would need 3 × Hinged door, with only 2 to hand.")
  tab.click(role(:tab, "Built"))
  tab.click("Add Cupboard")
  expect tab.is_visible("Not changed. Cupboard can't be used in a step that works on it.")
  expect tab.is_disabled("Undo")
}

test "a step that works on the frame is added midway and deleted again, with no rewiring" {
  set_time_limit(120s)
  tab = open_tab("/")
  tab.click("Go to step 2")
  tab.click("Add Step")
  expect offered(tab) == ["Nothing", "Frame"]
  tab.type("Works on", "Frame")
  for _ in 0..2 { tab.click("Add Wall bracket") }
  expect tab.texts(css(".checks h2")) == ["Ready to print"]
  expect tab.texts(css("#step-3 .callout li")) == ["H Wall bracket 2×"]
  expect tab.texts(css("#step-4 .callout li"))[..2] == ["2 Frame 1×", "J Back 1×"]
  move_by_keys(tab, 3, ["up"])
  expect tab.is_visible("Not changed. Frame would be worked on before it's built.")
  move_by_keys(tab, 3, ["right", "up"])  // That's to the end of the next page, and then up one.
  expect tab.is_visible("Not changed. Frame would be worked on after it's been used.")
  tab.click("Delete step")
  expect tab.stored(:unsent, "sheet") == json.encode(cabinet)
}

test "three conversions change no count or letter, and take three undos" {
  set_time_limit(120s)
  tab = open_tab("/")
  inventory = tab.texts(css(".contents li"))
  for (number, name) in [(3, "Frame"), (5, "Drawer box"), (6, "Frame")] {
    work_on(tab, number, name)
    expect tab.value("Times to do it") == "1" and tab.texts(css(".contents li")) == inventory
  }

  expect tab.texts(css("#step-5 .repeat")) == ["4×"]
  expect tab.texts(css(".worked-on"))
    == ["2 On Frame", "4 On each of the 4 × Drawer box", "2 On Frame"]
  expect tab.texts(css("#step-6 :is(li, .makes)")) == ["4 Drawer box 4×", "Finished: Frame"]

  // The frame has four panels and eight runners, and then its back and four legs too.
  expect [3, 6].map(number => tab.count(css("#step-{number} .worked-on .solid"))) == [12, 17]
  tab.click(role(:tab, "Built"))
  expect tab.texts(css(".shelf .tile .name")) == ["Side with runners", "Frame", "Drawer box"]
  for _ in 0..3 { tab.click("Undo") }
  expect tab.stored(:unsent, "sheet") == json.encode(cabinet) and tab.is_disabled("Undo")
}

test "a working step's rounds follow the number built, and its own times" {
  set_time_limit(120s)
  tab = open_tab("/")
  for (number, name) in [(3, "Frame"), (5, "Drawer box"), (6, "Frame")] {
    work_on(tab, number, name)
  }

  enter(tab, "Count of Drawer box", 3)
  tab.click("Go to step 4")
  enter(tab, "Times to do it", 3)
  expect tab.texts(css("#step-5 .repeat")) == ["3×"]
  expect tab.texts(css(".panels li")).last() == "Q 3× Drawer front 696 × 194"
  expect tab.texts(css(".bag li"))[7..] == ["R 12× Screw 4 × 30", "S 6× Knob"]
  expect report(tab).has("Left over: 2 × Knob. The box has 8, and the steps use 6.")
  tab.click("Go to step 5")
  enter(tab, "Times to do it", 2)
  expect tab.texts(css("#step-5 :is(.repeat, .worked-on)"))
    == ["6×", "4 On each of the 3 × Drawer box, 2 times"]
  expect tab.texts(css("#step-5 .callout li")).last() == "S Knob 2×"
  expect report(tab).has("Short: 4 × Knob. The box has 8, and the steps use 12.")
}

test "a choice that would leave a later step short is refused, and the field goes back" {
  tab = open_tab("/")
  tab.click("Go to step 2")
  expect offered(tab) == ["Nothing"]
  work_on(tab, 4, "Carcass")
  expect tab.is_visible(
    "Not changed. Step 5 would need 4 × Drawer box, and step 4 would no longer build it."
  )
  expect tab.value("Works on") == "" and tab.is_disabled("Undo")
}

test "going back to Nothing brings back the step's own name, and not what it used" {
  tab = open_tab("/")
  work_on(tab, 6, "Carcass")
  tab.type("Works on", "Nothing")
  expect tab.value("Makes") == "Cabinet" and tab.texts(css("#step-6 li")) == ["5 Drawer 4×"]
}

test "two things with one name are offered with their steps' numbers" {
  var draft = cupboard()
  draft.pages[0].steps[1].makes = "Cupboard"
  tab = open_sheet(draft)
  tab.click("Go to step 3")
  tab.click("Take out Cupboard")
  expect offered(tab) == ["Nothing", "Cupboard, from step 1", "Cupboard, from step 2"]
}

test "deleting the cupboard's first step leaves its last one ordinary, until that's undone" {
  tab = open_sheet(cupboard())
  tab.click("Delete step")
  expect tab.is_visible("The steps that worked on Cupboard now work on nothing.")
  expect tab.texts(css("#step-2 .makes")) == ["Makes 2 × Assembly 2"]
  expect report(tab) == [
    "Unattached: 2 × Assembly 2, from step 2.",
    "Left over: 2 × Side. No step uses it.",
    "Left over: 1 × Bottom. No step uses it.",
    "Left over: 1 × Top. No step uses it.",
    "Left over: 1 × Back. No step uses it.",
  ]

  tab.click("Undo")
  expect tab.stored(:unsent, "sheet") == json.encode(cupboard())
}

test "a last step that only stands the cupboard up finishes it, after a reload and in a file too" {
  set_time_limit(120s)
  tab = open_sheet(cupboard())
  tab.click("Go to step 3")
  tab.click("Add Step")
  expect tab.count(css(".selectable .hint")) == 1
  tab.type("Works on", "Cupboard")
  expect report(tab) == ["Step 4 is blank."] and tab.count(css(".selectable .hint")) == 0
  tab.type("Instruction", "Stand it upright.")
  tab.click("Save file")
  other = open_tab("/", browser: "other")
  open_sheet_file(other, tab.downloads()[0].text())
  tab.reload()
  for it in [tab, other] {
    expect it.texts(css(".checks h2")) == ["Ready to print"]
    expect it.count(css("#step-4 .exploded .solid")) == 11 and it.count(css("#step-3 .makes")) == 0
    expect it.texts(css("#step-4 :is(.step-text, .worked-on, .makes)"))
      == ["Stand it upright.", "1 On Cupboard", "Finished: Cupboard"]
  }

  tab.click("Go to step 3")
  tab.click("Delete step")
  expect report(tab) == [
    "Unattached: 2 × Hinged door, from step 2.",
    "Left over: 8 × Screw 4 × 16. No step uses it.",
  ]
}
