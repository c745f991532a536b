import test_tabs { css, open_tab }

with test_tabs

test "changing a repeated step's count changes the hardware bag four times as much" {
  tab = open_tab("/")
  tab.click(css("#step-4"))
  tab.click("Count of Screw 4 × 35: one more")
  expect tab.texts(css("#step-4 .callout li"))[3] == "P Screw 4 × 35 7×"
  expect tab.texts(css(".bag li"))[6] == "P 28× Screw 4 × 35"
  tab.click("Times to do it: one more")
  expect tab.texts(css(".bag li"))[6] == "P 35× Screw 4 × 35"
}

test "taking a part out moves the later letters up, and a tool leaves the cover" {
  tab = open_tab("/")
  tab.click(css("#step-3"))
  tab.click("Take out Back")
  tab.click("Take out Hammer")
  expect tab.texts(css("#step-3 .callout li")) == ["2 Frame 1×", "H Nail 1.5 × 20 18×", "J Leg 4×"]
  expect tab.texts(css(".bag-notes .note")) == ["N is 5 mm longer than Q."]
  expect tab.texts(css(".tools-needed li"))
    == ["Cross screwdriver", "Flat screwdriver", "Second person"]
}

test "making fewer drawers than a later step fits is refused, and the field goes back" {
  tab = open_tab("/")
  tab.click(css("#step-5"))
  tab.type("Times to do it", "3")
  tab.press("enter")
  expect tab.is_visible("Not changed. Step 6 would need 4 × Drawer, with only 3 to hand.")
  expect tab.value("Times to do it") == "4" and tab.is_disabled("Undo")
}

test "a count that's out of range changes nothing" {
  tab = open_tab("/")
  tab.type("Count of Runner", each("0", "1000"))
  tab.press("enter")
  expect tab.is_visible("A step uses from 1 to 999 of a thing.")
  expect tab.value("Count of Runner") == "4"
}

test "a count that's left half entered goes to its own step, and not the next one picked" {
  tab = open_tab("/")
  tab.type("Times to do it", "3")
  tab.click(css("#step-2"))
  expect tab.texts(css(".makes"))[..2] == ["Makes 3 × Side with runners", "Makes 1 × Frame"]
}

test "words show on the page as they're typed, and a new name follows its subassembly" {
  tab = open_tab("/")
  tab.type("Instruction", "Fit the runners.")
  tab.type("Caution", "Sharp edges.")
  tab.type("Makes", "Gable")
  expect tab.texts(css("#step-1 :is(.step-text, .caution)")) == ["Fit the runners.", "Sharp edges."]
  expect tab.texts(css("#step-2 .callout li"))[0] == "1 Gable 2×"
}
