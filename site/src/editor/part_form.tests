import test_tabs { css, open_tab }

with test_tabs

test "a new screw is compared with those that it looks like, once a step uses it" {
  tab = open_tab("/")
  tab.click("New part")
  tab.click("Fastener")
  tab.type("Diameter (mm)", "3.5")
  tab.type("Length (mm)", "16")
  tab.click("Save part")
  expect tab.texts(css("#step-1 .lookalikes p")) == []
  tab.click("Add Countersunk screw 3.5 × 16")
  expect tab.texts(css("#step-1 .lookalikes p"))
    == ["C is 2 mm shorter and 0.5 mm thicker than D, and has a different head."]
  expect tab.texts(css("#step-1 .screw")) == ["C ✓", "D ✓"]
}

test "a screw that's made much longer needs no comparison" {
  tab = open_tab("/")
  tab.click("Edit Screw 4 × 35")
  tab.type("Length (mm)", "50")
  tab.click("Save part")
  expect tab.texts(css(".bag li"))[6] == "P 24× Screw 4 × 50" and tab.count(css(".lookalikes")) == 0
}

test "a form with a bad size isn't saved, and Cancel forgets it" {
  set_time_limit(120s)
  tab = open_tab("/")
  tab.click("Edit Side")
  tab.type("Height (mm)", each("", "0", "tall"))
  tab.click("Save part")
  tab.click("Cancel")
  expect tab.is_disabled("Undo")
  tab.click("Edit Side")
  expect tab.value("Height (mm)") == "820"
}

test "deleting a part takes it out of its steps and the inventory" {
  tab = open_tab("/")
  tab.click("Edit Runner")
  tab.click("Delete part")
  expect tab.is_visible("Runner was also taken out of the steps that used it.")
  expect tab.texts(css("#step-1 .callout li")) == ["A Side 1×", "B Screw 4 × 14 8×"]
  expect tab.texts(css(".bag h3")) == ["Hardware bag 102 pieces"]
}

test "a form that was left open doesn't save over a new part that has taken its part's id" {
  (tab, other) = (open_tab("/"), open_tab("/"))
  tab.click("Edit Wall bracket")
  other.click("Remove")
  other.click("New part")
  other.type("Name", "Plinth")
  other.click("Save part")
  other.click("Add Plinth")
  tab.click("Save part")
  expect other.texts(css("#step-1 .callout li")).last() == "D Plinth 1×"
}
