import test_tabs { css, open_tab, role }

with test_tabs

test "a writer takes a bookcase from a blank sheet to one that's ready to print" {
  tab = open_tab("/")
  tab.click("New")
  tab.click("Blank sheet")
  expect tab.is_visible("How to begin")
  for (place, packed) in [("Side", "2"), ("Shelf", "3")] {
    tab.click("New part")
    tab.type("Where it goes", place)
    tab.type("Packed in the box", packed)
    tab.click("Save part")
  }

  tab.click("New part")
  tab.click("Fastener")
  tab.type("Type", "Dowel")
  tab.click("Save part")

  tab.click("Add Repeated")
  expect tab.is_visible("Drag in parts, tools or something built earlier.")
  tab.type("Makes", "Upright")
  for _ in 0..3 { tab.click("Add Dowel 4 × 30") }
  tab.click("Add Side")
  expect tab.texts(css(".checks li p")) == [
    "Unattached: 2 × Upright, from step 1.",
    "Left over: 3 × Shelf. No step uses it.",
    "Short: 5 × Dowel 4 × 30. The box has 1, and the steps use 6.",
  ]

  tab.click("Pack 6")
  tab.click("Add Step")
  for _ in 0..3 { tab.click("Add Shelf") }
  tab.click(role(:tab, "Built"))
  for _ in 0..3 { tab.click("Add Upright") }
  expect tab.is_visible("Not changed. Step 2 would need 3 × Upright, with only 2 to hand.")
  expect tab.texts(css(".contents li"))
    == ["B 2× Side 800 × 400", "C 3× Shelf 800 × 400", "A 6× Dowel 4 × 30"]
  expect tab.count(css(".cover .solid")) == 5
  expect tab.texts(css(".checks h2")) == ["Ready to print"]
}

test "on a phone, everything fits and each panel can be reached" {
  tab = open_tab("/")
  tab.resize(390, 800)
  tab.click("Go to step 6")
  tab.click("Add Wall bracket")
  tab.click("Edit step")
  tab.click("Count of Wall bracket: one more")
  tab.click("Checks")
  expect tab.is_visible("Ready to print")
  expect not tab.overflows_horizontally(css("html, .desk, .paper"))
}

test "the page survives being used at random" {
  set_time_limit(120s)
  open_tab("/").run_random_steps(60)
}
