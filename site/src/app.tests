import test_tabs { css, open_tab, role }

with test_tabs

test "a writer takes a bookcase from a blank sheet to one that's ready to print" {
  tab = open_tab("/")
  tab.click("New")
  tab.click("Blank sheet")
  expect tab.is_visible("How to begin")
  for (place, packed) in [("Side", "2"), ("Shelf", "3")] {
    tab.click("New part")
    tab.type("Where it goes", place)
    tab.type("Packed in the box", packed)
    tab.click("Save part")
  }

  tab.click("New part")
  tab.click("Fastener")
  tab.type("Type", "Dowel")
  tab.click("Save part")

  tab.click("Add Repeated")
  expect tab.is_visible("Drag in parts, tools or something built earlier.")
  tab.type("Makes", "Upright")
  for _ in 0..3 { tab.click("Add Dowel 4 × 30") }
  tab.click("Add Side")
  expect tab.texts(css(".checks li p")) == [
    "Unattached: 2 × Upright, from step 1.",
    "Left over: 3 × Shelf. No step uses it.",
    "Short: 5 × Dowel 4 × 30. The box has 1, and the steps use 6.",
  ]

  tab.click("Pack 6")
  tab.click("Add Step")
  for _ in 0..3 { tab.click("Add Shelf") }
  tab.click(role(:tab, "Built"))
  for _ in 0..3 { tab.click("Add Upright") }
  expect tab.is_visible("Not changed. Step 2 would need 3 × Upright, with only 2 to hand.")
  expect tab.texts(css(".contents li"))
    == ["B 2× Side 800 × 400", "C 3× Shelf 800 × 400", "A 6× Dowel 4 × 30"]
  expect tab.count(css(".cover .solid")) == 5
  expect tab.texts(css(".checks h2")) == ["Ready to print"]
}

test "the bookcase in README.md comes out as it says" {
  set_time_limit(120s)
  tab = open_tab("/")
  tab.click("New")
  tab.click("Blank sheet")
  tab.type("Product name", "Bookcase")
  forms: List<(Text, List<(Text, Text)>, Text)> = [
    ("Panel", [("Where it goes", "Side"), ("Height (mm)", "800"), ("Depth (mm)", "400")], "2"),
    ("Panel", [("Where it goes", "Shelf"), ("Width (mm)", "600"), ("Depth (mm)", "400")], "3"),
    ("Fastener", [("Type", "Dowel"), ("Diameter (mm)", "8"), ("Length (mm)", "30")], "14"),
  ]

  for (family, fields, packed) in forms {
    tab.click("New part")
    tab.click(family)
    for (field, typed) in fields { tab.type(field, typed) }
    tab.type("Packed in the box", packed)
    tab.click("Save part")
  }

  for tile in ["Repeated", "Side", "Dowel 8 × 30"] { tab.click("Add {tile}") }
  tab.type("Count of Dowel 8 × 30", "6")
  tab.type("Makes", "Upright")

  for tile in ["Step", "Shelf", "Shelf", "Shelf"] { tab.click("Add {tile}") }
  tab.click(role(:tab, "Built"))
  for _ in 0..2 { tab.click("Add Upright") }
  tab.type("Makes", "Bookcase")

  expect tab.texts(css(".checks li p"))
    == ["Left over: 2 × Dowel 8 × 30. The box has 14, and the steps use 12."]
  tab.click("Keep as spares")
  expect tab.texts(css(".checks h2")) == ["Ready to print"]

  tab.click("Print")
  expect tab.count(css("dialog")) == 0
  tab.set_printing(true)
  expect tab.texts(css(".panels li")) == ["A 2× Side 800 × 400", "C 3× Shelf 600 × 400"]
  expect tab.texts(css(".bag li")) == ["B 12× +2 spare Dowel 8 × 30"]
  expect tab.count(css(".paper")) == 2
  expect tab.texts(css("#leaf-0 .makes")) == ["Makes 2 × Upright", "Finished: Bookcase"]
}

test "on a phone, everything fits and each panel can be reached" {
  tab = open_tab("/")
  tab.resize(390, 800)
  tab.click("Go to step 6")
  tab.click("Add Wall bracket")
  tab.click("Edit step")
  tab.click("Count of Wall bracket: one more")
  tab.click("Checks")
  expect tab.is_visible("Ready to print")
  expect not tab.overflows_horizontally(css("html, .desk, .paper"))
}

test "the page survives being used at random" {
  set_time_limit(120s)
  open_tab("/").run_random_steps(60)
}
