import test_tabs { css, open_tab }

with test_tabs

test "the list sets what's packed against what's used, and says where" {
  tab = open_tab("/")
  tab.resize(1280, 1600)
  tab.click(css("#step-4"))
  tab.click("Add Dowel 8 × 30")
  tab.click("Parts list")
  rows = tab.texts(css(".parts-list tbody tr:has(button)"))
  expect rows.size == 18 and rows[0] == "Side A 820 × 420 1 2 2 0"
  expect rows[5] == "Dowel F 8 × 30 2, 4 8 12 4 short"
  expect rows[17] == "Wall bracket 2 0 2"
}

test "the hardware bag's list has what the steps use, and no panels or leftovers" {
  tab = open_tab("/")
  tab.click("Count of Runner: one less")
  tab.click("Parts list")
  tab.click("Hardware bag list (CSV)")
  expect tab.downloads()[0].body.starts_with("\u{feff}")
  expect tab.downloads()[0].text().lines() == [
    "Letter,Part,Size (mm),Count",
    "B,Runner,,6",
    "C,Screw,4 × 14,16",
    "F,Dowel,8 × 30,8",
    "G,Cam lock,,8",
    "J,Nail,1.5 × 20,18",
    "K,Leg,,4",
    "P,Screw,4 × 35,24",
    "R,Screw,4 × 30,16",
    "S,Knob,,8",
  ]
}
