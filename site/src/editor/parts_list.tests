import test_tabs { css, in_row, open_tab }
import ../helpers as page_helpers { download_bag_list, open_sheet }
import ../rules/draft { Draft, Page }
import ../rules/helpers { knob, nails, part, ready_example, step }
import ../rules/parts { Part }

with test_tabs

test "the list sets what's packed against what's used, and says where" {
  tab = open_tab("/")
  tab.resize(1280, 1600)
  tab.click(css("#step-4"))
  tab.click("Add Dowel 8 × 30")
  tab.click("Parts list")
  rows = tab.texts(css(".parts-list tbody tr:has(button)"))
  expect rows.size == 18 and rows[0] == "Side A 820 × 420 1 2 2 0 0"
  expect rows[5] == "Dowel F 8 × 30 2, 4 8 12 0 4 short"
  expect rows[17] == "Wall bracket 2 0 0 2"
}

test "spares have their own column, and aren't left over" {
  (packed, counts) = each((20, "20 18 2 0"), (23, "23 18 2 3"))
  tab = open_sheet(nails(packed: packed, kept: 2))
  tab.resize(1280, 1600)
  tab.click("Parts list")
  expect tab.texts(css(".parts-list th"))[4..] == ["Packed", "Used", "Spare", "Left over"]
  expect tab.texts(css(".parts-list tbody tr:has(button)"))[8] == "Nail J 1.5 × 20 3 {counts}"
}

test "the list goes by letter past Z, and ends with the parts that no step uses" {
  (cap, plug) =
    (Part { ..knob(27, packed: 0), name: "Cap" }, Part { ..knob(28, packed: 3), name: "Plug" })

  others = List.filled_by(26, at => Part { ..knob(at + 1), name: "Clip {at + 1}" })
  uses = others.reversed().map(it => part(it.id, 1))
  pages = [Page { id: 1, steps: [step(1, uses)] }]
  tab = open_sheet(Draft { title: "Clips", parts: [cap, plug] + others, pages })
  tab.resize(1280, 2400)
  expect tab.texts("Add Cap") == ["Cap none left"] and tab.texts("Add Plug") == ["Plug 3 left"]
  expect tab.texts(css(".checks li p")) == ["Left over: 3 × Plug. No step uses it."]
  tab.click("Parts list")
  expect tab.texts(css(".parts-list .letter")).join(" ")
    == "A B C D E F G H J K L M N P Q R S T U V W X Y Z AA AB"
  expect tab.texts(css(".parts-list tbody button"))[22..]
    == ["Clip 4", "Clip 3", "Clip 2", "Clip 1", "Cap", "Plug"]
}

test "the hardware bag's list has what the steps use, and no panels or leftovers" {
  tab = open_tab("/")
  tab.click("Count of Runner: one less")
  expect download_bag_list(tab) == [
    "Letter,Part,Size (mm),Count,Spare,To pack,Type",
    "B,Runner,,6,0,6,Drawer runner",
    "C,Screw,4 × 14,16,0,16,Pan-head screw",
    "F,Dowel,8 × 30,8,0,8,Dowel",
    "G,Cam lock,,8,0,8,Cam lock",
    "J,Nail,1.5 × 20,18,0,18,Nail",
    "K,Leg,,4,0,4,Leg",
    "P,Screw,4 × 35,24,0,24,Countersunk screw",
    "R,Screw,4 × 30,16,0,16,Countersunk screw",
    "S,Knob,,8,0,8,Knob",
  ]
  expect tab.downloads()[0].body.starts_with("\u{feff}")
}

test "the packer is told to pack the spares, and not what's only left over" {
  (kept, row) = each((0, "J,Nail,1.5 × 20,18,0,18,Nail"), (2, "J,Nail,1.5 × 20,18,2,20,Nail"))
  tab = open_sheet(nails(kept: kept))
  rows = download_bag_list(tab)
  expect rows.size == 10 and rows[1] == "B,Runner,,8,0,8,Drawer runner" and rows[5] == row
}

test "the reader and the packer are told of the same spares when a step's count changes" {
  (count, line, row) = each(
    ("15", "J 15× +2 spare Nail 1.5 × 20", "J,Nail,1.5 × 20,15,2,17,Nail"),
    ("19", "J 19× +1 spare Nail 1.5 × 20", "J,Nail,1.5 × 20,19,1,20,Nail"),
    ("21", "J 21× Nail 1.5 × 20", "J,Nail,1.5 × 20,21,0,21,Nail"),
  )

  tab = open_sheet(nails(kept: 2))
  tab.click("Go to step 3")
  tab.type("Count of Nail 1.5 × 20", count)
  tab.press("enter")
  expect tab.texts(css(".bag li"))[4] == line
  expect download_bag_list(tab)[5] == row
}

test "the packer can tell two screws of one name and size apart by their types" {
  tab = open_sheet(ready_example())
  tab.click("Edit Screw 4 × 14")
  tab.type("Length (mm)", "35")
  tab.click("Save part")
  rows = download_bag_list(tab)
  expect rows.size == 10 and rows[0] == "Letter,Part,Size (mm),Count,Spare,To pack,Type"
  expect [1, 2, 5, 7].map(at => rows[at]) == [
    "B,Runner,,8,0,8,Drawer runner",
    "C,Screw,4 × 35,16,0,16,Pan-head screw",
    "J,Nail,1.5 × 20,18,0,18,Nail",
    "P,Screw,4 × 35,24,0,24,Countersunk screw",
  ]

  tab.click("Parts list")
  tab.click(in_row("C", "Screw"))
  tab.type("Type", "Bolt")
  tab.click("Save part")
  tab.click("Close")
  expect download_bag_list(tab)[2] == "C,Screw,4 × 35,16,0,16,Bolt"
}
