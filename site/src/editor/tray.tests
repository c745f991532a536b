import test_tabs { css, open_tab, role }
import ../helpers as page_helpers { open_sheet }
import ../rules/helpers { add_part, carcass_with, doors, nails, one_step, panel }

with test_tabs

test "a click adds a part to the selected step, and its tile counts down" {
  tab = open_tab("/")
  tab.click(css("#step-6"))
  expect tab.texts("Add Wall bracket") == ["Wall bracket 2 left"]
  for _ in 0..2 { tab.click("Add Wall bracket") }
  expect tab.texts("Add Wall bracket") == ["Wall bracket T none left"]
  tab.click("Add Wall bracket")
  expect tab.texts("Add Wall bracket") == ["Wall bracket T 1 short"]
  expect tab.texts(css("#step-6 .callout li")).last() == "T Wall bracket 3×"
}

test "a tile tells spares from what's left, and gives them up to the steps before it's short" {
  tab = open_sheet(nails(packed: 21, kept: 2))
  tab.click("Go to step 3")
  for words in ["1 left 2 spare", "2 spare", "1 spare", "none left", "1 short"] {
    expect tab.texts("Add Nail 1.5 × 20") == ["Nail 1.5 × 20 J {words}"]
    tab.click("Add Nail 1.5 × 20")
  }
}

test "a tool that's added twice is listed once" {
  tab = open_tab("/")
  tab.click(role(:tab, "Tools"))
  tab.double_click("Add Drill")
  expect tab.texts(css("#step-1 .tool")) == ["Cross screwdriver", "Drill"]
}

test "a subassembly is refused before it's built and after it's used up" {
  tab = open_tab("/")
  tab.click(role(:tab, "Built"))
  expect tab.texts(css(".shelf .tile"))[4..] == ["Drawer 5 used up", "Cabinet 6 1 left"]
  tab.click("Add Cabinet")
  expect tab.is_visible("Not changed. Cabinet would be used before it's built.")
  tab.click(css("#step-6"))
  tab.click("Add Frame")
  expect tab.is_visible("Not changed. Step 6 would need 1 × Frame, which is used up by step 3.")
  expect tab.is_disabled("Undo")
}

test "a block goes after the selected step, and starts a page when the last is full" {
  tab = open_tab("/")
  tab.click(css("#step-6"))
  tab.click("Add Warning")
  tab.click("Add Repeated")
  expect tab.texts(css("#leaf-2 h3")) == ["5", "6", "7"] and tab.texts(css("#leaf-3 h3")) == ["8"]
  expect tab.texts(css("#step-7 .caution")) == ["Read this before you go on."]
  expect tab.texts(css("#step-8 .repeat")) == ["2×"]
}

test "panels have their sizes for just as long as they share a name" {
  var draft = one_step()
  add_part(edit draft, 2, "Side", panel(:side, 720, 400))
  add_part(edit draft, 2, "Side", panel(:side, 140, 370))
  add_part(edit draft, 1, "Base", panel(:bottom, 764, 400))
  draft.parts[1].packed = 4
  draft.parts[2].packed = 2
  tab = open_sheet(draft)
  expect tab.texts(css(".checks li p")) == [
    "Left over: 2 × Side 140 × 370. The box has 4, and the steps use 2.",
    "Left over: 1 × Base. The box has 2, and the steps use 1.",
  ]
  names = [css(".part-tile .name"), css(".callout .what"), css(".uses .name")]
  for place in names {
    expect tab.texts(place) == ["Side 720 × 400", "Side 140 × 370", "Base"]
  }

  expect tab.texts(css(".panels .what")) == ["Side 720 × 400", "Side 140 × 370", "Base 764 × 400"]

  tab.click("Edit Side 140 × 370")
  tab.type("Name", "Drawer side")
  tab.click("Save part")
  for place in names { expect tab.texts(place) == ["Side", "Drawer side", "Base"] }
}

type Doing = looking | carrying | deleting | printing

test "wherever a name that panels share is shown, a size follows it" {
  var draft = carcass_with([doors(3, 400, 738)])
  for edit part in draft.parts { part.name = "Board" }
  draft.parts[0].packed = 3
  draft.parts[1].packed = 0
  tab = open_sheet(draft)
  match each(Doing.all) {
    :looking => tab.click("Go to step 2")
    :carrying => {
      tab.hover(css(".part-tile:last-child .tile"))
      tab.pointer_down()
      for y in [100.0, 120.0] { tab.point_at(css("#desk"), 200.0, y) }
      expect tab.is_visible(css(".carried"))
    }
    :deleting => {
      tab.click(css(".part-tile:last-child .edit-part"))
      tab.click("Delete part")
      expect tab.has_text(css(".toasts"), "was also taken out")
    }
    :printing => tab.set_printing(true)
  }

  followers = tab.screen().replace(" | ", " ").split_text("Board").list()[1..]
  expect followers.size > draft.parts.size
  for text in followers {
    expect draft.parts.any(part => text.starts_with(" {part.size()}"))
  }
}
