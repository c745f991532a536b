import test_tabs { TabStorageArea, css, open_tab }
import ../helpers as page_helpers { open_sheet, open_sheet_file }
import ../rules/helpers { nails }

with test_tabs

test "a saved file opens in another browser" {
  tab = open_tab("/")
  tab.click("Count of Runner: one more")
  tab.click("Save file")
  other = open_tab("/", browser: "other")
  open_sheet_file(other, tab.downloads()[0].text())
  expect other.texts(css(".bag li"))[0] == "B 10× Runner"
}

test "a saved file has its spares, and one from before there were any has them left over" {
  tab = open_sheet(nails(kept: 2))
  tab.click("Save file")
  saved = tab.downloads()[0].text()
  older = saved.replace(`,"kept":0`, "").replace(`,"kept":2`, "")
  expect not older.contains("kept")
  (file, line, loose_ends) = each(
    (saved, "J 18× +2 spare Nail 1.5 × 20", ""),
    (
      older,
      "J 18× Nail 1.5 × 20",
      "Left over: 2 × Nail 1.5 × 20. The box has 20, and the steps use 18.",
    ),
  )

  other = open_tab("/", browser: "other")
  open_sheet_file(other, file)
  expect other.texts(css(".bag li"))[4] == line
  expect other.texts(css(".checks li p")).join(" ") == loose_ends
}

test "a file that breaks the order of assembly isn't opened" {
  tab = open_tab("/")
  open_sheet_file(tab, json.encode(cabinet).replace(`"repeat":2`, `"repeat":1`))
  expect tab.is_visible(
    "That file wasn't opened. Step 2 would need 2 × Side with runners, with only 1 to hand."
  )
  expect tab.is_disabled("Undo")
}

test "starting over asks first if there's work to lose, and can be undone" {
  tab = open_tab("/")
  tab.type("Product name", "Alder")
  for answer in ["Cancel", "Replace"] {
    expect tab.texts(css(".cover h2")) == ["Alder"]
    tab.click("New")
    tab.click("Blank sheet")
    tab.click(answer)
  }

  expect tab.texts(css(".checks li")) == ["There are no steps yet."]
  tab.click("Undo")
  expect tab.texts(css(".cover h2")) == ["Alder"]
}

test "the writer is told if what the browser kept is damaged" {
  tab = open_tab("/")
  tab.store(each(TabStorageArea.unsent, TabStorageArea.local), "sheet", "not a sheet")
  tab.reload()
  expect tab.is_visible(
    "The sheet that this browser kept couldn't be read, so this is the example."
  )
}
