import json
import test_tabs { css, open_blank_tab, open_tab, wait }
import ../helpers { open_sheet }
import ../rules/draft { Page }
import ../rules/steps { Step }

with test_tabs

test "a burst of typing is one step to undo, and can be redone" {
  tab = open_tab("/")
  tab.type("Product name", "Alder")
  tab.click("Count of Runner: one more")
  tab.press("ctrl+z")
  expect tab.value("Count of Runner") == "4" and tab.value("Product name") == "Alder"
  tab.click("Undo")
  expect tab.texts(css(".cover h2")) == ["Linden four-drawer cabinet"] and tab.is_disabled("Undo")
  tab.click("Redo")
  expect tab.texts(css(".cover h2")) == ["Alder"]
}

test "the sheet is still there after a reload" {
  tab = open_tab("/")
  tab.click("Count of Runner: one less")
  tab.reload()
  expect tab.texts(css(".bag li"))[0] == "B 6× Runner"
}

test "what's saved differs by just the edit, and not at all after a refusal" {
  tab = open_tab("/")
  var expected = cabinet
  expected.pages[0].steps[0].uses[1].count = 3
  tab.click("Count of Runner: one less")
  tab.reload()
  expect tab.stored(:unsent, "sheet") == json.encode(expected)
  tab.click("Times to do it: one less")
  expect tab.is_visible(
    "Not changed. Step 2 would need 2 × Side with runners, with only 1 to hand."
  )
  tab.reload()
  expect tab.stored(:unsent, "sheet") == json.encode(expected)
}

test "a sheet of 40 pages can still be typed in, and given another" {
  var pages = List.filled_by(40, id => Page { id })
  pages[0].steps.push(Step { id: 1 })
  tab = open_sheet(Draft { title: "Long", parts: [], pages })
  tab.type("Instruction", "Begin.")
  tab.click("Add a page")
  expect tab.texts(css(".step-text")) == ["Begin."] and tab.count(css(".empty-page")) == 40
}

test "two tabs share the sheet, and neither can undo the other's work" {
  (first, second) = (open_tab("/"), open_tab("/"))
  first.click("Count of Runner: one more")
  second.click("Count of Runner: one more")
  expect first.value("Count of Runner") == "6" and first.is_disabled("Undo")
}

test "work goes on when the browser has no room to save it" {
  tab = open_tab("/")
  tab.set_storage_full(true)
  tab.click("Count of Runner: one more")
  tab.click("Count of Runner: one more")
  expect tab.texts(css(".bag li"))[0] == "B 12× Runner"
}

test "a tab that slept through another's save doesn't erase it with its next edit" {
  tab = open_tab("/")
  tab.store(:unsent, "sheet", json.encode(Draft { ..cabinet, title: "Alder" }), is_heard: false)
  tab.click("Count of Runner: one more")
  tab.reload()
  expect tab.value("Product name") == "Alder"
}

test "whatever is pressed in a tab that's out of date, the newer sheet is kept and shown" {
  set_time_limit(120s)
  (opener, control, is_heard) = each(
    ("Go to step 1", "Undo", false),
    ("Undo", "Redo", false),
    ("Go to step 1", "Delete step", false),
    ("Go to step 1", "Pack 10", false),
    ("Go to step 1", "Add Step", false),
    ("New part", "Save part", false),
    ("Edit Runner", "Save part", false),
    ("Edit Runner", "Save part", true),
    ("Edit Runner", "Delete part", true),
  )

  tab = open_tab("/")
  tab.click("Count of Runner: one more")
  tab.click(opener)
  var newer = Draft { ..cabinet, title: "Alder" }
  for edit part in newer.parts { part.name += ", oiled" }
  tab.store(:unsent, "sheet", json.encode(newer), is_heard: is_heard)
  tab.click(control)
  expect tab.stored(:unsent, "sheet") == json.encode(newer)
  expect tab.has_text(css(".toasts"), "Not changed. Another tab has changed")
  tab.press("escape")
  expect tab.texts(css(".cover h2")) == ["Alder"]
  expect tab.is_disabled("Undo") and tab.is_disabled("Redo")
}

test "Undo brings back an instruction that was typed over later" {
  tab = open_tab("/")
  tab.type("Instruction", "Fit the runners.")
  wait(10m)
  tab.type("Instruction", "x")
  tab.click("Undo")
  expect tab.value("Instruction") == "Fit the runners."
}

test "in any field, Undo and Redo stop at just the words that the writer paused on" {
  field = each("Product name", "Instruction", "Makes", "Caution")
  tab = open_tab("/")
  versions: List<Text> = [tab.value(field), "Oak", "Oak sides", "", "Ash"]
  for words in versions[1..] {
    tab.type(field, words)
    wait(2s)
  }

  for words in reverse versions[..4] {
    tab.click("Undo")
    expect tab.value(field) == words
  }

  for words in versions[1..] {
    tab.click("Redo")
    expect tab.value(field) == words
  }
}

// A test can't kill the browser, but `:unsent` is the one area that outlasts that.
test "an edit is saved where a crash can't take it" {
  tab = open_tab("/")
  tab.type("Product name", "Alder")
  expect tab.stored(:unsent, "sheet") == json.encode(Draft { ..cabinet, title: "Alder" })
}

test "a sheet that an earlier version kept is carried on with" {
  tab = open_blank_tab()
  tab.store(:local, "sheet", json.encode(Draft { ..cabinet, title: "Alder" }))
  tab.visit("/")
  tab.click("Count of Runner: one less")
  tab.reload()
  expect tab.value("Product name") == "Alder" and tab.value("Count of Runner") == "3"
}

test "the writer is told if that sheet is standing in for a newer one that's damaged" {
  tab = open_tab("/")
  tab.store(:local, "sheet", json.encode(Draft { ..cabinet, title: "Alder" }))
  tab.store(:unsent, "sheet", "not a sheet")
  tab.reload()
  expect tab.value("Product name") == "Alder"
  expect tab.has_text(css(".toasts"), "couldn't be read, so this is an older one.")
}
