// What a writer does on the page, for the tests of several files.
import json
import test_tabs { BrowserTab, open_blank_tab }
import ./rules/draft { Draft }

pub fn open_sheet(draft: Draft) -> BrowserTab {
  tab = open_blank_tab()
  tab.store(:local, "sheet", json.encode(draft))
  tab.visit("/")
  tab
}

// Gives the page a file that has this text, as Open does.
pub fn open_sheet_file(tab: BrowserTab, text: Str) {
  tab.add_file("sheet.json", "application/json", text.bytes)
  tab.type("Open", "sheet.json")
}

// Downloads the hardware bag's list, and closes the parts list again.
pub fn download_bag_list(tab: BrowserTab) -> List<Text> {
  tab.click("Parts list")
  tab.click("Hardware bag list (CSV)")
  tab.click("Close")
  file = tab.downloads().last() else panic("nothing was downloaded")
  file.text().lines().map(line => "{line}")
}

// Lifts a step with the keyboard, presses these arrow keys, and puts it down.
pub fn move_by_keys(tab: BrowserTab, number: Int, arrows: [Str]) {
  tab.press_in("Move step {number}", "space")
  for arrow in arrows { tab.press(arrow) }
  tab.press("space")
}
