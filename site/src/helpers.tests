import json
import test_tabs { BrowserTab, open_blank_tab }
import ./rules/draft { Draft }

pub fn open_sheet(draft: Draft) -> BrowserTab {
  tab = open_blank_tab()
  tab.store(:local, "sheet", json.encode(draft))
  tab.visit("/")
  tab
}
