// Helpers for page tests.
import json
import test_tabs { BrowserTab, css, open_blank_tab }
import ../rules/logbook { Logbook }

// Opens the page with a logbook already saved.
pub fn open_with(book: Logbook) -> BrowserTab {
  tab = open_blank_tab()
  tab.store(:local, "fiber-log", "\{\"book\":{json.encode(book)},\"is_example\":false}")
  tab.visit("/")
  tab
}

pub fn texts(tab: BrowserTab, selector: Str) -> List<Text> { tab.texts(css(selector)) }
