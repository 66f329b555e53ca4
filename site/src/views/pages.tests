// Helpers for page tests.
import json
import test_tabs { BrowserTab, css, open_tab }
import ../rules/logbook { Logbook }
import ./lettering { Lettering }

// Every label fits. A test that leaves this out has to run in Chromium, which is slower.
pub data NarrowLettering {}

pub NarrowLettering is Lettering {
  fn widths(self, labels: [Text]) -> List<F64> { labels.map(_ => 0.0) }
}

// Opens the page with a logbook already saved.
pub fn open_with(book: Logbook) -> BrowserTab { open_with_text(json.encode(book)) }

// The same, for JSON that the page itself wouldn't write.
pub fn open_with_text(book: Str) -> BrowserTab {
  tab = open_tab("/")
  tab.store(:unsent, "fiber-log", "\{\"book\":{book},\"is_example\":false}")
  tab
}

pub fn texts(tab: BrowserTab, selector: Str) -> List<Text> { tab.texts(css(selector)) }

pub fn headlines(book: Logbook) -> List<Text> { texts(open_with(book), ".finding h3") }

pub fn drops_to(names: [Str]) -> List<Text> { names.map(name => "Suspect the drop to {name}") }

// Opens the form for a reading, and fills it in without saving.
pub fn fill_reading(tab: BrowserTab, name: Str, level: Str) {
  tab.click("Log reading")
  tab.type("Home or box", name)
  tab.type("Level in dBm", level)
}

pub fn log_reading(tab: BrowserTab, name: Str, level: Str) {
  fill_reading(tab, name, level)
  tab.click("Save")
}

pub fn pick_from_menu(tab: BrowserTab, item: Str) {
  tab.click("Menu")
  tab.click(item)
}

// Picks from the menu of the selected point.
pub fn choose(tab: BrowserTab, command: Str) {
  tab.click("More for this point")
  tab.click(command)
}

pub fn drop_backup(tab: BrowserTab, contents: [u8]) {
  pick_from_menu(tab, "Back up or restore")
  tab.add_file("log.json", "application/json", contents)
  tab.drop_files(css(".drop-zone"), ["log.json"])
}
