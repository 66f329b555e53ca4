// Helpers for page tests.
import json
import test_tabs { BrowserTab, css, open_tab }
import ../rules/logbook { Logbook }
import ./lettering { Lettering }

// Every label fits. A test that leaves this out has to run in Chromium, which is slower.
pub data NarrowLettering {}

pub NarrowLettering is Lettering {
  fn widths(self, labels: [Text]) -> List<F64> { labels.map(_ => 0.0) }
}

// Opens the page with a logbook already saved.
pub fn open_with(book: Logbook) -> BrowserTab { open_with_text(json.encode(book)) }

// The same, for JSON that the page itself wouldn't write.
pub fn open_with_text(book: Str) -> BrowserTab {
  tab = open_tab("/")
  tab.store(:unsent, "fiber-log", "\{\"book\":{book},\"is_example\":false}")
  tab
}

pub fn texts(tab: BrowserTab, selector: Str) -> List<Text> { tab.texts(css(selector)) }

// The headline of each finding's card, in order.
pub fn headlines(tab: BrowserTab) -> List<Text> { texts(tab, ".finding h3") }

pub fn headlines_for(book: Logbook) -> List<Text> { headlines(open_with(book)) }

pub fn drops_to(names: [Str]) -> List<Text> { names.map(name => "Suspect the drop to {name}") }

// Opens the form for a reading, and fills it in without saving.
pub fn fill_reading(tab: BrowserTab, name: Str, level: Str) {
  tab.click("Log reading")
  tab.type("Home or box", name)
  tab.type("Level in dBm", level)
}

pub fn log_reading(tab: BrowserTab, name: Str, level: Str) {
  fill_reading(tab, name, level)
  tab.click("Save")
}

pub fn pick_from_menu(tab: BrowserTab, item: Str) {
  tab.click("Menu")
  tab.click(item)
}

// Picks a point on the map. `point` is its name, or else its whole label, such as "Rocha: Faded",
// which checks its status too. The helpers below take either.
pub fn pick(tab: BrowserTab, point: Str) {
  tab.click(css(".marker:is([aria-label^='{point}:'], [aria-label='{point}'])"))
}

fn pick_from_menu_of(tab: BrowserTab, point: Str, item: Str) {
  pick(tab, point)
  tab.click("More for this point")
  tab.click(item)
}

// Finishes the open form for a point.
pub fn save_as(tab: BrowserTab, name: Str) {
  tab.type("Name", name)
  tab.click("Save")
}

pub fn add_home(tab: BrowserTab, feeder: Str, name: Str) {
  pick(tab, feeder)
  tab.click("Add home")
  save_as(tab, name)
}

pub fn add_box(tab: BrowserTab, feeder: Str, name: Str) {
  pick_from_menu_of(tab, feeder, "Add a box beyond it")
  save_as(tab, name)
}

pub fn begin_correcting(tab: BrowserTab, point: Str) {
  pick_from_menu_of(tab, point, "Edit or move")
}

pub fn correct(tab: BrowserTab, point: Str, field: Str, value: Str) {
  begin_correcting(tab, point)
  tab.type(field, value)
  tab.click("Save")
}

pub fn ask_to_remove(tab: BrowserTab, point: Str) { pick_from_menu_of(tab, point, "Remove") }

pub fn remove(tab: BrowserTab, point: Str) {
  ask_to_remove(tab, point)
  tab.click("Remove")
}

pub fn download_backup(tab: BrowserTab) -> Text {
  pick_from_menu(tab, "Back up or restore")
  tab.click("Download a backup")
  (tab.downloads().last() else panic("nothing was downloaded")).text()
}

pub fn drop_backup(tab: BrowserTab, contents: [u8]) {
  pick_from_menu(tab, "Back up or restore")
  tab.add_file("log.json", "application/json", contents)
  tab.drop_files(css(".drop-zone"), ["log.json"])
}

pub fn restore_backup(tab: BrowserTab, contents: [u8]) {
  drop_backup(tab, contents)
  tab.click("Restore")
}

// Takes the tab's log to a browser that shares no storage with it, and returns the tab there.
pub fn restore_in_another_browser(tab: BrowserTab) -> BrowserTab {
  other = open_tab("/", browser: "phone")
  restore_backup(other, download_backup(tab))
  other
}
