// A repair of a box's outputs, as the page logs and shows it.
import csv
import test_tabs { BrowserTab, css, open_tab, role }
import ../rules/fixtures { lettered_bad_outputs, log_at }
import ../rules/network { Details }
import ./lettering { Lettering }
import ./pages {
  NarrowLettering, headlines, log_reading, open_with, open_with_text, pick, restore_backup,
  restore_in_another_browser, texts,
}

with test_tabs, Lettering = NarrowLettering {}

const picker = "Repaired at, or on the cable into"

// The page wrote this before outputs could be repaired. It's `lettered_bad_outputs`, with a repair
// at CTO1.
const old_backup: Str = embed "before_outputs.json"

fn repaired(tab: BrowserTab) -> List<Text> { texts(tab, ".marker.repaired .name") }

test "a repair at a box is of the cable or the box, unless its outputs are chosen" {
  tab = open_with(lettered_bad_outputs())
  pick(tab, "CTO1: Normal")
  tab.click("Log a repair here")
  expect tab.is_checked("The cable or the box")
  expect texts(tab, ".preview")
    == ["Starts a new baseline for CTO1, A, B, C, and D, and for no other point."]
  tab.click("Its outputs only")
  expect texts(tab, ".preview")
    == ["Starts a new baseline for A, B, C, and D, and for no other point."]
  changes_back = each(false, true)
  if changes_back { tab.click("The cable or the box") }
  tab.click("Save")
  expect repaired(tab).join(" ") == if changes_back { "CTO1 A B C D" } else { "A B C D" }
}

test "a point that feeds nothing has no outputs to repair, whatever was chosen before" {
  var book = lettered_bad_outputs()
  _ = book.add_point(:box, Details { name: "Spare" })
  name = each("A", "Spare")
  tab = open_with(book)
  tab.click("Log repair")
  tab.type(picker, "CTO1")
  tab.press("enter")
  tab.click("Its outputs only")
  tab.type(picker, name)
  tab.press("enter")
  expect not tab.is_visible("Its outputs only")
  tab.click("Save")
  tab.click(role(:tab, "Log"))
  expect texts(tab, "tbody .link")[0] == name and texts(tab, "tbody .badge")[0] == "Repair"
}

test "the histories, the log and the spreadsheet say that it was of the outputs" {
  var book = lettered_bad_outputs()
  log_at(edit book, "CTO1", 0, 8, :outputs_repair)
  tab = open_with(book)
  for marker in ["A: Not read since repair", "CTO1: Normal"] {
    pick(tab, marker)
    expect texts(tab, ".history .repair") == ["Repaired the outputs of CTO1"]
  }

  // The box's own line goes on unbroken.
  expect tab.count(css("#point-panel .chart .repair")) == 0
  pick(tab, "CEO: No recent reading")
  expect texts(tab, ".history .repair").is_empty()

  tab.click(role(:tab, "Log"))
  expect texts(tab, "tbody .badge")[0] == "Repair of outputs"
  tab.click("Download CSV")
  expect csv.rows(tab.downloads()[0].text(), ',')[1].join(",")
    == "2027-03-01,08:00,CTO1,,,Repair of outputs,"
}

fn expect_failed_repair(tab: BrowserTab) {
  expect headlines(tab).is_empty() and repaired(tab) == ["B", "C", "D"]
  expect texts(tab, ".loose-ends p") == ["A is still 4.0 dB below its best from before the repair."]
  pick(tab, "CTO1: Normal")
  expect texts(tab, ".figures dd") == ["−20.0 dBm", "−20.0 dBm", "0.0 dB"]
}

test "a repair from the card settles the finding, can leave a home short, is kept and can be erased" {
  tab = open_with(lettered_bad_outputs())
  tab.click("Log a repair of the outputs of CTO1")
  expect texts(tab, ".preview")
    == ["Starts a new baseline for A, B, C, and D, and for no other point."]
  tab.click("Save")
  expect headlines(tab).is_empty() and repaired(tab) == ["A", "B", "C", "D"]
  log_reading(tab, "A", "24")
  expect_failed_repair(tab)
  tab.reload()
  expect_failed_repair(tab)

  phone = restore_in_another_browser(tab)
  expect_failed_repair(phone)

  pick(phone, "A: Baseline only")
  phone.click("Erase the reading at A of Mar 1, 2027")
  phone.click("Erase the repair of the outputs at CTO1 of Mar 1, 2027")
  expect headlines(phone) == ["Suspect the outputs of CTO1"]
}

test "a repair in an older backup or saved log is still of the box too" {
  is_backup = each(false, true)
  tab = if is_backup { open_tab("/") } else { open_with_text(old_backup) }
  if is_backup { restore_backup(tab, old_backup) }

  expect repaired(tab) == ["CTO1", "A", "B", "C", "D"]
  tab.click(role(:tab, "Log"))
  expect tab.count(css("tbody tr")) == 15
}
