import test_tabs { css, open_tab, wait }
import ../rules/fixtures { east_west_network }
import ./lettering { Lettering }
import ./pages { NarrowLettering, headlines, log_reading, open_with, pick, texts }

with test_tabs, Lettering = NarrowLettering {}

test "an earlier day shows only what was known then" {
  tab = open_tab("/")
  tab.type("Day shown", "-100")
  expect texts(tab, ".day strong") == ["Nov 21, 2026"]
  expect headlines(tab) == ["Suspect the cable into CTO Buritis"]
  expect texts(tab, ".next-reading, .marker .next").is_empty()
  pick(tab, "Teixeira: Faded")
  expect texts(tab, ".history .outcome") == ["−2.4 dB", "−0.8 dB", "Baseline"]
  tab.click("Back to today")
  expect tab.is_visible("Teixeira: Normal")
}

test "the replay starts at the first entry, can be paused, and ends today" {
  tab = open_tab("/")
  tab.click("Replay")
  expect texts(tab, ".day strong") == ["Sep 2, 2026"]
  wait(730ms)
  tab.click("Pause")
  wait(5s)
  expect texts(tab, ".day strong") == ["Sep 12, 2026"]
  tab.click("Replay")
  wait(15s)
  expect texts(tab, ".day > *") == ["Mar 1, 2027", "Today"] and tab.is_visible("Replay")
}

test "logging during a replay comes back to today, where the reading shows" {
  tab = open_tab("/")
  tab.click("Replay")
  log_reading(tab, "Lima", "25")
  wait(1s)
  expect tab.is_visible("Today") and tab.is_visible("Lima: Faded")
}

test "faded readings and repairs are marked on their days" {
  tab = open_tab("/")
  expect tab.count(css(".mark.faded")) == 8
  expect tab.attribute(css(".mark.repair"), "style")?.contains("45.6%") == true
}

test "a log with no past has no slider" {
  expect not open_with(east_west_network()).is_visible("Day shown")
}
