import json
import test_tabs { css, open_tab }
import ./rules/fixtures { east_west_today }
import ./views/lettering { Lettering }
import ./views/pages {
  NarrowLettering, drop_backup, headlines, log_reading, open_with, pick, pick_from_menu,
  restore_backup, restore_in_another_browser, save_as, texts,
}

with test_tabs, Lettering = NarrowLettering {}

test "a backup takes the log to another device" {
  laptop = open_tab("/")
  log_reading(laptop, "Lima", "25")
  phone = restore_in_another_browser(laptop)
  expect headlines(phone)[0] == "Suspect the cable into CEO Matriz"
  pick_from_menu(phone, "Load the example")
  phone.click("Load it")
  expect phone.is_visible("Lima: Baseline only")
  phone.click("Undo")
  expect phone.is_visible("Lima: Faded")
}

test "a file that isn't a backup changes nothing" {
  tab = open_tab("/")
  drop_backup(tab, each("", "\{}", "Date,Time").bytes)
  expect tab.is_visible("That file isn't a backup from this page. Nothing was changed.")
  tab.click("Done")
  expect tab.is_disabled("Undo")
}

test "a backup in which two entries share an id is refused, or Erase would take the wrong one" {
  is_repeated = each(false, true)
  backup = json.encode(east_west_today(["Ana"]))
  tab = open_tab("/")
  drop_backup(
    tab,
    if is_repeated { backup.replace(`"id":9,"point"`, `"id":1,"point"`) } else { backup },
  )
  expect tab.is_visible("That file isn't a backup from this page. Nothing was changed.")
    == is_repeated
  expect tab.is_visible("Restore My network?") == not is_repeated
}

test "a saved log that's damaged is reported, and can be rescued" {
  tab = open_tab("/")
  tab.store(:unsent, "fiber-log", "half a log")
  tab.click("Download it before you change anything")
  expect tab.downloads()[0].text() == "half a log"
}

test "a backup can be restored over a damaged log" {
  tab = open_tab("/")
  tab.store(:unsent, "fiber-log", "half a log")
  restore_backup(tab, json.encode(east_west_today(["Ana"])))
  tab.reload()
  expect tab.is_visible("Ana: Faded") and tab.stored(:unsent, "fiber-log.unread") == "half a log"
}

test "undoing a swap of logbooks doesn't select the point that had the same id" {
  tab = open_tab("/")
  pick_from_menu(tab, "Start an empty network")
  tab.click("Start empty")
  tab.click("Add the first box")
  save_as(tab, "First")
  pick(tab, "First: Never measured")
  for _ in 0..2 { tab.click("Undo") }
  expect tab.is_visible("Rocha: Faded") and texts(tab, "#point-panel h2").is_empty()
}

test "Undo and Redo keep the selection, except across a swap" {
  tab = open_with(east_west_today([]))
  log_reading(tab, "Ana", "25")
  pick_from_menu(tab, "Load the example")
  tab.click("Load it")
  log_reading(tab, "Lima", "25")

  // Three steps back and then three forward, of which the middle one is the swap.
  uses_keys = each(false, true)
  for (button, key) in [("Undo", "ctrl+z"), ("Redo", "ctrl+shift+z")] {
    for is_swap in [false, true, false] {
      tab.press_in(css("#marker-1"), "enter")
      if uses_keys { tab.press(key) } else { tab.click(button) }
      expect tab.count(css("#point-panel")) == Int(not is_swap)
    }
  }
}
