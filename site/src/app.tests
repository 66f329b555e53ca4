import test_tabs { css, open_tab, role }
import ./rules/fixtures { days_ago, east_west_network }
import ./views/pages {
  add_home, fill_reading, headlines, log_reading, open_with, pick, pick_from_menu, save_as, texts,
}

with test_tabs

test "the example in README.md runs as shown" {
  tab = open_tab("/")
  tab.click("Start my own network")
  tab.click("Start empty")
  tab.click("Add the first box")
  save_as(tab, "Corner")
  for name in ["Silva", "Souza"] { add_home(tab, "Corner", name) }
  for name in ["Corner", "Silva", "Souza"] {
    fill_reading(tab, name, "20")
    tab.type("Date", "{days_ago(1)}")
    tab.click("Save")
  }

  log_reading(tab, "Silva", "23")
  expect headlines(tab) == ["Suspect the drop to Silva"]
  log_reading(tab, "Souza", "23")
  expect headlines(tab) == ["Suspect the cable into Corner"]
  expect texts(tab, ".next-reading h2, .outcomes > *") == [
    "Read next at Corner",
    "−22.0 dBm or weaker",
    "Backs up the case against the cable into Corner.",
    "Up to −21.5 dBm",
    "Has slipped with Silva and Souza. It takes a reading stronger than −21.5 dBm to clear anything for them.",
    "Anything stronger",
    "Clears the cable into Corner.",
  ]
}

test "a reading can be logged and undone from the keyboard" {
  tab = open_tab("/")
  tab.press_in("Lima: Baseline only", "enter")
  tab.press("l")
  tab.type("Level in dBm", "21")
  tab.press("enter")
  expect tab.is_visible("Lima: Normal")
  tab.press("ctrl+z")
  expect tab.is_visible("Lima: Baseline only")
}

test "L and R open nothing on an empty network" {
  tab = open_tab("/")
  pick_from_menu(tab, "Start an empty network")
  tab.click("Start empty")
  tab.press(each("l", "r"))
  expect tab.count(css("dialog")) == 0
}

test "a key opens its form exactly when its button can" {
  tab = open_with(each(Logbook(), east_west_network()))
  (key, button) = each(("l", "Log reading"), ("r", "Log repair"))
  can_open = not tab.is_disabled(button)
  tab.press(key)
  expect tab.count(css("dialog")) == Int(can_open)
}

test "the help gives the limits that are in force" {
  tab = open_tab("/")
  tab.press("?")
  expect tab.has_text(role(:dialog), "lost 2.0 dB") and tab.has_text(role(:dialog), "last 30 days")
}

test "the help explains slipping and outputs, and fits a phone" {
  tab = open_tab("/")
  tab.resize(360, 640)
  tab.press("?")
  for words in ["has slipped with it", "look like bad outputs until a neighbor reads normal"] {
    expect tab.has_text(role(:dialog), words)
  }

  tab.click("Done")
  expect tab.count(css("dialog")) == 0
}

test "every view fits a phone" {
  tab = open_tab("/")
  tab.resize(360, 740)
  pick(tab, "CTO Buritis: Normal")
  expect texts(tab, "#point-panel h2") == ["CTO Buritis"]
  expect 0.0 <= tab.bounding_box(css("#point-panel h2")).y < 700.0
  for name in ["Outline", "Log", "Map"] {
    tab.click(role(:tab, name))
    expect not tab.overflows_horizontally(css("html"))
  }
}

test "clicking about at random never breaks the page" {
  set_time_limit(120s)
  open_tab("/").run_random_steps(150)
}
