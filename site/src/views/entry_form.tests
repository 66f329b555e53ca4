import json
import test_tabs { BrowserTab, css, open_blank_tab, open_tab }
import ../rules/fixtures { days_ago, east_west_baselines, log_at, measure }
import ./lettering { Lettering }
import ./pages {
  NarrowLettering, fill_reading, headlines, log_reading, open_with, open_with_text, pick, texts,
}

with test_tabs, Lettering = NarrowLettering {}

test "taking the suggested reading does what the suggestion said, and outlasts a reload" {
  tab = open_tab("/")
  tab.click("Log this reading")
  expect tab.value("Home or box") == "CTO Ipês" and tab.is_focused("Level in dBm")
  tab.type("Level in dBm", "19,6")
  expect texts(tab, ".preview") == ["Faded: −19.6 dBm is −2.0 dB from its baseline of −17.6."]
  tab.press("enter")
  tab.reload()
  expect texts(tab, ".evidence")[0].starts_with("4 points beyond it have faded")
  expect texts(tab, ".next-reading h2") == ["Read next at CEO Matriz"]
}

test "a normal reading takes the blame off the cable, but a first reading doesn't" {
  tab = open_tab("/")
  for _ in 0..2 { log_reading(tab, "Esteves", "19") }
  expect texts(tab, ".finding .badge") == ["Shared cable", "One household"]
  log_reading(tab, "cto ipes", "19.59")
  expect texts(tab, ".finding .badge") == ["On hold", "One household"]
  log_reading(tab, "cto ipes", "19.09")
  expect texts(tab, ".finding .badge") == ["Shared outputs", "One household"]
  log_reading(tab, "Cardoso", "19")
  expect texts(tab, ".finding .badge") == List.filled(4, "One household")
}

test "a repair says which points it resets, and resets just those" {
  tab = open_tab("/")
  normal_before = texts(tab, ".marker.normal .change")
  tab.click("Log a repair of the cable into CTO Ipês")
  expect texts(tab, ".preview") == [
    "Starts a new baseline for CTO Ipês, Almeida, Barbosa, Cardoso, Duarte, and Esteves, and for no other point.",
  ]
  tab.click("Save")
  expect texts(tab, ".marker.repaired .name")
    == ["CTO Ipês", "Almeida", "Barbosa", "Cardoso", "Duarte"]
  expect texts(tab, ".marker.normal .change") == normal_before
  expect headlines(tab) == ["Suspect the drop to Rocha"]
}

test "a reading that's logged late is judged as of its own day" {
  tab = open_tab("/")
  fill_reading(tab, "Vieira", "21.7")
  expect texts(tab, ".preview") == ["Normal: −21.7 dBm is −1.8 dB from its baseline of −19.9."]
  tab.type("Date", "2026-11-01")
  expect texts(tab, ".preview") == ["Faded: −21.7 dBm is −2.1 dB from its baseline of −19.6."]
  tab.click("Save")
  expect tab.is_visible("Vieira: No recent reading")
}

test "a level that's too good to be true is questioned" {
  tab = open_tab("/")
  fill_reading(tab, "Rocha", "12.4")
  expect texts(tab, ".preview") == [
    "−12.4 dBm is +7.0 dB from its baseline of −19.4. Check the number, or log the repair first.",
  ]
}

test "each mistake is explained, and nothing is saved" {
  tab = open_tab("/")
  fill_reading(tab, "Nobody", "214")
  for (problem, field, correction) in [
    ("Choose a home or a box from the list.", "Home or box", "Lima"),
    ("Enter a level from −70 to +10 dBm, such as 21.4.", "Level in dBm", "21.4"),
  ] {
    tab.click("Save")
    expect texts(tab, "dialog [role=alert]") == [problem]
    tab.type(field, correction)
  }

  for (date, problem) in [
    ("", "Enter the date and the time."),
    ("2027-03-02", "That date and time haven't come yet."),
    ("1027-03-01", "Check the year. That's before there was fiber to the home."),
  ] {
    tab.type("Date", date)
    tab.click("Save")
    expect texts(tab, "dialog [role=alert]") == [problem]
  }

  // The field itself refuses a year of two digits.
  tab.type("Date", "0027-03-01")
  tab.click("Save")
  tab.click("Cancel")
  expect tab.is_disabled("Undo")
  tab.click("Log reading")
  expect tab.value("Level in dBm") == ""
}

test "the form starts at the time on the technician's own clock" {
  tab = open_blank_tab()
  tab.set_time_zone("Pacific/Honolulu")
  tab.visit("/")
  tab.click("Log reading")
  expect tab.value("Date") == "2027-02-28" and tab.value("Time") == "23:00"
}

test "a reading in the same minute as a repair comes after it" {
  tab = open_tab("/")
  pick(tab, "Rocha: Faded")
  tab.click("Log a repair here")
  tab.type("Note", "New connector")
  tab.click("Save")
  tab.click("Log a reading here")
  tab.type("Level in dBm", "19.5")
  expect texts(tab, ".preview")
    == ["−19.5 dBm has no earlier day to be compared with, so it sets the baseline."]
  tab.click("Save")
  expect tab.is_visible("Rocha: Baseline only")
    and texts(tab, ".history .note") == ["New connector"]
}

test "a reading on either side of a repair's minute is saved as it was previewed" {
  var book = east_west_baselines()
  book.settings.fade_limit = 1.5
  log_at(edit book, "East", 5, 14, :repair)
  measure(edit book, "Ana", 2, -18)
  (minute, previewed, saved) = each(
    ("13:59", "Faded: −21.5 dBm is −1.5 dB from its baseline of −20.0.", "−1.5 dB"),
    (
      "14:00",
      "−21.5 dBm has no earlier day to be compared with, so it sets the baseline.",
      "Baseline",
    ),
  )

  tab = open_with(book)
  fill_reading(tab, "Ana", "21.5")
  tab.type("Date", "{days_ago(5)}")
  tab.type("Time", minute)
  expect texts(tab, ".preview") == [previewed]
  is_alarming = not texts(tab, ".preview.danger").is_empty()
  tab.click("Save")
  tab.type("Find a home or box", "Ana")
  tab.press("enter")
  expect texts(tab, ".history .outcome")[1] == saved
  expect texts(tab, ".history .outcome.danger").size == Int(is_alarming)
}

// A backup that was merged by hand can have two points of one name. Davi's id is 7.
fn open_with_davi_named(name: Str) -> BrowserTab {
  open_with_text(json.encode(east_west_baselines()).replace("Davi", name))
}

test "a reading at the second of two homes with one name isn't logged at the first" {
  tab = open_with_davi_named("Ana")
  tab.click(css("#marker-7"))
  tab.click("Log a reading here")
  tab.type("Level in dBm", "25")
  tab.click("Save")
  expect tab.attribute(css(".marker.faded"), "id") == "marker-7"
}

type Choosing = on_the_map | from_the_list | by_typing

test "an entry goes to the point that was chosen, whatever it's called, or else nowhere" {
  name = each("Davi", " Davi ", "Ana", "ÁNA")
  how = Choosing.all[each(0..Choosing.all.size)]
  is_shared = not name.contains("Davi")
  tab = open_with_davi_named(name)
  if how == :on_the_map { tab.click(css("#marker-7")) }
  tab.click("Log repair")
  if how != :on_the_map { tab.type("Repaired at, or on the cable into", name) }
  if how == :from_the_list { tab.click(css("dialog [role=option]:last-child")) }
  tab.click("Save")

  if is_shared and how == :by_typing {
    expect texts(tab, "dialog [role=alert]") == ["Choose a home or a box from the list."]
  } else {
    expect tab.attribute(css(".marker.repaired"), "id") == "marker-7"
  }
}

test "a weaker reading on a first visit isn't said to set the baseline" {
  tab = open_tab("/")
  log_reading(tab, "Esteves", "12.4")
  fill_reading(tab, "Esteves", "21.4")
  expect texts(tab, ".preview") == [
    "−21.4 dBm has no earlier day to be compared with. That day's stronger −12.4 stays the baseline, unless you erase it.",
  ]
}
