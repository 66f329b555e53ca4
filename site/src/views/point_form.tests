import test_tabs { BrowserTab, open_tab }
import ../rules/fixtures { east_west_today, lettered_baselines }
import ./lettering { Lettering }
import ./pages {
  NarrowLettering, add_box, add_home, ask_to_remove, begin_correcting, correct, fill_reading,
  headlines, log_reading, open_with, remove, save_as, texts,
}

with test_tabs, Lettering = NarrowLettering {}

test "a technician draws a network from nothing, and finds a fading cable in it" {
  tab = open_tab("/")
  tab.click("Start my own network")
  tab.click("Start empty")
  expect tab.is_disabled("Log reading") and not tab.is_visible("Start my own network")
  tab.click("Add the first box")
  save_as(tab, "CTO 1")
  for name in ["Silva", "Silvana"] {
    add_home(tab, "CTO 1: Never measured", name)
    fill_reading(tab, name, "20")
    tab.type("Date", "2027-01-01")
    tab.click("Save")
    expect texts(tab, "#point-panel h2") == ["CTO 1"]
  }

  log_reading(tab, "Silva", "23")
  expect headlines(tab) == ["Suspect the drop to Silva"]
  log_reading(tab, "Silvana", "23")
  tab.reload()
  expect headlines(tab) == ["Suspect the cable into CTO 1"]
}

test "declining to start afresh keeps everything" {
  tab = open_tab("/")
  tab.click("Start my own network")
  tab.click("Cancel")
  expect tab.is_visible("Rocha: Faded")
}

test "a name can't be blank or taken" {
  tab = open_tab("/")
  begin_correcting(tab, "Rocha: Faded")
  save_as(tab, "  ")
  expect texts(tab, "dialog [role=alert]") == ["Give it a name."]
  save_as(tab, "GONCALVES")
  expect texts(tab, "dialog [role=alert]") == ["Another point already has that name."]
  save_as(tab, "Conceição da Rocha")
  expect texts(tab, ".marker.faded .name").last() == "Concei… Rocha"
}

test "a home that was drawn on the wrong box takes its evidence with it" {
  tab = open_tab("/")
  correct(tab, "Rocha: Faded", "Fed by", "CTO Jatobá")
  expect headlines(tab) == ["Suspect the cable into CEO Matriz"]
}

test "the form says what a move means, for as long as another feeder is chosen" {
  tab = open_with(lettered_baselines())
  begin_correcting(tab, "A")
  tab.type("Fed by", "CTO2")
  expect texts(tab, "dialog .alert")
    == ["Its readings move with it. If its cable was really changed, log a repair there too."]
  tab.type("Fed by", "CTO1")
  expect texts(tab, "dialog .alert").is_empty()
}

test "a box that feeds others stays where it is" {
  tab = open_with(lettered_baselines())
  correct(tab, "CTO1", "Fed by", "CTO2")
  expect texts(tab, "dialog [role=alert]") == ["A box can't be moved while it feeds other points."]
  tab.click("Cancel")
  expect texts(tab, ".whereabouts") == ["Junction box · fed by CEO"]
}

test "a home can be removed and brought back" {
  tab = open_tab("/")
  ask_to_remove(tab, "Rocha: Faded")
  expect tab.is_visible("This also erases 5 entries from the log.")
  tab.click("Remove")
  expect headlines(tab) == ["Suspect the cable into CTO Ipês"]
  expect texts(tab, "#point-panel").is_empty()
  tab.click("Undo")
  expect tab.is_visible("Rocha: Faded")
}

test "a point that another tab removes can't be saved over" {
  (first, second) = (open_tab("/"), open_tab("/"))
  begin_correcting(first, "Rocha: Faded")
  remove(second, "Rocha: Faded")
  save_as(first, "Rochas")
  expect first.is_visible("That point, or the box that feeds it, has been removed.")
}

test "a box is added beyond another, and its exact name is found before longer ones" {
  tab = open_tab("/")
  add_box(tab, "CTO Cajueiro: Normal", "Caju")
  tab.type("Find a home or box", "caju")
  tab.press("enter")
  expect texts(tab, ".whereabouts") == ["Junction box · fed by CTO Cajueiro"]
}

test "a form that was left open doesn't take back another tab's move" {
  (first, second) = (open_tab("/"), open_tab("/"))
  for tab in [first, second] { begin_correcting(tab, "Rocha: Faded") }

  second.type("Fed by", "CTO Jatobá")
  second.click("Save")
  save_as(first, "Rochas")
  expect texts(second, ".whereabouts") == ["Rua das Pitangas, 52 · fed by CTO Jatobá"]
  expect texts(first, "dialog [role=alert]")
    == ["Another tab has changed this point. Cancel, and open it again."]
}

test "agreeing to remove a home doesn't remove the one that has its id in another logbook" {
  first = open_tab("/")
  ask_to_remove(first, "Almeida: Faded")
  second = open_with(east_west_today(["Ana"]))
  first.click("Remove")
  expect second.is_visible("Ana: Faded")
  expect first.is_visible("Another tab has changed Almeida, so nothing was removed.")
}
