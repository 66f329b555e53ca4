import csv
import test_tabs { css, open_tab, role }
import ../rules/fixtures { east_west_network, east_west_today, log_at }
import ../rules/logbook { Logbook }
import ../rules/model { busy_world }
import ./lettering { Lettering }
import ./pages { NarrowLettering, open_with, pick, texts }

with test_tabs, Lettering = NarrowLettering {}

test "the outline has every point with its status, and marks the suspect" {
  tab = open_with(east_west_today(["Davi", "Eva"], normal: ["Bia"]))
  tab.click("Outline")
  expect texts(tab, ".outline-row .name")
    == ["Trunk", "East", "Ana", "Bia", "Caio", "West", "Davi", "Eva"]
  expect texts(tab, ".outline-row .figure").filter(it => it != "")
    == ["−0.2 dB", "−3.0 dB", "−3.0 dB"]
  expect texts(tab, ".outline-row .badge")[2..4] == ["No recent reading", "Normal"]
  expect texts(tab, ".outline-row:has(strong) .name") == ["West"]
  tab.click(css(".outline-row .name", text: "Caio"))
  expect texts(tab, "#point-panel h2") == ["Caio"]
}

test "a point is found by its address, without the accents" {
  tab = open_tab("/")
  tab.type("Find a home or box", "jatoba, 21")
  tab.press("enter")
  expect texts(tab, "#point-panel h2") == ["Gonçalves"] and tab.value("Find a home or box") == ""
}

fn one_visit_with_a_repair() -> Logbook {
  var book = east_west_network()
  log_at(edit book, "Ana", 9, 8, :reading(-20))
  log_at(edit book, "Ana", 2, 14, :reading(-23.25))
  log_at(edit book, "East", 2, 14, :repair)
  log_at(edit book, "Ana", 2, 14, :reading(-20.5))
  book
}

test "the log lists the newest first, and judges again when a repair is erased" {
  tab = open_with(one_visit_with_a_repair())
  tab.click(role(:tab, "Log"))
  expect texts(tab, "tbody .link") == ["Ana", "East", "Ana", "Ana"]
  expect texts(tab, "tbody .badge") == ["Baseline", "Repair", "Faded", "Baseline"]
  expect texts(tab, "tbody tr:has(.danger) > *")[..4]
    == ["Ana", "Feb 27, 2027 14:00", "−23.25", "−3.25"]
  tab.click("Erase the repair at East of Feb 27, 2027")
  expect texts(tab, "tbody .badge") == ["Normal", "Faded", "Baseline"]
  tab.type("Day shown", "-3")
  expect texts(tab, "tbody .badge") == ["Baseline"]
}

test "the log downloads as a spreadsheet" {
  tab = open_with(one_visit_with_a_repair())
  tab.click(role(:tab, "Log"))
  tab.click("Download CSV")
  expect csv.rows(tab.downloads()[0].text(), ',')[1..].map(cells => cells.join(",")) == [
    "2027-02-27,14:00,Ana,-20.50,,Baseline,",
    "2027-02-27,14:00,East,,,Repair,",
    "2027-02-27,14:00,Ana,-23.25,-3.25,Faded,",
    "2027-02-20,08:00,Ana,-20.00,,Baseline,",
  ]
}

test "an empty log says so" {
  tab = open_with(east_west_network())
  tab.click(role(:tab, "Log"))
  expect tab.is_visible("Nothing has been logged yet.")
}

test "a reading that was logged while the clock ran ahead can be seen and erased" {
  var book = east_west_network()
  log_at(edit book, "Ana", -366, 8, :reading(-20))
  tab = open_with(book)
  tab.click(role(:tab, "Log"))
  expect texts(tab, "tbody .badge") == ["Baseline"]
  tab.click("Erase the reading at Ana of Mar 1, 2028")
  expect tab.is_visible("Nothing has been logged yet.")
}

test "today's spreadsheet has every entry, whatever its date" {
  book = busy_world(each(0..4)).to_logbook()
  tab = open_with(book)
  tab.click(role(:tab, "Log"))
  tab.click("Download CSV")
  rows = csv.rows(tab.downloads()[0].text(), ',')[1..].reversed()
  expect rows.map(
    cells => "{cells[0]} {cells[2]} {cells[5] == "Repair"} {cells[5] == "Repair of outputs"}"
  )
    == book.entries.map(
      it => "{it.date} {book.network.name_of(it.point)} {it.event == :repair} {it.event == :outputs_repair}"
    )
}

test "closing a panel that was opened from Outline or Log returns the focus there" {
  tab = open_tab("/")
  (shown, link) = each(("Outline", ".outline-row .name"), ("Log", "tr:has(.danger) .link"))
  tab.click(role(:tab, shown))
  tab.click(css(link, text: "Rocha"))
  expect tab.is_focused(css("#point-panel"))
  tab.click("Close")
  expect tab.count(css("[role=tabpanel] :focus")) == 1
}

test "whichever view is showing gets the focus, however the panel is closed" {
  tab = open_with(east_west_network())
  pick(tab, "Eva: Never measured")
  tab.click(role(:tab, Tab.all[each(0..Tab.all.size)].label))
  if each(false, true) { tab.click("Close") } else { tab.press_in(css("#point-panel"), "escape") }
  expect tab.count(css("#point-panel")) == 0 and tab.count(css("[role=tabpanel] :focus")) == 1
}
