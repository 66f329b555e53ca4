// Removing a box that feeds other points, as the page asks about it and shows it.
import json
import test_tabs { BrowserTab, css, open_tab, role }
import ../rules/entries { Entry, Event }
import ../rules/fixtures {
  days_ago, id_of, lettered_bad_outputs, lettered_baselines, lettered_yesterday, log_at, measure,
  repair,
}
import ../rules/logbook { Logbook }
import ../rules/network { Details }
import ./lettering { Lettering }
import ./pages {
  NarrowLettering, add_box, add_home, ask_to_remove, begin_correcting, correct, drops_to, headlines,
  log_reading, open_with, pick, remove, restore_backup, restore_in_another_browser, texts,
}

with test_tabs, Lettering = NarrowLettering {}

fn question(tab: BrowserTab) -> Text { texts(tab, "dialog p").join(" ") }

// The outline, with a dash before a name for each box on the way to it.
fn outline(tab: BrowserTab) -> Text {
  tab.click(role(:tab, "Outline"))
  rows = texts(tab, ".outline-row .name").map(name => {
    level = [1, 2, 3].first_where(it => texts(tab, "[aria-level='{it}'] .name").has(name))
    "{"-".repeat((level else panic("{name} is too deep")) - 1)}{name}"
  })

  tab.click(role(:tab, "Map"))
  rows.join(" ")
}

fn logged_at(tab: BrowserTab) -> Text {
  tab.click(role(:tab, "Log"))
  names = texts(tab, "tbody .link").sorted().join(" ")
  tab.click(role(:tab, "Map"))
  names
}

const with_cto1 = "CEO -CTO1 --A --B --C --D -CTO2 --E --F"
const without_cto1 = "CEO -A -B -C -D -CTO2 --E --F"
const into_ceo = "Suspect the cable into CEO"

test "a box's homes get its feeder once that's agreed to, and its name is free again" {
  tab = open_with(lettered_baselines())
  ask_to_remove(tab, "CTO1")
  expect question(tab)
    == "A, B, C, and D will be fed by CEO. This also erases 1 entry from the log."
  tab.click("Cancel")
  expect outline(tab) == with_cto1 and tab.is_disabled("Undo")
  remove(tab, "CTO1")
  expect outline(tab) == without_cto1 and logged_at(tab) == "A B C CEO CTO2 D E F"

  add_box(tab, "CEO", "CTO1")
  expect outline(tab) == "{without_cto1} -CTO1" and tab.is_visible("CTO1: Never measured")
}

test "the blame moves to the feeder's cable, on earlier days too" {
  tab = open_with(lettered_yesterday(["A", "B"]))
  expect headlines(tab) == ["Suspect the cable into CTO1"]
  remove(tab, "CTO1")
  for day in ["0", "-1"] {
    tab.type("Day shown", day)
    expect headlines(tab) == [into_ceo] and not texts(tab, ".marker .name").has("CTO1")
    expect texts(tab, ".marker.faded :is(.name, .change)") == ["A", "−4.0 dB", "B", "−4.0 dB"]
  }
}

test "a normal home on the next street then clears that cable" {
  tab = open_with(lettered_yesterday(["A", "B"], normal: ["E"]))
  remove(tab, "CTO1")
  expect headlines(tab) == drops_to(["A", "B"])
}

test "without the trunk, the head end feeds each street" {
  tab = open_with(lettered_yesterday(["A", "B", "E", "F"]))
  expect headlines(tab) == [into_ceo]
  ask_to_remove(tab, "CEO")
  expect question(tab)
    == "CTO1 and CTO2 will be fed by the head end. This also erases 1 entry from the log."
  tab.click("Remove")
  expect outline(tab) == "CTO1 -A -B -C -D CTO2 -E -F"
  expect headlines(tab) == ["Suspect the cable into CTO1", "Suspect the cable into CTO2"]
}

fn expect_removed(tab: BrowserTab) {
  expect headlines(tab) == [into_ceo] and outline(tab) == without_cto1
  expect logged_at(tab) == "A A B B C C CEO CTO2 D D E F"
}

test "one Undo brings it all back, and a removal outlasts Redo, a reload and a backup" {
  tab = open_with(lettered_bad_outputs())
  ask_to_remove(tab, "CTO1")
  expect question(tab).ends_with("This also erases 2 entries from the log.")
  tab.click("Remove")
  expect_removed(tab)
  tab.click("Undo")
  expect headlines(tab) == ["Suspect the outputs of CTO1"] and outline(tab) == with_cto1
  expect logged_at(tab) == "A A B B C C CEO CTO1 CTO1 CTO2 D D E F" and tab.is_disabled("Undo")
  tab.click("Redo")
  expect_removed(tab)
  tab.reload()
  expect_removed(tab)

  phone = restore_in_another_browser(tab)
  expect_removed(phone)
}

test "a repair at the box still sets its homes' baselines, and no others" {
  var book = lettered_baselines()
  (event, place) = each((Event.repair, "CTO1"), (Event.outputs_repair, "the outputs of CTO1"))
  book.log(Entry {
    ..book.entries[0],
    point: id_of(book, "CTO1"),
    date: days_ago(50),
    event,
    note: "New splitter",
  })

  for name in ["A", "E"] {
    for days in [40, 1] { measure(edit book, name, days, -23) }
  }

  tab = open_with(book)
  ask_to_remove(tab, "CTO1")
  expect question(tab)
    == "A, B, C, and D will be fed by CEO. The repair logged at CTO1 will stay in the histories beyond it. This also erases 1 entry from the log."
  tab.click("Remove")
  expect tab.is_visible("A: Normal") and tab.is_visible("E: Faded")
  expect texts(tab, ".marker.repaired .name") == ["B", "C", "D"]
  pick(tab, "A")
  expect texts(tab, ".history .note") == ["New splitter (Logged at {place}, since removed.)"]
  tab.click("Erase the repair at A of Jan 10, 2027")
  expect tab.is_visible("A: Faded") and tab.is_visible("B: Not read since repair")
}

test "repairs of a box and of its outputs both stay, each with a note of its own" {
  var book = lettered_baselines()
  repair(edit book, "CTO1", 60)
  log_at(edit book, "CTO1", 50, 0, :outputs_repair)
  tab = open_with(book)
  ask_to_remove(tab, "CTO1")
  expect question(tab)
    == "A, B, C, and D will be fed by CEO. The 2 repairs logged at CTO1 will stay in the histories beyond it. This also erases 1 entry from the log."
  tab.click("Remove")
  pick(tab, "A")
  expect tab.has_text(css("#point-panel"), "The next reading here becomes its baseline.")
  expect texts(tab, ".history .note")
    == ["Logged at the outputs of CTO1, since removed.", "Logged at CTO1, since removed."]
}

test "a box that feeds nothing takes its repairs with it" {
  var book = lettered_baselines()
  _ = book.add_point(:box, Details { name: "Spare" })
  repair(edit book, "Spare", 1)
  tab = open_with(book)
  ask_to_remove(tab, "Spare")
  expect question(tab) == "This also erases 1 entry from the log."
  tab.click("Remove")
  expect logged_at(tab) == "A B C CEO CTO1 CTO2 D E F"
}

test "a long list of homes is shortened" {
  var book = Logbook()
  box = book.add_point(:box, Details { name: "Box" })
  for door in 1..=11 {
    _ = book.add_point(:home, Details { name: "{door}", feeder: box })
  }

  tab = open_with(book)
  ask_to_remove(tab, "Box")
  expect question(tab) == "1, 2, 3, 4, 5, 6, 7, 8, and 3 more will be fed by the head end."
}

type Meanwhile = add_a_home | move_one_away | swap_one | rename_it | remove_its_feeder | remove_it

test "nothing is removed if another tab has changed the box, or which points it feeds" {
  tab = open_with(lettered_baselines())
  other = open_tab("/")
  ask_to_remove(tab, "CTO1")
  meanwhile = Meanwhile.all[each(0..Meanwhile.all.size)]
  match meanwhile {
    :add_a_home => add_home(other, "CTO1", "G")
    :move_one_away => correct(other, "A", "Fed by", "CTO2")
    :swap_one => {
      correct(other, "A", "Fed by", "CTO2")
      correct(other, "E", "Fed by", "CTO1")
    }
    :rename_it => correct(other, "CTO1", "Name", "CTO9")
    :remove_its_feeder => remove(other, "CEO")
    :remove_it => remove(other, "CTO1")
  }

  saved = other.stored(:unsent, "fiber-log")
  tab.click("Remove")
  expect tab.stored(:unsent, "fiber-log") == saved and tab.is_disabled("Undo")
  is_of_fed = meanwhile is :add_a_home | :move_one_away | :swap_one
  what = if is_of_fed { "which points CTO1 feeds" } else { "CTO1" }
  expect tab.is_visible("Another tab has changed {what}, so nothing was removed.")
}

// After each of these, CTO1 feeds points with the same ids as those that the question named.
type Swap = undo_and_add | rename_one | readdress_one | restore_others

test "nothing is removed if another tab has changed or replaced a point that the box feeds" {
  tab = open_with(lettered_baselines())
  other = open_tab("/")
  swap = Swap.all[each(0..Swap.all.size)]
  if swap == :undo_and_add { add_home(other, "CTO1", "G") }
  ask_to_remove(tab, "CTO1")
  match swap {
    :undo_and_add => {
      expect question(tab).starts_with("A, B, C, D, and G will be fed by CEO.")
      other.click("Undo")
      add_home(other, "CTO1", "H")
    }
    :rename_one => correct(other, "A", "Name", "W")
    :readdress_one => correct(other, "A", "Address", "Rua A, 1")
    :restore_others => {
      var backup = json.encode(lettered_baselines())
      for (was, now) in [("A", "W"), ("B", "X"), ("C", "Y"), ("D", "Z")] {
        backup = backup.replace("\"{was}\"", "\"{now}\"")
      }

      restore_backup(other, backup)
    }
  }

  saved = other.stored(:unsent, "fiber-log")
  tab.click("Remove")
  expect tab.stored(:unsent, "fiber-log") == saved and tab.is_disabled("Undo")
  expect tab.is_visible(
    "Another tab has changed or replaced a point that CTO1 feeds, so nothing was removed."
  )
}

test "a reading that another tab logs at one of those points doesn't stop it, and stays" {
  tab = open_with(lettered_baselines())
  ask_to_remove(tab, "CTO1")
  log_reading(open_tab("/"), "A", "24")
  tab.click("Remove")
  expect outline(tab) == without_cto1 and tab.is_visible("A: Faded")
}

test "a box that fed nothing stays if another tab has given it a home" {
  var book = lettered_baselines()
  _ = book.add_point(:box, Details { name: "Spare" })
  tab = open_with(book)
  ask_to_remove(tab, "Spare")
  add_home(open_tab("/"), "Spare", "G")
  tab.click("Remove")
  expect tab.is_visible("Spare now feeds other points, so it stays.")
  expect outline(tab) == "{with_cto1} Spare -G"
}

test "another tab's other work doesn't stop it, and is kept" {
  tab = open_with(lettered_baselines())
  other = open_tab("/")
  ask_to_remove(tab, "CTO1")
  log_reading(other, "E", "24")
  correct(other, "E", "Address", "Rua E, 1")
  tab.click("Remove")
  expect texts(other, ".whereabouts") == ["Rua E, 1 · fed by CTO2"]
  for it in [tab, other] {
    expect outline(it) == without_cto1 and logged_at(it) == "A B C CEO CTO2 D E E F"
  }
}

test "a repair that another tab logs at the box meanwhile is kept, and a reading there goes" {
  tab = open_with(lettered_baselines())
  other = open_tab("/")
  ask_to_remove(tab, "CTO1")
  log_reading(other, "CTO1", "20")
  pick(other, "CTO1")
  other.click("Log a repair here")
  other.click("Save")
  tab.click("Remove")
  expect logged_at(other) == "A A B B C C CEO CTO2 D D E F"
  expect texts(other, ".marker.repaired .name") == ["A", "B", "C", "D"]
}

test "a form that's open beyond a removed box has to be begun again" {
  tab = open_with(lettered_baselines())
  begin_correcting(tab, "A")
  remove(open_tab("/"), each("CTO1", "CEO"))
  tab.click("Save")
  expect texts(tab, "dialog [role=alert]")
    == ["Another tab has changed this point. Cancel, and open it again."]
}
