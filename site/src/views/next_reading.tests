import test_tabs { open_tab }
import ../rules/fixtures {
  east_west_network, east_west_today, lettered_baselines, lettered_yesterday, measure, repair,
}
import ./lettering { Lettering }
import ./pages { NarrowLettering, drops_to, headlines, open_with, texts }

with test_tabs, Lettering = NarrowLettering {}

test "the suggestion gives the level that decides it, and what follows either way" {
  tab = open_tab("/")
  expect texts(tab, ".next-reading h2") == ["Read next at CTO Ipês"]
  expect texts(tab, ".outcomes > *") == [
    "−19.6 dBm or weaker",
    "Backs up the case against the cable into CTO Ipês.",
    "Up to −19.1 dBm",
    "Has slipped with Barbosa. It takes a reading stronger than −19.1 dBm to clear anything for it.",
    "Anything stronger",
    "Clears the cable into CEO Matriz and the cable into CTO Ipês.",
  ]
  expect texts(tab, ".after-that") == ["After that: CEO Matriz, Oliveira, Vieira"]
}

test "a second faded point would move the blame from a home to its street" {
  tab = open_with(east_west_today(["Ana"], normal: ["Trunk"]))
  expect texts(tab, ".outcomes dd") == [
    "Puts the blame on the cable into East.",
    "Has slipped with Ana. It takes a reading stronger than −21.5 dBm to clear anything for it.",
    "Clears the outputs of Trunk and the cable into East.",
  ]
}

test "a first reading promises only a baseline" {
  tab = open_with(east_west_network())
  expect texts(tab, ".reason") == ["It has never been measured, so it needs a baseline."]
  expect texts(tab, ".outcomes").is_empty()
}

test "the level that decides it follows the limit that's set" {
  var book = east_west_today(["Ana"], normal: ["Trunk"])
  book.settings.fade_limit = 2.75
  expect texts(open_with(book), ".outcomes dt")[0] == "−22.75 dBm or weaker"
}

test "a reading that could be normal and still short after a repair has three outcomes" {
  var book = east_west_today(["Ana"], normal: ["Trunk"])
  repair(edit book, "East", 9)
  measure(edit book, "East", 9, -21)
  measure(edit book, "Ana", 9, -20)
  expect texts(open_with(book), ".outcomes > *") == [
    "−23.0 dBm or weaker",
    "Puts the blame on the cable into East.",
    "Up to −22.0 dBm",
    "Leaves it short after its repair, and clears nothing.",
    "Anything stronger",
    "Clears the outputs of Trunk and the cable into East.",
  ]
}

test "a point that's too new for some of the fading doesn't promise to clear all of it" {
  var book = lettered_baselines(unread: ["CEO", "CTO1", "C", "D", "CTO2", "E", "F"])
  measure(edit book, "A", 10, -25)
  measure(edit book, "D", 5, -20)
  measure(edit book, "B", 2, -25)
  tab = open_with(book)
  expect texts(tab, ".next-reading h2") == ["Read next at D"]
  expect texts(tab, ".outcomes dd")[1]
    == "Clears the cable into CEO (but not for A) and the cable into CTO1 (but not for A)."
}

test "a faded reading isn't said to point to a cable that would be cleared for it" {
  var book = lettered_baselines(unread: ["D"])
  for name in ["A", "B"] { measure(edit book, name, 10, -25) }
  for days in [5, 0] { measure(edit book, "D", days, -25) }
  tab = open_with(book)
  expect texts(tab, ".next-reading h2") == ["Read next at CTO1"]
  expect texts(tab, ".outcomes dd")[0] == "Disagrees with a normal reading beyond it."
}

test "a reading that cleared a street is asked for again, with no levels" {
  var book = lettered_yesterday(["A", "B"])
  for name in ["A", "B"] { measure(edit book, name, 25, -24) }
  measure(edit book, "C", 20, -20)
  tab = open_with(book)
  expect headlines(tab) == drops_to(["A", "B"])
  expect texts(tab, ".next-reading :is(h2, .reason)") == [
    "Read next at C",
    "The readings beyond the cable into CTO1 disagree, and a fresh one may settle it.",
  ]
  expect texts(tab, ".outcomes").is_empty()
}
