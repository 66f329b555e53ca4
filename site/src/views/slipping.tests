// Neighbors that slip with a faded point, as the page shows them.
import test_tabs
import ../rules/fixtures { lettered_baselines, measure }
import ../rules/levels { Level }
import ../rules/logbook { Logbook }
import ./lettering { Lettering }
import ./pages { NarrowLettering, drops_to, headlines, headlines_for, open_with, texts }

with test_tabs, Lettering = NarrowLettering {}

const on_hold = "Neighbors are fading beyond CTO1"

// Yesterday A, B and C had just faded, and D read `level`.
fn slow_street(level: Level) -> Logbook {
  var book = lettered_baselines()
  measure(edit book, "A", 1, -22.1)
  measure(edit book, "B", 1, -22.2)
  measure(edit book, "C", 1, -22.0)
  measure(edit book, "D", 1, level)
  book
}

test "a home that has lost nearly as much stays normal, and doesn't clear its street" {
  tab = open_with(slow_street(-21.9))
  expect headlines(tab) == [on_hold] and tab.is_visible("D: Normal")
  expect texts(tab, ".evidence")[0].starts_with(
    "3 points have faded, but D read normal on Feb 28. That doesn't clear the cable, since D has slipped with the fading."
  )
  expect texts(tab, ".slipped") == ["Normal, but slipped: D by 1.9 dB."]
}

test "it has slipped from exactly half of each point's loss" {
  expect headlines_for(slow_street(-20.99)) == drops_to(["A", "B", "C"])
  expect headlines_for(slow_street(-21.0)) == [on_hold] + drops_to(["A", "B"])
}

// A has faded today, and a neighbor read `level` ten days ago.
fn one_faded(neighbor: Str, level: Level) -> Logbook {
  var book = lettered_baselines()
  measure(edit book, neighbor, 10, level)
  measure(edit book, "A", 0, -23)
  book
}

test "one faded home puts on hold the nearest cable that has a slip beyond it" {
  expect headlines_for(one_faded("B", -21.5)) == [on_hold]
  expect headlines_for(one_faded("B", -21.49)) == drops_to(["A"])
  expect headlines_for(one_faded("E", -21.5)) == ["Neighbors are fading beyond CEO"]
}

test "a slip doesn't spare a home whose street is cleared for it" {
  var book = one_faded("B", -21.5)
  measure(edit book, "C", 0, -20)
  expect headlines_for(book) == drops_to(["A"])
}

test "a faded box is on hold, and not in conflict, if a home beyond it has slipped" {
  var book = lettered_baselines()
  measure(edit book, "CTO1", 0, -23)
  measure(edit book, "A", 0, -21.5)
  expect headlines_for(book) == [on_hold]
}

test "a card on hold names all that slipped beyond it, and no other" {
  var book = one_faded("B", -21.5)
  measure(edit book, "CTO1", 12, -21.75)
  measure(edit book, "D", 15, -21.49)
  measure(edit book, "E", 10, -21.9)
  tab = open_with(book)
  expect texts(tab, ".evidence") == [
    "A has faded, and B read normal on Feb 19. That doesn't clear the cable, since B has slipped with the fading. So the fault may be one that they share. Not ruled out: the cable into CEO.",
  ]
  expect texts(tab, ".slipped") == ["Normal, but slipped: CTO1 by 1.75 dB, B by 1.5 dB."]
}

test "it gives the last day of the hold, by the limit that's set" {
  var book = one_faded("B", -21.5)
  expect texts(open_with(book), ".hold-ending")
    == ["The normal reading at B is recent through Mar 21, 2027."]
  book.settings.recent_days = 10
  expect texts(open_with(book), ".hold-ending")
    == ["The normal reading at B is recent through Mar 1, 2027."]
  book.settings.recent_days = 9
  expect headlines_for(book) == drops_to(["A"])
}

test "it gives the slip's last day too, if the hold would end with that" {
  var book = one_faded("B", -21.5)
  measure(edit book, "C", 5, -20)
  expect texts(open_with(book), ".hold-ending") == [
    "The normal reading at C is recent through Mar 26, 2027. The normal reading at B is recent through Mar 21, 2027.",
  ]
  measure(edit book, "D", 0, -23)
  expect texts(open_with(book), ".hold-ending")
    == ["The normal reading at C is recent through Mar 26, 2027."]
}

test "it offers a repair, except on an earlier day" {
  tab = open_with(slow_street(-21.9))
  tab.type("Day shown", "-1")
  expect texts(tab, ".finding button.small") == ["Show"] and headlines(tab) == [on_hold]
  tab.click("Back to today")
  tab.click("Log a repair of the cable into CTO1")
  expect tab.is_checked("The cable or the box")
  tab.click("Save")
  expect texts(tab, ".marker.repaired .name") == ["CTO1", "A", "B", "C", "D"]
}

fn two_faded() -> Logbook {
  var book = lettered_baselines()
  for name in ["A", "B"] { measure(edit book, name, 1, -23) }
  book
}

test "the next reading has to be strong enough not to have slipped" {
  var book = two_faded()
  tab = open_with(book)
  expect headlines(tab) == ["Suspect the cable into CTO1"]
  expect texts(tab, ".next-reading h2") == ["Read next at CTO1"]
  expect texts(tab, ".outcomes > *") == [
    "−22.0 dBm or weaker",
    "Backs up the case against the cable into CTO1.",
    "Up to −21.5 dBm",
    "Has slipped with A and B. It takes a reading stronger than −21.5 dBm to clear anything for them.",
    "Anything stronger",
    "Clears the cable into CEO and the cable into CTO1.",
  ]
  measure(edit book, "CTO1", 0, -21.5)
  expect headlines_for(book) == [on_hold]
  book = two_faded()
  measure(edit book, "CTO1", 0, -21.49)
  expect headlines_for(book) == ["Suspect the outputs of CTO1"]
}

test "that level goes by the card's smallest loss, and is left out if nothing normal could slip" {
  var book = lettered_baselines()
  measure(edit book, "A", 1, -26)
  measure(edit book, "B", 1, -23.99)
  expect texts(open_with(book), ".outcomes dt") == ["−22.0 dBm or weaker", "Anything stronger"]
  measure(edit book, "C", 1, -23.01)
  expect texts(open_with(book), ".outcomes dt")[1] == "Up to −21.51 dBm"
}

test "clearing isn't promised for a home on another card that has lost less" {
  var book = lettered_baselines()
  measure(edit book, "F", 20, -20)
  measure(edit book, "E", 1, -22)
  for name in ["A", "B"] { measure(edit book, name, 1, -23) }
  measure(edit book, "CEO", 0, -21.9)
  tab = open_with(book)
  expect texts(tab, ".next-reading h2") == ["Read next at CTO1"]
  expect texts(tab, ".outcomes dd").last()
    == "Clears the cable into CEO (but perhaps not for E) and the cable into CTO1."
}

test "a faded reading has two outcomes, if a neighbor has slipped with only the milder" {
  var book = two_faded()
  measure(edit book, "D", 0, -21.6)
  expect texts(open_with(book), ".outcomes > *")[..4] == [
    "−23.21 dBm or weaker",
    "Disagrees with a normal reading beyond it.",
    "Up to −22.0 dBm",
    "Points to the cable into CTO1, though it can't be blamed yet.",
  ]
}
