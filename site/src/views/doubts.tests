// A reading that's too strong to believe, as the page warns of it.
import test_tabs { BrowserTab }
import ../rules/fixtures { lettered_baselines, log_at, measure, repair }
import ../rules/levels { Level }
import ../rules/logbook { Logbook }
import ./lettering { Lettering }
import ./pages { NarrowLettering, drops_to, headlines, log_reading, open_with, pick, texts }

with test_tabs, Lettering = NarrowLettering {}

fn listed(tab: BrowserTab) -> List<Text> { texts(tab, ".loose-ends p") }

fn on_cards(tab: BrowserTab) -> List<Text> { texts(tab, ".finding .doubt") }

fn is_free_of_doubt(tab: BrowserTab) -> Bool { not tab.screen().contains("in doubt") }

fn line_for(name: Str, level: Str, date: Str, gain: Str) -> Text {
  "{name} is in doubt. It read {level} dBm on {date}, a gain of {gain} dB. Erase that reading if it's mistyped, or else log the repair."
}

const doubt_at_c = "A reading at C is in doubt."

// Someone typed 2,4 for 24 at C.
fn with_a_typo() -> Logbook {
  var book = lettered_baselines()
  for name in ["A", "B"] { measure(edit book, name, 2, -24) }
  measure(edit book, "C", 1, -2.4)
  book
}

test "a mistyped reading still moves the blame, but each card that rests on it says so" {
  tab = open_with(with_a_typo())
  expect tab.is_visible("C: Normal") and headlines(tab) == drops_to(["A", "B"])
  expect on_cards(tab) == [doubt_at_c, doubt_at_c]
  expect listed(tab) == [line_for("C", "−2.4", "Feb 28, 2027", "17.6")]

  tab.type("Day shown", "-2")
  expect is_free_of_doubt(tab)
  tab.type("Day shown", "0")
  pick(tab, "C: Normal")
  tab.click("Erase the reading at C of Feb 28, 2027")
  expect headlines(tab) == ["Suspect the cable into CTO1"] and is_free_of_doubt(tab)
}

test "a good reading after the typo looks faded, and the doubt stays" {
  tab = open_with(with_a_typo())
  log_reading(tab, "C", "20")
  expect texts(tab, ".marker[aria-label='C: Faded'] .change") == ["−17.6 dB"]
  expect listed(tab) == [line_for("C", "−2.4", "Feb 28, 2027", "17.6")]
  expect headlines(tab) == ["Neighbors are fading beyond CTO1"] and on_cards(tab) == [doubt_at_c]
}

test "a normal reading on a later day ends the doubt, and so does a repair" {
  var book = with_a_typo()
  if each(true, false) { measure(edit book, "C", 0, -3) } else { repair(edit book, "CTO1", 0) }
  tab = open_with(book)
  expect is_free_of_doubt(tab)
  tab.type("Day shown", "-1")
  expect on_cards(tab) == [doubt_at_c, doubt_at_c]
}

test "a gain of just the limit is in doubt, whatever is read later that day, and however old" {
  var book = lettered_baselines()
  (days, date) = each((1, "Feb 28, 2027"), (40, "Jan 20, 2027"))
  measure(edit book, "E", days, -18)
  if each(false, true) { log_at(edit book, "E", days, 15, :reading(-20)) }
  expect listed(open_with(book)) == [line_for("E", "−18.0", date, "2.0")]
}

test "a smaller gain isn't in doubt, and nor is one that follows a repair" {
  var book = lettered_baselines()
  is_repaired = each(false, true)
  if is_repaired { repair(edit book, "E", 2) }
  measure(edit book, "E", 1, if is_repaired { -18 } else { -18.01 })
  expect is_free_of_doubt(open_with(book))
}

test "the strongest reading in doubt is listed, beside any other remark on its point" {
  var book = lettered_baselines()
  levels: List<Level> = [-17, -2, -16]
  for level in levels { measure(edit book, "E", 50, level) }
  measure(edit book, "E", 40, -20)
  expect listed(open_with(book)) == [
    "E had faded by Jan 20, 2027, which is too long ago to count.",
    line_for("E", "−2.0", "Jan 10, 2027", "18.0"),
  ]
}

// Each of these names one point that's in doubt, in a way of its own.
type Citing = outputs_box | holds_back | slipped | conflicts | left_open

test "a card warns of a point however it names it" {
  var book = lettered_baselines()
  (headline, name) = match Citing.all[each(0..Citing.all.size)] {
    :outputs_box => {
      measure(edit book, "CTO1", 1, -2)
      for home in ["A", "B"] { measure(edit book, home, 1, -24) }
      ("Suspect the outputs of CTO1", "CTO1")
    }
    :holds_back => {
      measure(edit book, "C", 5, -2)
      for home in ["A", "B"] { measure(edit book, home, 1, -24) }
      ("Neighbors are fading beyond CTO1", "C")
    }
    :slipped => {
      measure(edit book, "A", 2, -23)
      measure(edit book, "C", 2, -2)
      measure(edit book, "C", 2, -21.9)
      measure(edit book, "D", 1, -21.9)
      ("Neighbors are fading beyond CTO1", "C")
    }
    :conflicts => {
      measure(edit book, "CTO1", 1, -24)
      measure(edit book, "C", 1, -2)
      ("CTO1 has faded, but light gets past it", "C")
    }
    :left_open => {
      measure(edit book, "A", 5, -24)
      measure(edit book, "B", 5, -2)
      measure(edit book, "C", 4, -20)
      measure(edit book, "B", 1, -20)
      ("Suspect the drop to A", "B")
    }
  }

  tab = open_with(book)
  expect headlines(tab)[0] == headline
  expect texts(tab, ":nth-child(1 of .finding) .doubt") == ["A reading at {name} is in doubt."]
}

test "a card that doesn't name the point says nothing of it" {
  var book = with_a_typo()
  measure(edit book, "D", 0, -20)
  tab = open_with(book)
  expect headlines(tab) == drops_to(["A", "B"]) and on_cards(tab).is_empty()
  expect listed(tab) == [line_for("C", "−2.4", "Feb 28, 2027", "17.6")]
}

test "a card warns of each point in doubt that it names, and of no other" {
  var book = lettered_baselines()
  measure(edit book, "A", 3, -24)
  measure(edit book, "B", 2, -2.4)
  measure(edit book, "B", 1, -24)
  measure(edit book, "C", 1, -17)
  tab = open_with(book)
  expect headlines(tab) == drops_to(["A", "B"])
  expect texts(tab, ":nth-child(1 of .finding) .doubt") == [doubt_at_c]
  expect texts(tab, ":nth-child(2 of .finding) .doubt")
    == ["A reading at B is in doubt.", doubt_at_c]
  expect listed(tab) == [
    line_for("B", "−2.4", "Feb 27, 2027", "17.6"),
    line_for("C", "−17.0", "Feb 28, 2027", "3.0"),
  ]
}
