// A box that reads normal while what it feeds has faded, as the page shows it.
import test_tabs { css }
import ../rules/fixtures { lettered_bad_outputs, lettered_baselines, measure }
import ../rules/logbook { Logbook }
import ./lettering { Lettering }
import ./pages { NarrowLettering, drops_to, headlines, headlines_for, open_with, texts }

with test_tabs, Lettering = NarrowLettering {}

const blamed = "Suspect the outputs of CTO1"

test "a normal box whose homes have all faded has one finding, which says what to check" {
  tab = open_with(lettered_bad_outputs())
  expect texts(tab, ".finding :is(.badge, .reach, h3, .evidence, .to-check, .further)") == [
    "Shared outputs",
    "Feeds 4 homes, 0 unknown",
    blamed,
    "4 points beyond them have faded, and no recent reading beyond them is normal.",
    "CTO1 itself read normal on Feb 28, at −20.0 dBm. Check its splitter, its connectors, and the cables that leave it together.",
    "Not ruled out beyond them: the drops to A, B, C, and D.",
  ]
  expect tab.attribute(css("#cable-2"), "class") == "cable clear"
}

// Yesterday CTO1 was normal, and A, B and C had faded. D was normal when it was last read.
fn with_a_normal_home(days: Int) -> Logbook {
  var book = lettered_baselines()
  measure(edit book, "CTO1", 1, -20)
  for name in ["A", "B", "C"] { measure(edit book, name, 1, -24) }
  measure(edit book, "D", days, -20)
  book
}

test "a normal home clears the outputs, which then play no part" {
  tab = open_with(with_a_normal_home(1))
  expect headlines(tab) == drops_to(["A", "B", "C"])
  expect not tab.has_text(css("main"), "outputs")
}

test "an older normal reading puts them on hold" {
  tab = open_with(with_a_normal_home(25))
  expect texts(tab, ".finding :is(.badge, h3, .evidence, .hold-ending)") == [
    "On hold",
    "Neighbors are fading beyond the outputs of CTO1",
    "3 points have faded, but D read normal on Feb 4. That doesn't clear the outputs, since the reading is older than the fading. The outputs aren't blamed while that reading is recent.",
    "The normal reading at D is recent through Mar 6, 2027.",
  ]
  expect texts(tab, ".to-check")[0].starts_with("CTO1 itself read normal on Feb 28")
  expect texts(tab, ".next-reading h2") == ["Read next at D"]
  expect texts(tab, ".outcomes dd") == [
    "Points to the outputs of CTO1, though they can't be blamed yet.",
    "Clears the outputs of CTO1.",
  ]
  tab.click("Log a repair of the outputs of CTO1")
  expect tab.is_checked("Its outputs only")
}

fn one_home_and_its_box() -> Logbook {
  var book = lettered_baselines()
  measure(edit book, "CTO1", 10, -20)
  measure(edit book, "A", 10, -24)
  book
}

test "one faded home is still the suspect, and a neighbor can settle the outputs" {
  tab = open_with(one_home_and_its_box())
  expect headlines(tab) == drops_to(["A"])
  expect texts(tab, ".evidence") == [
    "CTO1 read normal on Feb 19, which clears the cable into CTO1. Not ruled out: the outputs of CTO1.",
  ]
  expect texts(tab, ".next-reading h2") == ["Read next at B"]
  expect texts(tab, ".outcomes dd")
    == ["Puts the blame on the outputs of CTO1.", "Clears the outputs of CTO1."]
}

test "a second home moves the blame to them, from its own day on" {
  var book = one_home_and_its_box()
  measure(edit book, "B", 0, -24)
  tab = open_with(book)
  expect headlines(tab) == [blamed]
  expect texts(tab, ".evidence")[0]
    .ends_with("Not ruled out: the cable into CEO and the cable into CTO1.")
  tab.type("Day shown", "-1")
  expect headlines(tab) == drops_to(["A"])
}

test "a neighbor that has slipped puts them on hold" {
  var book = one_home_and_its_box()
  measure(edit book, "A", 0, -23)
  measure(edit book, "B", 0, -21.5)
  tab = open_with(book)
  expect headlines(tab) == ["Neighbors are fading beyond the outputs of CTO1"]
  expect texts(tab, ".slipped") == ["Normal, but slipped: B by 1.5 dB."]
}

test "a trunk's outputs are blamed for two streets, and lose a tie to the cable into one" {
  var book = lettered_baselines()
  measure(edit book, "CEO", 1, -20)
  for name in ["A", "B"] { measure(edit book, name, 1, -24) }
  tab = open_with(book)
  expect headlines(tab) == ["Suspect the cable into CTO1"]
  expect texts(tab, ".evidence")[0].ends_with("Not ruled out: the outputs of CEO.")
  for name in ["E", "F"] { measure(edit book, name, 1, -24) }
  expect headlines_for(book) == ["Suspect the outputs of CEO"]
}
