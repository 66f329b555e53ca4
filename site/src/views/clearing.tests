// Which normal readings clear a street, as the page shows it.
import test_tabs { BrowserTab, css }
import ../rules/fixtures { id_of, lettered_baselines, measure, repair }
import ../rules/logbook { Logbook }
import ./lettering { Lettering }
import ./pages { NarrowLettering, drops_to, headlines, headlines_for, open_with, texts }

with test_tabs, Lettering = NarrowLettering {}

// How the cables into CEO and CTO1 are drawn.
fn looks(book: Logbook) -> List<Text> {
  tab = open_with(book)
  ["CEO", "CTO1"].filter_map(name => tab.attribute(css("#cable-{id_of(book, name)}"), "class"))
}

fn normal_before_the_fading() -> Logbook {
  var book = lettered_baselines()
  measure(edit book, "D", 25, -20)
  for name in ["A", "B", "C"] { measure(edit book, name, 1, -26) }
  book
}

test "a normal reading from before the fading puts the street on hold" {
  book = normal_before_the_fading()
  expect headlines_for(book) == ["Neighbors are fading beyond CTO1"]
  expect looks(book) == ["cable possible", "cable possible"]
}

test "reading that home again clears the street if it's still normal" {
  var book = normal_before_the_fading()
  measure(edit book, "D", 0, -20)
  expect headlines_for(book) == drops_to(["A", "B", "C"])
  expect looks(book) == ["cable clear", "cable clear"]
}

test "the street stays on hold if that home has faded too" {
  var book = normal_before_the_fading()
  measure(edit book, "D", 0, -26)
  expect headlines_for(book) == ["Neighbors are fading beyond CTO1"]
}

fn normal_after_a_failed_repair() -> Logbook {
  var book = lettered_baselines()
  measure(edit book, "A", 10, -25)
  repair(edit book, "A", 9)
  for days in [9, 8, 1] { measure(edit book, "A", days, -25) }
  for name in ["B", "C"] { measure(edit book, name, 2, -25) }
  book
}

test "a home whose repair failed reads normal, and doesn't clear its street" {
  tab = open_with(normal_after_a_failed_repair())
  expect tab.is_visible("A: Normal")
  expect texts(tab, ".loose-ends p") == ["A is still 5.0 dB below its best from before the repair."]
  expect headlines(tab) == ["Neighbors are fading beyond CTO1"]
}

// A and B faded ten days ago.
fn newcomer(days: Int) -> Logbook {
  var book = lettered_baselines(unread: ["D"])
  for name in ["A", "B"] { measure(edit book, name, 10, -25) }
  for ago in [days, 2] { measure(edit book, "D", ago, -25) }
  book
}

test "a new home clears its street only if it was first read before the fading" {
  expect headlines_for(newcomer(10)) == ["Neighbors are fading beyond CTO1"]
  expect headlines_for(newcomer(11)) == ["Suspect the drop to A", "Suspect the drop to B"]
}

fn normal_between_two_fades() -> Logbook {
  var book = lettered_baselines()
  for days in [10, 0] { measure(edit book, "A", days, -25) }
  measure(edit book, "C", 5, -20)
  measure(edit book, "E", 0, -25)
  book
}

test "a cable can be cleared for one home and not for another" {
  book = normal_between_two_fades()
  expect headlines_for(book) == ["Suspect the drop to A", "Suspect the drop to E"]
  expect looks(book) == ["cable possible", "cable clear"]
}

test "a faded box is in conflict only with a home that has read normal since" {
  var book = lettered_baselines()
  measure(edit book, "A", 3, -20)
  measure(edit book, "CTO1", 0, -25)
  expect headlines_for(book) == ["Only CTO1 has faded"]
  measure(edit book, "A", 0, -20)
  expect headlines_for(book) == ["CTO1 has faded, but light gets past it"]
}

test "a box can be in conflict while its cable is on hold for homes that faded later" {
  var book = lettered_baselines()
  measure(edit book, "CTO1", 10, -25)
  measure(edit book, "D", 5, -20)
  for name in ["A", "B"] { measure(edit book, name, 1, -25) }
  expect headlines_for(book)
    == ["Neighbors are fading beyond CTO1", "CTO1 has faded, but light gets past it"]
}

fn evidence(book: Logbook) -> List<Text> { texts(open_with(book), ".evidence") }

test "a card that's on hold says why its normal reading doesn't clear the cable" {
  ending =
    "Their cable isn't blamed while that reading is recent. Not ruled out: the cable into CEO."
  var book = normal_before_the_fading()
  expect evidence(book) == [
    "3 points have faded, but D read normal on Feb 4. That doesn't clear the cable, since the reading is older than the fading. {ending}",
  ]
  measure(edit book, "D", 0, -26)
  expect evidence(book) == [
    "4 points have faded, but D read normal on Feb 4. That doesn't clear the cable, since D has now faded too. {ending}",
  ]
  repair(edit book, "D", 0)
  expect evidence(book) == [
    "3 points have faded, but D read normal on Feb 4. That doesn't clear the cable, since D has had a repair after it. {ending}",
  ]
  expect evidence(normal_after_a_failed_repair()) == [
    "2 points have faded, but A read normal on Feb 28. That doesn't clear the cable, since A is still short after its repair. {ending}",
  ]
  expect evidence(newcomer(10)) == [
    "2 points have faded, but D read normal on Feb 27. That doesn't clear the cable, since D has no baseline from before the fading. {ending}",
  ]
}

test "it names the points, where the reason isn't the same for all" {
  var book = lettered_baselines(unread: ["D"])
  for days in [15, 5] { measure(edit book, "D", days, -20) }
  for (name, days) in [("A", 20), ("B", 10), ("C", 1)] { measure(edit book, name, days, -25) }
  expect evidence(book)[0].contains(
    "since D has no baseline from before the fading at A, and the reading is older than the fading at C."
  )
}

test "each home's card has the cables that are cleared for it, and those that aren't" {
  expect evidence(normal_between_two_fades()) == [
    "C read normal on Feb 24, which clears the cable into CTO1.",
    "It's the only point beyond CTO2 that's known to have faded. Not ruled out: the cable into CEO and the cable into CTO2.",
  ]
}

test "a card doesn't say that a point is alone if a neighbor faded earlier" {
  var book = normal_between_two_fades()
  measure(edit book, "E", 0, -20)
  measure(edit book, "B", 0, -25)
  expect evidence(book) == [
    "C read normal on Feb 24, which clears the cable into CTO1 (but not for B).",
    "The cable into CTO1 is cleared for every other faded point beyond it. Not ruled out: the cable into CTO1.",
  ]
  repair(edit book, "B", 0)
  measure(edit book, "CTO1", 0, -25)
  expect headlines_for(book) == ["CTO1 has faded on its own", "Suspect the drop to A"]
}

test "a card for several points has the cables beyond its own that aren't ruled out" {
  var book = normal_before_the_fading()
  measure(edit book, "E", 1, -26)
  expect headlines_for(book) == ["Neighbors are fading beyond CEO"]
  expect texts(open_with(book), ".further") == [
    "Not ruled out beyond it: the cable into CTO1, the cable into CTO2, and the drops to A, B, C, and E.",
  ]
}
