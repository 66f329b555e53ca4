import test_tabs { open_tab }
import ../rules/fixtures { east_west_baselines, lettered_baselines, measure, repair }
import ../rules/levels { Level }
import ../rules/logbook { Logbook }
import ./lettering { Lettering }
import ./pages { NarrowLettering, open_with, texts }

with test_tabs, Lettering = NarrowLettering {}

test "neither time nor a repair that didn't work hides a loss" {
  var book = east_west_baselines()
  measure(edit book, "Eva", 31, -25)
  repair(edit book, "East", 2)
  repair(edit book, "Ana", 1)
  measure(edit book, "Ana", 1, -22)
  measure(edit book, "Bia", 1, -21.9)
  expect texts(open_with(book), ".loose-ends p") == [
    "Ana is still 2.0 dB below its best from before the repair.",
    "Eva had faded by Jan 29, 2027, which is too long ago to count.",
  ]
}

test "a repair that worked leaves nothing to look at" {
  expect texts(open_tab("/"), ".loose-ends").is_empty()
}

test "a loss across a repair is judged by the limit that's set" {
  var book = east_west_baselines()
  book.settings.fade_limit = 1
  repair(edit book, "East", 2)
  measure(edit book, "Ana", 1, -21)
  measure(edit book, "Bia", 1, -20.99)
  expect texts(open_with(book), ".loose-ends p")
    == ["Ana is still 1.0 dB below its best from before the repair."]
}

test "a loss is still listed after a second repair that didn't work" {
  var book = east_west_baselines()
  for (place, days) in [("East", 5), ("Ana", 2)] {
    repair(edit book, place, days)
    measure(edit book, "Ana", days, -25)
  }

  expect texts(open_with(book), ".loose-ends p")
    == ["Ana is still 5.0 dB below its best from before the repair."]
}

test "a loss that a repair left is still listed once that visit is old" {
  var book = east_west_baselines()
  repair(edit book, "Ana", 31)
  measure(edit book, "Ana", 31, -25)
  expect texts(open_with(book), ".loose-ends p")
    == ["Ana was still 5.0 dB below its best from before the repair on Jan 29, 2027."]
}

// A's drop was repaired in vain 40 days ago, and it has been read once since that day.
fn read_again(days: Int, level: Level) -> Logbook {
  var book = lettered_baselines()
  repair(edit book, "A", 40)
  measure(edit book, "A", 40, -25)
  measure(edit book, "A", days, level)
  book
}

test "a failed repair is listed until the point is read more than 30 days after that visit" {
  expect texts(open_with(read_again(10, -25)), ".loose-ends p")
    == ["A is still 5.0 dB below its best from before the repair."]
  expect texts(open_with(read_again(9, -25)), ".loose-ends p").is_empty()

  // It's no longer short, though nothing in the log explains how its light came back.
  expect texts(open_with(read_again(10, -21.99)), ".loose-ends p") == [
    "A is in doubt. It read −21.99 dBm on Feb 19, 2027, a gain of 3.01 dB. Erase that reading if it's mistyped, or else log the repair.",
  ]
}

test "a second failed repair is held against the best from before the first" {
  var book = read_again(10, -25)
  repair(edit book, "A", 0)
  measure(edit book, "A", 0, -25)
  expect texts(open_with(book), ".loose-ends p")
    == ["A is still 5.0 dB below its best from before the repair."]
}
