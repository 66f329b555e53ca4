import test_tabs { BrowserTab, css }
import ../rules/fixtures { east_west_baselines, east_west_network, measure, repair }
import ../rules/levels { Level }
import ../rules/logbook { FadeLimit }
import ./lettering { Lettering }
import ./pages { NarrowLettering, open_with, pick, texts }

with test_tabs, Lettering = NarrowLettering {}

fn drawn(tab: BrowserTab, selector: Str, name: Str) -> Text? { tab.attribute(css(selector), name) }

// Here a day is 3.1 pixels wide from x = 30, and a decibel is 20 pixels high from y = 10.
test "neighbors are each drawn against their own baseline, since their last repair" {
  var book = east_west_baselines()
  measure(edit book, "Ana", 50, -21)
  measure(edit book, "Ana", 0, -24)
  repair(edit book, "Bia", 80)
  measure(edit book, "Bia", 80, -25)
  measure(edit book, "Bia", 10, -28)
  tab = open_with(book)
  expect texts(tab, ".chart .tick") == ["0", "−1", "−2", "−3", "−4"]
  expect texts(tab, ".chart .date") == ["Nov 21, 2026", "Mar 1, 2027"]
  expect drawn(tab, ".series-0 polyline", "points") == "30,10 185,30 340,90"
  expect drawn(tab, ".series-1 polyline", "points") == "92,10 309,70"
  expect texts(tab, "li.series-1") == ["Bia −3.0 dB"]
  expect drawn(tab, ".limit", "y1") == "50"
}

// Here a decibel is 29.5 pixels high, from −20 dBm at y = 10.
test "a point's line breaks at a repair, and its limit follows the new baseline" {
  var book = east_west_baselines()
  measure(edit book, "Eva", 60, -24)
  repair(edit book, "West", 50)
  measure(edit book, "Eva", 40, -21)
  measure(edit book, "Eva", 0, -22)
  tab = open_with(book)
  pick(tab, "Eva: Normal")
  expect drawn(tab, ".chart polyline:first-of-type", "points") == "30,10 154,128"
  expect drawn(tab, ".chart polyline:last-of-type", "points") == "216,39.5 340,69"
  expect drawn(tab, ".chart .repair", "x1") == "185"
  expect drawn(tab, ".limit", "x1") == "216" and drawn(tab, ".limit", "y1") == "98.5"
  expect drawn(tab, ".dot.faded", "cx") == "154"
}

test "a home that was dark on its first visit has a chart" {
  var book = east_west_network()
  measure(edit book, "Ana", 5, -70)
  tab = open_with(book)
  pick(tab, "Ana: Baseline only")
  expect texts(tab, ".chart .tick") == ["−70", "−71", "−72"]
  expect drawn(tab, ".limit", "y1") == "128"
}

test "the limit is drawn below the baseline, for any level and any setting" (
  level: Level,
  fade_limit: FadeLimit,
) {
  var book = east_west_network()
  book.settings.fade_limit = fade_limit
  measure(edit book, "Ana", 5, level)
  tab = open_with(book)
  pick(tab, "Ana: Baseline only")
  expect drawn(tab, ".chart .dot", "cy")?.to_float() is some(baseline)
    and drawn(tab, ".limit", "y1")?.to_float() is some(limit)
    and 10.0 <= baseline < limit <= 128.0
}
