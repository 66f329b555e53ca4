import json
import ./entries { Event }
import ./fixtures {
  days_ago, east_west_network, id_of, log_at, measure, point_named, remove_named, repair,
}

fn events(book: Logbook, name: Str, days: Int = 0) -> List<Event> {
  book.history(point_named(book, name), days_ago(days)).map(entry => entry.event)
}

test "entries go in order of date and time, and ties in the order that they were logged" {
  var book = east_west_network()
  log_at(edit book, "Ana", 1, 14, :repair)
  log_at(edit book, "Ana", 1, 14, :reading(-19))
  log_at(edit book, "Ana", 1, 9, :reading(-25))
  log_at(edit book, "Ana", 2, 23, :reading(-20))
  expect events(book, "Ana") == [:reading(-20), :reading(-25), :repair, :reading(-19)]
  expect events(book, "Ana", days: 2) == [:reading(-20)]
}

test "a repair is in the history of just the points beyond it" {
  var book = east_west_network()
  measure(edit book, "East", 2, -18)
  repair(edit book, "East", 1)
  expect events(book, "East") == [:reading(-18), :repair]
  expect events(book, "Ana") == [:repair]
  expect events(book, each("Trunk", "West", "Davi")).is_empty()
}

test "an entry can be erased, and a point takes its entries with it" {
  var book = east_west_network()
  for name in ["Ana", "Bia", "Caio"] { measure(edit book, name, 1, -20) }
  book.erase(2)
  book.remove_point(point_named(book, "Caio"), [])
  expect book.entries.map(entry => entry.point) == [id_of(book, "Ana")]
}

test "a box takes only its own readings with it" {
  var book = east_west_network()
  for name in ["Trunk", "East", "Ana", "Davi"] { measure(edit book, name, 1, -20) }
  remove_named(edit book, "East")
  expect book.entries.map(entry => "{book.network.name_of(entry.point)}")
    == ["Trunk", "Ana", "Davi"]
  expect book.network.fed_by(id_of(book, "Trunk")).map(it => "{it.name}")
    == ["Ana", "Bia", "Caio", "West"]
}

test "a removed box's repairs stay in the same histories, in their place, and reach no others" {
  var book = east_west_network()
  log_at(edit book, "Ana", 1, 14, :reading(-18))
  log_at(edit book, "East", 1, 14, each(Event.repair, Event.outputs_repair))
  log_at(edit book, "Ana", 1, 14, :reading(-21))
  remove_named(edit book, "East")
  expect events(book, "Ana") == [:reading(-18), :repair, :reading(-21)]
  expect events(book, each("Bia", "Caio")) == [:repair]
  expect events(book, each("Trunk", "West", "Davi")).is_empty()
  measure(edit book, "Bia", 0, -20)
  expect book.has_distinct_ids() and json.try_decode<Logbook>(json.encode(book)) == book
}

test "a repair goes on down as one box after another is removed, and ends with the last point" {
  var book = east_west_network()
  repair(edit book, "Trunk", 1)
  for name in ["Trunk", "West", "Davi"] { remove_named(edit book, name) }
  expect book.entries.map(entry => "{book.network.name_of(entry.point)}: {entry.note}") == [
    "East: Logged at Trunk, since removed.",
    "Eva: Logged at Trunk, since removed. (Logged at West, since removed.)",
  ]
}

test "a box stays unless it feeds just the points that it was seen to" {
  var book = east_west_network()
  seen =
    each("", "Davi", "Davi Ana", "Davi Eva Ana").words().list().map(name => point_named(book, name))
  expect book.remove_point(point_named(book, "West"), seen) fails Outdated.feeds_changed
  expect book == east_west_network()
}

test "a saved logbook reads back, unless it's out of order" {
  var book = east_west_network()
  measure(edit book, "Ana", 2, -20.05)
  repair(edit book, "Ana", 1)
  saved = json.encode(book)
  expect json.try_decode<Logbook>(saved) == book
  expect json.try_decode<Logbook>(saved.replace("{days_ago(2)}", "{days_ago(0)}")) is none
  expect json.try_decode<Logbook>("\{}") is none
}
