// Two small networks for tests, and short ways to log on them. A fixture's name begins with the
// network that it builds.
//
//     east_west:  Trunk ─┬─ East ─── Ana, Bia, Caio
//                        └─ West ─── Davi, Eva
//
//     lettered:   CEO ─┬─ CTO1 ─── A, B, C, D
//                      └─ CTO2 ─── E, F
import time { Date, TimeOfDay }
import ./entries { Entry, Event }
import ./levels { Level }
import ./logbook { Logbook }
import ./network { Details, Point, PointId }

// The clock of a page test starts on this day, at 09:00.
pub const today = Date { year: 2027, month: 3, day: 1 }

pub fn days_ago(days: Int) -> Date { today.plus_days(-days) else panic("that's a date") }

// Nothing has been logged on it.
pub fn east_west_network() -> Logbook {
  var book = Logbook()
  trunk = book.add_point(:box, Details { name: "Trunk" })
  east = book.add_point(:box, Details { name: "East", feeder: trunk })
  for name in ["Ana", "Bia", "Caio"] { _ = book.add_point(:home, Details { name, feeder: east }) }
  west = book.add_point(:box, Details { name: "West", feeder: trunk })
  for name in ["Davi", "Eva"] { _ = book.add_point(:home, Details { name, feeder: west }) }
  book
}

// Every point read -20 dBm a hundred days ago.
pub fn east_west_baselines() -> Logbook {
  var book = east_west_network()
  for point in book.network.points.values() { measure(edit book, point.name, 100, -20) }
  book
}

pub fn east_west_today(faded: [Str], normal: [Str] = []) -> Logbook {
  with_readings(east_west_baselines(), 0, [(faded, -23), (normal, -20.2)])
}

// Every point read -20 dBm a hundred days ago, unless it's `unread`.
pub fn lettered_baselines(unread: [Str] = []) -> Logbook {
  var book = Logbook()
  trunk = book.add_point(:box, Details { name: "CEO" })
  first = book.add_point(:box, Details { name: "CTO1", feeder: trunk })
  for name in ["A", "B", "C", "D"] { _ = book.add_point(:home, Details { name, feeder: first }) }
  second = book.add_point(:box, Details { name: "CTO2", feeder: trunk })
  for name in ["E", "F"] { _ = book.add_point(:home, Details { name, feeder: second }) }
  for point in book.network.points.values() {
    if not unread.has(point.name) { measure(edit book, point.name, 100, -20) }
  }

  book
}

pub fn lettered_yesterday(faded: [Str], normal: [Str] = []) -> Logbook {
  with_readings(lettered_baselines(), 1, [(faded, -24), (normal, -20)])
}

pub fn lettered_bad_outputs() -> Logbook {
  lettered_yesterday(["A", "B", "C", "D"], normal: ["CTO1"])
}

// Each group of points read its level on that day.
fn with_readings(take book: Logbook, days: Int, groups: [([Str], Level)]) -> Logbook {
  for (names, level) in groups {
    for name in names { measure(edit book, name, days, level) }
  }

  book
}

pub fn id_of(book: Logbook, name: Str) -> PointId {
  book.network.named(name) else panic("no point is named {name}")
}

pub fn point_named(book: Logbook, name: Str) -> Point { book.network.points[id_of(book, name)] }

pub fn log_at(edit book: Logbook, name: Str, days: Int, hour: Int, event: Event) {
  at = TimeOfDay.of(hour, 0, 0) else panic("that's a time")
  book.log(Entry { point: id_of(book, name), date: days_ago(days), time: at, event })
}

pub fn measure(edit book: Logbook, name: Str, days: Int, level: Level) {
  log_at(edit book, name, days, 0, :reading(level))
}

pub fn repair(edit book: Logbook, name: Str, days: Int) {
  log_at(edit book, name, days, 0, :repair)
}

pub fn remove_named(edit book: Logbook, name: Str) {
  point = point_named(book, name)
  book.remove_point(point, book.network.fed_by(point.id))
}
