// A small network for tests, and short ways to log on it.
//
//     Trunk ─┬─ East ─── Ana, Bia, Caio
//            └─ West ─── Davi, Eva
import time { Date, TimeOfDay }
import ./entries { Entry, Event }
import ./levels { Level }
import ./logbook { Logbook }
import ./network { Details, Point, PointId }

// The clock of a page test starts on this day, at 09:00.
pub const today = Date { year: 2027, month: 3, day: 1 }

pub fn days_ago(days: Int) -> Date { today.plus_days(-days) else panic("that's a date") }

pub fn two_streets() -> Logbook {
  var book = Logbook()
  trunk = book.add_point(:box, Details { name: "Trunk" })
  east = book.add_point(:box, Details { name: "East", feeder: trunk })
  for name in ["Ana", "Bia", "Caio"] { _ = book.add_point(:home, Details { name, feeder: east }) }
  west = book.add_point(:box, Details { name: "West", feeder: trunk })
  for name in ["Davi", "Eva"] { _ = book.add_point(:home, Details { name, feeder: west }) }
  book
}

// The same network, with every point read at -20 dBm a hundred days ago.
pub fn with_baselines() -> Logbook {
  var book = two_streets()
  for point in book.network.points.values() { measure(edit book, point.name, 100, -20) }
  book
}

// A longer street, with every point read at -20 dBm a hundred days ago, unless it's `unread`.
//
//     CEO ─┬─ CTO1 ─── A, B, C, D
//          └─ CTO2 ─── E, F
pub fn lettered_streets(unread: [Str] = []) -> Logbook {
  var book = Logbook()
  trunk = book.add_point(:box, Details { name: "CEO" })
  first = book.add_point(:box, Details { name: "CTO1", feeder: trunk })
  for name in ["A", "B", "C", "D"] { _ = book.add_point(:home, Details { name, feeder: first }) }
  second = book.add_point(:box, Details { name: "CTO2", feeder: trunk })
  for name in ["E", "F"] { _ = book.add_point(:home, Details { name, feeder: second }) }
  for point in book.network.points.values() {
    if not unread.has(point.name) { measure(edit book, point.name, 100, -20) }
  }

  book
}

// The lettered streets, where yesterday CTO1 read -20 and all its homes read -24.
pub fn bad_outputs() -> Logbook {
  var book = lettered_streets()
  measure(edit book, "CTO1", 1, -20)
  for name in ["A", "B", "C", "D"] { measure(edit book, name, 1, -24) }
  book
}

pub fn id_of(book: Logbook, name: Str) -> PointId {
  book.network.named(name) else panic("no point is named {name}")
}

pub fn point_named(book: Logbook, name: Str) -> Point { book.network.points[id_of(book, name)] }

pub fn log_at(edit book: Logbook, name: Str, days: Int, hour: Int, event: Event) {
  at = TimeOfDay.of(hour, 0, 0) else panic("that's a time")
  book.log(Entry { point: id_of(book, name), date: days_ago(days), time: at, event })
}

pub fn measure(edit book: Logbook, name: Str, days: Int, level: Level) {
  log_at(edit book, name, days, 0, :reading(level))
}

pub fn repair(edit book: Logbook, name: Str, days: Int) {
  log_at(edit book, name, days, 0, :repair)
}

pub fn remove_named(edit book: Logbook, name: Str) {
  point = point_named(book, name)
  book.remove_point(point, book.network.fed_by(point.id))
}

// The network with its baselines, and a reading today at each of the named points.
pub fn with_todays(faded: [Str], normal: [Str] = []) -> Logbook {
  var book = with_baselines()
  for name in faded { measure(edit book, name, 0, -23) }
  for name in normal { measure(edit book, name, 0, -20.2) }
  book
}
