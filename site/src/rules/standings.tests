import ./fixtures {
  days_ago, east_west_baselines, east_west_network, east_west_today, id_of, measure, point_named,
  repair, today,
}
import ./network { Details }

fn standing(book: Logbook, name: Str) -> Standing {
  standing_on(book, point_named(book, name), today)
}

test "a fade is caught though no single step of it reaches the limit" {
  var book = east_west_baselines()
  measure(edit book, "Ana", 60, -20.7)
  measure(edit book, "Ana", 40, -21.4)
  measure(edit book, "Ana", 1, -22.1)
  expect standing(book, "Ana").status == :faded
  expect standing(book, "Ana").latest?.change() == -2.1
}

test "a loss counts from exactly the limit" {
  var book = east_west_baselines()
  measure(edit book, "Ana", 1, -22)
  measure(edit book, "Bia", 1, -21.99)
  expect standing(book, "Ana").status == :faded and standing(book, "Bia").status == :normal
}

test "a point is compared with its own best, and not with its neighbors or its first reading" {
  var book = east_west_baselines()
  measure(edit book, "Ana", 50, -16)
  for name in ["Ana", "Bia"] { measure(edit book, name, 1, -20) }
  expect standing(book, "Ana").status == :faded and standing(book, "Bia").status == :normal
}

test "a first visit gives only a baseline, however many readings it has" {
  var book = east_west_network()
  expect standing(book, "Ana").status == :unmeasured
  for _ in 0..2 { measure(edit book, "Ana", 1, -20) }
  expect standing(book, "Ana").status == :baseline_only
  expect standing(book, "Ana").recent_normal is none and standing(book, "Ana").baseline == -20
}

test "a reading is recent for 30 days, and one from the future doesn't count" {
  var book = east_west_baselines()
  measure(edit book, "Ana", 30, -25)
  measure(edit book, "Bia", 31, -25)
  measure(edit book, "Caio", -1, -25)
  expect standing(book, "Ana").status == :faded
  expect standing(book, each("Bia", "Caio")).status == :out_of_date
}

test "a repair starts a new baseline beyond it, and nowhere else" {
  var book = east_west_baselines()
  repair(edit book, "East", 10)
  expect standing(book, "Ana").status == :repaired
  for point in book.network.points.values() {
    measure(edit book, point.name, 10, -23)
    measure(edit book, point.name, 1, -23.5)
  }

  for name in ["East", "Ana"] { expect standing(book, name).latest?.change() == -0.5 }
  for name in ["Trunk", "West", "Eva"] { expect standing(book, name).latest?.change() == -3.5 }
}

test "a reading just before a repair belongs to the old baseline" {
  var book = east_west_baselines()
  measure(edit book, "Ana", 1, -26)
  repair(edit book, "Ana", 1)
  measure(edit book, "Ana", 1, -21)
  expect standing(book, "Ana").readings.map(it => it.verdict) == [:first, :faded, :first]
  expect standing(book, "Ana").baseline == -21
  expect standing_on(book, point_named(book, "Ana"), days_ago(2)).baseline == -20
}

test "erasing a repair brings back the baselines from before it" {
  var book = east_west_today(["Ana"])
  repair(edit book, "East", 10)
  expect standing(book, "Ana").status == :baseline_only
  book.erase(book.entries.filter(entry => entry.is_repair())[0].id)
  expect standing(book, "Ana").status == :faded and standing(book, "Bia").baseline == -20
}

test "a home that's moved leaves its old street's repairs, and takes on those of the new one" {
  var book = east_west_today(["Ana", "Davi"])
  repair(edit book, "East", 10)
  book.correct_point(point_named(book, "Ana"), Details { name: "Ana", feeder: id_of(book, "West") })
  book.correct_point(point_named(book, "Davi"), Details {
    name: "Davi",
    feeder: id_of(book, "East"),
  })

  expect standing(book, "Ana").status == :faded and standing(book, "Davi").status == :baseline_only
}

type Days = Int where 0 <= it <= 40
data Attempt { days_later: Days, is_at_home: Bool, levels: List<Level> }

test "however many repairs are tried, and however long ago, what's still lost is known" (
  attempts: List<Attempt>,
  days_since: Days,
) {
  var book = east_west_network(), days = attempts.sum(it => it.days_later) + days_since
  measure(edit book, "Ana", days + 2, 10)
  measure(edit book, "Ana", days + 1, -25)
  for attempt in attempts {
    days -= attempt.days_later
    repair(edit book, if attempt.is_at_home { "Ana" } else { "East" }, days)
    for level in attempt.levels { measure(edit book, "Ana", days, level) }
  }

  last = attempts.last()?.levels.last()
  expect standing(book, "Ana").shortfall
    == if last is some(level) and level <= 8 { some(10 - level) } else { none }
}

test "a shortfall that has ended is held against the next repair too" {
  var book = east_west_baselines()
  repair(edit book, "East", 80)
  for days in [80, 49] { measure(edit book, "Ana", days, -23) }
  expect standing(book, "Ana").shortfall is none
  repair(edit book, "Ana", 1)
  measure(edit book, "Ana", 1, -23.5)
  expect standing(book, "Ana").shortfall == 3.5
  expect standing(book, "Eva").shortfall is none
}

test "a point that has faded again since its repair is faded, and not short" {
  var book = east_west_baselines()
  repair(edit book, "Ana", 9)
  measure(edit book, "Ana", 9, -23)
  measure(edit book, "Ana", 5, -24.99)
  expect standing(book, "Ana").shortfall == 4.99
  measure(edit book, "Ana", 1, -25)
  expect standing(book, "Ana").status == :faded and standing(book, "Ana").shortfall is none
}
