import time { TimeOfDay }
import ../rules/entries { Entry }
import ../rules/fixtures { days_ago, east_west_network, id_of, log_at, point_named, today }
import ../rules/standings { baseline_without, preview, standing_on }

type Hour = Int where 0 <= it <= 2

// A visit with no level is a repair.
data Visit { hour: Hour, level: Level? }

test "the level that the form calls the baseline is the one that the next day is judged by" (
  visits: List<Visit>,
  level: Level,
) {
  var book = east_west_network()
  for visit in visits {
    match visit.level {
      some(other) => log_at(edit book, "Ana", 1, visit.hour, :reading(other))
      // A repair after the new reading would leave it nothing to be the baseline of.
      none => log_at(edit book, "East", 1, min(visit.hour, 1), :repair)
    }
  }

  at = TimeOfDay.of(1, 0, 0) else panic("that's a time")
  entry = Entry { point: id_of(book, "Ana"), date: days_ago(1), time: at, event: :reading(level) }
  shown = preview(book, entry) else panic("it's a reading")
  promise = verdict(shown, baseline_without(book, entry), book.settings.fade_limit)

  book.log(entry)
  baseline = standing_on(book, point_named(book, "Ana"), today).baseline else panic("it has one")
  expect if baseline == level {
    promise.ends_with("it sets the baseline.")
  } else {
    promise.contains("{signed(baseline)} stays the baseline")
  }
}
