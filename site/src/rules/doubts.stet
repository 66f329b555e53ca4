// Light seldom comes back by itself, so a large gain is a typo or a repair that nobody logged. The
// log can't tell which, so a doubt is only a warning, and changes no status or finding.
import time { Date }
import ./entries { Entry }
import ./levels { Decibels }
import ./logbook { Logbook, is_in_order }
import ./network { Point }
import ./readings { Reading, are_comparable, reading_at, reads_normal }
import ./standings { standing_on }

// It's at least the limit above every reading that it's compared with, and so above its baseline.
spec fn reads_as_a_gain(history: [Entry], at: Int, fade_limit: Decibels) -> Bool {
  (any earlier in 0..at { are_comparable(history, earlier, at) }) and every earlier in 0..at {
    if are_comparable(history, earlier, at) {
      history[earlier].event is :reading(before)
        and history[at].event is :reading(level)
        and before + fade_limit <= level
    }
  }
}

// What it means for the reading at `at` to put its point in doubt, from the entries alone.
spec fn casts_doubt(history: [Entry], at: Int, fade_limit: Decibels) -> Bool {
  reads_as_a_gain(history, at, fade_limit)
    and (every later in at..history.size { history[later].event is :reading(_) })
    and every other in 0..history.size {
      not (reads_normal(history, other, fade_limit) and history[other].date > history[at].date)
    }
}

// The strongest reading that puts the point in doubt. None can be from before the day of its last
// normal reading, so this seldom looks far back.
pub fn doubt_in(history: [Entry], fade_limit: Decibels) -> Reading? {
  claim if is_in_order(history) { is_the_doubt(result, history, 0, fade_limit) }

  var doubt: Reading? = none, last_normal: Date? = none
  for at in reverse 0..history.size {
    invariant every later in at..history.size { history[later].event is :reading(_) }
    invariant if last_normal is some(day) {
      any later in at..history.size {
        reads_normal(history, later, fade_limit) and history[later].date == day
      }
    }

    invariant every later in at..history.size {
      if reads_normal(history, later, fade_limit) {
        last_normal is some(day) and history[later].date <= day
      }
    }

    invariant if is_in_order(history) { is_the_doubt(doubt, history, at, fade_limit) }

    reading = reading_at(history, at, fade_limit) else break
    if last_normal is some(day) and reading.date < day { break }
    if reading.verdict == :normal { last_normal = reading.date }
    if reading.is_a_gain(fade_limit) and reading.level >= (doubt?.level else reading.level) {
      doubt = reading
    }
  }

  doubt
}

// It's the strongest of the readings from `from` on that cast doubt, or none if none does.
spec fn is_the_doubt(doubt: Reading?, history: [Entry], from: Int, fade_limit: Decibels) -> Bool {
  (doubt is none or any at in from..history.size {
    casts_doubt(history, at, fade_limit) and doubt == reading_at(history, at, fade_limit)
  })
    and every at in from..history.size {
      if casts_doubt(history, at, fade_limit) {
        doubt is some(it) and history[at].event is :reading(level) and level <= it.level
      }
    }
}

// The rule, stated from the logbook's entries up to the day that's shown.
pub proof fn doubt_is_the_logs(book: Logbook, point: Point, day: Date) {
  claim is_the_doubt(
    standing_on(book, point, day).doubt,
    book.history(point, day),
    0,
    book.settings.fade_limit,
  )
}
