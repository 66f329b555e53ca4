// What a change to the logbook does to each point's standing. This file has only proofs. Each
// starts from what the change itself claims, such as the `is_logged_at` of `Logbook.log`.
import time { Date }
import ./entries { Entry, is_earlier }
import ./logbook { Logbook, Settings, belongs_in_history, is_logged_at }
import ./network { Point }
import ./readings { baseline_for }
import ./standings { last_reading, standing_on }

// Half of rule 3: a repair changes nothing for a point that isn't beyond it, or on a day before it.
pub proof fn repair_leaves_the_rest(
  before: Logbook,
  after: Logbook,
  repair: Entry,
  at: Int,
  point: Point,
  day: Date,
) {
  require repair.event is :repair and is_logged_at(before, after, repair, at)
  require not point.is_beyond(repair.point) or day < repair.date

  claim standing_on(after, point, day) == standing_on(before, point, day)

  prove after.history(point, day) == before.history(point, day)
}

// The other half: a point beyond a repair is judged only by what happened after it. There may be
// such entries already, since a repair can be logged late.
pub proof fn repair_starts_a_baseline(
  before: Logbook,
  after: Logbook,
  repair: Entry,
  at: Int,
  point: Point,
  day: Date,
) {
  require repair.event is :repair and is_logged_at(before, after, repair, at)
  require point.is_beyond(repair.point) and repair.date <= day

  spec since = before.history(point, day).filter(entry => is_earlier(repair, entry))
  spec it = standing_on(after, point, day)
  claim it.baseline == baseline_for(since, day)
  claim it.latest == last_reading(since, before.settings)
  claim (it.status == :faded) == standings.has_faded(since, day, before.settings)
  claim (it.status == :normal) == standings.is_still_normal(since, day, before.settings)
  claim if since.is_empty() { it.baseline is none and it.status is :repaired | :unmeasured }

  spec until = before.entries[..at].filter(entry => belongs_in_history(entry, point, day))
  history_gains(before, after, repair, at, point, day)
  prove it.history[until.size + 1..] == since
  repair_hides_the_past(it.history, until.size, day)
  last_is_judged_afresh(it.history, until.size, before.settings)
}

proof fn history_gains(
  before: Logbook,
  after: Logbook,
  entry: Entry,
  at: Int,
  point: Point,
  day: Date,
) {
  require is_logged_at(before, after, entry, at) and belongs_in_history(entry, point, day)

  spec until = before.entries[..at].filter(other => belongs_in_history(other, point, day))
  spec since = before.entries[at..].filter(other => belongs_in_history(other, point, day))
  claim after.history(point, day) == until + [after.entries[at]] + since
  claim since == before.history(point, day).filter(other => is_earlier(entry, other))

  prove before.entries == before.entries[..at] + before.entries[at..]
  filter_join(
    before.entries[..at],
    before.entries[at..],
    other => belongs_in_history(other, point, day),
  )
  prove before.history(point, day) == until + since
  filter_none(until, other => is_earlier(entry, other))
  filter_all(since, other => is_earlier(entry, other))
  filter_join(until, since, other => is_earlier(entry, other))
}

proof fn repair_hides_the_past(history: [Entry], at: Int, day: Date) {
  require 0 <= at < history.size and history[at].event is :repair

  claim baseline_for(history, day) == baseline_for(history[at + 1..], day)
}

proof fn last_is_judged_afresh(history: [Entry], at: Int, settings: Settings) {
  require 0 <= at < history.size and history[at].event is :repair

  claim last_reading(history, settings) == last_reading(history[at + 1..], settings)

  last = history.size - 1
  if at < last {
    repair_hides_the_past(history[..last], at, history[last].date)
    prove history[..last][at + 1..] == history[at + 1..][..last - at - 1]
  }
}
