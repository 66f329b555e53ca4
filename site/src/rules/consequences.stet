// What a change to the logbook does to each point's standing. This file has only proofs. Each
// starts from what the change itself claims, such as the `is_logged_at` of `Logbook.log`.
import time { Date }
import ./entries { Entry, is_earlier }
import ./logbook {
  Logbook, Settings, belongs_in_history, is_about, is_corrected, is_erased_at, is_logged_at,
  is_removed, outline_of,
}
import ./network { Details, Point, PointId, outputs_lead_away }
import ./readings { Reading, baseline_for, reading_at }
import ./standings { has_faded, is_still_normal, last_reading, preview, standing_on, why_unknown }

// A repair changes nothing for a point that isn't beyond it, or on a day before it.
pub proof fn repair_leaves_the_rest(
  before: Logbook,
  after: Logbook,
  repair: Entry,
  at: Int,
  point: Point,
  day: Date,
) {
  require repair.event is not :reading(_) and is_logged_at(before, after, repair, at)
  require not is_about(repair, point) or day < repair.date

  claim standing_on(after, point, day) == standing_on(before, point, day)

  prove after.history(point, day) == before.history(point, day)
}

// So after a repair of its outputs, a box stands as it did.
pub proof fn box_keeps_its_baseline(
  before: Logbook,
  after: Logbook,
  repair: Entry,
  at: Int,
  day: Date,
) {
  require repair.event is :outputs_repair and is_logged_at(before, after, repair, at)

  spec box = after.network.points[repair.point]
  claim standing_on(after, box, day) == standing_on(before, box, day)

  if box.is_beyond(:outputs(box.id)) { outputs_lead_away(after.network, box.id, box.id) }
  repair_leaves_the_rest(before, after, repair, at, box, day)
}

// A point beyond a repair is judged only by what happened after it. There may be such entries
// already, since a repair can be logged late. `recent_normal` is left out on purpose, since a
// normal reading holds back the blame even after a repair.
pub proof fn repair_starts_a_baseline(
  before: Logbook,
  after: Logbook,
  repair: Entry,
  at: Int,
  point: Point,
  day: Date,
) {
  require repair.event is not :reading(_) and is_logged_at(before, after, repair, at)
  require is_about(repair, point) and repair.date <= day

  spec since = before.history(point, day).filter(entry => is_earlier(repair, entry))
  spec it = standing_on(after, point, day)
  claim it.baseline == baseline_for(since, day)
  claim it.latest == last_reading(since, before.settings)
  claim (it.status == :faded) == has_faded(since, day, before.settings)
  claim (it.status == :normal) == is_still_normal(since, day, before.settings)
  claim if since.is_empty() { it.baseline is none and it.status is :repaired | :unmeasured }

  spec until = before.entries[..at].filter(entry => belongs_in_history(entry, point, day))
  history_gains(before, after, repair, at, point, day)
  prove it.history[until.size + 1..] == since
  repair_hides_the_past(it.history, until.size, day)
  last_is_judged_afresh(it.history, until.size, before.settings)
}

// The baseline and the verdict that the form shows are those that the reading has once it's saved,
// on its own day and on every later one.
pub proof fn preview_comes_true(before: Logbook, after: Logbook, entry: Entry, at: Int, day: Date) {
  require entry.event is :reading(_) and is_logged_at(before, after, entry, at)
  require entry.date <= day

  spec id = after.entries[at].id
  spec point = after.network.points[entry.point]
  spec saved = standing_on(after, point, day).readings
  claim preview(before, entry) is some(shown)
    and saved.has(Reading { ..shown, id })
    and every reading in saved { reading.id != id or reading == Reading { ..shown, id } }

  spec until = before.entries[..at].filter(other => belongs_in_history(other, point, day))
  spec history = after.history(point, day)
  history_gains(before, after, entry, at, point, day)
  preview_sees_the_same(before, after, entry, at, point, day)
  prove history[..until.size] == until and history[until.size] == after.entries[at]
  prove (until + [entry])[..until.size] == until
  prove every i, other in history { i == until.size or other.id != id }
  prove preview(before, entry) is some(shown)
    and reading_at(history, until.size, after.settings.fade_limit) == Reading { ..shown, id }
}

// An erased entry leaves the histories that it was in, and the other points stand as they did.
pub proof fn erasing_leaves_the_rest(
  before: Logbook,
  after: Logbook,
  at: Int,
  point: Point,
  day: Date,
) {
  require is_erased_at(before, after, at)

  spec erased = before.entries[at]
  spec until = before.entries[..at].filter(other => belongs_in_history(other, point, day))
  spec since = before.entries[at + 1..].filter(other => belongs_in_history(other, point, day))
  claim if belongs_in_history(erased, point, day) {
    before.history(point, day) == until + [erased] + since
      and after.history(point, day) == until + since
  } else {
    standing_on(after, point, day) == standing_on(before, point, day)
  }

  prove before.entries == before.entries[..at] + [erased] + before.entries[at + 1..]
  prove if not belongs_in_history(erased, point, day) {
    before.history(point, day) == until + since
  }
}

// So erasing a repair that was logged by mistake brings back the old baselines.
pub proof fn erasing_undoes_logging(
  start: Logbook,
  logged: Logbook,
  erased: Logbook,
  entry: Entry,
  at: Int,
  erased_at: Int,
  point: Point,
  day: Date,
) {
  require is_logged_at(start, logged, entry, at) and is_erased_at(logged, erased, erased_at)
  require logged.entries[erased_at].id == logged.entries[at].id

  claim standing_on(erased, point, day) == standing_on(start, point, day)

  // No other entry has the new one's id, so it's the one that goes.
  prove erased_at == at
}

// A corrected point keeps all that was logged at it, and the repairs that count for it are those on
// its new route. Every other point stands as it did, and so does one that's only renamed.
pub proof fn correcting_follows_the_route(
  before: Logbook,
  after: Logbook,
  id: PointId,
  details: Details,
  day: Date,
) {
  require is_corrected(before, after, id, details)

  claim every other, point in before.network.points {
    if other != id {
      standing_on(after, after.network.points[other], day) == standing_on(before, point, day)
    }
  }

  spec was = standing_on(before, before.network.points[id], day)
  spec now = standing_on(after, after.network.points[id], day)
  claim now.history == before.history(now.point, day)
  claim now.point.upstream
    == if details.feeder is some(box) { before.network.points[box].route() } else { [] }
  claim if details.feeder == was.point.feeder() {
    now.history == was.history and now.status == was.status and now.baseline == was.baseline
  }

  prove every _, point in before.network.points {
    after.history(point, day) == before.history(point, day)
  }
}

// Removing a box makes no other point look better or worse than it did, on any day.
pub proof fn removing_leaves_the_rest(
  before: Logbook,
  after: Logbook,
  id: PointId,
  other: PointId,
  day: Date,
) {
  require is_removed(before, after, id) and before.network.points.has(other) and other != id

  spec was = standing_on(before, before.network.points[other], day)
  spec now = standing_on(after, after.network.points[other], day)
  claim now.status == was.status and now.baseline == was.baseline

  judged_alike(now.history, was.history, day, before.settings)
}

proof fn judged_alike(a: [Entry], b: [Entry], day: Date, settings: Settings) {
  require outline_of(a) == outline_of(b)

  claim baseline_for(a, day) == baseline_for(b, day)
  claim has_faded(a, day, settings) == has_faded(b, day, settings)
  claim is_still_normal(a, day, settings) == is_still_normal(b, day, settings)
  claim why_unknown(a, day, settings) == why_unknown(b, day, settings)

  prove a.size == b.size
  prove every at in 0..a.size { a[at].date == b[at].date and a[at].level() == b[at].level() }
}

proof fn preview_sees_the_same(
  before: Logbook,
  after: Logbook,
  entry: Entry,
  at: Int,
  point: Point,
  day: Date,
) {
  require is_logged_at(before, after, entry, at) and entry.date <= day

  claim before.history(point, entry.date).filter(other => other.order() <= entry.order())
    == before.entries[..at].filter(other => belongs_in_history(other, point, day))

  spec until = before.entries[..at].filter(other => belongs_in_history(other, point, entry.date))
  spec since = before.entries[at..].filter(other => belongs_in_history(other, point, entry.date))
  filter_all(until, other => other.order() <= entry.order())
  filter_none(since, other => other.order() <= entry.order())
  filter_same(
    before.entries[..at],
    other => belongs_in_history(other, point, day),
    other => belongs_in_history(other, point, entry.date),
  )
}

proof fn history_gains(
  before: Logbook,
  after: Logbook,
  entry: Entry,
  at: Int,
  point: Point,
  day: Date,
) {
  require is_logged_at(before, after, entry, at) and belongs_in_history(entry, point, day)

  spec until = before.entries[..at].filter(other => belongs_in_history(other, point, day))
  spec since = before.entries[at..].filter(other => belongs_in_history(other, point, day))
  claim after.history(point, day) == until + [after.entries[at]] + since
  claim since == before.history(point, day).filter(other => is_earlier(entry, other))

  filter_none(until, other => is_earlier(entry, other))
  filter_all(since, other => is_earlier(entry, other))
}

proof fn repair_hides_the_past(history: [Entry], at: Int, day: Date) {
  require 0 <= at < history.size and history[at].event is not :reading(_)

  claim baseline_for(history, day) == baseline_for(history[at + 1..], day)
}

proof fn last_is_judged_afresh(history: [Entry], at: Int, settings: Settings) {
  require 0 <= at < history.size and history[at].event is not :reading(_)

  claim last_reading(history, settings) == last_reading(history[at + 1..], settings)
}
