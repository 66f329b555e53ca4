// All that's saved: the network, what was logged on it, and the limits that it's judged by.
import json { Json }
import time { Date, TimeOfDay }
import ./entries { Entry, EntryId, is_earlier }
import ./handing_down { entries_without, histories_stay }
import ./levels { Decibels, Level }
import ./network { Details, Kind, Name, Network, Point, PointId, Refusal }

pub type FadeLimit = Decibels where 0.1 <= it <= 20, "Enter a loss from 0.1 to 20 dB."
pub type RecentDays = Int where 1 <= it <= 365, "Enter from 1 to 365 days."

pub data Settings {
  title: Name = "My network",
  fade_limit: FadeLimit = 2,
  recent_days: RecentDays = 30,
}

pub type Logbook {
  pub settings: Settings = Settings {},
  pub readonly network: Network,
  pub readonly entries: List<Entry>,
  next_id: EntryId,
}
  claim every entry in @entries { @network.points.has(entry.point) and entry.id < @next_id }
  // The entries are in the order that they happened, whatever order they were logged in.
  claim @entries.is_sorted_by(entry => entry.order())

pub Logbook is Json

// Why a change is refused when another tab has changed what the person was looking at.
pub type Outdated = changed_since | feeds_changed | fed_point_changed

pub fn Logbook.new() -> Logbook { Logbook { network: Network(), entries: [], next_id: 1 } }

pub spec fn is_in_order(entries: [Entry]) -> Bool {
  every later in 0..entries.size {
    every at in 0..later { not is_earlier(entries[later], entries[at]) }
  }
}

// It's the point's own reading, or a repair that the point is beyond.
pub spec fn is_about(entry: Entry, point: Point) -> Bool {
  match entry.event {
    :reading(_) => entry.point == point.id
    :repair => entry.point == point.id or point.upstream.has(entry.point)
    :outputs_repair => point.upstream.has(entry.point)
  }
}

pub spec fn belongs_in_history(entry: Entry, point: Point, day: Date) -> Bool {
  entry.date <= day and is_about(entry, point)
}

// A point's own readings, and the repairs that it's beyond, up to the end of `day`.
pub fn Logbook.history(self, point: Point, day: Date) -> List<Entry> {
  // The baseline depends on the order, which is the log's own, and so the oldest comes first.
  claim result == @entries.filter(entry => belongs_in_history(entry, point, day))
  claim is_in_order(result)

  @entries.filter(entry => entry.concerns(point) and entry.date <= day)
}

// The entry has gone in at `at`, after all that's as old as it or older, and nothing else has
// changed.
pub spec fn is_logged_at(before: Logbook, after: Logbook, entry: Entry, at: Int) -> Bool {
  0 <= at <= before.entries.size
    and after.entries.size == before.entries.size + 1
    and after.entries[at] == Entry { ..entry, id: after.entries[at].id }
    and after.entries == before.entries[..at] + [after.entries[at]] + before.entries[at..]
    and (every i, other in before.entries {
      other.id != after.entries[at].id and is_earlier(entry, other) == (i >= at)
    })
    and identical(after.network, before.network)
    and after.settings == before.settings
}

// Gives the entry its id. Entries of the same minute stay in the order that they were logged in, so
// "read, repair, read again" comes out right even on a quick visit.
pub fn Logbook.log(edit self, entry: Entry) {
  claim succeeds == (old @network).points.has(entry.point)
  claim if succeeds {
    any at in 0..@entries.size {
      is_logged_at(old self, self, entry, at) and @entries[at].id == old @next_id
    }
  }

  claim if fails { identical(self, old self) }

  // A repair leaves the history of every point that isn't beyond it exactly as it was.
  claim every point: Point, day: Date {
    if entry.repaired() is some(segment) and not point.is_beyond(segment) {
      @history(point, day) == (old self).history(point, day)
    }
  }

  if not @network.points.has(entry.point) { fail Refusal.no_such_point }
  position = @entries.find_where(other => other.order() > entry.order()) else @entries.size
  @entries.insert(position, Entry { ..entry, id: @next_id })
  @next_id += 1
}

// `log` never repeats an id, but a file that was merged by hand may, and `erase` would then take
// the wrong entry.
pub fn Logbook.has_distinct_ids(self) -> Bool {
  claim result == @entries.all_distinct(entry => entry.id)

  var seen = Set<EntryId>()
  for at, entry in @entries {
    invariant every id: EntryId {
      seen.has(id) == any i in 0..at { @entries[i].id == id }
    }

    invariant @entries[..at].all_distinct(it => it.id)

    if seen.has(entry.id) { return false }
    seen.add(entry.id)
  }

  true
}

// Gives every entry an id of its own.
pub fn Logbook.renumber(edit self) {
  claim @entries.all_distinct(entry => entry.id)
  claim @entries.size == (old @entries).size
  claim every at, entry in old @entries { @entries[at] == Entry { ..entry, id: @entries[at].id } }
  claim identical(@network, old @network) and @settings == old @settings

  @entries = List.filled_by(@entries.size, at => Entry { ..@entries[at], id: at + 1 })
  @next_id = @entries.size + 1
}

// The entry that was at `at` has gone, and nothing else has changed.
pub spec fn is_erased_at(before: Logbook, after: Logbook, at: Int) -> Bool {
  0 <= at < before.entries.size
    and after.entries == before.entries[..at] + before.entries[at + 1..]
    and identical(after.network, before.network)
    and after.settings == before.settings
}

pub fn Logbook.erase(edit self, id: EntryId) {
  claim if (old @entries).all(entry => entry.id != id) {
    identical(self, old self)
  } else {
    any at in 0..(old @entries).size {
      (old @entries)[at].id == id and is_erased_at(old self, self, at)
    }
  }

  claim if (old @entries).all_distinct(entry => entry.id) {
    @entries.all_distinct(entry => entry.id) and @entries.all(entry => entry.id != id)
  }

  if @entries.find_where(entry => entry.id == id) is some(position) { @entries.remove(position) }
}

pub fn Logbook.add_point(edit self, kind: Kind, details: Details) -> PointId {
  claim @entries == old @entries and @settings == old @settings
  claim every id, point in old @network.points { @network.points.get(id) == point }
  claim if succeeds {
    @network.points.get(result) is some(added) and network.has_details(added, details)
  }

  @network.add(kind, details)
}

// The point has its new details, and nothing else has changed.
pub spec fn is_corrected(before: Logbook, after: Logbook, id: PointId, details: Details) -> Bool {
  network.is_corrected(before.network, after.network, id, details)
    and after.entries == before.entries
    and after.settings == before.settings
}

// `seen` is the point as the person saw it. Another tab may have changed it since, or put in
// another logbook, where its id is some other point's.
fn Logbook.check_unchanged(self, seen: Point) {
  point = @network.points.get(seen.id) else fail Refusal.no_such_point
  if point != seen { fail Outdated.changed_since }
}

// `seen_fed` has the points that the person saw it feed directly.
fn Logbook.check_feeds_unchanged(self, id: PointId, seen_fed: [Point]) {
  fed = @network.fed_by(id)
  if fed == seen_fed { return }

  // Any difference is refused. The ids only decide which message the person gets.
  if fed.map(it => it.id) == seen_fed.map(it => it.id) { fail Outdated.fed_point_changed }
  fail Outdated.feeds_changed
}

pub fn Logbook.correct_point(edit self, seen: Point, details: Details) {
  claim succeeds
    == (old @network.points.get(seen.id) == seen
      and network.may_correct(old @network, seen.id, details))
  claim if succeeds {
    is_corrected(old self, self, seen.id, details)
  } else {
    identical(self, old self)
  }

  @check_unchanged(seen)
  @network.correct(seen.id, details)
}

// When each entry was, and its level if it's a reading. A point is judged by nothing else.
pub spec fn outline_of(entries: [Entry]) -> [(Date, TimeOfDay, Level?)] {
  entries.map(entry => (entry.date, entry.time, entry.level()))
}

// The point has gone, and every other has the same readings and repairs in its history.
pub spec fn is_removed(before: Logbook, after: Logbook, id: PointId) -> Bool {
  network.is_bypassed(before.network, after.network, id)
    and after.settings == before.settings
    and every other: PointId, day: Date {
      if after.network.points.get(other) is some(now) {
        outline_of(after.history(now, day))
          == outline_of(before.history(before.network.points[other], day))
      }
    }
}

// The point's readings go with it. Its repairs set the baselines beyond it, so each is handed down
// to the points that it fed directly. `seen_fed` has those points, as the person saw them.
pub fn Logbook.remove_point(edit self, seen: Point, seen_fed: [Point]) {
  spec points = old @network.points
  claim succeeds
    == (points.get(seen.id) == seen
      and seen_fed == points.values().filter(it => it.upstream.last() == seen.id))

  // Only a point that the person was asked about gets a new feeder. Its id alone doesn't say which
  // point that is, since Undo frees an id, and every backup has its own.
  claim every id, was in points {
    if @network.points.get(id) is some(now) and now.feeder() != was.feeder() { seen_fed.has(was) }
  }

  claim if fails { identical(self, old self) } else { is_removed(old self, self, seen.id) }
  claim if succeeds {
    @entries.filter(entry => entry.event is :reading(_))
      == (old @entries).filter(entry => entry.event is :reading(_) and entry.point != seen.id)
  }

  claim if succeeds and seen_fed.is_empty() {
    @entries == (old @entries).filter(entry => entry.point != seen.id)
  }

  claim if (old @entries).all_distinct(it => it.id) { @entries.all_distinct(it => it.id) }

  @check_unchanged(seen)
  @check_feeds_unchanged(seen.id, seen_fed)

  spec before = self
  (@entries, @next_id) =
    entries_without(@entries, @next_id, @network, seen, seen_fed.map(it => it.id))
  @network.remove(seen.id)
  proof histories_stay(before, self, seen.id)
}

pub fn Logbook.change_settings(edit self, seen: Settings, settings: Settings) {
  claim succeeds == (old @settings == seen)
  claim identical(self, Logbook {
    ..old self,
    settings: if succeeds { settings } else { old @settings },
  })

  if @settings != seen { fail Outdated.changed_since }
  @settings = settings
}
