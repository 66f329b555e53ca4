// What becomes of the log when a point is removed, and then the proof that every other point's
// history stays as it was.
import time { Date }
import ./entries { Entry, EntryId }
import ./logbook { Logbook, belongs_in_history, is_removed, outline_of }
import ./network { Network, Point, PointId, is_bypassed, one_branch_leads_there }

// Returns the entries that are left, and the next id that's free. `fed` has the points that the
// removed one feeds directly, and its repairs are handed down to those.
pub fn entries_without(
  entries: [Entry],
  free_id: EntryId,
  network: Network,
  removed: Point,
  fed: [PointId],
) -> (List<Entry>, EntryId) {
  proved require fed == ids_fed_by(network, removed.id)
  proved require every it in entries { it.id < free_id and network.points.has(it.point) }
  proved require entries.is_sorted_by(it => it.order())

  claim is_left_of(result.0, entries, network, removed.id, fed)
  claim result.0.is_sorted_by(it => it.order()) and every it in result.0 { it.id < result.1 }
  claim if entries.all_distinct(it => it.id) { result.0.all_distinct(it => it.id) }

  var kept = List<Entry>(), next_id = free_id
  for at, entry in entries {
    invariant is_left_of(kept, entries[..at], network, removed.id, fed)
    invariant next_id >= free_id and every it in kept { it.id < next_id }
    invariant kept.is_sorted_by(it => it.order())
    invariant every it in kept { at > 0 and it.order() <= entries[at - 1].order() }
    invariant if entries.all_distinct(it => it.id) {
      kept.all_distinct(it => it.id) and every it in kept {
        every i in at..entries.size { entries[i].id != it.id }
      }
    }

    spec so_far = kept
    if entry.point != removed.id {
      kept.push(entry)
    } else if entry.is_repair() {
      kept.append(handed_down(entry, removed.name, fed, next_id))
      next_id += fed.size
    }

    proof one_more_entry(network, removed.id, fed, entries, at, so_far, kept[so_far.size..])
    prove kept == so_far + kept[so_far.size..]
  }

  (kept, next_id)
}

// A repair at a box, as one at each point that it feeds. Those reach just what it did, where one at
// the box's feeder would start a new baseline for other streets too.
fn handed_down(repair: Entry, box_name: Str, fed: [PointId], first_id: EntryId) -> List<Entry> {
  place = if repair.event == :outputs_repair { "the outputs of {box_name}" } else { "{box_name}" }
  origin = "Logged at {place}, since removed."
  note = if repair.note.is_empty() { origin } else { "{repair.note} ({origin})" }
  List.filled_by(fed.size, i => Entry {
    ..repair,
    id: first_id + i,
    point: fed[i],
    event: :repair,
    note,
  })
}

// Nothing in `kept` is at the removed point, and every other point's history tells what it did.
spec fn is_left_of(
  kept: [Entry],
  entries: [Entry],
  network: Network,
  removed: PointId,
  fed: [PointId],
) -> Bool {
  (every it in kept { it.point != removed and network.points.has(it.point) })
    and kept.filter(it => it.event is :reading(_))
      == entries.filter(it => it.event is :reading(_) and it.point != removed)
    and (if fed.is_empty() { kept == entries.filter(it => it.point != removed) })
    and spares_the_rest(kept, entries, network, removed)
}

// The point has the same readings and repairs in both lists.
spec fn tells_the_same(a: [Entry], b: [Entry], point: Point, day: Date) -> Bool {
  opaque
  outline_of(a.filter(it => belongs_in_history(it, point, day)))
    == outline_of(b.filter(it => belongs_in_history(it, point, day)))
}

// So has every point but `removed`, on every day.
spec fn spares_the_rest(a: [Entry], b: [Entry], network: Network, removed: PointId) -> Bool {
  every id: PointId, day: Date {
    if id != removed and network.points.get(id) is some(point) { tells_the_same(a, b, point, day) }
  }
}

spec fn ids_fed_by(network: Network, box: PointId) -> [PointId] {
  network.points.values().filter(it => it.upstream.last() == box).map(it => it.id)
}

spec fn are_copies(copies: [Entry], repair: Entry, fed: [PointId]) -> Bool {
  copies.size == fed.size and every i, it in copies {
    it == Entry { ..repair, id: it.id, point: fed[i], event: :repair, note: it.note }
  }
}

// `added` takes the place of the entry at `at`.
proof fn one_more_entry(
  network: Network,
  removed: PointId,
  fed: [PointId],
  entries: [Entry],
  at: Int,
  kept: [Entry],
  added: [Entry],
) {
  require 0 <= at < entries.size and fed == ids_fed_by(network, removed)
  require spares_the_rest(kept, entries[..at], network, removed)
  require if entries[at].point != removed {
    added == [entries[at]]
  } else if entries[at].is_repair() {
    are_copies(added, entries[at], fed)
  } else {
    added.is_empty()
  }

  claim spares_the_rest(kept + added, entries[..at + 1], network, removed)

  spec entry = entries[at]
  prove every id: PointId, day: Date {
    if id != removed and network.points.get(id) is some(point) {
      tells_the_same(kept + added, entries[..at + 1], point, day)
    }
  } by {
    if id != removed and network.points.get(id) is some(point) {
      if entry.point == removed and entry.is_repair() {
        one_is_inherited(network, entry, fed, added, id, day)
      }

      both_tell_the_same(kept, entries[..at], added, [entry], point, day)
    }
  }
}

// No entry is left at the removed point, so it makes no difference that it has left the routes.
pub proof fn histories_stay(before: Logbook, after: Logbook, removed: PointId) {
  require is_bypassed(before.network, after.network, removed) and after.settings == before.settings
  require spares_the_rest(after.entries, before.entries, before.network, removed)

  claim is_removed(before, after, removed)

  prove every id: PointId, day: Date {
    if after.network.points.get(id) is some(now) {
      outline_of(after.history(now, day))
        == outline_of(before.history(before.network.points[id], day))
    }
  } by {
    if after.network.points.get(id) is some(now) {
      spec was = before.network.points[id]
      filter_same(
        after.entries,
        it => belongs_in_history(it, now, day),
        it => belongs_in_history(it, was, day),
      )
    }
  }
}

proof fn both_tell_the_same(
  a: [Entry],
  b: [Entry],
  c: [Entry],
  d: [Entry],
  point: Point,
  day: Date,
) {
  require tells_the_same(a, b, point, day) and tells_the_same(c, d, point, day)

  claim tells_the_same(a + c, b + d, point, day)

  outlines_join(
    a.filter(it => belongs_in_history(it, point, day)),
    c.filter(it => belongs_in_history(it, point, day)),
  )
  outlines_join(
    b.filter(it => belongs_in_history(it, point, day)),
    d.filter(it => belongs_in_history(it, point, day)),
  )
}

proof fn outlines_join(a: [Entry], b: [Entry]) {
  claim outline_of(a + b) == outline_of(a) + outline_of(b)
}

// A point that was beyond a repair is beyond just one of its copies, and any other is beyond none.
proof fn one_is_inherited(
  network: Network,
  repair: Entry,
  fed: [PointId],
  copies: [Entry],
  id: PointId,
  day: Date,
) {
  require repair.is_repair() and network.points.has(id) and id != repair.point
  require fed == ids_fed_by(network, repair.point) and are_copies(copies, repair, fed)

  spec point = network.points[id]
  claim tells_the_same(copies, [repair], point, day)

  one_branch_leads_there(network, id, repair.point)
  prove network.points.values().all_distinct(it => it.id)
  prove fed.all_distinct(it => it)
  prove every near: PointId {
    fed.has(near) == (network.points.get(near) is some(it) and it.feeder() == repair.point)
  }

  if belongs_in_history(repair, point, day) {
    prove any i in 0..fed.size { point.is_beyond(:cable(fed[i])) }
    spec at = fed.find_where(near => point.is_beyond(:cable(near))) else 0
    prove every i, near in fed {
      network.points.get(near) is some(it)
        and it.feeder() == repair.point
        and it.upstream.size == network.points[repair.point].upstream.size + 1
    }

    prove every i, near in fed {
      if point.is_beyond(:cable(near)) { near == fed[at] }
    }

    prove every i, near in fed {
      if near == fed[at] { i == at }
    }

    prove every i, it in copies { belongs_in_history(it, point, day) == (i == at) }
    filter_none(copies[..at], it => belongs_in_history(it, point, day))
    filter_none(copies[at + 1..], it => belongs_in_history(it, point, day))
    prove copies == copies[..at] + [copies[at]] + copies[at + 1..]
    prove copies.filter(it => belongs_in_history(it, point, day)) == [copies[at]]
  } else {
    filter_none(copies, it => belongs_in_history(it, point, day))
  }
}
