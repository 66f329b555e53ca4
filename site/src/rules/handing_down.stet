// Why the histories beyond a removed box stay as they were. This file has only proofs, which
// `Logbook.remove_point` uses.
import time { Date }
import ./entries { Entry }
import ./logbook { belongs_in_history, outline_of }
import ./network { Network, Point, PointId, one_branch_leads_there }

// The point has the same readings and repairs in both lists.
pub spec fn tells_the_same(a: [Entry], b: [Entry], point: Point, day: Date) -> Bool {
  opaque
  outline_of(a.filter(it => belongs_in_history(it, point, day)))
    == outline_of(b.filter(it => belongs_in_history(it, point, day)))
}

pub proof fn both_tell_the_same(
  a: [Entry],
  b: [Entry],
  c: [Entry],
  d: [Entry],
  point: Point,
  day: Date,
) {
  require tells_the_same(a, b, point, day) and tells_the_same(c, d, point, day)

  claim tells_the_same(a + c, b + d, point, day)

  filter_join(a, c, it => belongs_in_history(it, point, day))
  filter_join(b, d, it => belongs_in_history(it, point, day))
  outlines_join(
    a.filter(it => belongs_in_history(it, point, day)),
    c.filter(it => belongs_in_history(it, point, day)),
  )
  outlines_join(
    b.filter(it => belongs_in_history(it, point, day)),
    d.filter(it => belongs_in_history(it, point, day)),
  )
}

proof fn outlines_join(a: [Entry], b: [Entry]) {
  claim outline_of(a + b) == outline_of(a) + outline_of(b)
}

// A point that was beyond a repair is beyond just one of its copies, and any other is beyond none.
pub proof fn one_is_inherited(
  network: Network,
  repair: Entry,
  fed: [PointId],
  copies: [Entry],
  id: PointId,
  day: Date,
) {
  require repair.is_repair() and network.points.has(id) and id != repair.point
  require fed
    == network.points.values().filter(it => it.upstream.last() == repair.point).map(it => it.id)
  require copies.size == fed.size and every i, it in copies {
    it == Entry { ..repair, id: it.id, point: fed[i], event: :repair, note: it.note }
  }

  spec point = network.points[id]
  claim tells_the_same(copies, [repair], point, day)

  one_branch_leads_there(network, id, repair.point)
  prove network.points.values().all_distinct(it => it.id)
  prove fed.all_distinct(it => it)
  prove every near: PointId {
    fed.has(near) == (network.points.get(near) is some(it) and it.feeder() == repair.point)
  }

  if belongs_in_history(repair, point, day) {
    prove any i in 0..fed.size { point.is_beyond(:cable(fed[i])) }
    spec at = fed.find_where(near => point.is_beyond(:cable(near))) else 0
    prove every i, near in fed {
      network.points.get(near) is some(it)
        and it.feeder() == repair.point
        and it.upstream.size == network.points[repair.point].upstream.size + 1
    }

    prove every i, near in fed {
      if point.is_beyond(:cable(near)) { near == fed[at] }
    }

    prove every i, near in fed {
      if near == fed[at] { i == at }
    }

    prove every i, it in copies { belongs_in_history(it, point, day) == (i == at) }
    filter_none(copies[..at], it => belongs_in_history(it, point, day))
    filter_none(copies[at + 1..], it => belongs_in_history(it, point, day))
    prove copies == copies[..at] + [copies[at]] + copies[at + 1..]
    prove copies.filter(it => belongs_in_history(it, point, day)) == [copies[at]]
  } else {
    filter_none(copies, it => belongs_in_history(it, point, day))
  }
}
