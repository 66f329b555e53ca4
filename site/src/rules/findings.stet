// Traces each faded point to where its fading most likely begins.
import time { Date }
import ./clearing {
  Trail, fading_of, has_slip_beyond, has_slipped, is_cleared_for, is_in_question, is_left_open,
  is_lit, plays_a_part, trail_of, trails_in, uncleared_count,
}
import ./logbook { Logbook }
import ./network { Point, PointId, Segment }
import ./standings { Standing, has_faded, has_recent_normal, is_still_normal, survey }

pub type Cause =
  // At least two points beyond the segment have faded, and no recent reading beyond it is normal.
  | shared_segment
  // Neighbors have faded or slipped. A recent normal reading holds back the blame, but doesn't
  // clear the segment.
  | on_hold
  // A box has faded, and nothing beyond it can confirm that.
  | lone_box
  // A box has faded, and yet a point beyond it clears its cable.
  | conflict
  // A home has faded, and no shared segment explains that.
  | household

// For a home or a box that has faded by itself, `at` is its own cable. A box that's in conflict may
// have that cable on hold too, for homes that faded later.
pub data Finding { at: Segment, cause: Cause }

// The other causes leave it open where the fading begins.
pub fn Finding.is_blame(self) -> Bool {
  claim result == not (@cause is :on_hold | :lone_box | :conflict)

  @cause is :shared_segment | :household
}

pub fn faded_count(all: [Standing], segment: Segment) -> Int {
  all.count(it => it.status == :faded and it.point.is_beyond(segment))
}

pub fn may_blame(all: [Standing], segment: Segment) -> Bool {
  not all.any(it => it.recent_normal is not none and it.point.is_beyond(segment))
    and faded_count(all, segment) >= 2
}

// Of the segments along one route, picks the one that explains the most fading. A tie goes to the
// farthest from the head end, since the others add only points that nobody has measured.
fn likeliest(segments: [Segment], explained_by: pure fn(Segment) -> Int) -> Segment? {
  claim (result is none) == segments.is_empty()
  claim if result is some(best) {
    segments.has(best) and segments.all(segment => explained_by(segment) <= explained_by(best))
  }

  var best: Segment? = none, most = 0
  for at, segment in segments {
    invariant if best is some(it) { segments.has(it) and most == explained_by(it) } else { at == 0 }

    invariant every earlier in 0..at { explained_by(segments[earlier]) <= most }

    count = explained_by(segment)
    if best is none or count >= most { (best, most) = (segment, count) }
  }

  best
}

pub fn trace_back(all: [Standing], trails: [Trail], trail: Trail) -> Finding {
  claim trail.point.is_beyond(result.at)
  claim result.at is :cable(_) or trail.route.has(result.at)
  claim if result.cause == :shared_segment { may_blame(all, result.at) }
  claim if result.cause == :household {
    result.at == :cable(trail.point.id) and trail.point.kind == :home
  }

  // Nobody is sent to a home when a shared segment can be blamed for its fading.
  claim (result.cause == :shared_segment) == trail.route.any(segment => may_blame(all, segment))

  // Nor while a neighbor has faded too, on a segment that's cleared for neither of them, or has
  // slipped with it beyond one that isn't cleared.
  claim if result.cause is :household | :lone_box {
    every segment in trail.uncleared {
      uncleared_count(trails, segment) < 2 and not has_slip_beyond(all, segment, trail.fading)
    }
  }

  // No other segment that could be blamed for it explains more of the fading.
  claim every segment in trail.route {
    if may_blame(all, segment) { faded_count(all, segment) <= faded_count(all, result.at) }
  }

  claim if result.cause != :shared_segment {
    (result.cause == :conflict) == trail.uncleared.is_empty()
  }

  claim if result.cause == :on_hold {
    trail.uncleared.has(result.at)
      and if any segment in trail.uncleared { uncleared_count(trails, segment) >= 2 } {
        every segment in trail.uncleared {
          uncleared_count(trails, segment) <= uncleared_count(trails, result.at)
        }
      } else {
        has_slip_beyond(all, result.at, trail.fading)
      }
  }

  faded = trail.point
  blamable = trail.route.filter(segment => may_blame(all, segment))
  if likeliest(blamable, segment => faded_count(all, segment)) is some(at) {
    return Finding { at, cause: :shared_segment }
  }

  at = likeliest(trail.uncleared, segment => uncleared_count(trails, segment))
    else return Finding { at: :cable(faded.id), cause: :conflict }
  if uncleared_count(trails, at) >= 2 { return Finding { at, cause: :on_hold } }
  if trail.uncleared.last_where(it => has_slip_beyond(all, it, trail.fading)) is some(nearest) {
    return Finding { at: nearest, cause: :on_hold }
  }

  Finding { at: :cable(faded.id), cause: if faded.kind == :home { :household } else { :lone_box } }
}

pub fn diagnose(all: [Standing]) -> List<Finding> {
  claim every finding in result {
    if finding.cause == :shared_segment { may_blame(all, finding.at) }
  }

  claim every finding in result {
    if finding.cause == :household {
      any it in all {
        finding.at == :cable(it.point.id) and it.point.kind == :home and it.status == :faded
      }
    }
  }

  claim every finding in result { plays_a_part(all, finding.at) }

  // Every faded point is accounted for, and nothing else is reported.
  claim every it in all {
    if it.status == :faded {
      result.has(trace_back(all, trails_in(all), trail_of(all, it)))
    }
  }

  claim every finding in result {
    any it in all {
      it.status == :faded and finding == trace_back(all, trails_in(all), trail_of(all, it))
    }
  }

  trails = trails_in(all)
  var findings = List<Finding>()
  for at, trail in trails {
    invariant every i in 0..at { findings.has(trace_back(all, trails, trails[i])) }

    finding = trace_back(all, trails, trail)
    if not findings.has(finding) { findings.push(finding) }
  }

  findings
}

// The trails of the faded points that are traced to a finding. A blamed segment explains all that
// are beyond it, but beyond another finding, some may have findings of their own.
pub fn trails_behind(all: [Standing], trails: [Trail], finding: Finding) -> List<Trail> {
  trails.filter(it => {
    it.point.is_beyond(finding.at)
      and (finding.cause == :shared_segment or trace_back(all, trails, it) == finding)
  })
}

// The spec's rule, stated from the logbook's entries all the way to the findings.
pub proof fn blame_needs_evidence(book: Logbook, day: Date, segment: Segment) {
  require diagnose(survey(book, day)).has(Finding { at: segment, cause: :shared_segment })

  spec points = book.network.points.values()
  claim points.count(
    point => point.is_beyond(segment) and has_faded(book.history(point, day), day, book.settings)
  ) >= 2
  claim every point in points {
    not (point.is_beyond(segment)
      and has_recent_normal(book.history(point, day), day, book.settings))
  }

  evidence_is_the_logs(book, day, segment)
}

// The claims above are worded with these three helpers, so this says what each means in the log. An
// unknown point neither counts against a segment nor clears it.
pub proof fn evidence_is_the_logs(book: Logbook, day: Date, segment: Segment) {
  spec all = survey(book, day)
  spec points = book.network.points.values()
  claim faded_count(all, segment) == points.count(
    point => point.is_beyond(segment) and has_faded(book.history(point, day), day, book.settings)
  )
  claim is_lit(all, segment) == any point in points {
    point.is_beyond(segment) and is_still_normal(book.history(point, day), day, book.settings)
  }

  spec is_held_back = any point in points {
    point.is_beyond(segment) and has_recent_normal(book.history(point, day), day, book.settings)
  }

  claim may_blame(all, segment) == (faded_count(all, segment) >= 2 and not is_held_back)

  prove all.size == points.size and every i in 0..all.size { all[i].point == points[i] }
}

// The harm to rule out: a good drop is replaced while the street is at fault. If a neighbor has
// faded too, a home is blamed only when each segment that they share is cleared for one of the two.
pub proof fn good_drops_are_spared(all: [Standing], home: Int, neighbor: Int, segment: Segment) {
  require 0 <= home < all.size and 0 <= neighbor < all.size and home != neighbor
  require all[home].status == :faded and all[home].point.is_beyond(segment)
  require all[neighbor].status == :faded and all[neighbor].point.is_beyond(segment)
  require plays_a_part(all, segment)
  require trace_back(all, trails_in(all), trail_of(all, all[home])).cause == :household

  claim is_cleared_for(all, segment, fading_of(all[home]))
    or is_cleared_for(all, segment, fading_of(all[neighbor]))

  if is_left_open(all, segment, all[home]) and is_left_open(all, segment, all[neighbor]) {
    prove all.count(it => is_left_open(all, segment, it)) >= 2
  }
}

// If the neighbor has only slipped with it, each has to be cleared for the home.
pub proof fn slips_spare_a_drop(all: [Standing], home: Int, neighbor: Int, segment: Segment) {
  require 0 <= home < all.size and 0 <= neighbor < all.size
  require all[home].status == :faded and all[home].point.is_beyond(segment)
  require has_slipped(all[neighbor], fading_of(all[home]))
    and all[neighbor].point.is_beyond(segment)
  require plays_a_part(all, segment)
  require trace_back(all, trails_in(all), trail_of(all, all[home])).cause == :household

  claim is_cleared_for(all, segment, fading_of(all[home]))

  prove not trail_of(all, all[home]).uncleared.has(segment)
}

// Nor is one replaced while its box is at fault. If a neighbor on that box has faded or slipped
// with it, a home is blamed only when the box's outputs are cleared for one of the two, whether or
// not they're in question.
pub proof fn neighbors_on_a_box_are_spared(
  all: [Standing],
  home: Int,
  neighbor: Int,
  box: PointId,
) {
  require 0 <= home < all.size and 0 <= neighbor < all.size and home != neighbor
  require all[home].point.feeder() == box and all[neighbor].point.feeder() == box
  require all[home].status == :faded
  require all[neighbor].status == :faded or has_slipped(all[neighbor], fading_of(all[home]))
  require trace_back(all, trails_in(all), trail_of(all, all[home])).cause == :household

  claim is_cleared_for(all, :outputs(box), fading_of(all[home]))
    or (all[neighbor].status == :faded
      and is_cleared_for(all, :outputs(box), fading_of(all[neighbor])))

  prove all[home].point.is_beyond(:outputs(box)) and all[neighbor].point.is_beyond(:outputs(box))

  // The box's cable is cleared for one of them. If only the box clears it, its outputs are in
  // question, and the same argument goes for those.
  if all[neighbor].status == :faded {
    good_drops_are_spared(all, home, neighbor, :cable(box))
  } else {
    slips_spare_a_drop(all, home, neighbor, :cable(box))
  }
}

pub fn homes_beyond(all: [Standing], segment: Segment) -> Int {
  all.count(it => it.point.is_beyond(segment) and it.point.kind == :home)
}

// Shared segments come first, and then whatever has the most homes beyond it.
pub fn by_urgency(all: [Standing], findings: [Finding]) -> List<Finding> {
  claim is_permutation(result, findings)

  findings.sorted_by(finding => (Int(finding.cause), -homes_beyond(all, finding.at)))
}
