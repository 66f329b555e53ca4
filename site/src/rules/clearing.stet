// A normal reading speaks for a segment only if it would have shown the fading. So a segment may be
// cleared for one faded point, and not for another that faded at another time, or lost less.
import time { Date }
import ./entries { Entry }
import ./levels { Decibels }
import ./logbook { Logbook, Settings }
import ./network { Point, PointId, Segment }
import ./readings { are_comparable, has_lost, is_fading_from, lost_since }
import ./repairs { is_first_since_repair, is_short }
import ./standings { Standing, has_faded, is_still_normal, standing_at, standing_on }

// What a faded point holds a normal one against: its first faded day, and its loss.
pub data Fading { since: Date, loss: Decibels }

pub fn fading_of(faded: Standing) -> Fading {
  Fading { since: faded.first_faded_day(), loss: faded.loss }
}

// The least that a normal point loses if it has slipped with this one.
pub fn Fading.least_slip(self) -> Decibels {
  claim every loss: Decibels { (loss >= result) == (loss + loss >= @loss) }

  Decibels.units(@loss.units.ceil_div(2))
}

pub fn has_slipped(it: Standing, fading: Fading) -> Bool {
  it.status == :normal and it.loss >= fading.least_slip()
}

// Why a point's recent normal reading says nothing about some fading.
pub type Objection = has_faded | was_repaired | has_slipped | is_short | too_new | too_old

// It's none for a point that clears its route for the fading. `witness` has a recent normal
// reading.
pub fn objection_to(witness: Standing, fading: Fading) -> Objection? {
  if witness.status == :faded { return :has_faded }
  if witness.status != :normal { return :was_repaired }
  if has_slipped(witness, fading) { return :has_slipped }
  if witness.shortfall is not none { return :is_short }
  if not witness.was_read_before(fading.since) { return :too_new }
  if witness.latest is some(latest) and latest.date >= fading.since { none } else { :too_old }
}

pub fn clears(witness: Standing, fading: Fading) -> Bool { objection_to(witness, fading) is none }

// What "slipped with" means, from the two points' entries alone. A point's loss is the most that it
// has lost since any reading that its latest is compared with.
pub spec fn slipped_with(witness: [Entry], faded: [Entry], day: Date, settings: Settings) -> Bool {
  is_still_normal(witness, day, settings) and any best in 0..witness.size {
    are_comparable(witness, best, witness.size - 1) and every earlier in 0..faded.size {
      if are_comparable(faded, earlier, faded.size - 1) {
        2 * lost_since(witness, best) >= lost_since(faded, earlier)
      }
    }
  }
}

// The three conditions, from the two points' entries alone.
pub spec fn meets_the_conditions(
  witness: [Entry],
  faded: [Entry],
  day: Date,
  settings: Settings,
) -> Bool {
  is_still_normal(witness, day, settings)
    and not is_short(witness, settings)
    and any from in 0..faded.size {
      is_fading_from(faded, from, settings.fade_limit)
        and witness[witness.size - 1].date >= faded[from].date
        and any first in 0..witness.size {
          is_first_since_repair(witness, first) and witness[first].date < faded[from].date
        }
    }
}

// The other claims are worded with `has_slipped` and `clears`, so these two say what they mean in
// the log.
pub proof fn slipping_is_the_logs(book: Logbook, day: Date, witness: Point, faded: Point) {
  require has_faded(book.history(faded, day), day, book.settings)

  claim has_slipped(standing_on(book, witness, day), fading_of(standing_on(book, faded, day)))
    == slipped_with(book.history(witness, day), book.history(faded, day), day, book.settings)

  if is_still_normal(book.history(witness, day), day, book.settings) {
    losses_decide_slipping(
      book.history(witness, day),
      standing_on(book, witness, day).loss,
      book.history(faded, day),
      standing_on(book, faded, day).loss,
      day,
      book.settings,
    )
  }
}

proof fn losses_decide_slipping(
  witness: [Entry],
  lost: Decibels,
  faded: [Entry],
  loss: Decibels,
  day: Date,
  settings: Settings,
) {
  require is_still_normal(witness, day, settings)
  require has_lost(witness, lost) and has_lost(faded, loss)

  claim slipped_with(witness, faded, day, settings) == (lost + lost >= loss)
}

pub proof fn clearing_is_the_logs(book: Logbook, day: Date, witness: Point, faded: Point) {
  require has_faded(book.history(faded, day), day, book.settings)

  spec (theirs, its) = (book.history(witness, day), book.history(faded, day))
  claim clears(standing_on(book, witness, day), fading_of(standing_on(book, faded, day)))
    == (meets_the_conditions(theirs, its, day, book.settings)
      and not slipped_with(theirs, its, day, book.settings))

  slipping_is_the_logs(book, day, witness, faded)
}

pub fn is_cleared_for(all: [Standing], segment: Segment, fading: Fading) -> Bool {
  // The status is tested first only because that's quick, and this is the page's busiest loop.
  all.any(it => it.status == :normal and it.point.is_beyond(segment) and clears(it, fading))
}

pub fn has_slip_beyond(all: [Standing], segment: Segment, fading: Fading) -> Bool {
  all.any(it => has_slipped(it, fading) and it.point.is_beyond(segment))
}

// Some point beyond the segment is normal, whether or not that clears it.
pub fn is_lit(all: [Standing], segment: Segment) -> Bool {
  all.any(it => it.status == :normal and it.point.is_beyond(segment))
}

// Light is getting through the segment, and no fading beyond it is left for it to explain.
pub fn is_cleared(all: [Standing], segment: Segment) -> Bool {
  is_lit(all, segment) and all.all(it => not is_left_open(all, segment, it))
}

// The point has faded beyond the segment, and the segment isn't cleared for it.
pub fn is_left_open(all: [Standing], segment: Segment, it: Standing) -> Bool {
  it.status == :faded
    and it.point.is_beyond(segment)
    and not is_cleared_for(all, segment, fading_of(it))
}

// For some faded point beyond its outputs, the box is the only point that clears its own cable.
pub fn is_in_question(all: [Standing], box: PointId) -> Bool {
  all.any(
    it => is_left_open(all, :outputs(box), it) and is_cleared_for(all, :cable(box), fading_of(it))
  )
}

// That's worded by what's cleared, so this says it by who does the clearing.
pub proof fn only_the_box_clears(all: [Standing], box: PointId) {
  claim is_in_question(all, box) == any faded in all {
    faded.status == :faded
      and faded.point.upstream.has(box)
      and (any it in all { it.point.id == box and clears(it, fading_of(faded)) })
      and every it in all {
        not (it.point.upstream.has(box) and clears(it, fading_of(faded)))
      }
  }
}

// Outputs that aren't in question play no part in any finding.
pub spec fn plays_a_part(all: [Standing], segment: Segment) -> Bool {
  if segment is :outputs(box) { is_in_question(all, box) } else { true }
}

pub fn outputs_in_question(all: [Standing]) -> Set<PointId> {
  claim every box: PointId { result.has(box) == is_in_question(all, box) }

  feeders = Set.of(all.flat_map(it => it.point.upstream))
  normal_boxes =
    all.filter(it => it.status == :normal and feeders.has(it.point.id)).map(it => it.point.id)
  Set.of(normal_boxes.filter(box => is_in_question(all, box)))
}

// What's followed to trace a faded point: the segments where its fading could begin, from the head
// end onward.
pub type Trail {
  pub readonly point: Point,
  pub readonly fading: Fading,
  pub readonly route: List<Segment>,
  // Those of them that aren't cleared for it.
  pub readonly uncleared: List<Segment>,
}
  claim every segment in @route { @point.is_beyond(segment) }
  claim every segment in @uncleared { @route.has(segment) }

pub fn trail_of(all: [Standing], faded: Standing) -> Trail {
  claim result.point == faded.point and result.fading == fading_of(faded)
  claim every segment: Segment {
    result.route.has(segment) == (faded.point.is_beyond(segment) and plays_a_part(all, segment))
  }

  claim every segment: Segment {
    result.uncleared.has(segment)
      == (result.route.has(segment)
        and not any it in all { it.point.is_beyond(segment) and clears(it, fading_of(faded)) })
  }

  build_trail(all, outputs_in_question(all), faded)
}

// `in_question` is passed in so that `trails_in` can work it out once for all the points.
fn build_trail(all: [Standing], in_question: Set<PointId>, faded: Standing) -> Trail {
  fading = fading_of(faded)
  route = faded.point.segments().filter(it => it is :cable(_) or in_question.has(it.point()))
  uncleared = route.filter(segment => not is_cleared_for(all, segment, fading))
  Trail { point: faded.point, fading, route, uncleared }
}

// One for each faded point.
pub fn trails_in(all: [Standing]) -> List<Trail> {
  claim every it in all {
    if it.status == :faded { result.has(trail_of(all, it)) }
  }

  claim every trail in result {
    any it in all { it.status == :faded and trail == trail_of(all, it) }
  }

  claim every segment: Segment {
    uncleared_count(result, segment)
      == if plays_a_part(all, segment) {
        all.count(it => is_left_open(all, segment, it))
      } else {
        0
      }
  }

  in_question = outputs_in_question(all)
  var trails = List<Trail>()
  for at, standing in all {
    invariant every segment: Segment {
      uncleared_count(trails, segment)
        == if plays_a_part(all, segment) {
          all[..at].count(it => is_left_open(all, segment, it))
        } else {
          0
        }
    }

    if standing.status == :faded { trails.push(build_trail(all, in_question, standing)) }
  }

  trails
}

pub fn uncleared_count(trails: [Trail], segment: Segment) -> Int {
  trails.count(it => it.uncleared.has(segment))
}

// The points beyond a segment that have slipped with a faded point for which it isn't cleared.
pub fn slipped_beyond(all: [Standing], trails: [Trail], segment: Segment) -> List<Standing> {
  faintest =
    trails.filter(it => it.uncleared.has(segment)).min_by(it => it.fading.loss) else return []
  all.filter(it => it.point.is_beyond(segment) and has_slipped(it, faintest.fading))
}

// The segments from the head end to `end` that aren't cleared for at least one of the trails.
pub fn uncleared_route(all: [Standing], end: Segment, trails: [Trail]) -> List<Segment> {
  var route = standing_at(all, end.point()).point.segments()
  if end is :outputs(_) { route.push(end) }
  route.filter(segment => trails.any(it => it.uncleared.has(segment)))
}
