// A normal reading speaks for a cable only if it would have shown the fading. So a cable may be
// cleared for one faded point, and not for another that faded at another time.
import time { Date }
import ./entries { Entry }
import ./logbook { Logbook, Settings }
import ./network { Point, Segment }
import ./readings { is_fading_from }
import ./repairs { is_first_since_repair, is_short }
import ./standings { Standing, has_faded, is_still_normal, standing_at, standing_on }

// Why a point's recent normal reading says nothing about some fading.
pub type Objection = has_faded | was_repaired | is_short | too_new | too_old

// It's none for a point that clears its route for whatever first faded on `faded_since`. `witness`
// has a recent normal reading.
pub fn objection_to(witness: Standing, faded_since: Date) -> Objection? {
  if witness.status == :faded { return :has_faded }
  if witness.status != :normal { return :was_repaired }
  if witness.shortfall is not none { return :is_short }
  if not witness.was_read_before(faded_since) { return :too_new }
  if witness.latest is some(latest) and latest.date >= faded_since { none } else { :too_old }
}

pub fn clears(witness: Standing, faded_since: Date) -> Bool {
  objection_to(witness, faded_since) is none
}

// The three conditions, from the two points' entries alone.
pub spec fn meets_the_conditions(
  witness: [Entry],
  faded: [Entry],
  day: Date,
  settings: Settings,
) -> Bool {
  is_still_normal(witness, day, settings)
    and not is_short(witness, settings)
    and any from in 0..faded.size {
      is_fading_from(faded, from, settings.fade_limit)
        and witness[witness.size - 1].date >= faded[from].date
        and any first in 0..witness.size {
          is_first_since_repair(witness, first) and witness[first].date < faded[from].date
        }
    }
}

// The other claims are worded with `clears`, so this says what it means in the log.
pub proof fn clearing_is_the_logs(book: Logbook, day: Date, witness: Point, faded: Point) {
  require has_faded(book.history(faded, day), day, book.settings)

  claim clears(standing_on(book, witness, day), standing_on(book, faded, day).first_faded_day())
    == meets_the_conditions(
      book.history(witness, day),
      book.history(faded, day),
      day,
      book.settings,
    )
}

pub fn is_cleared_for(all: [Standing], segment: Segment, faded_since: Date) -> Bool {
  all.any(it => it.point.is_beyond(segment) and clears(it, faded_since))
}

// Some point beyond the cable is normal, whether or not that clears it.
pub fn is_lit(all: [Standing], segment: Segment) -> Bool {
  all.any(it => it.point.is_beyond(segment) and it.status == :normal)
}

// Light is getting through the cable, and no fading beyond it is left for it to explain.
pub fn is_cleared(all: [Standing], segment: Segment) -> Bool {
  is_lit(all, segment) and all.all(it => not is_left_open(all, segment, it))
}

// The point has faded beyond the cable, and the cable isn't cleared for it.
pub fn is_left_open(all: [Standing], segment: Segment, it: Standing) -> Bool {
  it.status == :faded
    and it.point.is_beyond(segment)
    and not is_cleared_for(all, segment, it.first_faded_day())
}

// A faded point, with its first faded day and the segments where its fading could begin, from the
// head end onward.
pub type Fade {
  pub readonly point: Point,
  pub readonly since: Date,
  pub readonly route: List<Segment>,
  // Those of them that aren't cleared for it.
  pub readonly uncleared: List<Segment>,
}
  claim every segment in @route { @point.is_beyond(segment) }
  claim every segment in @uncleared { @route.has(segment) }

pub fn fade_of(all: [Standing], faded: Standing) -> Fade {
  claim result.point == faded.point and result.since == faded.first_faded_day()
  claim every segment: Segment {
    result.route.has(segment) == (faded.point.is_beyond(segment) and segment is :cable(_))
  }

  claim every segment: Segment {
    result.uncleared.has(segment)
      == (result.route.has(segment) and not any it in all {
        it.point.is_beyond(segment) and clears(it, faded.first_faded_day())
      })
  }

  since = faded.first_faded_day()
  route = faded.point.segments().filter(segment => segment is :cable(_))
  uncleared = route.filter(segment => not is_cleared_for(all, segment, since))
  Fade { point: faded.point, since, route, uncleared }
}

pub fn fades_in(all: [Standing]) -> List<Fade> {
  claim every it in all {
    if it.status == :faded { result.has(fade_of(all, it)) }
  }

  claim every fade in result {
    any it in all { it.status == :faded and fade == fade_of(all, it) }
  }

  claim every segment: Segment {
    uncleared_count(result, segment) == all.count(it => is_left_open(all, segment, it))
  }

  var fades = List<Fade>()
  for at, standing in all {
    invariant every segment: Segment {
      uncleared_count(fades, segment) == all[..at].count(it => is_left_open(all, segment, it))
    }

    if standing.status == :faded { fades.push(fade_of(all, standing)) }
  }

  fades
}

pub fn uncleared_count(fades: [Fade], segment: Segment) -> Int {
  fades.count(it => it.uncleared.has(segment))
}

// The segments from the head end to `end` that aren't cleared for at least one of the fades.
pub fn uncleared_route(all: [Standing], end: Segment, fades: [Fade]) -> List<Segment> {
  var route = standing_at(all, end.point()).point.segments()
  if end is :outputs(_) { route.push(end) }
  route.filter(segment => fades.any(it => it.uncleared.has(segment)))
}
