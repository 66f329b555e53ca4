// Works out where one more reading would help most.
import ./clearing { Trail, clears, fading_of, has_slipped, is_lit, trails_in, uncleared_route }
import ./findings { Cause, Finding, faded_count, homes_beyond, trace_back, trails_behind }
import ./levels { Decibels }
import ./network { Point, PointId, Segment }
import ./standings { Standing, standing_at }

// The most pressing comes first.
pub type Purpose = narrow_down | recheck | was_faded | new_baseline | overdue | first_baseline

// `about` is the cable or home that the reading would shed light on. `worth` only compares
// suggestions that have the same purpose.
pub data Suggestion {
  point: Point,
  purpose: Purpose,
  about: PointId,
  worth: Int,
  // The finding that it would narrow down, and the segments up to there that a strong enough
  // reading would clear, for some of the fading or for all.
  finding: Finding? = none,
  would_clear: List<Segment> = [],
  // It has slipped with one of that finding's faded points.
  has_slipped: Bool = false,
}

// What a reading would mean is decided by how much it has lost. Each of these is the least loss
// with its outcome, and is none if a worse outcome leaves it no room.
pub data Margins { faded: Decibels, short: Decibels?, slipped: Decibels? }

// A reading is promised to clear only if it has lost less than this.
pub fn Margins.clearing(self) -> Decibels { @slipped else @short else @faded }

// `behind` has the faded points of the finding that's to be narrowed down.
pub fn margins_at(probe: Standing, behind: [Trail], fade_limit: Decibels) -> Margins {
  // No clearing is promised of a reading that would fade, or slip with any of them.
  claim result.clearing() <= fade_limit
  claim every trail in behind { result.clearing() <= trail.fading.least_slip() }

  // Nor is more asked than that takes.
  claim if result.slipped is some(loss) {
    any trail in behind { loss == trail.fading.least_slip() }
  }

  var margins = Margins { faded: fade_limit, short: none, slipped: none }
  if probe.baseline is some(baseline) and probe.best_to_regain is some(best) and best > baseline {
    margins.short = fade_limit - (best - baseline)
  }

  if behind.map(it => it.fading.least_slip()).min() is some(least) and least < margins.clearing() {
    margins.slipped = least
  }

  margins
}

// The faded points that a segment still wouldn't be cleared for after any reading at `probe`.
pub fn left_open_by(probe: Standing, trails: [Trail], segment: Segment) -> List<Trail> {
  trails.filter(it => it.uncleared.has(segment) and not probe.was_read_before(it.fading.since))
}

// Those that it may or may not be cleared for, since a reading within the margins could still slip
// with them. They belong to other findings, and may rest on the probe's last reading.
pub fn perhaps_left_open_by(
  all: [Standing],
  probe: Standing,
  margins: Margins,
  trails: [Trail],
  segment: Segment,
) -> List<Trail> {
  others = all.filter(it => it.point.is_beyond(segment) and it.point.id != probe.point.id)
  trails.filter(it => {
    it.point.is_beyond(segment)
      and probe.was_read_before(it.fading.since)
      and it.fading.least_slip() < margins.clearing()
      and not others.any(other => clears(other, it.fading))
  })
}

// What the fading would be traced to, if a point that's unknown or normal turned out to have faded.
fn finding_if_faded(all: [Standing], probe: Point, loss: Decibels) -> Finding {
  imagined = all.map(it => if it.point.id == probe.id {
    Standing { ..it, status: :faded, loss }
  } else {
    it
  })

  trails = trails_in(imagined)
  trail =
    trails.first_where(it => it.point.id == probe.id) else panic("it's imagined to have faded")
  trace_back(imagined, trails, trail)
}

// The more it has lost, the fewer points have slipped with it. This has each finding that can
// follow, with the least loss that leads to it. One that a greater loss has ruled out never comes
// back.
pub fn findings_if_faded(
  all: [Standing],
  probe: Point,
  fade_limit: Decibels,
) -> List<(Decibels, Finding)> {
  var turns = Set.of([fade_limit])
  for it in all {
    if it.status == :normal and it.loss * 2 >= fade_limit { turns.add(it.loss * 2 + 0.01) }
  }

  losses = turns.keys().sorted()
  deepest = finding_if_faded(all, probe, losses[losses.size - 1])
  var outcomes = List<(Decibels, Finding)>(), at = 0
  loop {
    finding = if at == losses.size - 1 { deepest } else { finding_if_faded(all, probe, losses[at]) }
    outcomes.push((losses[at], finding))
    if finding == deepest { return outcomes }
    at += 1 + losses[at + 1..].partition_point(it => finding_if_faded(all, probe, it) == finding)
  }
}

// A point with no baseline can't read as faded or as normal, so a trip there would settle nothing.
// One that has faded, or that was read on this very day, has given its answer.
fn can_tell(it: Standing) -> Bool {
  it.baseline is not none and it.status != :faded and it.latest?.date != it.day
}

// Unless its light has come back by itself, a reading would find it short again.
fn is_long_shot(it: Standing) -> Bool { it.shortfall is not none and it.best_to_regain is not none }

// The fading may begin on any uncleared segment that leads to the suspect. A reading divides those
// places into the ones before it and the rest, and as in a binary search, an even split is best.
fn probes(all: [Standing], finding: Finding, behind: [Trail]) -> List<Suggestion> {
  (about, cause) = (finding.at.point(), finding.cause)
  suspect = standing_at(all, about)
  segments = uncleared_route(all, finding.at, behind)
  homes_at_stake = max(1, homes_beyond(all, segments.first() else return []))

  // Until a segment is blamed and its box has faded, it may be that nothing shared is at fault.
  may_be_chance = suspect.status != :faded or cause is :lone_box | :on_hold
  places = segments.size + Int(may_be_chance)
  if places == 1 { return [] }

  options = all.filter_map(it => {
    if not can_tell(it) or not it.point.is_beyond(segments[0]) { return none }
    would_clear = segments.filter(segment => {
      it.point.is_beyond(segment)
        and behind.any(
          trail => it.was_read_before(trail.fading.since) and trail.uncleared.has(segment)
        )
    })

    before = would_clear.size
    if before == 0 { return none }
    helped = if is_long_shot(it) {
      0
    } else {
      behind.count(trail => it.was_read_before(trail.fading.since))
    }

    worth = 100 * homes_at_stake * before * (places - before) * helped / (places * behind.size)
    Suggestion {
      point: it.point,
      purpose: :narrow_down,
      about,
      worth,
      finding,
      would_clear,
      has_slipped: behind.any(trail => has_slipped(it, trail.fading)),
    }
  })

  // Until the box itself has faded, the first thing to settle is the segment that's on hold.
  if cause != :on_hold or suspect.status == :faded { return options }
  settling = options.filter(it => it.worth > 0 and it.would_clear.has(finding.at))
  if settling.is_empty() { options } else { settling }
}

// A fault may have grown since its cable was cleared. If all the readings that clear it are older
// than the latest faded one, this returns a point to read again.
fn older_witness(all: [Standing], cable: Segment, faded: Standing) -> Point? {
  faded_on = (try faded.latest).date
  witnesses = all.filter(it => it.point.is_beyond(cable) and clears(it, fading_of(faded)))
  if witnesses.any(it => it.latest is some(reading) and reading.date >= faded_on) { return none }
  witnesses.min_by(it => it.point.upstream.size)?.point
}

fn recheck(all: [Standing], suspect: Standing, cause: Cause) -> Suggestion? {
  about = match cause {
    :conflict => suspect.point.id
    :household => try suspect.point.feeder()
    :shared_segment | :on_hold | :lone_box => return none
  }

  if cause == :household and faded_count(all, :cable(about)) < 2 { return none }
  witness = older_witness(all, :cable(about), suspect)
  point = if cause == :conflict { witness else suspect.point } else { try witness }
  Suggestion { point, purpose: :recheck, about, worth: homes_beyond(all, :cable(about)) }
}

// With no finding to settle, a reading is worth as many homes as are in the dark along with it.
fn routine(all: [Standing], it: Standing) -> Suggestion? {
  purpose: Purpose = match it.status {
    :out_of_date => if it.was_faded() { :was_faded } else { :overdue }
    :repaired => :new_baseline
    :unmeasured => :first_baseline
    :faded | :normal | :baseline_only => return none
  }

  about = it.point.route().first_where(cable => not is_lit(all, :cable(cable))) else it.point.id
  Suggestion { point: it.point, purpose, about, worth: homes_beyond(all, :cable(about)) }
}

// Among equals, one that has slipped comes last, since it would likely do so again. Otherwise a box
// comes first, since nobody has to be at home for it. Next is whichever shares the most cable with
// the place in question, and then whichever is nearest to that cable.
fn rank(routes: Map<PointId, List<PointId>>, it: Suggestion) -> (Int, Int, Bool, Bool, Int, Int) {
  shared = routes[it.about].count(cable => it.point.is_beyond(:cable(cable)))
  (
    Int(it.purpose),
    -it.worth,
    it.has_slipped,
    it.point.kind == :home,
    -shared,
    it.point.upstream.size,
  )
}

// The best comes first. There's at most one for each point, and one for each open question.
pub fn advise(all: [Standing], found: [Finding]) -> List<Suggestion> {
  trails = trails_in(all)
  var options = all.filter_map(it => routine(all, it))
  for finding in found {
    suspect = standing_at(all, finding.at.point())
    options.append(probes(all, finding, trails_behind(all, trails, finding)))
    if recheck(all, suspect, finding.cause) is some(option) { options.push(option) }
  }

  routes = Map.of(all, it => (it.point.id, it.point.route()))
  var chosen = List<Suggestion>()
  for option in options.sorted_by(it => rank(routes, it)) {
    if chosen.any(it => it.about == option.about or it.point.id == option.point.id) { continue }
    chosen.push(option)
  }

  chosen
}
