// Works out where one more reading would help most.
import ./findings { Cause, Finding, faded_count, homes_beyond, trace_back, uncleared_route }
import ./network { Point, PointId }
import ./standings { Standing, standing_at }

// The most pressing comes first.
pub type Purpose = narrow_down | recheck | was_faded | new_baseline | overdue | first_baseline

// `about` is the cable or home that the reading would shed light on. `worth` only compares
// suggestions that have the same purpose.
pub data Suggestion { point: Point, purpose: Purpose, about: PointId, worth: Int }

// The cables that a normal reading at `probe` would rule out as the cause of a finding at
// `suspect`.
pub fn would_clear(all: [Standing], suspect: Point, probe: Point) -> List<PointId> {
  uncleared_route(all, suspect).filter(cable => probe.is_beyond(cable))
}

// What the fading would be traced to, if a point that's unknown turned out to have faded.
pub fn finding_if_faded(all: [Standing], probe: Point) -> Finding {
  imagined =
    all.map(it => if it.point.id == probe.id { Standing { ..it, status: :faded } } else { it })
  trace_back(imagined, probe)
}

// A point with no baseline can't read as faded or as normal, so a trip there would settle nothing.
fn can_tell(it: Standing) -> Bool { it.status.is_unknown() and it.baseline is not none }

// The fading may begin on any uncleared cable that leads to the suspect. A reading divides those
// places into the ones before it and the rest, and as in a binary search, an even split is best.
fn probes(all: [Standing], suspect: Standing, cause: Cause) -> List<Suggestion> {
  cables = uncleared_route(all, suspect.point)
  homes_at_stake = max(1, homes_beyond(all, cables.first() else return []))

  // Until a box and a point beyond it have both faded, it may be that no shared cable is at fault.
  may_be_chance = suspect.status != :faded or cause == :lone_box
  places = cables.size + Int(may_be_chance)

  all.filter_map(it => {
    if not can_tell(it) { return none }
    before = cables.count(cable => it.point.is_beyond(cable))
    if before == 0 or before == places { return none }
    worth = 100 * homes_at_stake * before * (places - before) / places
    Suggestion { point: it.point, purpose: :narrow_down, about: suspect.point.id, worth }
  })
}

// A cable may have been cleared before it began to fade. If all the normal readings beyond it are
// older than the faded one, this returns a point to read again.
fn older_witness(all: [Standing], cable: PointId, faded: Standing) -> Point? {
  faded_on = (try faded.latest).date
  witnesses = all.filter(it => it.point.is_beyond(cable) and it.status == :normal)
  if witnesses.any(it => it.latest is some(reading) and reading.date >= faded_on) { return none }
  witnesses.min_by(it => it.point.upstream.size)?.point
}

fn recheck(all: [Standing], suspect: Standing, cause: Cause) -> Suggestion? {
  about = match cause {
    :conflict => suspect.point.id
    :household => try suspect.point.feeder()
    :shared_cable | :on_hold | :lone_box => return none
  }

  if cause == :household and faded_count(all, about) < 2 { return none }
  witness = older_witness(all, about, suspect)
  point = if cause == :conflict { witness else suspect.point } else { try witness }
  Suggestion { point, purpose: :recheck, about, worth: homes_beyond(all, about) }
}

// With no finding to settle, a reading is worth as many homes as are in the dark along with it.
fn routine(all: [Standing], it: Standing) -> Suggestion? {
  purpose: Purpose = match it.status {
    :out_of_date => if it.was_faded() { :was_faded } else { :overdue }
    :repaired => :new_baseline
    :unmeasured => :first_baseline
    :faded | :normal | :baseline_only => return none
  }

  about = uncleared_route(all, it.point).first() else it.point.id
  Suggestion { point: it.point, purpose, about, worth: homes_beyond(all, about) }
}

// Among equals, a box comes first, since nobody has to be at home for it. Next is whichever shares
// the most cable with the place in question, and then whichever is nearest to that cable.
fn rank(all: [Standing], it: Suggestion) -> (Int, Int, Bool, Int, Int) {
  shared = standing_at(all, it.about).point.route().count(cable => it.point.is_beyond(cable))
  (Int(it.purpose), -it.worth, it.point.kind == :home, -shared, it.point.upstream.size)
}

// The best comes first. There's at most one for each point, and one for each open question.
pub fn advise(all: [Standing], found: [Finding]) -> List<Suggestion> {
  var options = all.filter_map(it => routine(all, it))
  for finding in found {
    suspect = standing_at(all, finding.at)
    options.append(probes(all, suspect, finding.cause))
    if recheck(all, suspect, finding.cause) is some(option) { options.push(option) }
  }

  var chosen = List<Suggestion>()
  for option in options.sorted_by(it => rank(all, it)) {
    if chosen.any(it => it.about == option.about or it.point.id == option.point.id) { continue }
    chosen.push(option)
  }

  chosen
}
