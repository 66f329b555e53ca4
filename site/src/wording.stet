// Puts findings and suggestions into sentences.
import locale
import ./rules/advice { Suggestion, finding_if_faded, left_open_by }
import ./rules/clearing { Fade, is_lit }
import ./rules/findings { Cause, Finding, faded_count }
import ./rules/levels { Decibels, Level, signed }
import ./rules/network { Point, PointId }
import ./rules/readings { Reading }
import ./rules/standings { Standing, standing_at }

const most_names = 8

pub table cause_label(cause: Cause) -> Str {
  :shared_cable => "Shared cable"
  :household    => "One household"
  :on_hold      => "On hold"
  :lone_box     => "Needs a second point"
  :conflict     => "Readings disagree"
}

pub fn cable_name(point: Point) -> Text {
  if point.kind == :home { "the drop to {point.name}" } else { "the cable into {point.name}" }
}

fn cable_names(all: [Standing], cables: [PointId]) -> Text {
  locale.list(cables.map(id => cable_name(standing_at(all, id).point)))
}

// Names a cable that's said to be cleared, and the faded points for which that isn't so.
fn cleared_cable(point: Point, left_open: [Fade]) -> Text {
  if left_open.is_empty() { return cable_name(point) }
  "{cable_name(point)} (but not for {some_names(left_open.map(it => it.point))})"
}

pub fn headline(all: [Standing], finding: Finding) -> Text {
  name = standing_at(all, finding.at).point.name
  match finding.cause {
    :shared_cable => "Suspect the cable into {name}"
    :household => "Suspect the drop to {name}"
    :on_hold => "Neighbors are fading beyond {name}"
    :lone_box => "Only {name} has faded"
    :conflict => "{name} has faded, but light gets past it"
  }
}

// The newest normal reading beyond a cable, as in "Nunes read normal on Feb 23". Any that's recent
// holds back the blame, but a cable is only cleared by a point that's still normal.
fn newest_normal(all: [Standing], cable: PointId, is_still_normal: Bool) -> Text? {
  beyond =
    all.filter(it => it.point.is_beyond(cable) and (it.status == :normal or not is_still_normal))
  (date, name) = try beyond.filter_map(it => ((try it.recent_normal).date, "{it.point.name}")).max()
  "{name} read normal on {locale.date(date, :month_and_day)}"
}

pub fn evidence(all: [Standing], finding: Finding) -> Text {
  count = faded_count(all, finding.at)
  normal = newest_normal(all, finding.at, is_still_normal: finding.cause != :on_hold) else ""
  match finding.cause {
    :shared_cable =>
      "{count} points beyond it have faded, and no recent reading beyond it is normal."
    :household => household_evidence(all, standing_at(all, finding.at).point)
    :on_hold => "{count} points have faded, but {normal}. Their cable isn't blamed while that reading is recent."
    :lone_box => "One faded point isn't enough to blame a shared cable."
    :conflict =>
      "{normal}, so its cable isn't blamed. One of the readings may be wrong, or no longer true."
  }
}

fn household_evidence(all: [Standing], home: Point) -> Text {
  box = standing_at(all, home.feeder() else return "It shares no cable with any other point.").point
  normal = newest_normal(all, box.id, is_still_normal: true)
    else return "It's the only point beyond {box.name} that's known to have faded."
  "{normal}, which clears {cable_name(box)}."
}

// The cables before a finding that could be its cause just as well.
pub fn not_ruled_out(all: [Standing], finding: Finding) -> Text? {
  cables = standing_at(all, finding.at).point.upstream.filter(it => not is_lit(all, it))
  if cables.is_empty() { none } else { "Not ruled out: {cable_names(all, cables)}." }
}

pub fn reason(all: [Standing], suggestion: Suggestion) -> Text {
  about = standing_at(all, suggestion.about).point
  match suggestion.purpose {
    :narrow_down => "A reading here does the most to narrow down where the fading begins."
    :recheck => "The readings beyond {cable_name(about)} disagree, and a fresh one may settle it."
    :was_faded => "It had faded when it was last read, and no repair has been logged."
    :new_baseline => "It needs a new baseline after its repair."
    :overdue => "It has no recent reading."
    :first_baseline => "It has never been measured, so it needs a baseline."
  }
}

pub fn if_faded(all: [Standing], found: [Finding], suggestion: Suggestion) -> Text {
  finding = finding_if_faded(all, suggestion.point)
  cable = cable_name(standing_at(all, finding.at).point)
  if not finding.is_blame() { return "Points to {cable}, though it can't be blamed yet." }
  if found.has(finding) {
    "Backs up the case against {cable}."
  } else {
    "Puts the blame on {cable}."
  }
}

pub fn if_normal(all: [Standing], fades: [Fade], suggestion: Suggestion) -> Text {
  probe = standing_at(all, suggestion.point.id)
  cables = suggestion.would_clear.map(cable => {
    cleared_cable(standing_at(all, cable).point, left_open_by(probe, fades, cable))
  })

  "Clears {locale.list(cables)}."
}

fn first_verdict(level: Level, rival: Level?) -> Text {
  start = "{signed(level)} dBm has no earlier day to be compared with"
  if rival is some(best) and best > level {
    return "{start}. That day's stronger {signed(best)} stays the baseline, unless you erase it."
  }

  "{start}, so it sets the baseline."
}

// `rival` is the baseline that the day would leave without this reading.
pub fn verdict(reading: Reading, rival: Level?, fade_limit: Decibels) -> Text {
  level = "{signed(reading.level)} dBm"
  (some(baseline), some(change)) =
    (reading.baseline, reading.change()) else return first_verdict(reading.level, rival)
  comparison = "{level} is {signed(change)} dB from its baseline of {signed(baseline)}."
  if change >= fade_limit {
    return "{comparison} Check the number, or log the repair first."
  }

  "{reading.verdict.label}: {comparison}"
}

pub fn some_names(points: [Point]) -> Text {
  names = points.map(it => "{it.name}")
  if names.size <= most_names { return locale.list(names) }
  locale.list(names[..most_names] + ["{names.size - most_names} more"])
}
