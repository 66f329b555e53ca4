// Puts findings and suggestions into sentences.
import locale
import time { Date }
import ./rules/advice { Margins, Suggestion, findings_if_faded, left_open_by, perhaps_left_open_by }
import ./rules/clearing {
  Objection, Trail, clears, fading_of, objection_to, slipped_beyond, uncleared_count,
  uncleared_route,
}
import ./rules/findings { Cause, Finding, faded_count }
import ./rules/levels { Decibels, Level, signed }
import ./rules/logbook { Logbook, Settings }
import ./rules/network { Point, PointId, Segment }
import ./rules/readings { Reading }
import ./rules/standings { Standing, last_recent_day, standing_at }

const most_names = 8

pub table badge(cause: Cause, at: Segment) -> Str {
  :shared_segment | :cable(_)   => "Shared cable"
  :shared_segment | :outputs(_) => "Shared outputs"
  :household      | _           => "One household"
  :on_hold        | _           => "On hold"
  :lone_box       | _           => "Needs a second point"
  :conflict       | _           => "Readings disagree"
}

fn it_or_them(segment: Segment) -> Str {
  if segment is :outputs(_) { "them" } else { "it" }
}

pub fn segment_name(all: [Standing], segment: Segment) -> Text {
  point = standing_at(all, segment.point()).point
  match segment {
    :outputs(_) => "the outputs of {point.name}"
    :cable(_) if point.kind == :home => "the drop to {point.name}"
    :cable(_) => "the cable into {point.name}"
  }
}

fn names_of(trails: [Trail]) -> Text { some_names(trails.map(it => it.point)) }

// Names a segment that's said to be cleared, and the faded points for which that isn't so, or may
// not be.
fn cleared_name(
  all: [Standing],
  segment: Segment,
  left_open: [Trail],
  perhaps_open: [Trail] = [],
) -> Text {
  var provisos = List<Text>()
  if not left_open.is_empty() { provisos.push("not for {names_of(left_open)}") }
  if not perhaps_open.is_empty() { provisos.push("perhaps not for {names_of(perhaps_open)}") }
  name = segment_name(all, segment)
  if provisos.is_empty() { name } else { "{name} (but {provisos.join(", and ")})" }
}

pub fn headline(all: [Standing], finding: Finding) -> Text {
  name = standing_at(all, finding.at.point()).point.name
  match finding.cause {
    :shared_segment | :household => "Suspect {segment_name(all, finding.at)}"
    :on_hold if finding.at is :outputs(_) => "Neighbors are fading beyond the outputs of {name}"
    :on_hold => "Neighbors are fading beyond {name}"
    :lone_box if faded_count(all, finding.at) > 1 => "{name} has faded on its own"
    :lone_box => "Only {name} has faded"
    :conflict => "{name} has faded, but light gets past it"
  }
}

// A point's last recent reading that was normal. They're ordered by date.
data Normal { date: Date, name: Text, id: PointId }
Normal is Ordered

// As in "Nunes read normal on Feb 23".
fn Normal.words(self) -> Text {
  "{@name} read normal on {locale.date(@date, :month_and_day)}"
}

// Of the points beyond the segment that `counts`, the one with the newest normal reading.
fn newest_normal(all: [Standing], segment: Segment, counts: fn(Standing) -> Bool) -> Normal? {
  all
    .filter_map(it => {
      if not it.point.is_beyond(segment) or not counts(it) { return none }
      Normal { date: (try it.recent_normal).date, name: it.point.name, id: it.point.id }
    })
    .max()
}

// The newest reading that clears a cable for a faded point.
fn clearing_reading(all: [Standing], cable: Segment, faded: Standing) -> Normal? {
  newest_normal(all, cable, it => clears(it, fading_of(faded)))
}

pub fn evidence(all: [Standing], trails: [Trail], finding: Finding) -> Text {
  subject = standing_at(all, finding.at.point())
  count = faded_count(all, finding.at)
  match finding.cause {
    :shared_segment => {
      beyond = "beyond {it_or_them(finding.at)}"
      "{count} points {beyond} have faded, and no recent reading {beyond} is normal."
    }
    :household => household_evidence(all, trails, subject)
    :on_hold => hold_evidence(all, trails, finding.at)
    :lone_box if count > 1 => "Its cable is cleared for every other faded point beyond it, and one isn't enough to blame a shared cable."
    :lone_box => "One faded point isn't enough to blame a shared cable."
    :conflict => {
      normal = clearing_reading(all, finding.at, subject) else panic("that's what conflicts")
      "{normal.words()}, so its cable isn't blamed. One of the readings may be wrong, or no longer true."
    }
  }
}

// The points that a finding's card names as faded, or as having read normal.
pub fn cited_points(all: [Standing], trails: [Trail], finding: Finding) -> Set<PointId> {
  subject = standing_at(all, finding.at.point())
  var cited = trails.filter(it => it.point.is_beyond(finding.at)).map(it => it.point.id)
  if finding.at is :outputs(box) { cited.push(box) }
  match finding.cause {
    :shared_segment | :lone_box => {}
    :household => if subject.point.feeder() is some(box)
        and clearing_reading(all, :cable(box), subject) is some(normal) {
      cited.push(normal.id)
      cited.append(trails.filter(it => it.uncleared.has(:cable(box))).map(it => it.point.id))
    }
    :on_hold => {
      cited.push(holding_reading(all, finding.at).id)
      cited.append(slipped_beyond(all, trails, finding.at).map(it => it.point.id))
    }
    :conflict => if clearing_reading(all, finding.at, subject) is some(normal) {
      cited.push(normal.id)
    }
  }

  Set.of(cited)
}

// For a card about a box's outputs.
pub fn what_to_check(box: Standing) -> Text {
  reading = box.latest else panic("or its outputs wouldn't be in question")
  day = locale.date(reading.date, :month_and_day)
  "{box.point.name} itself read normal on {day}, at {signed(reading.level)} dBm. Check its splitter, its connectors, and the cables that leave it together."
}

fn household_evidence(all: [Standing], trails: [Trail], home: Standing) -> Text {
  feeder = home.point.feeder() else return "It shares no cable with any other point."
  box = standing_at(all, feeder).point
  cable = Segment.cable(feeder)
  if clearing_reading(all, cable, home) is some(normal) {
    "{normal.words()}, which clears {cleared_name(all, cable, trails.filter(it => it.uncleared.has(cable)))}."
  } else if faded_count(all, cable) > 1 {
    "The cable into {box.name} is cleared for every other faded point beyond it."
  } else {
    "It's the only point beyond {box.name} that's known to have faded."
  }
}

// Any recent normal reading holds back the blame, and the newest does so the longest.
fn holding_reading(all: [Standing], segment: Segment) -> Normal {
  newest_normal(all, segment, _ => true) else panic("or the segment would be blamed")
}

fn hold_evidence(all: [Standing], trails: [Trail], segment: Segment) -> Text {
  reading = holding_reading(all, segment)
  (witness, normal) = (standing_at(all, reading.id), reading.words())
  count = faded_count(all, segment)
  held = trails.filter(it => it.uncleared.has(segment))
  reasons = Objection.all.filter_map(objection => {
    points = held.filter(it => objection_to(witness, it.fading) == objection).map(it => it.point)
    if points.is_empty() { return none }
    fading = if points.size == count { "the fading" } else { "the fading at {some_names(points)}" }
    objection_text(objection, witness.point.name, fading)
  })

  (what, is_spared) = if segment is :outputs(_) {
    ("outputs", "The outputs aren't")
  } else {
    ("cable", "Their cable isn't")
  }

  why = "That doesn't clear the {what}, since {reasons.join(", and ")}."
  if count == 1 {
    return "{names_of(held)} has faded, and {normal}. {why} So the fault may be one that they share."
  }

  "{count} points have faded, but {normal}. {why} {is_spared} blamed while that reading is recent."
}

// A hold for just one faded point lasts only as long as a slip does, and that reading may be older.
pub fn hold_ending(all: [Standing], trails: [Trail], segment: Segment, settings: Settings) -> Text {
  newest = holding_reading(all, segment)
  var readings: List<Normal> = [newest]
  if uncleared_count(trails, segment) == 1
      and newest_normal(slipped_beyond(all, trails, segment), segment, _ => true) is some(slip)
      and slip.date < newest.date {
    readings.push(slip)
  }

  readings
    .map(it => {
      "The normal reading at {it.name} is recent through {locale.date(last_recent_day(it.date, settings))}."
    })
    .join(" ")
}

fn objection_text(objection: Objection, name: Str, fading: Str) -> Text {
  match objection {
    :has_faded => "{name} has now faded too"
    :was_repaired => "{name} has had a repair after it"
    :has_slipped => "{name} has slipped with {fading}"
    :is_short => "{name} is still short after its repair"
    :too_new => "{name} has no baseline from before {fading}"
    :too_old => "the reading is older than {fading}"
  }
}

// The segments before a finding that could be its cause just as well. `behind` has its faded
// points.
pub fn not_ruled_out(all: [Standing], behind: [Trail], finding: Finding) -> Text? {
  segments = uncleared_route(all, finding.at, behind).filter(it => it != finding.at)
  if segments.is_empty() { return none }
  "Not ruled out: {locale.list(segments.map(it => segment_name(all, it)))}."
}

// The segments between a finding and its faded points, each of which could have a fault of its own.
pub fn not_ruled_out_beyond(all: [Standing], behind: [Trail], finding: Finding) -> Text? {
  open = Set.of(behind.flat_map(it => it.uncleared).filter(it => it != finding.at))
  points = all.filter(it => it.point.is_beyond(finding.at)).map(it => it.point)
  var names = points
    .filter(it => it.kind == :box)
    .flat_map(box => [Segment.cable(box.id), Segment.outputs(box.id)])
    .filter(it => open.has(it))
    .map(it => segment_name(all, it))
  homes = points.filter(it => it.kind == :home and open.has(:cable(it.id)))
  if homes.size == 1 { names.push(segment_name(all, :cable(homes[0].id))) }
  if homes.size > 1 { names.push("the drops to {some_names(homes)}") }
  if names.is_empty() { return none }
  "Not ruled out beyond {it_or_them(finding.at)}: {locale.list(names)}."
}

pub fn reason(all: [Standing], suggestion: Suggestion) -> Text {
  about = segment_name(all, :cable(suggestion.about))
  match suggestion.purpose {
    :narrow_down => "A reading here does the most to narrow down where the fading begins."
    :recheck => "The readings beyond {about} disagree, and a fresh one may settle it."
    :was_faded => "It had faded when it was last read, and no repair has been logged."
    :new_baseline => "It needs a new baseline after its repair."
    :overdue => "It has no recent reading."
    :first_baseline => "It has never been measured, so it needs a baseline."
  }
}

fn if_traced_to(all: [Standing], found: [Finding], finding: Finding) -> Text {
  subject = segment_name(all, finding.at)
  if finding.cause == :conflict { return "Disagrees with a normal reading beyond it." }
  if not finding.is_blame() {
    return "Points to {subject}, though {if finding.at is :outputs(_) { "they" } else { "it" }} can't be blamed yet."
  }

  if found.has(finding) {
    "Backs up the case against {subject}."
  } else {
    "Puts the blame on {subject}."
  }
}

// What a faded reading would mean, from each loss on. The greatest loss comes first.
pub fn if_faded(
  all: [Standing],
  found: [Finding],
  probe: Point,
  fade_limit: Decibels,
) -> List<(Decibels, Text)> {
  var meanings = List<(Decibels, Text)>()
  for (loss, finding) in findings_if_faded(all, probe, fade_limit) {
    meaning = if_traced_to(all, found, finding)
    if meanings.last()?.1 != meaning { meanings.push((loss, meaning)) }
  }

  meanings.reversed()
}

// `loss` is how far `level` is below the baseline.
pub fn if_slipped(behind: [Trail], loss: Decibels, level: Decibels) -> Text {
  faintest = behind.filter(it => it.fading.least_slip() <= loss)
  them = if faintest.size == 1 { "it" } else { "them" }
  "Has slipped with {names_of(faintest)}. It takes a reading stronger than {signed(level)} dBm to clear anything for {them}."
}

pub fn if_normal(
  all: [Standing],
  trails: [Trail],
  suggestion: Suggestion,
  margins: Margins,
) -> Text {
  probe = standing_at(all, suggestion.point.id)
  names = suggestion.would_clear.map(segment => {
    perhaps_open = perhaps_left_open_by(all, probe, margins, trails, segment)
    cleared_name(all, segment, left_open_by(probe, trails, segment), perhaps_open: perhaps_open)
  })

  "Clears {locale.list(names)}."
}

fn first_verdict(level: Level, rival: Level?) -> Text {
  start = "{signed(level)} dBm has no earlier day to be compared with"
  if rival is some(best) and best > level {
    return "{start}. That day's stronger {signed(best)} stays the baseline, unless you erase it."
  }

  "{start}, so it sets the baseline."
}

// `rival` is the baseline that the day would leave without this reading.
pub fn verdict(reading: Reading, rival: Level?, fade_limit: Decibels) -> Text {
  level = "{signed(reading.level)} dBm"
  (some(baseline), some(change)) =
    (reading.baseline, reading.change()) else return first_verdict(reading.level, rival)
  comparison = "{level} is {signed(change)} dB from its baseline of {signed(baseline)}."
  if reading.is_a_gain(fade_limit) {
    return "{comparison} Check the number, or log the repair first."
  }

  "{reading.verdict.label}: {comparison}"
}

// What removing a point would do. `fed` has the points that it feeds directly.
pub fn if_removed(book: Logbook, point: Point, fed: [Point]) -> Text {
  own = book.entries.filter(entry => entry.point == point.id)
  kept = if fed.is_empty() { 0 } else { own.count(entry => entry.is_repair()) }
  erased = own.size - kept
  var sentences = List<Text>()
  if not fed.is_empty() {
    feeder = if point.feeder() is some(id) { book.network.name_of(id) } else { "the head end" }
    sentences.push("{some_names(fed)} will be fed by {feeder}.")
  }

  if kept > 0 {
    repairs = if kept == 1 { "repair" } else { "{kept} repairs" }
    sentences.push("The {repairs} logged at {point.name} will stay in the histories beyond it.")
  }

  if erased > 0 {
    sentences.push("This also erases {erased.with_noun("entry", "entries")} from the log.")
  }

  sentences.join(" ")
}

pub fn some_names(points: [Point]) -> Text {
  names = points.map(it => "{it.name}")
  if names.size <= most_names { return locale.list(names) }
  locale.list(names[..most_names] + ["{names.size - most_names} more"])
}
