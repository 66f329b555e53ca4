// The sentences on a finding's card.
import locale
import time { Date }
import ../rules/clearing {
  Objection, Trail, clears, fading_of, objection_to, slipped_beyond, uncleared_count,
  uncleared_route,
}
import ../rules/findings { Cause, Finding, faded_count }
import ../rules/levels { signed }
import ../rules/logbook { Settings }
import ../rules/network { PointId, Segment }
import ../rules/standings { Standing, last_recent_day, standing_at }
import ./names { cleared_name, names_of, segment_name, some_names }

pub table badge(cause: Cause, at: Segment) -> Str {
  :shared_segment | :cable(_)   => "Shared cable"
  :shared_segment | :outputs(_) => "Shared outputs"
  :household      | _           => "One household"
  :on_hold        | _           => "On hold"
  :lone_box       | _           => "Needs a second point"
  :conflict       | _           => "Readings disagree"
}

fn it_or_them(segment: Segment) -> Str {
  if segment is :outputs(_) { "them" } else { "it" }
}

pub fn headline(all: [Standing], finding: Finding) -> Text {
  name = standing_at(all, finding.at.point()).point.name
  match finding.cause {
    :shared_segment | :household => "Suspect {segment_name(all, finding.at)}"
    :on_hold if finding.at is :outputs(_) => "Neighbors are fading beyond the outputs of {name}"
    :on_hold => "Neighbors are fading beyond {name}"
    :lone_box if faded_count(all, finding.at) > 1 => "{name} has faded on its own"
    :lone_box => "Only {name} has faded"
    :conflict => "{name} has faded, but light gets past it"
  }
}

// A point's last recent reading that was normal. They're ordered by date.
data Normal { date: Date, name: Text, id: PointId }
Normal is Ordered

// As in "Nunes read normal on Feb 23".
fn Normal.words(self) -> Text {
  "{@name} read normal on {locale.date(@date, :month_and_day)}"
}

// Of the points beyond the segment that `counts`, the one with the newest normal reading.
fn newest_normal(all: [Standing], segment: Segment, counts: fn(Standing) -> Bool) -> Normal? {
  all
    .filter_map(it => {
      if not it.point.is_beyond(segment) or not counts(it) { return none }
      Normal { date: (try it.recent_normal).date, name: it.point.name, id: it.point.id }
    })
    .max()
}

// The newest reading that clears a cable for a faded point.
fn clearing_reading(all: [Standing], cable: Segment, faded: Standing) -> Normal? {
  newest_normal(all, cable, it => clears(it, fading_of(faded)))
}

pub fn evidence(all: [Standing], trails: [Trail], finding: Finding) -> Text {
  subject = standing_at(all, finding.at.point())
  count = faded_count(all, finding.at)
  match finding.cause {
    :shared_segment => {
      beyond = "beyond {it_or_them(finding.at)}"
      "{count} points {beyond} have faded, and no recent reading {beyond} is normal."
    }
    :household => household_evidence(all, trails, subject)
    :on_hold => hold_evidence(all, trails, finding.at)
    :lone_box if count > 1 => "Its cable is cleared for every other faded point beyond it, and one isn't enough to blame a shared cable."
    :lone_box => "One faded point isn't enough to blame a shared cable."
    :conflict => {
      normal = clearing_reading(all, finding.at, subject) else panic("that's what conflicts")
      "{normal.words()}, so its cable isn't blamed. One of the readings may be wrong, or no longer true."
    }
  }
}

// The points that a finding's card names as faded, or as having read normal.
pub fn cited_points(all: [Standing], trails: [Trail], finding: Finding) -> Set<PointId> {
  subject = standing_at(all, finding.at.point())
  var cited = trails.filter(it => it.point.is_beyond(finding.at)).map(it => it.point.id)
  if finding.at is :outputs(box) { cited.push(box) }
  match finding.cause {
    :shared_segment | :lone_box => {}
    :household => if subject.point.feeder() is some(box)
        and clearing_reading(all, :cable(box), subject) is some(normal) {
      cited.push(normal.id)
      cited.append(trails.filter(it => it.uncleared.has(:cable(box))).map(it => it.point.id))
    }
    :on_hold => {
      cited.push(holding_reading(all, finding.at).id)
      cited.append(slipped_beyond(all, trails, finding.at).map(it => it.point.id))
    }
    :conflict => if clearing_reading(all, finding.at, subject) is some(normal) {
      cited.push(normal.id)
    }
  }

  Set.of(cited)
}

// For a card about a box's outputs.
pub fn what_to_check(box: Standing) -> Text {
  reading = box.latest else panic("or its outputs wouldn't be in question")
  day = locale.date(reading.date, :month_and_day)
  "{box.point.name} itself read normal on {day}, at {signed(reading.level)} dBm. Check its splitter, its connectors, and the cables that leave it together."
}

fn household_evidence(all: [Standing], trails: [Trail], home: Standing) -> Text {
  feeder = home.point.feeder() else return "It shares no cable with any other point."
  box = standing_at(all, feeder).point
  cable = Segment.cable(feeder)
  if clearing_reading(all, cable, home) is some(normal) {
    "{normal.words()}, which clears {cleared_name(all, cable, trails.filter(it => it.uncleared.has(cable)))}."
  } else if faded_count(all, cable) > 1 {
    "The cable into {box.name} is cleared for every other faded point beyond it."
  } else {
    "It's the only point beyond {box.name} that's known to have faded."
  }
}

// Any recent normal reading holds back the blame, and the newest does so the longest.
fn holding_reading(all: [Standing], segment: Segment) -> Normal {
  newest_normal(all, segment, _ => true) else panic("or the segment would be blamed")
}

fn hold_evidence(all: [Standing], trails: [Trail], segment: Segment) -> Text {
  reading = holding_reading(all, segment)
  (witness, normal) = (standing_at(all, reading.id), reading.words())
  count = faded_count(all, segment)
  held = trails.filter(it => it.uncleared.has(segment))
  reasons = Objection.all.filter_map(objection => {
    points = held.filter(it => objection_to(witness, it.fading) == objection).map(it => it.point)
    if points.is_empty() { return none }
    fading = if points.size == count { "the fading" } else { "the fading at {some_names(points)}" }
    objection_text(objection, witness.point.name, fading)
  })

  (what, is_spared) = if segment is :outputs(_) {
    ("outputs", "The outputs aren't")
  } else {
    ("cable", "Their cable isn't")
  }

  why = "That doesn't clear the {what}, since {reasons.join(", and ")}."
  if count == 1 {
    return "{names_of(held)} has faded, and {normal}. {why} So the fault may be one that they share."
  }

  "{count} points have faded, but {normal}. {why} {is_spared} blamed while that reading is recent."
}

// A hold for just one faded point lasts only as long as a slip does, and that reading may be older.
pub fn hold_ending(all: [Standing], trails: [Trail], segment: Segment, settings: Settings) -> Text {
  newest = holding_reading(all, segment)
  var readings: List<Normal> = [newest]
  if uncleared_count(trails, segment) == 1
      and newest_normal(slipped_beyond(all, trails, segment), segment, _ => true) is some(slip)
      and slip.date < newest.date {
    readings.push(slip)
  }

  readings
    .map(it => {
      "The normal reading at {it.name} is recent through {locale.date(last_recent_day(it.date, settings))}."
    })
    .join(" ")
}

fn objection_text(objection: Objection, name: Str, fading: Str) -> Text {
  match objection {
    :has_faded => "{name} has now faded too"
    :was_repaired => "{name} has had a repair after it"
    :has_slipped => "{name} has slipped with {fading}"
    :is_short => "{name} is still short after its repair"
    :too_new => "{name} has no baseline from before {fading}"
    :too_old => "the reading is older than {fading}"
  }
}

// The segments before a finding that could be its cause just as well. `behind` has its faded
// points.
pub fn not_ruled_out(all: [Standing], behind: [Trail], finding: Finding) -> Text? {
  segments = uncleared_route(all, finding.at, behind).filter(it => it != finding.at)
  if segments.is_empty() { return none }
  "Not ruled out: {locale.list(segments.map(it => segment_name(all, it)))}."
}

// The segments between a finding and its faded points, each of which could have a fault of its own.
pub fn not_ruled_out_beyond(all: [Standing], behind: [Trail], finding: Finding) -> Text? {
  open = Set.of(behind.flat_map(it => it.uncleared).filter(it => it != finding.at))
  points = all.filter(it => it.point.is_beyond(finding.at)).map(it => it.point)
  var names = points
    .filter(it => it.kind == :box)
    .flat_map(box => [Segment.cable(box.id), Segment.outputs(box.id)])
    .filter(it => open.has(it))
    .map(it => segment_name(all, it))
  homes = points.filter(it => it.kind == :home and open.has(:cable(it.id)))
  if homes.size == 1 { names.push(segment_name(all, :cable(homes[0].id))) }
  if homes.size > 1 { names.push("the drops to {some_names(homes)}") }
  if names.is_empty() { return none }
  "Not ruled out beyond {it_or_them(finding.at)}: {locale.list(names)}."
}
