// The sentences on a finding's card. Which points and readings they rest on is decided in
// rules/evidence.stet.
import locale
import ../rules/clearing { Objection, Trail, uncleared_route }
import ../rules/evidence { Evidence, Hold, NormalReading }
import ../rules/findings { Cause, Finding, faded_count }
import ../rules/levels { signed }
import ../rules/logbook { Settings }
import ../rules/network { Segment }
import ../rules/standings { Standing, last_recent_day, standing_at }
import ./names { segment_name, some_names, with_exceptions }

pub table badge(cause: Cause, at: Segment) -> Str {
  :shared_segment | :cable(_)   => "Shared cable"
  :shared_segment | :outputs(_) => "Shared outputs"
  :household      | _           => "One household"
  :on_hold        | _           => "On hold"
  :lone_box       | _           => "Needs a second point"
  :conflict       | _           => "Readings disagree"
}

fn it_or_them(segment: Segment) -> Str {
  if segment is :outputs(_) { "them" } else { "it" }
}

pub fn headline(all: [Standing], finding: Finding) -> Text {
  name = standing_at(all, finding.at.point()).point.name
  match finding.cause {
    :shared_segment | :household => "Suspect {segment_name(all, finding.at)}"
    :on_hold if finding.at is :outputs(_) => "Neighbors are fading beyond the outputs of {name}"
    :on_hold => "Neighbors are fading beyond {name}"
    :lone_box if faded_count(all, finding.at) > 1 => "{name} has faded on its own"
    :lone_box => "Only {name} has faded"
    :conflict => "{name} has faded, but light gets past it"
  }
}

// As in "Nunes read normal on Feb 23".
fn read_normal(reading: NormalReading) -> Text {
  "{reading.name} read normal on {locale.date(reading.date, :month_and_day)}"
}

pub fn explanation(evidence: Evidence, segment: Segment) -> Text {
  count = evidence.faded.size
  match evidence.grounds {
    :none_normal => {
      beyond = "beyond {it_or_them(segment)}"
      "{count} points {beyond} have faded, and no recent reading {beyond} is normal."
    }
    :held_back(hold) => hold_explanation(hold, segment, count)
    :no_second_point if count > 1 => "Its cable is cleared for every other faded point beyond it, and one isn't enough to blame a shared cable."
    :no_second_point => "One faded point isn't enough to blame a shared cable."
    :conflicts_with(reading) => "{read_normal(reading)}, so its cable isn't blamed. One of the readings may be wrong, or no longer true."
    :fed_by_head_end => "It shares no cable with any other point."
    :street_cleared(box, reading, not_for) => {
      street = with_exceptions("the cable into {box}", not_for)
      "{read_normal(reading)}, which clears {street}."
    }
    :street_cleared_for_others(box) =>
      "The cable into {box} is cleared for every other faded point beyond it."
    :alone_on_street(box) => "It's the only point beyond {box} that's known to have faded."
  }
}

// For a card about a box's outputs.
pub fn what_to_check(box: Standing) -> Text {
  reading = box.latest else panic("or its outputs wouldn't be in question")
  day = locale.date(reading.date, :month_and_day)
  "{box.point.name} itself read normal on {day}, at {signed(reading.level)} dBm. Check its splitter, its connectors, and the cables that leave it together."
}

// `count` is how many points beyond the segment have faded.
fn hold_explanation(hold: Hold, segment: Segment, count: Int) -> Text {
  normal = read_normal(hold.reading)
  reasons = hold.objections.map(((objection, points)) => {
    fading = if points.size == count { "the fading" } else { "the fading at {some_names(points)}" }
    objection_text(objection, hold.reading.name, fading)
  })

  (what, is_spared) = if segment is :outputs(_) {
    ("outputs", "The outputs aren't")
  } else {
    ("cable", "Their cable isn't")
  }

  why = "That doesn't clear the {what}, since {reasons.join(", and ")}."
  if count == 1 {
    return "{some_names(hold.held)} has faded, and {normal}. {why} So the fault may be one that they share."
  }

  "{count} points have faded, but {normal}. {why} {is_spared} blamed while that reading is recent."
}

pub fn hold_ending(hold: Hold, settings: Settings) -> Text {
  hold.lasts_while
    .map(it => {
      "The normal reading at {it.name} is recent through {locale.date(last_recent_day(it.date, settings))}."
    })
    .join(" ")
}

fn objection_text(objection: Objection, name: Str, fading: Str) -> Text {
  match objection {
    :has_faded => "{name} has now faded too"
    :was_repaired => "{name} has had a repair after it"
    :has_slipped => "{name} has slipped with {fading}"
    :is_short => "{name} is still short after its repair"
    :too_new => "{name} has no baseline from before {fading}"
    :too_old => "the reading is older than {fading}"
  }
}

// The segments before a finding that could be its cause just as well. `behind` has its faded
// points.
pub fn not_ruled_out(all: [Standing], behind: [Trail], finding: Finding) -> Text? {
  segments = uncleared_route(all, finding.at, behind).filter(it => it != finding.at)
  if segments.is_empty() { return none }
  "Not ruled out: {locale.list(segments.map(it => segment_name(all, it)))}."
}

// The segments between a finding and its faded points, each of which could have a fault of its own.
pub fn not_ruled_out_beyond(all: [Standing], behind: [Trail], finding: Finding) -> Text? {
  open = Set.of(behind.flat_map(it => it.uncleared).filter(it => it != finding.at))
  points = all.filter(it => it.point.is_beyond(finding.at)).map(it => it.point)
  var names = points
    .filter(it => it.kind == :box)
    .flat_map(box => [Segment.cable(box.id), Segment.outputs(box.id)])
    .filter(it => open.has(it))
    .map(it => segment_name(all, it))
  homes = points.filter(it => it.kind == :home and open.has(:cable(it.id)))
  if homes.size == 1 { names.push(segment_name(all, :cable(homes[0].id))) }
  if homes.size > 1 { names.push("the drops to {some_names(homes)}") }
  if names.is_empty() { return none }
  "Not ruled out beyond {it_or_them(finding.at)}: {locale.list(names)}."
}
