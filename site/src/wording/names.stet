// What the page calls points and segments, in any sentence.
import locale
import ../rules/clearing { Trail }
import ../rules/network { Point, Segment }
import ../rules/standings { Standing, standing_at }

const most_names = 8

pub fn some_names(points: [Point]) -> Text {
  names = points.map(it => "{it.name}")
  if names.size <= most_names { return locale.list(names) }
  locale.list(names[..most_names] + ["{names.size - most_names} more"])
}

pub fn segment_name(all: [Standing], segment: Segment) -> Text {
  point = standing_at(all, segment.point()).point
  match segment {
    :outputs(_) => "the outputs of {point.name}"
    :cable(_) if point.kind == :home => "the drop to {point.name}"
    :cable(_) => "the cable into {point.name}"
  }
}

pub fn names_of(trails: [Trail]) -> Text { some_names(trails.map(it => it.point)) }

// Names a segment that's said to be cleared, and the faded points for which that isn't so, or may
// not be.
pub fn cleared_name(
  all: [Standing],
  segment: Segment,
  left_open: [Trail],
  perhaps_open: [Trail] = [],
) -> Text {
  var provisos = List<Text>()
  if not left_open.is_empty() { provisos.push("not for {names_of(left_open)}") }
  if not perhaps_open.is_empty() { provisos.push("perhaps not for {names_of(perhaps_open)}") }
  name = segment_name(all, segment)
  if provisos.is_empty() { name } else { "{name} (but {provisos.join(", and ")})" }
}
