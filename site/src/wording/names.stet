// What the page calls points and segments, in any sentence.
import locale
import ../rules/network { Point, Segment }
import ../rules/standings { Standing, standing_at }

const most_names = 8

pub fn some_names(points: [Point]) -> Text {
  names = points.map(it => "{it.name}")
  if names.size <= most_names { return locale.list(names) }
  locale.list(names[..most_names] + ["{names.size - most_names} more"])
}

pub fn segment_name(all: [Standing], segment: Segment) -> Text {
  point = standing_at(all, segment.point()).point
  match segment {
    :outputs(_) => "the outputs of {point.name}"
    :cable(_) if point.kind == :home => "the drop to {point.name}"
    :cable(_) => "the cable into {point.name}"
  }
}

// Adds to the name of a segment that's said to be cleared the faded points for which that isn't so,
// or may not be.
pub fn with_exceptions(name: Str, not_for: [Point], perhaps_not_for: [Point] = []) -> Text {
  var exceptions = List<Text>()
  if not not_for.is_empty() { exceptions.push("not for {some_names(not_for)}") }
  if not perhaps_not_for.is_empty() {
    exceptions.push("perhaps not for {some_names(perhaps_not_for)}")
  }

  if exceptions.is_empty() { name } else { "{name} (but {exceptions.join(", and ")})" }
}
