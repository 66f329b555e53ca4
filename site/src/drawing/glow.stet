// How each cable is drawn on the map.
import ../rules/findings { Finding, faded_count, is_cleared }
import ../rules/network { Point }
import ../rules/standings { Standing }

// Where cables overlap, a later one of these is drawn on top.
pub table Glow | label: Str {
  unknown      | "Unknown"
  clear        | "Normal light"
  possible     | "Not ruled out"
  dimmed       | "Faded light"
  suspect      | "Suspect"
}

pub fn glow_into(point: Point, all: [Standing], found: [Finding]) -> Glow {
  // Only a finding can mark a cable as the suspect, so the map never blames more than they do.
  claim if result == :suspect {
    found.has(Finding { at: point.id, cause: :shared_cable })
      or found.has(Finding { at: point.id, cause: :household })
  }

  if is_cleared(all, point.id) { return :clear }
  if faded_count(all, point.id) == 0 { return :unknown }
  if found.any(it => it.is_blame() and it.at == point.id) { return :suspect }
  if found.any(it => it.is_blame() and point.is_beyond(it.at)) { :dimmed } else { :possible }
}
