// Finds a point by its name or address.
import text_search
import ./network { Point }
import ./same_name { Typed }

const most_matches = 40

// Enter picks the first match, so "Silva" mustn't offer "Silvana" first.
pub fn matching(points: [Point], typed: Str) -> List<Point> {
  spec asked = Typed(typed)
  claim if any it in points { asked.is_exactly(it.name) or asked.is_exactly(it.address) } {
    not result.is_empty()
  }

  // Only another exact name is offered ahead of an exact name, or in its place.
  claim every at, offered in result {
    every it in points {
      if asked.is_exactly(it.name) { asked.is_exactly(offered.name) or result[..at].has(it) }
    }
  }

  // And only an exact name or address, ahead of an exact address.
  claim every at, offered in result {
    every it in points {
      if asked.is_exactly(it.address) {
        asked.is_exactly(offered.name) or asked.is_exactly(offered.address) or result[..at].has(it)
      }
    }
  }

  wanted = Typed(typed)
  var names = List<Point>(), addresses = List<Point>(), others = List<Point>()
  for at, it in points {
    invariant names == points[..at].filter(point => wanted.is_exactly(point.name))
    invariant addresses == points[..at].filter(
      point => not wanted.is_exactly(point.name) and wanted.is_exactly(point.address)
    )

    if wanted.is_exactly(it.name) {
      names.push(it)
    } else if wanted.is_exactly(it.address) {
      addresses.push(it)
    } else if text_search.contains("{it.name} {it.address}", typed.trim()) {
      others.push(it)
    }
  }

  var found = names + addresses + others
  found.truncate(most_matches)
  found
}
