// Finds a point by its name or address.
import text_search
import ./network { Point }

const most_matches = 40

// Case, accents and spaces at the ends don't count. A point with no address has none to be typed.
spec fn is_exactly(text: Str, typed: Str) -> Bool {
  not typed.trim().is_empty() and text_search.fold(text.trim()) == text_search.fold(typed.trim())
}

// Enter picks the first match, so "Silva" mustn't offer "Silvana" first.
pub fn matching(points: [Point], typed: Str) -> List<Point> {
  claim if any it in points { is_exactly(it.name, typed) or is_exactly(it.address, typed) } {
    not result.is_empty()
  }

  // Only another exact name is offered ahead of an exact name, or in its place.
  claim every at, offered in result {
    every it in points {
      if is_exactly(it.name, typed) { is_exactly(offered.name, typed) or result[..at].has(it) }
    }
  }

  // And only an exact name or address, ahead of an exact address.
  claim every at, offered in result {
    every it in points {
      if is_exactly(it.address, typed) {
        is_exactly(offered.name, typed)
          or is_exactly(offered.address, typed)
          or result[..at].has(it)
      }
    }
  }

  var found = points.filter(it => text_search.contains("{it.name} {it.address}", typed.trim()))
  found.sort_by(it => text_search.fold(it.name) != text_search.fold(typed.trim()))
  found.truncate(most_matches)
  found
}
