// Finds a point by its name or address.
import text_search
import ./network { Point }

const most_matches = 40

// Case, accents and spaces at the ends don't count. A point with no address has none to be typed.
fn is_exactly(text: Str, typed: Str) -> Bool {
  wanted = text_search.fold(typed.trim())
  not wanted.is_empty() and text_search.fold(text.trim()) == wanted
}

// Enter picks the first match, so "Silva" mustn't offer "Silvana" first.
pub fn matching(points: [Point], typed: Str) -> List<Point> {
  claim if any it in points { is_exactly(it.name, typed) or is_exactly(it.address, typed) } {
    not result.is_empty()
  }

  // Only another exact name is offered ahead of an exact name, or in its place.
  claim every at, offered in result {
    every it in points {
      if is_exactly(it.name, typed) { is_exactly(offered.name, typed) or result[..at].has(it) }
    }
  }

  // And only an exact name or address, ahead of an exact address.
  claim every at, offered in result {
    every it in points {
      if is_exactly(it.address, typed) {
        is_exactly(offered.name, typed)
          or is_exactly(offered.address, typed)
          or result[..at].has(it)
      }
    }
  }

  var names = List<Point>(), addresses = List<Point>(), others = List<Point>()
  for at, it in points {
    invariant names == points[..at].filter(point => is_exactly(point.name, typed))
    invariant addresses == points[..at].filter(
      point => not is_exactly(point.name, typed) and is_exactly(point.address, typed)
    )

    if is_exactly(it.name, typed) {
      names.push(it)
    } else if is_exactly(it.address, typed) {
      addresses.push(it)
    } else if text_search.contains("{it.name} {it.address}", typed.trim()) {
      others.push(it)
    }
  }

  var found = names + addresses + others
  found.truncate(most_matches)
  found
}
