// The question that's asked before a point is removed.
import ../rules/logbook { Logbook }
import ../rules/network { Point }
import ./names { some_names }

// What removing a point would do. `fed` has the points that it feeds directly.
pub fn if_removed(book: Logbook, point: Point, fed: [Point]) -> Text {
  own = book.entries.filter(entry => entry.point == point.id)
  kept = if fed.is_empty() { 0 } else { own.count(entry => entry.is_repair()) }
  erased = own.size - kept
  var sentences = List<Text>()
  if not fed.is_empty() {
    feeder = if point.feeder() is some(id) { book.network.name_of(id) } else { "the head end" }
    sentences.push("{some_names(fed)} will be fed by {feeder}.")
  }

  if kept > 0 {
    repairs = if kept == 1 { "repair" } else { "{kept} repairs" }
    sentences.push("The {repairs} logged at {point.name} will stay in the histories beyond it.")
  }

  if erased > 0 {
    sentences.push("This also erases {erased.with_noun("entry", "entries")} from the log.")
  }

  sentences.join(" ")
}
