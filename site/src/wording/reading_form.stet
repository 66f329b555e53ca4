// What the form says of a reading before it's saved.
import ../rules/levels { Decibels, Level, signed }
import ../rules/readings { Reading }

fn first_verdict(level: Level, rival: Level?) -> Text {
  start = "{signed(level)} dBm has no earlier day to be compared with"
  if rival is some(best) and best > level {
    return "{start}. That day's stronger {signed(best)} stays the baseline, unless you erase it."
  }

  "{start}, so it sets the baseline."
}

// `rival` is the baseline that the day would leave without this reading.
pub fn verdict(reading: Reading, rival: Level?, fade_limit: Decibels) -> Text {
  level = "{signed(reading.level)} dBm"
  (some(baseline), some(change)) =
    (reading.baseline, reading.change()) else return first_verdict(reading.level, rival)
  comparison = "{level} is {signed(change)} dB from its baseline of {signed(baseline)}."
  if reading.is_a_gain(fade_limit) {
    return "{comparison} Check the number, or log the repair first."
  }

  "{reading.verdict.label}: {comparison}"
}
