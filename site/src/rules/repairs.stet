// A repair starts a new baseline, which would hide a repair that didn't work. So for a while, a
// point is compared with its best from before the repair too.
import time { Date }
import ./entries { Entry }
import ./levels { Decibels, Level }
import ./logbook { Settings }
import ./readings { reading_at, reads_faded }
import ./standings { is_recent }

// It's the point's first reading since its last repair, or ever if it has had none.
pub spec fn is_first_since_repair(history: [Entry], at: Int) -> Bool {
  0 <= at < history.size
    and (at == 0 or history[at - 1].event is not :reading(_))
    and every later in at..history.size { history[later].event is :reading(_) }
}

// What "short after a repair" means, from the entries alone.
pub spec fn is_short(history: [Entry], settings: Settings) -> Bool {
  any first in 0..history.size {
    is_first_since_repair(history, first)
      and is_recent(history[first].date, history[history.size - 1].date, settings)
      and not reads_faded(history, history.size - 1, settings.fade_limit)
      and any earlier in 0..first {
        history[earlier].event is :reading(before)
          and history[history.size - 1].event is :reading(level)
          and level + settings.fade_limit <= before
      }
  }
}

// How many entries there are up to the last repair, counting that one.
fn count_until_repair(history: [Entry]) -> Size {
  claim result <= history.size
  claim every at in 0..history.size { is_first_since_repair(history, at) == (at == result) }

  (history.find_last_where(entry => entry.is_repair()) else return 0) + 1
}

// The day of the first reading since the last repair, or ever if there has been none.
pub fn first_day_since_repair(history: [Entry]) -> Date? {
  claim every at in 0..history.size {
    if is_first_since_repair(history, at) { result == history[at].date }
  }

  claim if result is not none {
    any at in 0..history.size { is_first_since_repair(history, at) }
  }

  history.get(count_until_repair(history))?.date
}

// The strongest reading from any time before the last repair, if a reading on `day` is still held
// against it.
pub fn best_to_regain(history: [Entry], day: Date, settings: Settings) -> Level? {
  if not is_recent(try first_day_since_repair(history), day, settings) { return none }
  history[..count_until_repair(history)].filter_map(entry => entry.level()).max()
}

// How far the latest reading is below that best, if the point is short after a repair.
pub fn shortfall_of(history: [Entry], settings: Settings) -> Decibels? {
  claim (result is not none) == is_short(history, settings)

  if history.is_empty() { return none }
  latest = try reading_at(history, history.size - 1, settings.fade_limit)
  loss = try best_to_regain(history, latest.date, settings) - latest.level
  if latest.verdict != :faded and loss >= settings.fade_limit { loss } else { none }
}
