// Compares each of a point's readings with its own earlier ones.
import time { Date }
import ./entries { Entry, EntryId }
import ./levels { Decibels, Level }

// A `first` reading has nothing to be compared with, so it's neither normal nor faded.
pub table Verdict | label: Str {
  first           | "Baseline"
  normal          | "Normal"
  faded           | "Faded"
}

pub data Reading { key id: EntryId, date: Date, level: Level, baseline: Level?, verdict: Verdict }

// It's negative if light has been lost.
pub fn Reading.change(self) -> Decibels? { @level - try @baseline }

spec fn counts_toward_baseline(history: [Entry], at: Int, day: Date) -> Bool {
  0 <= at < history.size
    and history[at].date < day
    and every later in at..history.size { not history[later].is_repair() }
}

// What a reading on `day` is compared with: the strongest since the last repair. The previous
// reading wouldn't do, since a slow fade is small from one visit to the next. Readings of the same
// day are left out, or measuring a new home twice would make it look normal.
pub fn baseline_for(history: [Entry], day: Date) -> Level? {
  claim every at in 0..history.size {
    if counts_toward_baseline(history, at, day) and history[at].level() is some(level) {
      result is some(best) and level <= best
    }
  }

  claim if result is not none {
    any at in 0..history.size {
      counts_toward_baseline(history, at, day) and history[at].level() == result
    }
  }

  var strongest: Level? = none
  for entry in history {
    match entry.event {
      :repair => strongest = none
      :reading(level) => if entry.date < day { strongest = max(level, strongest else level) }
    }
  }

  strongest
}

pub fn verdict_for(level: Level, baseline: Level?, fade_limit: Decibels) -> Verdict {
  claim (result == :faded) == (baseline is some(best) and level + fade_limit <= best)
  claim (result == :first) == (baseline is none)

  loss = (baseline else return :first) - level
  if loss >= fade_limit { :faded } else { :normal }
}

// Returns none for a repair.
pub fn reading_at(history: [Entry], at: Size, fade_limit: Decibels) -> Reading? {
  entry = try history.get(at)
  level = try entry.level()
  baseline = baseline_for(history[..at], entry.date)
  verdict = verdict_for(level, baseline, fade_limit)
  Reading { id: entry.id, date: entry.date, level, baseline, verdict }
}
