// Compares each of a point's readings with its own earlier ones.
import time { Date }
import ./entries { Entry, EntryId }
import ./levels { Decibels, Level }

// A `first` reading has nothing to be compared with, so it's neither normal nor faded.
pub table Verdict | label: Str {
  first           | "Baseline"
  normal          | "Normal"
  faded           | "Faded"
}

pub data Reading { key id: EntryId, date: Date, level: Level, baseline: Level?, verdict: Verdict }

// It's negative if light has been lost.
pub fn Reading.change(self) -> Decibels? {
  claim if @baseline is some(best) {
    result is some(it) and best + it == @level
  } else {
    result is none
  }

  @level - try @baseline
}

// It's as far above its baseline as a faded reading is below.
pub fn Reading.is_a_gain(self, fade_limit: Decibels) -> Bool {
  @change() is some(change) and change >= fade_limit
}

spec fn counts_toward_baseline(history: [Entry], at: Int, day: Date) -> Bool {
  0 <= at < history.size
    and history[at].date < day
    and every later in at..history.size { not history[later].is_repair() }
}

// What a reading on `day` is compared with: the strongest since the last repair. The previous
// reading wouldn't do, since a slow fade is small from one visit to the next. Readings of the same
// day are left out, or measuring a new home twice would make it look normal.
pub fn baseline_for(history: [Entry], day: Date) -> Level? {
  claim every at in 0..history.size {
    if counts_toward_baseline(history, at, day) and history[at].level() is some(level) {
      result is some(best) and level <= best
    }
  }

  claim if result is not none {
    any at in 0..history.size {
      counts_toward_baseline(history, at, day) and history[at].level() == result
    }
  }

  var strongest: Level? = none
  for entry in history {
    match entry.event {
      :repair | :outputs_repair => strongest = none
      :reading(level) => if entry.date < day { strongest = max(level, strongest else level) }
    }
  }

  strongest
}

pub fn verdict_for(level: Level, baseline: Level?, fade_limit: Decibels) -> Verdict {
  claim (result == :faded) == (baseline is some(best) and level + fade_limit <= best)
  claim (result == :first) == (baseline is none)

  loss = (baseline else return :first) - level
  if loss >= fade_limit { :faded } else { :normal }
}

// The next three say what "faded" and "normal" mean, from the entries alone. They call none of the
// code, so that a slip there can't change the rules too.

// Both are readings, the first is from an earlier day, and no repair came between them.
pub spec fn are_comparable(history: [Entry], earlier: Int, at: Int) -> Bool {
  0 <= earlier < at < history.size
    and history[earlier].date < history[at].date
    and every between in earlier..=at { history[between].event is :reading(_) }
}

pub spec fn reads_faded(history: [Entry], at: Int, fade_limit: Decibels) -> Bool {
  any earlier in 0..at {
    are_comparable(history, earlier, at)
      and history[earlier].event is :reading(before)
      and history[at].event is :reading(level)
      and level + fade_limit <= before
  }
}

pub spec fn reads_normal(history: [Entry], at: Int, fade_limit: Decibels) -> Bool {
  not reads_faded(history, at, fade_limit)
    and any earlier in 0..at { are_comparable(history, earlier, at) }
}

// How far the last reading is below the one at `earlier`, in hundredths of a dB.
pub spec fn lost_since(history: [Entry], earlier: Int) -> Int {
  (:reading(before), :reading(level)) =
    (history[earlier].event, history[history.size - 1].event) else return 0
  before.units - level.units
}

// A point's loss is the most that it has lost since any reading that its last is compared with.
pub spec fn has_lost(history: [Entry], loss: Decibels) -> Bool {
  last = history.size - 1
  (any best in 0..last {
    are_comparable(history, best, last) and lost_since(history, best) == loss.units
  })
    and every earlier in 0..last {
      if are_comparable(history, earlier, last) { lost_since(history, earlier) <= loss.units }
    }
}

// Returns none for a repair.
pub fn reading_at(history: [Entry], at: Size, fade_limit: Decibels) -> Reading? {
  claim (result is not none) == (at < history.size and history[at].event is :reading(_))
  claim if result is some(it) {
    it.id == history[at].id
      and it.date == history[at].date
      and history[at].event == :reading(it.level)
      and it.baseline == baseline_for(history[..at], it.date)
  }

  claim (result?.verdict == :faded) == reads_faded(history, at, fade_limit)
  claim (result?.verdict == :normal) == reads_normal(history, at, fade_limit)

  entry = try history.get(at)
  level = try entry.level()
  baseline = baseline_for(history[..at], entry.date)
  verdict = verdict_for(level, baseline, fade_limit)
  Reading { id: entry.id, date: entry.date, level, baseline, verdict }
}

// The point's latest unbroken run of faded readings starts at `from`, and hasn't ended.
pub spec fn is_fading_from(history: [Entry], from: Int, fade_limit: Decibels) -> Bool {
  0 <= from < history.size
    and not reads_faded(history, from - 1, fade_limit)
    and every at in from..history.size { reads_faded(history, at, fade_limit) }
}
