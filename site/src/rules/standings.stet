// What's known about each point on a given day.
import time { Date }
import ./doubts { doubt_in }
import ./entries { Entry }
import ./levels { Decibels, Level }
import ./logbook { Logbook, Settings }
import ./network { Point, PointId }
import ./readings {
  Reading, baseline_for, has_lost, is_fading_from, reading_at, reads_faded, reads_normal,
}
import ./repairs { best_to_regain, first_day_since_repair, is_short, shortfall_of }

// Every status but the first two counts as unknown.
pub table Status | label: Str {
  faded          | "Faded"
  normal         | "Normal"
  out_of_date    | "No recent reading"
  baseline_only  | "Baseline only"
  repaired       | "Not read since repair"
  unmeasured     | "Never measured"
}

pub fn Status.is_unknown(self) -> Bool {
  claim result == (self is :out_of_date | :baseline_only | :repaired | :unmeasured)

  self != :faded and self != :normal
}

pub data Standing {
  point: Point,
  day: Date,
  status: Status,
  history: List<Entry>,
  readings: List<Reading>,
  // The last reading, unless a repair came after it.
  latest: Reading?,
  // How far `latest` is below its baseline. Without both, nothing is known to be lost.
  loss: Decibels,
  // The last of its recent readings that was normal, even if it has faded or been repaired since.
  recent_normal: Reading?,
  // What one more reading on this day would be compared with.
  baseline: Level?,
  // What that reading would be held against too, to see if the point is short after its repair.
  best_to_regain: Level?,
  // How far it's below its best from before its last repair, while it's short after that repair.
  shortfall: Decibels?,
  // The day of its first reading since its last repair, or ever if it has had none.
  read_since: Date?,
  // The day that its latest unbroken run of faded readings began, if `latest` is one of them.
  faded_since: Date?,
  // The strongest reading that puts it in doubt, if it is.
  doubt: Reading?,
}

// It's none for a point that's unknown, so that an old figure isn't taken for a current one.
pub fn Standing.recent_change(self) -> Decibels? {
  if @status.is_unknown() { none } else { @latest?.change() }
}

pub fn Standing.was_faded(self) -> Bool { @status == :out_of_date and @latest?.verdict == :faded }

// For a point that's no longer fading, or never was, it's the day that a faded reading would give
// it.
pub fn Standing.first_faded_day(self) -> Date { @faded_since else @day }

// Only then could a reading of it show a loss that began on `date`.
pub fn Standing.was_read_before(self, date: Date) -> Bool {
  @read_since is some(first) and first < date
}

// Its readings, divided at each repair.
pub fn Standing.runs(self) -> List<List<Reading>> {
  var runs: List<List<Reading>> = [[]], next = 0
  for entry in @history {
    if entry.is_repair() {
      runs.push([])
    } else {
      runs[runs.size - 1].push(@readings[next])
      next += 1
    }
  }

  runs
}

pub fn is_recent(date: Date, day: Date, settings: Settings) -> Bool {
  claim result == (date.day_number() + settings.recent_days >= day.day_number())

  time.days_between(date, day) <= settings.recent_days
}

pub fn last_recent_day(date: Date, settings: Settings) -> Date {
  claim every day: Date { is_recent(date, day, settings) == (day <= result) }

  date.plus_days(settings.recent_days) else panic("the reading is from today or earlier")
}

pub spec fn last_reading(history: [Entry], settings: Settings) -> Reading? {
  if history.is_empty() { none } else { reading_at(history, history.size - 1, settings.fade_limit) }
}

// The last thing that happened at the point is a reading, which is recent and has faded.
pub spec fn has_faded(history: [Entry], day: Date, settings: Settings) -> Bool {
  history.size > 0
    and reads_faded(history, history.size - 1, settings.fade_limit)
    and is_recent(history[history.size - 1].date, day, settings)
}

// The last thing that happened at the point is a reading, which is recent and normal.
pub spec fn is_still_normal(history: [Entry], day: Date, settings: Settings) -> Bool {
  history.size > 0
    and reads_normal(history, history.size - 1, settings.fade_limit)
    and is_recent(history[history.size - 1].date, day, settings)
}

// Why a point is unknown, given that it's neither faded nor normal.
pub spec fn why_unknown(history: [Entry], day: Date, settings: Settings) -> Status {
  if every entry in history { entry.event is not :reading(_) } { return :unmeasured }
  last = history[history.size - 1]
  if last.event is not :reading(_) { return :repaired }
  if is_recent(last.date, day, settings) { :baseline_only } else { :out_of_date }
}

// This is about every recent reading, and not just the latest.
pub spec fn has_recent_normal(history: [Entry], day: Date, settings: Settings) -> Bool {
  any at in 0..history.size {
    reads_normal(history, at, settings.fade_limit) and is_recent(history[at].date, day, settings)
  }
}

fn status_of(reading: Reading, day: Date, settings: Settings) -> Status {
  if not is_recent(reading.date, day, settings) { return :out_of_date }
  match reading.verdict {
    :first => :baseline_only
    :normal => :normal
    :faded => :faded
  }
}

fn standing_of(point: Point, history: [Entry], day: Date, settings: Settings) -> Standing {
  claim result.point == point
  claim result.history == history and result.baseline == baseline_for(history, day)
  claim result.latest == last_reading(history, settings)
  claim every at in 0..history.size {
    if reading_at(history, at, settings.fade_limit) is some(reading) {
      result.readings.has(reading)
    }
  }

  claim every reading in result.readings {
    any at in 0..history.size { reading_at(history, at, settings.fade_limit) == reading }
  }

  claim (result.status == :faded) == has_faded(history, day, settings)
  claim (result.status == :normal) == is_still_normal(history, day, settings)
  claim if result.status.is_unknown() { result.status == why_unknown(history, day, settings) }
  claim (result.recent_normal is not none) == has_recent_normal(history, day, settings)
  claim if result.status == :normal { result.recent_normal is not none }
  claim if not result.status.is_unknown() { has_lost(history, result.loss) }
  claim (result.shortfall is not none) == is_short(history, settings)
  claim result.doubt == doubt_in(history, settings.fade_limit)
  claim result.read_since == first_day_since_repair(history)
  claim if result.status == :faded {
    any from in 0..history.size {
      is_fading_from(history, from, settings.fade_limit)
        and result.faded_since == history[from].date
    }
  }

  // A point that has never been measured is unknown, and speaks neither for a cable nor against it.
  claim if history.all(entry => entry.is_repair()) {
    result.status == :unmeasured and result.recent_normal is none
  }

  var readings = List<Reading>(), latest: Reading? = none, recent_normal: Reading? = none
  var faded_since: Date? = none
  for at in 0..history.size {
    invariant readings.is_empty() == every i in 0..at { history[i].event is not :reading(_) }
    invariant (recent_normal is not none) == any i in 0..at {
      reads_normal(history, i, settings.fade_limit) and is_recent(history[i].date, day, settings)
    }

    invariant if reads_faded(history, at - 1, settings.fade_limit) {
      any from in 0..at {
        not reads_faded(history, from - 1, settings.fade_limit)
          and faded_since == history[from].date
          and every i in from..at { reads_faded(history, i, settings.fade_limit) }
      }
    } else {
      faded_since is none
    }

    latest = reading_at(history, at, settings.fade_limit)
    faded_since = if latest?.verdict == :faded { faded_since else history[at].date } else { none }
    reading = latest else continue
    readings.push(reading)
    if status_of(reading, day, settings) == :normal { recent_normal = reading }
  }

  status: Status = match latest {
    some(reading) => status_of(reading, day, settings)
    none => if readings.is_empty() { :unmeasured } else { :repaired }
  }

  proof loss_is_from_the_baseline(history, settings)
  Standing {
    point,
    day,
    status,
    history,
    readings,
    latest,
    loss: -(latest?.change() else 0),
    recent_normal,
    baseline: baseline_for(history, day),
    best_to_regain: best_to_regain(history, day, settings),
    shortfall: shortfall_of(history, settings),
    read_since: first_day_since_repair(history),
    faded_since,
    doubt: doubt_in(history, settings.fade_limit),
  }
}

proof fn loss_is_from_the_baseline(history: [Entry], settings: Settings) {
  claim if last_reading(history, settings)?.change() is some(change) { has_lost(history, -change) }
}

pub spec fn was_measured(book: Logbook, point: Point, day: Date) -> Bool {
  any entry in book.entries {
    entry.point == point.id and entry.event is :reading(_) and entry.date <= day
  }
}

// Nothing that was logged after `day` is looked at, so a past day shows what was known then.
pub fn standing_on(book: Logbook, point: Point, day: Date) -> Standing {
  claim if not was_measured(book, point, day) {
    result.status == :unmeasured and result.recent_normal is none
  }

  standing_of(point, book.history(point, day), day, book.settings)
}

pub fn survey(book: Logbook, day: Date) -> List<Standing> {
  claim result.map(it => it.point) == book.network.points.values()
  claim every it in result { it == standing_on(book, it.point, day) }
  claim every it in result {
    (it.status == :faded) == has_faded(book.history(it.point, day), day, book.settings)
  }

  claim every it in result {
    (it.recent_normal is not none)
      == has_recent_normal(book.history(it.point, day), day, book.settings)
  }

  claim every it in result {
    (it.shortfall is not none) == is_short(book.history(it.point, day), book.settings)
  }

  // A point is normal only on the word of its latest reading, and otherwise it's unknown.
  claim every it in result {
    (it.status == :normal) == is_still_normal(book.history(it.point, day), day, book.settings)
  }

  claim every it in result {
    if it.status.is_unknown() {
      it.status == why_unknown(book.history(it.point, day), day, book.settings)
    }
  }

  claim every it in result {
    if not was_measured(book, it.point, day) {
      it.status == :unmeasured and it.recent_normal is none
    }
  }

  claim every it in result {
    if it.status == :normal { it.recent_normal is not none }
  }

  book.network.points.values().map(point => standing_on(book, point, day))
}

pub fn standing_at(all: [Standing], id: PointId) -> read Standing {
  all[all.find_where(it => it.point.id == id) else panic("a survey has every point")]
}

// How a reading would be judged if it were logged. It may be dated before others.
pub fn preview(book: Logbook, entry: Entry) -> Reading? {
  point = try book.network.points.get(entry.point)
  earlier = book.history(point, entry.date).filter(other => other.order() <= entry.order())
  reading_at(earlier + [entry], earlier.size, book.settings.fade_limit)
}

// The baseline that the entry's day would leave without it, up to the next repair.
pub fn baseline_without(book: Logbook, entry: Entry) -> Level? {
  history = book.history(try book.network.points.get(entry.point), entry.date)
  end = history.find_where(it => it.is_repair() and it.order() > entry.order()) else history.size
  baseline_for(history[..end], try entry.date.plus_days(1))
}
