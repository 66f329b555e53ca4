// The logbook as it's saved in this browser. Every change to it goes through this file.
import json { Json }
import locale
import storage
import time { Date, TimeOfDay }
import extra/undo { History }
import ./example
import ./rules/logbook { Logbook }

const storage_key = "fiber-log"
const most_undo_steps = 50

data Saved { book: Logbook, is_example: Bool }
Saved is Json

// A log that repeats an id is mended and not refused, since it may be the only copy.
fn read_saved(text: Str) -> Saved? {
  var saved = try json.try_decode<Saved>(text)
  if not saved.book.has_distinct_ids() { saved.book.renumber() }
  saved
}

pub var today = wall_clock().0

// How many times this tab has swapped the logbook for another. Undo takes it back too.
var swaps = 0
data Version { saved: Saved, swaps: Int }

var history = History<Version>.new(max_steps: most_undo_steps)

// A phone may kill the browser at any moment, which the area :unsent outlasts. Undo is forgotten
// when another tab saves, or it would erase that tab's work.
live slot = storage.slot(
  storage_key,
  Saved { book: example.logbook_on(@today), is_example: true },
  from_text: read_saved,
  area: :unsent,
  on.outside_change: @history.clear(),
)

pub live book = @slot.value.book
pub live is_example = @slot.value.is_example
pub live is_unreadable = @slot.is_unreadable
pub live has_save_failed = @slot.has_failed
pub live can_undo = @history.can_undo()
pub live can_redo = @history.can_redo()

pub fn change<R: Owned, E>(make_change: pure fn(edit Logbook) -> R fails E) -> R fails E {
  before = current()
  outcome = @slot.change(saved => make_change(edit saved.book))
  @history.record(before)
  @today = wall_clock().0
  outcome
}

pub fn replace_book(other: Logbook, is_made_up: Bool) {
  @history.record(current())
  @swaps += 1
  save(Saved { book: other, is_example: is_made_up })
}

// These two return whether the step was a swap, after which an id may mean another point.
pub fn undo() -> Bool {
  var version = current()
  @history.undo(edit version) and go_to(version)
}

pub fn redo() -> Bool {
  var version = current()
  @history.redo(edit version) and go_to(version)
}

fn current() -> Version { Version { saved: @slot.value, swaps: @swaps } }

fn go_to(version: Version) -> Bool {
  is_swap = version.swaps != @swaps
  @swaps = version.swaps
  save(version.saved)
  is_swap
}

// After a failed save, the slot stops hearing other tabs. Its `set` would then erase what they have
// saved, while its `change` goes on failing.
fn save(whole: Saved) { @slot.change(saved => saved = whole) }

pub fn saved_text() -> Text { Storage.get(:unsent, storage_key) else "" }

// The date and the minute where the person is.
pub fn wall_clock() -> (Date, TimeOfDay) {
  now = Clock.now()
  local = now + (locale.utc_offset(now) else 0s)
  date = time.date(local)
  minutes = (local - date.start_of_day()).ms() / 1m.ms()
  (date, TimeOfDay.from_ms_since_midnight(minutes * 1m.ms()))
}

// The page may be left open overnight, and readings have to age all the same.
task follow_the_date {
  loop {
    await sleep(1m)
    @today = wall_clock().0
  }
}
