// The logbook as it's saved in this browser. Every change to it goes through this file.
import json { Json }
import locale
import storage
import time { Date }
import ./example
import ./rules/logbook { Logbook }

data Saved { book: Logbook, is_example: Bool }
Saved is Json

pub var today = current_date()

live slot = storage.slot("fiber-log", Saved { book: example.logbook_on(@today), is_example: true })

pub live book = @slot.value.book

fn current_date() -> Date { locale.local_date(Clock.now()) else time.date(Clock.now()) }

// The page may be left open overnight, and readings have to age all the same.
task follow_the_date {
  loop {
    await sleep(1m)
    @today = current_date()
  }
}
