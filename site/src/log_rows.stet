// The log as rows, for the table and for a spreadsheet.
import csv
import fields
import time { Date, TimeOfDay }
import ./rules/entries { EntryId }
import ./rules/levels { Decibels }
import ./rules/logbook { Logbook }
import ./rules/network { PointId }
import ./rules/standings { Standing }

pub data LogRow {
  id: EntryId,
  point: PointId,
  // Its place in the log, which keeps a day's entries in order when the table is sorted by date.
  position: Int,
  date: Date,
  time: Text,
  name: Text,
  level: Decibels?,
  change: Decibels?,
  outcome: Text,
  note: Text,
}

pub LogRow is fields.Fields

// `all` is the survey of `day`.
pub fn rows_until(book: Logbook, all: [Standing], day: Date) -> List<LogRow> {
  readings = Map.of(all.flat_map(it => it.readings), reading => (reading.id, reading))
  var rows = List<LogRow>()
  for position, entry in book.entries {
    if entry.date > day { break }
    reading = readings.get(entry.id)
    repair = if entry.event == :outputs_repair { "Repair of outputs" } else { "Repair" }
    rows.push(LogRow {
      id: entry.id,
      point: entry.point,
      position,
      date: entry.date,
      time: hours_and_minutes(entry.time),
      name: book.network.name_of(entry.point),
      level: entry.level(),
      change: reading?.change(),
      outcome: reading?.verdict.label else repair,
      note: entry.note,
    })
  }

  rows
}

fn hours_and_minutes(at: TimeOfDay) -> Text { "{at.hour.zero_pad(2)}:{at.minute.zero_pad(2)}" }

pub fn to_csv(rows: [LogRow]) -> Text {
  var out = csv.Writer.for_people(',')
  out.write_row(["Date", "Time", "Point", "Level (dBm)", "Change (dB)", "Result", "Note"])
  for row in rows {
    (level, change) = (row.level?.text() else "", row.change?.text() else "")
    out.write_row(["{row.date}", row.time, row.name, level, change, row.outcome, row.note])
  }

  // Excel needs this mark to read the accents.
  "\u{feff}{out.take_text()}"
}
