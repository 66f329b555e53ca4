// Every reading and repair, to sort, search and download.
import browser
import icons { Icon }
import locale
import extra/data_table { DataTable, column }
import ../log_rows { LogRow, rows_until, to_csv }
import ../rules/levels { signed }
import ../rules/readings { Verdict }
import ../rules/standings { survey }
import ../scene
import ../store
import ./parts { EraseButton, PointLink }

pub view LogTable() {
  live columns = [
    column("name", "Point"),
    column("position", "When", searchable: false, also_shows: ["date"]),
    column("level", "dBm"),
    column("change", "Change"),
    column("outcome", "Result", filter: true),
    column("note", "Note", cell_class: "wrap"),
    data_table.actions_column("Erase"),
  ]

  // A clock that was wrong can leave entries after today. They don't count yet, but are listed.
  live last_day = if scene.is_past {
    scene.day
  } else {
    max(scene.day, store.book.entries.last()?.date else scene.day)
  }

  live all = if @last_day == scene.day { scene.all } else { survey(store.book, @last_day) }
  live rows = rows_until(store.book, @all, @last_day)
  live table = data_table.table(@rows, row => "{row.id}", @columns, default_sort: "-position")

  <div id="log" class="card" role="group" aria-label="Log" tabindex="-1">
    <DataTable table={@table} label="Readings and repairs" empty="Nothing has been logged yet.">
      view cell(row, field) { <Cell row={row} field={field}/> }
      view buttons() {
        <button
          class="ghost"
          on.click={Files.download(
            File([to_csv(@table.matching_rows())], "fiber-log-{scene.day}.csv")
          )}
        >
          <Icon name={icons.download}/>"Download CSV"
        </button>
      }
    </DataTable>
  </div>
}

view Cell(row: LogRow, field: Str) {
  match field {
    "name" => if store.book.network.points.get(row.point) is some(point) {
      <PointLink point={point}/>
    }
    "position" => <span>"{locale.date(row.date)} " <small class="muted">{row.time}</small></span>
    "level" => if row.level is some(level) { {signed(level)} }
    "change" => if row.change is some(change) { {signed(change)} }
    "outcome" => {
      <span
        class="badge"
        class.danger={row.outcome == Verdict.faded.label}
        class.success={row.outcome == Verdict.normal.label}
      >
        {row.outcome}
      </span>
    }
    "note" => "{row.note}"
    else => if store.book.entries.get(row.position) is some(entry) { <EraseButton entry={entry}/> }
  }
}
