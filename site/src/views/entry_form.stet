// Logs a reading or a repair, and says beforehand what it will mean.
import time { Date, TimeOfDay }
import widgets/toasts
import ../dialogs
import ../rules/entries { Entry, Event }
import ../rules/levels { parse_level, signed }
import ../rules/network { PointId, Segment }
import ../rules/standings { baseline_without, preview }
import ../store
import ../wording/names { some_names }
import ../wording/reading_form
import ./form_dialog { FormDialog }
import ./point_picker { PointPicker }

table Mistake   | message: Str {
  no_point      | "Choose a home or a box from the list."
  no_level      | "Enter a level from −70 to +10 dBm, such as 21.4."
  no_time       | "Enter the date and the time."
  in_the_future | "That date and time haven't come yet."
  too_long_ago  | "Check the year. That's before there was fiber to the home."
}

// A mistyped year would stretch every chart over centuries.
const earliest_year = 1980

pub view EntryForm(is_repair: Bool, start_at: PointId?, starts_at_outputs: Bool = false) {
  var name = start_at.map(id => "{store.book.network.name_of(id)}") else ""
  var picked = start_at
  var wants_outputs = starts_at_outputs
  var level = ""
  var date: Date? = store.wall_clock().0
  var time_of_day: TimeOfDay? = store.wall_clock().1
  var note = ""
  var mistake: Mistake? = none

  live point = store.book.network.meant_by(@name, @picked)
  live has_outputs = @point is some(id) and store.book.network.is_feeder(id)
  live is_of_outputs = @wants_outputs and @has_outputs
  live draft: Entry? = some(filled_in()) catch _ { none }

  fn filled_in() -> Entry {
    id = @point else fail Mistake.no_point
    what: Event = if is_repair {
      if @is_of_outputs { :outputs_repair } else { :repair }
    } else {
      :reading(parse_level(@level) else fail Mistake.no_level)
    }

    (some(day), some(at)) = (@date, @time_of_day) else fail Mistake.no_time
    if day.year < earliest_year { fail Mistake.too_long_ago }
    Entry { point: id, date: day, time: at, event: what, note: @note.trim() }
  }

  fn submit() {
    entry = filled_in()
    if (entry.date, entry.time) > store.wall_clock() { fail Mistake.in_the_future }
    store.change(book => book.log(entry)) catch _ { fail Mistake.no_point }
    dialogs.close()

    // The storage shows a notice of its own when it fails.
    if store.has_save_failed { return }
    toasts.show(if is_repair { "Repair logged." } else { "Reading logged." }, kind: :success)
  }

  <FormDialog
    title={if is_repair { "Log a repair" } else { "Log a reading" }}
    problem={@mistake?.message}
    on.submit={submit() catch found { @mistake = found }}
  >
    <label>
      if is_repair { "Repaired at, or on the cable into" } else { "Home or box" }
      <PointPicker
        text={edit @name}
        autofocus={start_at is none}
        on.pick={
          @picked = value.id
          if not is_repair { Window.focus("level") }
        }
      />
    </label>
    if is_repair {
      if @has_outputs { <RepairChoice is_of_outputs={edit @wants_outputs}/> }
      if @point is some(id) {
        <RepairReach segment={if @is_of_outputs { :outputs(id) } else { :cable(id) }}/>
      }
    } else {
      <label>
        "Level in dBm"
        <input
          id="level"
          inputmode="decimal"
          autocomplete="off"
          autofocus={start_at is not none}
          value={edit @level}
        />
      </label>
      <ReadingPreview entry={@draft}/>
    }
    <div class="pair">
      <label>"Date" <input type="date" value={edit @date}/></label>
      <label>"Time" <input type="time" value={edit @time_of_day}/></label>
    </div>
    <label>"Note" <input value={edit @note} placeholder="Optional"/></label>
  </FormDialog>
}

view ReadingPreview(entry: Entry?) {
  live reading = if entry is some(it) { preview(store.book, it) } else { none }

  <p
    class="alert preview"
    role="status"
    class.danger={@reading?.verdict == :faded}
    class.success={@reading?.verdict == :normal}
  >
    if @reading is some(it) and entry is some(draft) {
      {
        reading_form.verdict(
          it,
          baseline_without(store.book, draft),
          store.book.settings.fade_limit,
        )
      }
    } else {
      "You can leave out the minus sign: 21,4 is read as −21.4."
    }
  </p>
}

view RepairChoice(edit is_of_outputs: Bool) {
  <fieldset>
    <legend>"What was repaired"</legend>
    for (choice, label) in [(false, "The cable or the box"), (true, "Its outputs only")]
        key choice {
      <label>
        <input
          type="radio"
          name="repaired"
          checked={@is_of_outputs == choice}
          on.change={@is_of_outputs = choice}
        />
        {label}
      </label>
    }
    <small class="muted">
      "Its outputs come after the place where it's read: splitter, connectors, and cables that leave together."
    </small>
  </fieldset>
}

view RepairReach(segment: Segment) {
  live beyond = store.book.network.points.values().filter(it => it.is_beyond(segment))

  <p class="alert preview" role="status">
    "Starts a new baseline for {some_names(@beyond)}, and for no other point."
  </p>
}
