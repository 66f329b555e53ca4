// One home or box: how it stands, and all that has been logged about it.
import icons { Icon }
import locale
import ../rules/entries { Entry }
import ../rules/levels { signed }
import ../rules/network { Point }
import ../rules/standings { Standing }
import ../scene
import ../store
import ../wording/names { segment_name }
import ./charts { LevelChart }
import ./parts { EraseButton, PointLink, StatusBadge }
import ./point_commands { PointCommands }

pub view PointPanel(it: Standing) {
  // A repair of a box's outputs isn't part of its own history, but this is where it's looked for.
  live entries = store.book.entries.filter(entry => {
    entry.date <= it.day and (entry.concerns(it.point) or entry.point == it.point.id)
  })

  <article
    id="point-panel"
    class="card panel-card"
    tabindex="-1"
    on.keydown.escape={scene.close_panel()}
  >
    <header class="row">
      <h2>{it.point.name}</h2>
      <StatusBadge status={it.status}/>
      <button class="ghost icon small end" aria-label="Close" on.click={scene.close_panel()}>
        <Icon name={icons.x}/>
      </button>
    </header>
    <Whereabouts point={it.point}/>
    <Figures it={it}/>
    <LevelChart it={it}/>
    if it.baseline is none and it.latest is none {
      <p>
        "The next reading here becomes its baseline. Until there's another on a later day, it counts as unknown."
      </p>
    }
    <PointCommands point={it.point}/>
    <ol class="history">
      for entry in @entries.reversed() { <HistoryRow it={it} entry={entry}/> }
    </ol>
  </article>
}

view Whereabouts(point: Point) {
  <p class="muted whereabouts">
    if point.address.is_empty() { {point.kind.label} } else { {point.address} }
    " · fed by "
    if point.feeder() is some(id) {
      <PointLink point={store.book.network.points[id]}/>
    } else {
      "the head end"
    }
  </p>
}

view Figures(it: Standing) {
  latest = it.latest else return

  <dl class="figures">
    <div>
      <dt>"Read {locale.relative_date(latest.date, store.today)}"</dt>
      <dd>"{signed(latest.level)} " <small>"dBm"</small></dd>
    </div>
    if latest.baseline is some(baseline) and latest.change() is some(change) {
      <div><dt>"Baseline"</dt><dd>"{signed(baseline)} " <small>"dBm"</small></dd></div>
      <div>
        <dt>"Change"</dt>
        <dd class.danger={latest.verdict == :faded}>"{signed(change)} " <small>"dB"</small></dd>
      </div>
    }
  </dl>
}

view HistoryRow(it: Standing, entry: Entry) {
  <li>
    <time class="muted">{locale.date(entry.date)}</time>
    if it.readings.first_where(reading => reading.id == entry.id) is some(reading) {
      <span class="level">"{signed(reading.level)} dBm"</span>
      <span class="outcome" class.danger={reading.verdict == :faded}>
        if reading.change() is some(change) { "{signed(change)} dB" } else { "Baseline" }
      </span>
    } else if entry.repaired() is some(segment) {
      <span class="repair">"Repaired {segment_name(scene.all, segment)}"</span>
    }
    <EraseButton entry={entry}/>
    if not entry.note.is_empty() { <small class="muted note">{entry.note}</small> }
  </li>
}
