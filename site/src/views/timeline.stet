// A slider that shows the network as it was known on an earlier day.
import icons { Icon }
import locale
import time { Date }
import ../scene
import ../store

pub view Timeline() {
  if scene.span == 0 { return }

  <div class="card timeline" class.past={scene.is_past}>
    <button
      class="small play"
      on.click={if scene.replay.running { scene.go_back(scene.age) } else { scene.replay() }}
    >
      if scene.replay.running {
        <Icon name={icons.pause}/>"Pause"
      } else {
        <Icon name={icons.play}/>"Replay"
      }
    </button>
    <div class="track">
      <Marks/>
      <input
        type="range"
        aria-label="Day shown"
        aria-valuetext={locale.date(scene.day)}
        min={-scene.span}
        max="0"
        value={-scene.age}
        on.input={scene.go_back(-value)}
      />
    </div>
    <p class="day">
      <strong>{locale.date(scene.day)}</strong>
      if scene.is_past {
        <button class="link" on.click={scene.go_back(0)}>"Back to today"</button>
      } else {
        <span class="muted">"Today"</span>
      }
    </p>
  </div>
}

// A day with several entries gets whichever of these comes last.
type Mark = reading | faded | repair

view Marks() {
  live marks = {
    var by_day = Map<Date, Mark>()
    for entry in store.book.entries { by_day[entry.date] = :reading }
    for reading in scene.present.flat_map(it => it.readings) {
      if reading.verdict == :faded { by_day[reading.date] = :faded }
    }

    for entry in store.book.entries.filter(it => it.is_repair()) { by_day[entry.date] = :repair }
    by_day
  }

  <div class="marks" aria-hidden="true">
    for date, mark in @marks {
      age = time.days_between(date, store.today)
      if age < 0 { continue }
      <i
        class="mark {mark.name}"
        style.right="{(100.0 * F64(age) / F64(scene.span)).round_to(1)}%"
      ></i>
    }
  </div>
}
