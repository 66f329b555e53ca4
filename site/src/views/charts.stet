// Charts of readings over time.
import locale
import time { Date }
import ../drawing/plot { Plot }
import ../rules/levels { Decibels, signed }
import ../rules/standings { Standing }
import ../scene
import ../store

// One point's levels. The line breaks at each repair, since what follows isn't compared with it.
pub view LevelChart(it: Standing) {
  first = it.readings.first() else return
  fades_at = it.baseline.map(level => level - store.book.settings.fade_limit)
  chart = Plot(first.date, scene.day, levels_and_limit(it, fades_at), 150)
  baseline_day = it.runs().last()?.first_where(reading => reading.level == it.baseline)?.date
  repairs = it.history.filter(entry => entry.is_repair() and entry.date >= first.date)

  <Frame chart={chart} label="Light level at {it.point.name}, in dBm">
    if fades_at is some(level) {
      <FadedZone chart={chart} below={level} since={baseline_day else first.date}/>
    }
    for repair in repairs {
      x = chart.x(repair.date)
      <line class="repair" x1={x} x2={x} y1={plot.top} y2={chart.bottom()}/>
      <text class="middle" x={min(x, plot.right - 8.0)} y={plot.top - 2.0}>"Repair"</text>
    }
    for i, run in it.runs() key i {
      <polyline
        class="series"
        points={chart.line(run.map(reading => (reading.date, reading.level)))}
      />
    }
    for reading in it.readings {
      <circle
        class="dot {reading.verdict.name}"
        cx={chart.x(reading.date)}
        cy={chart.y(reading.level)}
        r="4"
      />
    }
  </Frame>
}

// The limit isn't a Level, since it may be below what a meter can show.
fn levels_and_limit(it: Standing, fades_at: Decibels?) -> List<Decibels> {
  var values = List<Decibels>()
  for reading in it.readings { values.push(reading.level) }
  if fades_at is some(limit) { values.push(limit) }
  values
}

// Each point against its own baseline, so that neighbors that faded together run together.
pub view LossChart(faded: [Standing]) {
  lines = faded.map(it => changes_since_repair(it))
  samples = lines.flat_map(line => line)
  first_day = samples.map(((date, _)) => date).min() else return
  chart = Plot(first_day, scene.day, samples.map(((_, change)) => change), 112)

  <Frame chart={chart} label="Change from each faded point's own baseline, in dB">
    <FadedZone chart={chart} below={-store.book.settings.fade_limit} since={first_day}/>
    for i, line in lines key i {
      <g class="series-{i % 6}">
        <polyline class="series" points={chart.line(line)}/>
        for j, (date, change) in line key j {
          <circle class="dot" cx={chart.x(date)} cy={chart.y(change)} r="3"/>
        }
      </g>
    }
  </Frame>
}

fn changes_since_repair(it: Standing) -> List<(Date, Decibels)> {
  (it.runs().last() else []).map(reading => (reading.date, reading.change() else 0))
}

view Frame(chart: Plot, label: Str, children: view()) {
  <svg class="chart" viewBox="0 0 {plot.width} {chart.height}" role="img" aria-label={label}>
    for i, tick in chart.ticks() key i {
      y = chart.y(tick)
      <line class="grid" x1={plot.left} x2={plot.right} y1={y} y2={y}/>
      <text class="tick" x={plot.left - 7.0} y={y + 3.5}>{signed(tick).replace(".0", "")}</text>
    }
    if chart.first_day < chart.last_day {
      <text class="date" x={plot.left} y={chart.height - 4}>{locale.date(chart.first_day)}</text>
    }
    <text class="date last" x={plot.right} y={chart.height - 4}>{locale.date(chart.last_day)}</text>
    children()
  </svg>
}

view FadedZone(chart: Plot, below: Decibels, since: Date) {
  (x, y) = (chart.x(since), chart.y(below))

  <rect class="zone" x={x} y={y} width={plot.right - x} height={chart.bottom() - y}/>
  <line class="limit" x1={x} x2={plot.right} y1={y} y2={y}/>
  if plot.right - x > 40.0 and chart.bottom() - y > 14.0 {
    <text class="zone-name" x={x + 5.0} y={y + 12.0}>"Faded"</text>
  }
}
