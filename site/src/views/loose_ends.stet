// What would otherwise drop out of sight: lost light that the rules no longer count, and readings
// that are in doubt.
import locale
import ../rules/levels { figure, signed }
import ../rules/standings { Standing }
import ../scene
import ./parts { PointLink }

pub view LooseEnds() {
  live remarks = scene.all.flat_map(
    it => [lost_light(it), doubt_about(it)].filter_map(remark => (it.point, try remark))
  )

  if @remarks.is_empty() { return }
  <article class="card panel-card loose-ends">
    <h3>"Worth another look"</h3>
    for (point, remark) in @remarks key (point.id, remark) {
      <p><PointLink point={point}/>" {remark}"</p>
    }
  </article>
}

fn doubt_about(it: Standing) -> Text? {
  reading = try it.doubt
  gain = reading.change() else panic("a gain has a baseline")
  "is in doubt. It read {signed(reading.level)} dBm on {locale.date(reading.date)}, a gain of {figure(gain)} dB. Erase that reading if it's mistyped, or else log the repair."
}

fn lost_light(it: Standing) -> Text? {
  read_on = (try it.latest).date
  if it.was_faded() {
    return "had faded by {locale.date(read_on)}, which is too long ago to count."
  }

  shortfall = "{figure(try it.shortfall)} dB below its best from before the repair"
  if it.status == :out_of_date {
    "was still {shortfall} on {locale.date(read_on)}."
  } else {
    "is still {shortfall}."
  }
}
