// Lost light that the rules no longer count, and that would otherwise drop out of sight.
import locale
import ../rules/levels { figure }
import ../rules/standings { Standing }
import ../scene
import ./parts { PointLink }

pub view LooseEnds() {
  live remarks = scene.all.filter_map(it => (it.point, try remark_on(it)))

  if @remarks.is_empty() { return }
  <article class="card panel-card loose-ends">
    <h3>"Worth another look"</h3>
    for (point, remark) in @remarks key point.id { <p><PointLink point={point}/>" {remark}"</p> }
  </article>
}

fn remark_on(it: Standing) -> Text? {
  read_on = (try it.latest).date
  if it.was_faded() {
    return "had faded by {locale.date(read_on)}, which is too long ago to count."
  }

  shortfall = "{figure(try it.shortfall)} dB below its best from before the repair"
  if it.status == :out_of_date {
    "was still {shortfall} on {locale.date(read_on)}."
  } else {
    "is still {shortfall}."
  }
}
