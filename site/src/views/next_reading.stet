// Where one more reading would help most, and what it would settle.
import icons { Icon }
import ../dialogs
import ../rules/advice { Suggestion, margins_at }
import ../rules/findings { Finding, trails_behind }
import ../rules/levels { signed }
import ../rules/standings { standing_at }
import ../scene
import ../store
import ../wording/read_next
import ./parts { PointLink }

const most_runners_up = 3

pub view NextReading() {
  best = scene.suggestions.first() else return
  runners_up = scene.suggestions[1..min(scene.suggestions.size, 1 + most_runners_up)]

  <article class="card panel-card next-reading">
    <h2><Icon name={icons.crosshair}/>"Read next at {best.point.name}"</h2>
    <p class="reason">{read_next.reason(scene.all, best)}</p>
    if best.finding is some(finding) { <Outcomes suggestion={best} finding={finding}/> }
    <button class="small" on.click={dialogs.open(:reading(best.point.id))}>
      "Log this reading"
    </button>
    if not runners_up.is_empty() {
      <p class="muted after-that">
        "After that: "
        for i, it in runners_up key it.point.id {
          if i > 0 { ", " }
          <PointLink point={it.point}/>
        }
      </p>
    }
  </article>
}

view Outcomes(suggestion: Suggestion, finding: Finding) {
  probe = standing_at(scene.all, suggestion.point.id)
  baseline = probe.baseline else return
  behind = trails_behind(scene.all, scene.trails, finding)
  margins = margins_at(probe, behind, store.book.settings.fade_limit)

  <dl class="outcomes">
    for i, (loss, meaning) in read_next.if_faded(scene.all, scene.found, probe.point, margins.faded)
        key i {
      level = "{signed(baseline - loss)} dBm"
      <dt class="danger">
        if i == 0 { "{level} or weaker" } else { "Up to {level}" }
      </dt>
      <dd>{meaning}</dd>
    }
    if margins.short is some(loss) {
      <dt>"Up to {signed(baseline - loss)} dBm"</dt>
      <dd>"Leaves it short after its repair, and clears nothing."</dd>
    }
    if margins.slipped is some(loss) {
      <dt>"Up to {signed(baseline - loss)} dBm"</dt>
      <dd>{read_next.if_slipped(behind, loss, baseline - loss)}</dd>
    }
    <dt class="success">"Anything stronger"</dt>
    <dd>{read_next.if_normal(scene.all, scene.trails, suggestion, margins)}</dd>
  </dl>
}
