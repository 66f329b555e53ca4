// Where one more reading would help most, and what it would settle.
import icons { Icon }
import ../dialogs
import ../rules/advice { Suggestion }
import ../rules/levels { signed }
import ../rules/standings { standing_at }
import ../scene
import ../store
import ../wording
import ./parts { PointLink }

const most_runners_up = 3

pub view NextReading() {
  best = scene.suggestions.first() else return
  runners_up = scene.suggestions[1..min(scene.suggestions.size, 1 + most_runners_up)]

  <article class="card panel-card next-reading">
    <h2><Icon name={icons.crosshair}/>"Read next at {best.point.name}"</h2>
    <p class="reason">{wording.reason(scene.all, best)}</p>
    if best.purpose == :narrow_down { <Outcomes suggestion={best}/> }
    <button class="small" on.click={dialogs.open(:reading(best.point.id))}>
      "Log this reading"
    </button>
    if not runners_up.is_empty() {
      <p class="muted after-that">
        "After that: "
        for i, it in runners_up key it.point.id {
          if i > 0 { ", " }
          <PointLink point={it.point}/>
        }
      </p>
    }
  </article>
}

view Outcomes(suggestion: Suggestion) {
  probe = standing_at(scene.all, suggestion.point.id)
  baseline = probe.baseline else return
  fade_limit = store.book.settings.fade_limit

  <dl class="outcomes">
    <dt class="danger">"{signed(baseline - fade_limit)} dBm or weaker"</dt>
    <dd>{wording.if_faded(scene.all, scene.found, suggestion)}</dd>
    if probe.best_to_regain is some(best) and best > baseline {
      <dt>"Up to {signed(best - fade_limit)} dBm"</dt>
      <dd>"Leaves it short after its repair, and clears nothing."</dd>
    }
    <dt class="success">"Anything stronger"</dt>
    <dd>{wording.if_normal(scene.all, scene.fades, suggestion)}</dd>
  </dl>
}
