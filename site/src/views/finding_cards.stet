// Where the fading most likely begins, and the evidence for that.
import icons { Icon }
import ../dialogs
import ../rules/evidence { Evidence, Hold, evidence_for }
import ../rules/findings { Finding, homes_beyond, trails_behind }
import ../rules/levels { figure, signed }
import ../scene
import ../store
import ../wording/cards
import ../wording/names { segment_name }
import ./charts { LossChart }
import ./next_reading { NextReading }
import ./parts { PointLink }

// The next reading follows the most urgent finding, so that both fit on the first screen.
pub view FindingCards() {
  <h2 class="sr-only">"Findings"</h2>
  if scene.found.first() is some(urgent) {
    <FindingCard finding={urgent}/>
  } else {
    <NothingFound/>
  }
  <NextReading/>
  for i, finding in scene.found key finding {
    if i > 0 { <FindingCard finding={finding}/> }
  }
}

// No news is only good news where someone has looked, so this says how much is unknown.
view NothingFound() {
  live unknown = scene.all.count(it => it.status.is_unknown())

  <article class="card panel-card nothing-found">
    <h3>"No fading found"</h3>
    <p>
      "{(scene.all.size - @unknown).with_noun("point reads", "points read")} normal, and {@unknown.with_noun("is", "are")} unknown."
    </p>
    <p class="muted">
      "A point can be judged once it has a recent reading, and another from an earlier day."
    </p>
  </article>
}

view FindingCard(finding: Finding) {
  live evidence = evidence_for(scene.all, scene.trails, finding)
  live behind = trails_behind(scene.all, scene.trails, finding)
  live unknown_homes = scene.all.count(
    it => it.point.is_beyond(finding.at) and it.point.kind == :home and it.status.is_unknown()
  )

  <article class="card panel-card finding">
    <p class="row">
      <span class="badge" class.danger={finding.is_blame()} class.warning={not finding.is_blame()}>
        {cards.badge(finding.cause, finding.at)}
      </span>
      if finding.cause != :household {
        homes = homes_beyond(scene.all, finding.at).with_noun("home", "homes")
        <small class="muted end reach">"Feeds {homes}, {@unknown_homes} unknown"</small>
      }
    </p>
    <h3>{cards.headline(scene.all, finding)}</h3>
    <p class="evidence">
      {cards.explanation(@evidence, finding.at)}
      if cards.not_ruled_out(scene.all, @behind, finding) is some(sentence) { " {sentence}" }
    </p>
    <Doubts evidence={@evidence}/>
    if @evidence.normal_box is some(box) {
      <p class="to-check">{cards.what_to_check(box)}</p>
    }
    <LossChart faded={@evidence.faded}/>
    <ul class="witnesses">
      for i, it in @evidence.faded key it.point.id {
        change = it.latest?.change() else continue
        <li class="series-{i % 6}"><PointLink point={it.point}/>" {signed(change)} dB"</li>
      }
    </ul>
    if @evidence.grounds is :held_back(hold) { <HoldDetails hold={hold}/> }
    if cards.not_ruled_out_beyond(scene.all, @behind, finding) is some(sentence) {
      <small class="muted further">{sentence}</small>
    }
    <FindingCommands finding={finding}/>
  </article>
}

view Doubts(evidence: Evidence) {
  if scene.doubted.is_empty() { return }

  cited = evidence.cited_points()

  for point in scene.doubted.filter(it => cited.has(it.id)) {
    <p class="alert warning doubt">
      <span>"A reading at " <PointLink point={point}/> " is in doubt."</span>
    </p>
  }
}

view HoldDetails(hold: Hold) {
  if not hold.slipped.is_empty() {
    <p class="slipped">
      "Normal, but slipped: "
      for i, it in hold.slipped key it.point.id {
        if i > 0 { ", " }
        <PointLink point={it.point}/>
        " by {figure(it.loss)} dB"
      }
      "."
    </p>
  }
  <p class="hold-ending">{cards.hold_ending(hold, store.book.settings)}</p>
}

view FindingCommands(finding: Finding) {
  live subject = segment_name(scene.all, finding.at)

  <div class="row">
    <button class="small" aria-label="Show {@subject}" on.click={scene.select(finding.at.point())}>
      <Icon name={icons.map_pin}/>"Show"
    </button>
    if (finding.is_blame() or finding.cause == :on_hold) and not scene.is_past {
      <button
        class="small"
        aria-label="Log a repair of {@subject}"
        on.click={dialogs.open(:repair(finding.at))}
      >
        <Icon name={icons.wrench}/>"Log a repair"
      </button>
    }
  </div>
}
