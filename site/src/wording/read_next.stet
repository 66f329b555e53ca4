// The sentences under Read next: why there, and what each outcome would mean.
import locale
import ../rules/advice {
  Margins, Suggestion, findings_if_faded, left_open_by, perhaps_left_open_by,
}
import ../rules/clearing { Trail }
import ../rules/findings { Finding }
import ../rules/levels { Decibels, signed }
import ../rules/network { Point }
import ../rules/standings { Standing, standing_at }
import ./names { segment_name, some_names, with_exceptions }

pub fn reason(all: [Standing], suggestion: Suggestion) -> Text {
  about = segment_name(all, :cable(suggestion.about))
  match suggestion.purpose {
    :narrow_down => "A reading here does the most to narrow down where the fading begins."
    :recheck => "The readings beyond {about} disagree, and a fresh one may settle it."
    :was_faded => "It had faded when it was last read, and no repair has been logged."
    :new_baseline => "It needs a new baseline after its repair."
    :overdue => "It has no recent reading."
    :first_baseline => "It has never been measured, so it needs a baseline."
  }
}

fn if_traced_to(all: [Standing], found: [Finding], finding: Finding) -> Text {
  subject = segment_name(all, finding.at)
  if finding.cause == :conflict { return "Disagrees with a normal reading beyond it." }
  if not finding.is_blame() {
    return "Points to {subject}, though {if finding.at is :outputs(_) { "they" } else { "it" }} can't be blamed yet."
  }

  if found.has(finding) {
    "Backs up the case against {subject}."
  } else {
    "Puts the blame on {subject}."
  }
}

// What a faded reading would mean, from each loss on. The greatest loss comes first.
pub fn if_faded(
  all: [Standing],
  found: [Finding],
  probe: Point,
  fade_limit: Decibels,
) -> List<(Decibels, Text)> {
  var meanings = List<(Decibels, Text)>()
  for (loss, finding) in findings_if_faded(all, probe, fade_limit) {
    meaning = if_traced_to(all, found, finding)
    if meanings.last()?.1 != meaning { meanings.push((loss, meaning)) }
  }

  meanings.reversed()
}

// `loss` is how far `level` is below the baseline.
pub fn if_slipped(behind: [Trail], loss: Decibels, level: Decibels) -> Text {
  faintest = behind.filter(it => it.fading.least_slip() <= loss).map(it => it.point)
  them = if faintest.size == 1 { "it" } else { "them" }
  "Has slipped with {some_names(faintest)}. It takes a reading stronger than {signed(level)} dBm to clear anything for {them}."
}

pub fn if_normal(
  all: [Standing],
  trails: [Trail],
  suggestion: Suggestion,
  margins: Margins,
) -> Text {
  probe = standing_at(all, suggestion.point.id)
  names = suggestion.would_clear.map(segment => {
    open = left_open_by(probe, trails, segment).map(it => it.point)
    perhaps_open = perhaps_left_open_by(all, probe, margins, trails, segment).map(it => it.point)
    with_exceptions(segment_name(all, segment), open, perhaps_not_for: perhaps_open)
  })

  "Clears {locale.list(names)}."
}
