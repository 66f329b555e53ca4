// How each cable and each box's outputs are drawn on the map, and which branches are shaded.
import time { Date }
import ../rules/clearing { is_cleared, is_in_question, is_left_open, is_lit, outputs_in_question }
import ../rules/findings { Finding, by_urgency, diagnose, faded_count }
import ../rules/logbook { Logbook }
import ../rules/network { Network, Point, PointId, Segment, beyond_follows_the_tree }
import ../rules/standings { Standing, survey }
import ./map_layout { Area, Layout, is_inside }

// Where cables overlap, a later one of these is drawn on top.
pub table Glow | label: Str {
  unknown      | "Unknown"
  clear        | "Normal light"
  possible     | "Not ruled out"
  dimmed       | "Faded light"
  suspect      | "Suspect"
}

pub spec fn is_blamed(found: [Finding], segment: Segment) -> Bool {
  found.has(Finding { at: segment, cause: :shared_segment })
    or found.has(Finding { at: segment, cause: :household })
}

pub fn glow_into(point: Point, all: [Standing], found: [Finding]) -> Glow {
  spec own = Segment.cable(point.id)

  // Only a finding can mark a cable as the suspect, so the map never blames more than they do.
  claim if result == :suspect { is_blamed(found, own) }

  spec has_normal = any it in all { it.point.is_beyond(own) and it.status == :normal }
  spec has_faded = any it in all { it.point.is_beyond(own) and it.status == :faded }
  spec is_open = any it in all { is_left_open(all, own, it) }
  claim (result == :clear) == (has_normal and not is_open)
  claim (result == :unknown) == not (has_normal or has_faded)
  claim if is_open {
    (result == :suspect) == is_blamed(found, own)
      and (result == :possible)
        == every segment in point.segments() { not is_blamed(found, segment) }
  }

  cable = Segment.cable(point.id)
  if is_cleared(all, cable) { return :clear }
  if faded_count(all, cable) == 0 { return :unknown }
  if found.any(it => it.is_blame() and it.at == cable) { return :suspect }
  if found.any(it => it.is_blame() and point.is_beyond(it.at)) { :dimmed } else { :possible }
}

// The look of the ring that's drawn around each box whose outputs are in question.
pub fn output_rings(all: [Standing], found: [Finding]) -> Map<PointId, Glow> {
  claim every box: PointId { result.has(box) == is_in_question(all, box) }
  claim every box, look in result {
    look == if is_blamed(found, :outputs(box)) { Glow.suspect } else { Glow.possible }
  }

  var rings = Map<PointId, Glow>()
  for box in outputs_in_question(all) {
    is_suspect = found.any(it => it.is_blame() and it.at == :outputs(box))
    rings[box] = if is_suspect { :suspect } else { :possible }
  }

  rings
}

pub data Branch { key segment: Segment, area: Area }

pub fn shaded_branches(layout: Layout, network: Network, found: [Finding]) -> List<Branch> {
  claim every branch in result { is_blamed(found, branch.segment) }
  claim every finding in found {
    every spot in layout.spots {
      if finding.is_blame()
          and network.points.get(spot.id) is some(point)
          and point.is_beyond(finding.at) {
        any branch in result {
          branch.segment == finding.at and is_inside(spot.at, branch.area)
        }
      }
    }
  }

  var branches = List<Branch>()
  for finding in found {
    if finding.is_blame() and layout.area_beyond(network, finding.at) is some(area) {
      branches.push(Branch { segment: finding.at, area })
    }
  }

  branches
}

// A cable is highlighted exactly when it's blamed. No other look can hide the blame.
pub proof fn blame_is_highlighted(book: Logbook, day: Date, point: Point) {
  spec all = survey(book, day)
  spec found = by_urgency(all, diagnose(all))
  claim (glow_into(point, all, found) == :suspect) == is_blamed(found, :cable(point.id))

  if found.has(Finding { at: :cable(point.id), cause: :household }) {
    blamed_home_is_dark(book, day, point.id)
  }
}

// And so is a box, exactly when its outputs are.
pub proof fn blamed_outputs_are_ringed(all: [Standing], box: PointId) {
  spec found = by_urgency(all, diagnose(all))
  claim (output_rings(all, found).get(box) == Glow.suspect) == is_blamed(found, :outputs(box))
}

proof fn blamed_home_is_dark(book: Logbook, day: Date, home: PointId) {
  require diagnose(survey(book, day)).has(Finding { at: :cable(home), cause: :household })

  spec all = survey(book, day)
  claim faded_count(all, :cable(home)) > 0 and not is_lit(all, :cable(home))

  prove every it in all { book.network.points.get(it.point.id) == it.point }
  prove any it in all {
    it.point.id == home and it.point.kind == :home and it.status == :faded
  }

  prove every it in all {
    if it.point.is_beyond(:cable(home)) { it.point.id == home }
  } by {
    beyond_follows_the_tree(book.network, it.point.id, home)
  }
}
