// How each cable is drawn on the map, and which branches are shaded.
import time { Date }
import ../rules/clearing { is_cleared, is_left_open, is_lit }
import ../rules/findings { Finding, by_urgency, diagnose, faded_count }
import ../rules/logbook { Logbook }
import ../rules/network { Network, Point, PointId, beyond_follows_the_tree }
import ../rules/standings { Standing, survey }
import ./map_layout { Area, Layout, is_inside }

// Where cables overlap, a later one of these is drawn on top.
pub table Glow | label: Str {
  unknown      | "Unknown"
  clear        | "Normal light"
  possible     | "Not ruled out"
  dimmed       | "Faded light"
  suspect      | "Suspect"
}

pub spec fn is_blamed(found: [Finding], cable: PointId) -> Bool {
  found.has(Finding { at: cable, cause: :shared_cable })
    or found.has(Finding { at: cable, cause: :household })
}

pub fn glow_into(point: Point, all: [Standing], found: [Finding]) -> Glow {
  // Only a finding can mark a cable as the suspect, so the map never blames more than they do.
  claim if result == :suspect {
    found.has(Finding { at: point.id, cause: :shared_cable })
      or found.has(Finding { at: point.id, cause: :household })
  }

  spec has_normal = any it in all { it.point.is_beyond(point.id) and it.status == :normal }
  spec has_faded = any it in all { it.point.is_beyond(point.id) and it.status == :faded }
  spec is_open = any it in all { is_left_open(all, point.id, it) }
  claim (result == :clear) == (has_normal and not is_open)
  claim (result == :unknown) == not (has_normal or has_faded)
  claim if is_open {
    (result == :suspect) == is_blamed(found, point.id)
      and (result == :possible) == every cable in point.route() { not is_blamed(found, cable) }
  }

  if is_cleared(all, point.id) { return :clear }
  if faded_count(all, point.id) == 0 { return :unknown }
  if found.any(it => it.is_blame() and it.at == point.id) { return :suspect }
  if found.any(it => it.is_blame() and point.is_beyond(it.at)) { :dimmed } else { :possible }
}

pub data Branch { key cable: PointId, area: Area }

pub fn shaded_branches(layout: Layout, network: Network, found: [Finding]) -> List<Branch> {
  claim every branch in result { is_blamed(found, branch.cable) }
  claim every finding in found {
    every spot in layout.spots {
      if finding.is_blame()
          and network.points.get(spot.id) is some(point)
          and point.is_beyond(finding.at) {
        any branch in result {
          branch.cable == finding.at and is_inside(spot.at, branch.area)
        }
      }
    }
  }

  var branches = List<Branch>()
  for finding in found {
    if finding.is_blame() and layout.area_beyond(network, finding.at) is some(area) {
      branches.push(Branch { cable: finding.at, area })
    }
  }

  branches
}

// A cable is highlighted exactly when it's blamed. No other look can hide the blame.
pub proof fn blame_is_highlighted(book: Logbook, day: Date, point: Point) {
  spec all = survey(book, day)
  spec found = by_urgency(all, diagnose(all))
  claim (glow_into(point, all, found) == :suspect) == is_blamed(found, point.id)

  if found.has(Finding { at: point.id, cause: :household }) {
    blamed_home_is_dark(book, day, point.id)
  }
}

proof fn blamed_home_is_dark(book: Logbook, day: Date, home: PointId) {
  require diagnose(survey(book, day)).has(Finding { at: home, cause: :household })

  spec all = survey(book, day)
  claim faded_count(all, home) > 0 and not is_lit(all, home)

  prove every it in all { book.network.points.get(it.point.id) == it.point }
  prove any it in all {
    it.point.id == home and it.point.kind == :home and it.status == :faded
  }

  prove every it in all {
    if it.point.is_beyond(home) { it.point.id == home }
  } by {
    beyond_follows_the_tree(book.network, it.point.id, home)
  }
}
