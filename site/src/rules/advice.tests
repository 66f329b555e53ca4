import ./clearing { is_left_open, trail_of }
import ./findings { diagnose }
import ./fixtures {
  east_west_baselines, east_west_network, east_west_today, id_of, log_at, measure, repair, today,
}
import ./levels { Level }
import ./logbook { Logbook }
import ./model { slipping_world, staggered_world, worlds_from }
import ./network { Details }
import ./standings { survey }

fn advice_for(book: Logbook) -> List<Text> {
  all = survey(book, today)
  advise(all, diagnose(all)).map(it => "{it.purpose.name} {it.point.name}")
}

test "a faded home with unknown neighbors is settled at its own box" {
  expect advice_for(east_west_today(["Ana"]))[0] == "narrow_down East"
}

test "once a cable is confirmed, the next reading looks upstream" {
  expect advice_for(east_west_today(["Ana", "Bia"]))[0] == "narrow_down East"
  expect advice_for(east_west_today(["Ana", "East"]))[0] == "narrow_down Trunk"
}

test "a faded box alone is confirmed at a home beyond it" {
  expect advice_for(east_west_today(["West"], normal: ["Trunk", "East"]))[0] == "narrow_down Davi"
}

test "outputs in question are one more place, which is settled on another branch" {
  expect advice_for(east_west_today(["West"], normal: ["Trunk"]))[0] == "narrow_down East"
  expect advice_for(east_west_today(["Ana", "East"], normal: ["Trunk"]))[0] == "narrow_down West"
}

test "a point with no baseline isn't asked to settle anything" {
  var book = east_west_network()
  for name in ["Ana", "Caio"] { measure(edit book, name, 100, -20) }
  measure(edit book, "Ana", 0, -24)
  expect advice_for(book)[0] == "narrow_down Caio"
}

test "a finding that's settled needs no more readings" {
  advice = advice_for(east_west_today(["Ana", "East"], normal: ["Trunk", "Davi"]))
  expect advice == ["overdue Bia", "overdue West", "overdue Eva"]
}

test "a street that's on hold is settled at its box, or else where it read normal" {
  var book = east_west_today(["Ana", "Bia"])
  measure(edit book, "Caio", 20, -20)
  expect advice_for(book)[0] == "narrow_down East"

  var without_baseline = copy book
  without_baseline.erase(book.entries.filter(it => it.point == id_of(book, "East"))[0].id)
  expect advice_for(without_baseline)[0] == "narrow_down Caio"

  measure(edit book, "Caio", 0, -20)
  expect advice_for(book)[0] == "overdue Trunk"
}

test "once the box of a street on hold has faded, the cable before it is settled first" {
  var book = east_west_today(["Ana", "Bia", "East"])
  measure(edit book, "Caio", 20, -20)
  expect advice_for(book)[0] == "narrow_down Trunk"
  measure(edit book, "Trunk", 0, -20)
  expect advice_for(book)[0] == "narrow_down West"
  measure(edit book, "West", 0, -20)
  expect advice_for(book)[0] == "narrow_down Caio"
}

test "a home that's short after a repair is the last to be asked" {
  var book = east_west_today(["Ana", "East"])
  repair(edit book, "Bia", 9)
  for days in [9, 8] { measure(edit book, "Bia", days, -25) }
  for name in ["Trunk", "Davi", "Eva"] { measure(edit book, name, 0, -20) }
  expect advice_for(book)[0] == "narrow_down Caio"
  measure(edit book, "Caio", 0, -23)
  expect advice_for(book)[0] == "narrow_down Bia"
  measure(edit book, "Bia", 0, -25)
  expect advice_for(book) == ["overdue West"]
}

test "a point that has slipped is asked after those that would tell as much" {
  var book = east_west_today(["Ana", "Bia"])
  measure(edit book, "East", 1, -21.49)
  expect advice_for(book)[0] == "narrow_down East"
  measure(edit book, "East", 1, -21.5)
  expect advice_for(book)[0] == "narrow_down Caio"
  measure(edit book, "Caio", 0, -21.5)
  expect advice_for(book)[0] == "narrow_down East"
}

test "a normal reading that clears a street is taken again if the homes have been read since" {
  var book = east_west_today(["Ana", "Bia"])
  for name in ["Ana", "Bia"] { measure(edit book, name, 25, -23) }
  measure(edit book, "Caio", 20, -20)
  expect advice_for(book)[0] == "recheck Caio"
}

test "a box that disagrees with a home on the same day is read again" {
  expect advice_for(east_west_today(["East"], normal: ["Bia"]))[0] == "recheck East"
}

test "a fault that has aged out of the findings comes before routine visits" {
  var book = east_west_baselines()
  measure(edit book, "Eva", 40, -25)
  measure(edit book, "Trunk", 0, -20)
  repair(edit book, "East", 1)
  expect advice_for(book) == ["was_faded Eva", "new_baseline East"]
}

test "a new network starts at the box that feeds the most, and an empty one needs nothing" {
  expect advice_for(east_west_network()) == ["first_baseline Trunk"]
  expect advice_for(Logbook()).is_empty()
}

fn after_reading(book: Logbook, point: Point, level: Level) -> List<Standing> {
  var changed = copy book
  log_at(edit changed, point.name, 0, 9, :reading(level))
  survey(changed, today)
}

// The faded points that a segment isn't cleared for.
fn open_for(all: [Standing], segment: Segment) -> List<PointId> {
  all.filter(it => is_left_open(all, segment, it)).map(it => it.point.id)
}

fn ids(trails: [Trail]) -> List<PointId> { trails.map(it => it.point.id) }

// Logs a reading on each side of the levels that a suggestion gives, and some between them.
fn expect_promises_kept(book: Logbook) {
  all = survey(book, today)
  (trails, limit) = (trails_in(all), book.settings.fade_limit)
  for it in advise(all, diagnose(all)).filter(it => it.purpose == :narrow_down) {
    probe = standing_at(all, it.point.id)
    baseline = probe.baseline else panic("nothing else can decide it")
    behind = trails_behind(all, trails, it.finding else panic("it narrows one down"))
    margins = margins_at(probe, behind, limit)

    outcomes = findings_if_faded(all, it.point, limit)
    edges = outcomes.flat_map(((loss, _)) => [loss, max(limit, loss - 0.01)])
    for loss in edges + [limit, limit + 1, limit * 2] {
      now = after_reading(book, it.point, baseline - loss)
      traced = trace_back(now, trails_in(now), trail_of(now, standing_at(now, it.point.id)))
      expect outcomes.last_where(((least, _)) => least <= loss)?.1 == traced
    }

    if margins.short is some(loss) {
      if_short = after_reading(book, it.point, baseline - loss)
      expect standing_at(if_short, it.point.id).shortfall is not none
    }

    if margins.slipped is some(loss) {
      slipped = standing_at(after_reading(book, it.point, baseline - loss), it.point.id)
      expect behind.any(trail => has_slipped(slipped, trail.fading))
    }

    barely = after_reading(book, it.point, baseline - margins.clearing() + 0.01)
    strongly = after_reading(book, it.point, 0)
    expect not it.would_clear.is_empty()
    for segment in it.would_clear {
      left = ids(left_open_by(probe, trails, segment))
      perhaps_open = ids(perhaps_left_open_by(all, probe, margins, trails, segment))
      expect open_for(strongly, segment) == left
      expect open_for(barely, segment) == (left + perhaps_open).sorted()
      expect left.size < open_for(all, segment).size
      expect ids(behind).all(id => not perhaps_open.has(id))
    }
  }
}

type Visit = skipped | faded | normal | normal_then_faded

test "what a suggestion promises is what happens once the reading is logged" (visits: [Visit; 8]) {
  var book = east_west_baselines()
  for i, point in book.network.points.values() {
    if visits[i] is :normal | :normal_then_faded { measure(edit book, point.name, 5, -20) }
    if visits[i] is :faded | :normal_then_faded { measure(edit book, point.name, 2, -24) }
  }

  expect_promises_kept(book)
}

test "a long run of unknown cables is split in the middle" {
  var book = Logbook(), feeder: PointId? = none
  for number in 1..=5 {
    feeder = book.add_point(:box, Details { name: "Box {number}", feeder })
  }

  _ = book.add_point(:home, Details { name: "Farm", feeder })
  for point in book.network.points.values() { measure(edit book, point.name, 100, -20) }
  measure(edit book, "Farm", 0, -24)
  expect advice_for(book)[0] == "narrow_down Box 3"
}

test "suggestions keep their promises on generated networks, with repairs and any limits" (
  seed: u32,
) {
  for world in worlds_from(seed) { expect_promises_kept(world.to_logbook()) }
}

test "if a reading could clear a cable that's on hold or before a finding, one is proposed" (
  seed: u32,
  has_slips: Bool,
) {
  world = if has_slips { slipping_world(seed) } else { staggered_world(seed) }
  book = world.to_logbook()
  all = survey(book, today)
  (found, trails) = (diagnose(all), trails_in(all))
  proposed = advise(all, found).filter(it => it.purpose == :narrow_down)
  unanswered = all.filter(it => it.status != :faded and it.latest?.date != today)
  for finding in found {
    route = standing_at(all, finding.at.point()).point.segments() + [finding.at]
    cables = route.filter(it => it != finding.at or finding.cause == :on_hold)
    behind = trails_behind(all, trails, finding)
    settling = unanswered.filter(probe => {
      trails_in(after_reading(book, probe.point, 0)).any(now => {
        behind.any(was => {
          was.point == now.point
            and cables.any(it => was.uncleared.has(it) and not now.uncleared.has(it))
        })
      })
    })

    expect settling.is_empty() or settling.any(probe => proposed.any(it => it.point == probe.point))
  }
}
