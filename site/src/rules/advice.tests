import ./findings { diagnose, is_cleared }
import ./fixtures { log_at, measure, repair, today, two_streets, with_baselines, with_todays }
import ./logbook { Logbook }
import ./model { busy_world }
import ./network { Details }
import ./standings { survey }

fn advice_for(book: Logbook) -> List<Text> {
  all = survey(book, today)
  advise(all, diagnose(all)).map(it => "{it.purpose.name} {it.point.name}")
}

test "a faded home with unknown neighbors is settled at its own box" {
  expect advice_for(with_todays(["Ana"]))[0] == "narrow_down East"
}

test "once a cable is confirmed, the next reading looks upstream" {
  expect advice_for(with_todays(["Ana", "Bia"]))[0] == "narrow_down East"
  expect advice_for(with_todays(["Ana", "East"]))[0] == "narrow_down Trunk"
}

test "a faded box alone is confirmed at a home beyond it" {
  expect advice_for(with_todays(["West"], normal: ["Trunk"]))[0] == "narrow_down Davi"
}

test "a point with no baseline isn't asked to settle anything" {
  var book = two_streets()
  for name in ["Ana", "Caio"] { measure(edit book, name, 100, -20) }
  measure(edit book, "Ana", 0, -24)
  expect advice_for(book)[0] == "narrow_down Caio"
}

test "a finding that's settled needs no more readings" {
  advice = advice_for(with_todays(["Ana", "East"], normal: ["Trunk"]))
  expect advice == ["overdue Bia", "overdue West"]
}

test "a normal reading that's older than the fading is taken again" {
  var book = with_todays(["Ana", "Bia"])
  measure(edit book, "Caio", 20, -20)
  expect advice_for(book)[0] == "recheck Caio"
  measure(edit book, "Caio", 0, -20)
  expect advice_for(book)[0] == "overdue Trunk"
}

test "a box that disagrees with a home on the same day is read again" {
  expect advice_for(with_todays(["East"], normal: ["Bia"]))[0] == "recheck East"
}

test "a fault that has aged out of the findings comes before routine visits" {
  var book = with_baselines()
  measure(edit book, "Eva", 40, -25)
  measure(edit book, "Trunk", 0, -20)
  repair(edit book, "East", 1)
  expect advice_for(book) == ["was_faded Eva", "new_baseline East"]
}

test "a new network starts at the box that feeds the most, and an empty one needs nothing" {
  expect advice_for(two_streets()) == ["first_baseline Trunk"]
  expect advice_for(Logbook()).is_empty()
}

type Visit = skipped | faded | normal | normal_then_faded

test "what a suggestion promises is what happens once the reading is logged" (visits: [Visit; 8]) {
  var book = with_baselines()
  for i, point in book.network.points.values() {
    if visits[i] is :normal | :normal_then_faded { measure(edit book, point.name, 5, -20) }
    if visits[i] is :faded | :normal_then_faded { measure(edit book, point.name, 2, -24) }
  }

  all = survey(book, today)
  for it in advise(all, diagnose(all)).filter(it => it.purpose == :narrow_down) {
    var if_faded = copy book, if_normal = copy book
    measure(edit if_faded, it.point.name, 0, -22)
    measure(edit if_normal, it.point.name, 0, -21.99)
    expect diagnose(survey(if_faded, today)).has(finding_if_faded(all, it.point))

    cables = would_clear(all, standing_at(all, it.about).point, it.point)
    expect not cables.is_empty()
      and cables.all(cable => is_cleared(survey(if_normal, today), cable))
  }
}

test "a long run of unknown cables is split in the middle" {
  var book = Logbook(), feeder: PointId? = none
  for number in 1..=5 {
    feeder = book.add_point(:box, Details { name: "Box {number}", feeder })
  }

  _ = book.add_point(:home, Details { name: "Farm", feeder })
  for point in book.network.points.values() { measure(edit book, point.name, 100, -20) }
  measure(edit book, "Farm", 0, -24)
  expect advice_for(book)[0] == "narrow_down Box 3"
}

test "suggestions keep their promises on generated networks, with repairs and any limits" (
  seed: u32,
) {
  book = busy_world(seed).to_logbook()
  all = survey(book, today)
  for it in advise(all, diagnose(all)).filter(it => it.purpose == :narrow_down) {
    baseline = standing_at(all, it.point.id).baseline else panic("nothing else can decide it")
    deciding = baseline - book.settings.fade_limit
    var if_faded = copy book, if_normal = copy book
    log_at(edit if_faded, it.point.name, 0, 9, :reading(deciding))
    log_at(edit if_normal, it.point.name, 0, 9, :reading(deciding + 0.01))
    expect diagnose(survey(if_faded, today)).has(finding_if_faded(all, it.point))

    cables = would_clear(all, standing_at(all, it.about).point, it.point)
    expect not cables.is_empty()
      and cables.all(cable => is_cleared(survey(if_normal, today), cable))
  }
}
