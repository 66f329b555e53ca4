import ./fixtures { east_west_network, east_west_today, id_of, measure, repair, today }
import ./network { Details }

fn found(book: Logbook) -> List<Text> {
  all = survey(book, today)
  by_urgency(all, diagnose(all)).map(it => {
    part = if it.at is :outputs(_) { " outputs" } else { "" }
    "{it.cause.name} {book.network.name_of(it.at.point())}{part}"
  })
}

// It's fed by the trunk itself, so it clears the trunk's outputs and neither street.
fn add_normal_home(edit book: Logbook) {
  _ = book.add_point(:home, Details { name: "Farm", feeder: id_of(book, "Trunk") })
  for days in [100, 0] { measure(edit book, "Farm", days, -20) }
}

test "nothing is found where nothing has faded" {
  expect found(each(Logbook(), east_west_network(), east_west_today([], normal: ["Ana"])))
    .is_empty()
}

test "one faded home never blames a shared cable, however many neighbors are unknown" {
  expect found(east_west_today(["Ana"])) == ["household Ana"]
}

test "two faded points blame the nearest cable that they share" {
  expect found(east_west_today(["Ana", "Bia"])) == ["shared_segment East"]
  expect found(east_west_today(["Ana", "East"])) == ["shared_segment East"]
  expect found(east_west_today(["Ana", "Davi"])) == ["shared_segment Trunk"]
  expect found(east_west_today(["Ana", "Bia", "Davi"])) == ["shared_segment Trunk"]
}

test "one normal reading beyond a cable clears it" {
  expect found(east_west_today(["Ana", "Bia"], normal: ["Caio"]))
    == ["household Ana", "household Bia"]
  expect found(east_west_today(["Ana", "Bia"], normal: ["East"])) == ["shared_segment East outputs"]
}

test "a normal reading before a cable doesn't clear it" {
  var book = east_west_today(["Davi", "Eva", "Ana", "Bia"], normal: ["Trunk"])
  expect found(book) == ["shared_segment Trunk outputs"]
  add_normal_home(edit book)
  expect found(book) == ["shared_segment East", "shared_segment West"]
}

test "a normal reading holds back the blame while it's recent, even if its home has since faded" {
  var book = east_west_today(["Ana", "Bia"])
  measure(edit book, "Ana", 31, -20)
  expect found(book) == ["shared_segment East"]
  measure(edit book, "Ana", 30, -20)
  expect found(book) == ["on_hold East"]
}

test "a first reading after a home's repair doesn't clear the street's cable" {
  var book = east_west_today(["Ana", "Bia"])
  repair(edit book, "Caio", 1)
  measure(edit book, "Caio", 1, -23)
  expect found(book) == ["shared_segment East"]
}

test "a faded box needs a second point, and is in conflict if one beyond it is normal" {
  expect found(east_west_today(["East"])) == ["lone_box East"]
  expect found(east_west_today(["East"], normal: ["Bia"])) == ["conflict East"]
}

test "a repair settles what's beyond it, and leaves the rest" {
  var book = east_west_today(["Ana", "Davi", "Eva"], normal: ["Trunk"])
  add_normal_home(edit book)
  expect found(book) == ["shared_segment West", "household Ana"]
  repair(edit book, "West", 0)
  expect found(book) == ["household Ana"]
}
