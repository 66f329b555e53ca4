import ./fixtures { measure, repair, today, two_streets, with_baselines, with_todays }

fn found(book: Logbook) -> List<Text> {
  all = survey(book, today)
  by_urgency(all, diagnose(all)).map(it => "{it.cause.name} {book.network.name_of(it.at.point())}")
}

test "nothing is found where nothing has faded" {
  expect found(each(Logbook(), two_streets(), with_todays([], normal: ["Ana"]))).is_empty()
}

test "one faded home never blames a shared cable, however many neighbors are unknown" {
  expect found(with_todays(["Ana"])) == ["household Ana"]
}

test "two faded points blame the nearest cable that they share" {
  expect found(with_todays(["Ana", "Bia"])) == ["shared_cable East"]
  expect found(with_todays(["Ana", "East"])) == ["shared_cable East"]
  expect found(with_todays(["Ana", "Davi"])) == ["shared_cable Trunk"]
  expect found(with_todays(["Ana", "Bia", "Davi"])) == ["shared_cable Trunk"]
}

test "one normal reading beyond a cable clears it" {
  book = with_todays(["Ana", "Bia"], normal: [each("Caio", "East")])
  expect found(book) == ["household Ana", "household Bia"]
}

test "a normal reading before a cable doesn't clear it" {
  book = with_todays(["Davi", "Eva", "Ana", "Bia"], normal: ["Trunk"])
  expect found(book) == ["shared_cable East", "shared_cable West"]
}

test "a normal reading holds back the blame while it's recent, even if its home has since faded" {
  var book = with_todays(["Ana", "Bia"])
  measure(edit book, "Ana", 31, -20)
  expect found(book) == ["shared_cable East"]
  measure(edit book, "Ana", 30, -20)
  expect found(book) == ["on_hold East"]
}

test "a first reading after a home's repair doesn't clear the street's cable" {
  var book = with_todays(["Ana", "Bia"])
  repair(edit book, "Caio", 1)
  measure(edit book, "Caio", 1, -23)
  expect found(book) == ["shared_cable East"]
}

test "a faded box needs a second point, and is doubted if one beyond it is normal" {
  expect found(with_todays(["East"])) == ["lone_box East"]
  expect found(with_todays(["East"], normal: ["Bia"])) == ["conflict East"]
}

test "a repair settles what's beyond it, and leaves the rest" {
  var book = with_todays(["Ana", "Davi", "Eva"], normal: ["Trunk"])
  expect found(book) == ["shared_cable West", "household Ana"]
  repair(edit book, "West", 0)
  expect found(book) == ["household Ana"]
}
