import ./network { Name }

fn homes(details: [(Name, Str)]) -> List<Point> {
  List.filled_by(details.size, id => {
    Point { id, kind: :home, name: details[id].0, address: details[id].1, upstream: [] }
  })
}

fn found(points: [Point], typed: Str) -> List<Int> { matching(points, typed).map(it => it.id) }

test "an address is compared as a name is, without case, accents or spaces at the ends" {
  exact = each("Ipês 1", "IPES 1", " ipês 1 ")
  typed = each("ipes 1", " Ipês 1 ")
  expect found(homes([("Ana", "Ipês 12"), ("Bia", exact)]), typed) == [1, 0]
  expect found(homes([("Ipês 12", ""), (Name.of(exact) else panic("it's one"), "")]), typed)
    == [1, 0]
}

test "ties keep the order that they were added in" {
  points = homes([
    ("Zeca", "Rua 12"), ("Davi", "Rua 1"), ("rua 1", "Beco"), ("Ana", "Rua 10"), ("Eva", "Beco"),
    ("Caio", "Rua 1"), ("Rua 1", "Rua 1"),
  ])
  expect found(points, "Rua 1") == [2, 6, 1, 5, 0, 3]
}

test "an empty field doesn't put the points with no address first" {
  expect found(homes([("Ana", "Rua 1"), ("Bia", "")]), each("", " ")) == [0, 1]
}

test "an exact address is first even if more match than are offered" {
  points = homes(
    List.filled_by(
      60,
      i => (Name.of("Casa {i}") else panic("it's one"), if i == 59 { "Rua 1" } else { "Rua 10" }),
    )
  )
  expect found(points, "Rua 1") == [59] + List.filled_by(39, i => Int(i))
}
