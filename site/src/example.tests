import ./rules/findings { diagnose }
import ./rules/fixtures { days_ago }
import ./rules/standings { survey }

fn found(days: Int) -> List<Text> {
  book = logbook_on(fixtures.today)
  diagnose(survey(book, days_ago(days)))
    .map(it => "{it.cause.name} {book.network.name_of(it.at.point())}")
}

test "the example tells its story" {
  expect found(113).is_empty()
  expect found(112) == ["household Teixeira"]
  expect found(104) == ["shared_segment CTO Buritis"]
  expect found(82).is_empty()
  expect found(16) == ["on_hold CTO Ipês"]  // Duarte has slipped with Almeida.
  expect found(13) == ["household Almeida"]
  expect found(0) == ["shared_segment CTO Ipês", "household Rocha"]
}
