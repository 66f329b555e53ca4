// Whether it clashes with the stored text, means it, and is exactly it.
fn answers(typed: Str, stored: Str) -> (Bool, Bool, Bool) {
  it = Typed(typed)
  (it.clashes_with(stored), it.means(stored), it.is_exactly(stored))
}

test "case, accents and spaces around what's typed never count" {
  expect answers(each("João", "JOAO", " joão "), "João") == (true, true, true)
  expect answers(each("Joã", "Jo ão", ""), "João") == (false, false, false)
}

test "spaces around a stored name count only for a clash" {
  expect answers(each("Davi", " Davi "), " Davi ") == (false, true, true)
}

test "empty text is never an exact match, even for a name that's only an accent" {
  expect answers(each("", " "), each("", "\u{301}")) == (true, true, false)
}
