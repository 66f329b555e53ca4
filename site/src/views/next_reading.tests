import test_tabs { open_tab }
import ../rules/fixtures { two_streets, with_todays }
import ./pages { open_with, texts }

with test_tabs

test "the suggestion gives the level that decides it, and what follows either way" {
  tab = open_tab("/")
  expect texts(tab, ".next-reading h2") == ["Read next at CTO Ipês"]
  expect texts(tab, ".outcomes > *") == [
    "−19.6 dBm or weaker",
    "Backs up the case against the cable into CTO Ipês.",
    "Anything stronger",
    "Clears the cable into CEO Matriz and the cable into CTO Ipês.",
  ]
  expect texts(tab, ".after-that") == ["After that: CEO Matriz, Oliveira, Vieira"]
}

test "a second faded point would move the blame from a home to its street" {
  tab = open_with(with_todays(["Ana"], normal: ["Trunk"]))
  expect texts(tab, ".outcomes dd")
    == ["Puts the blame on the cable into East.", "Clears the cable into East."]
}

test "a first reading promises only a baseline" {
  tab = open_with(two_streets())
  expect texts(tab, ".reason") == ["It has never been measured, so it needs a baseline."]
  expect texts(tab, ".outcomes").is_empty()
}

test "the level that decides it follows the limit that's set" {
  var book = with_todays(["Ana"], normal: ["Trunk"])
  book.settings.fade_limit = 2.75
  expect texts(open_with(book), ".outcomes dt")[0] == "−22.75 dBm or weaker"
}
