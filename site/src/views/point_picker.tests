import test_tabs { BrowserTab, css }
import ../rules/fixtures { measure }
import ../rules/logbook { Logbook }
import ../rules/network { Details }
import ./lettering { Lettering }
import ./pages { NarrowLettering, headlines, open_with, texts }

with test_tabs, Lettering = NarrowLettering {}

// Souza's whole address is the start of Silva's.
fn rua_das_flores() -> Logbook {
  var book = Logbook()
  box = book.add_point(:box, Details { name: "Box" })
  _ = book.add_point(:home, Details { name: "Silva", address: "Rua das Flores, 120", feeder: box })
  _ = book.add_point(:home, Details { name: "Souza", address: "Rua das Flores, 12", feeder: box })
  for name in ["Silva", "Souza"] { measure(edit book, name, 100, -20) }
  book
}

fn offered(tab: BrowserTab, field: Str, typed: Str) -> List<Text> {
  tab.type(field, typed)
  texts(tab, "[role=option]").map(it => "{it.trim()}")
}

const silva = "Silva Rua das Flores, 120"
const souza = "Souza Rua das Flores, 12"

test "a reading goes to the home whose exact address was typed" {
  tab = open_with(rua_das_flores())
  tab.click("Log reading")
  tab.type("Home or box", "rua das flores, 12")
  tab.press("enter")
  tab.type("Level in dBm", "24")
  tab.press("enter")
  expect texts(tab, ".marker.faded .name") == ["Souza"]
  expect headlines(tab) == ["Suspect the drop to Souza"]
}

test "each field offers an exact name, then an exact address, then the rest as they were added" {
  (button, field) = each(
    (some("Log reading"), "Home or box"),
    (some("Log repair"), "Repaired at, or on the cable into"),
    (none, "Find a home or box"),
  )

  var book = rua_das_flores()
  tab = open_with(book)
  if button is some(it) { tab.click(it) }
  expect offered(tab, field, "rua das flores, 12") == [souza, silva]
  expect offered(tab, field, "Rua das Flores") == [silva, souza]

  _ = book.add_point(:home, Details { name: "Rua das Flores, 12" })
  _ = open_with(book)
  expect offered(tab, field, "Rua das Flores, 12") == ["Rua das Flores, 12", souza, silva]
}
