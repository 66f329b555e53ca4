import test_tabs { open_blank_tab, open_tab, role }
import ./lettering { Lettering }
import ./pages { NarrowLettering, fill_reading, headlines, pick_from_menu, texts }

with test_tabs, Lettering = NarrowLettering {}

test "a higher limit leaves one faded home where there were three" {
  tab = open_tab("/")
  pick_from_menu(tab, "Settings")
  tab.type("Loss that counts as faded, in dB", "3.4")
  tab.click("Save")
  expect texts(tab, ".marker.faded .name") == ["Duarte", "Rocha"]

  // The other two are now normal, but have slipped with Duarte.
  expect headlines(tab) == ["Neighbors are fading beyond CTO Ipês", "Suspect the drop to Rocha"]
}

test "a longer memory brings back normal readings, which hold back the blame" {
  tab = open_tab("/")
  pick_from_menu(tab, "Settings")
  tab.type("Days that a reading stays recent", "44")
  tab.click("Save")
  expect texts(tab, ".finding .badge") == ["On hold", "One household"]
}

test "limits that are blank or out of range aren't saved" {
  tab = open_tab("/")
  pick_from_menu(tab, "Settings")
  tab.type("Days that a reading stays recent", each("", "0", "soon"))
  tab.click("Save")
  tab.click("Cancel")
  expect tab.is_disabled("Undo")
}

test "a form that was left open doesn't take back another tab's settings" {
  (first, second) = (open_tab("/"), open_tab("/"))
  for tab in [first, second] { pick_from_menu(tab, "Settings") }
  second.type("Network name", "Vila Nova")
  second.click("Save")
  first.type("Days that a reading stays recent", "44")
  first.click("Save")
  expect texts(second, "hgroup p") == ["Vila Nova"]
  expect texts(first, "dialog [role=alert]")
    == ["Another tab has changed the settings. Cancel, and open them again."]
}

test "the fade limit may have a comma or a point, in an English-language browser" {
  tab = open_tab("/")
  pick_from_menu(tab, "Settings")
  tab.type("Loss that counts as faded, in dB", each("1,5", "1.5"))
  tab.click("Save")
  expect not tab.is_disabled("Undo")
  pick_from_menu(tab, "How it works")
  expect tab.has_text(role(:dialog), "lost 1.5 dB")
}

test "a fade limit that isn't a number from 0.1 to 20 is refused" {
  tab = open_tab("/")
  pick_from_menu(tab, "Settings")
  tab.type(
    "Loss that counts as faded, in dB",
    each("1,5,0", "1.5,0", "", "0,09", "20,01", "-1,5", "1,234"),
  )
  tab.click("Save")
  expect texts(tab, "dialog [role=alert]") == ["Enter a loss from 0.1 to 20 dB."]
  tab.click("Cancel")
  expect tab.is_disabled("Undo")
}

test "every field for a decimal takes either mark, in any language" {
  tab = open_blank_tab()
  tab.set_language(each("en-US", "pt-BR"))
  tab.visit("/")
  (mark, limit) = (each(",", "."), each("0.1", "19.99"))
  pick_from_menu(tab, "Settings")
  tab.type("Loss that counts as faded, in dB", limit.replace(".", mark))
  tab.click("Save")
  fill_reading(tab, "Lima", "21{mark}3")
  verdict = if limit == "0.1" { "Faded" } else { "Normal" }
  expect texts(tab, ".preview") == ["{verdict}: −21.3 dBm is −0.5 dB from its baseline of −20.8."]
  tab.click("Cancel")
  pick_from_menu(tab, "How it works")
  expect tab.has_text(role(:dialog), "lost {limit} dB")
}
