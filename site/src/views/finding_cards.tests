import test_tabs { open_tab }
import ../rules/fixtures { east_west_today, lettered_baselines, lettered_yesterday, measure }
import ../rules/network { Details }
import ./lettering { Lettering }
import ./pages { NarrowLettering, drops_to, headlines, open_with, texts }

with test_tabs, Lettering = NarrowLettering {}

test "the example has a shared cable and a household, each with its evidence" {
  tab = open_tab("/")
  expect headlines(tab) == ["Suspect the cable into CTO Ipês", "Suspect the drop to Rocha"]
  expect texts(tab, ".evidence") == [
    "3 points beyond it have faded, and no recent reading beyond it is normal. Not ruled out: the cable into CEO Matriz.",
    "Nunes read normal on Feb 23, which clears the cable into CTO Pitangas.",
  ]
  expect texts(tab, ".reach") == ["Feeds 5 homes, 2 unknown"]
  expect texts(tab, ".witnesses li")
    == ["Almeida −3.3 dB", "Barbosa −3.0 dB", "Duarte −3.4 dB", "Rocha −4.6 dB"]
}

test "a home whose neighbors are unknown says what hasn't been ruled out" {
  var book = east_west_today(["Ana"])
  measure(edit book, "Ana", 9, -20)  // Its own earlier reading clears nothing.
  tab = open_with(book)
  expect texts(tab, ".evidence") == [
    "It's the only point beyond East that's known to have faded. Not ruled out: the cable into Trunk and the cable into East.",
  ]
}

test "a cable that's on hold names the reading that holds it, and isn't drawn as the suspect" {
  var book = east_west_today(["Ana", "Bia"], normal: ["Trunk"])
  measure(edit book, "Bia", 9, -20)
  tab = open_with(book)
  expect texts(tab, ".finding .badge") == ["On hold"]
  expect texts(tab, ".evidence") == [
    "2 points have faded, but Bia read normal on Feb 20. That doesn't clear the cable, since Bia has now faded too. Their cable isn't blamed while that reading is recent. Not ruled out: the outputs of Trunk.",
  ]
  expect texts(tab, ".tree .suspect, .branch").is_empty()
}

test "a faded box is reported without blame" {
  alone = open_with(east_west_today(["East"]))
  expect headlines(alone) == ["Only East has faded"]
  in_conflict = open_with(east_west_today(["East"], normal: ["Ana"]))
  expect headlines(in_conflict) == ["East has faded, but light gets past it"]
}

test "with no findings, the page says how much is unknown" {
  tab = open_with(east_west_today([], normal: ["Ana"]))
  expect tab.is_visible("1 point reads normal, and 7 are unknown.")
}

test "homes that the head end feeds are each judged alone" {
  var book = lettered_baselines()
  for name in ["G", "H"] {
    _ = book.add_point(:home, Details { name })
    measure(edit book, name, 100, -20)
    measure(edit book, name, 1, -24)
  }

  tab = open_with(book)
  expect headlines(tab) == drops_to(["G", "H"])
  expect texts(tab, ".evidence") == List.filled(2, "It shares no cable with any other point.")
}

test "a faded box's card says why it isn't blamed, and offers no repair" {
  alone = open_with(lettered_yesterday(["CTO1"]))
  expect texts(alone, ".finding :is(.badge, .evidence, button.small)") == [
    "Needs a second point",
    "One faded point isn't enough to blame a shared cable. Not ruled out: the cable into CEO.",
    "Show",
  ]

  in_conflict = open_with(lettered_yesterday(["CTO1"], normal: ["A"]))
  expect texts(in_conflict, ".finding :is(.badge, .evidence, button.small)") == [
    "Readings disagree",
    "A read normal on Feb 28, so its cable isn't blamed. One of the readings may be wrong, or no longer true.",
    "Show",
  ]
}
