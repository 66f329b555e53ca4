import test_tabs { BoundingBox, BrowserTab, css, open_tab }
import ../drawing/map_layout { Area, bubble_area, marker_area }
import ../rules/fixtures {
  east_west_network, east_west_today, lettered_baselines, measure, remove_named,
}
import ../rules/logbook { Logbook }
import ../rules/network { Details }
import ./pages { correct, open_with, texts }

with test_tabs

// The points of the test network whose cables are drawn this way.
fn cables(tab: BrowserTab, look: Glow) -> List<Text> {
  points = east_west_network().network.points.values()
  points.filter(it => tab.count(css("#cable-{it.id}.{look.name}")) == 1).map(it => "{it.name}")
}

test "the example's faded homes show how much they've lost" {
  tab = open_tab("/")
  expect tab.count(css(".marker")) == 28
  expect texts(tab, ".marker.faded .name") == ["Almeida", "Barbosa", "Duarte", "Rocha"]
  expect texts(tab, ".marker.faded .change") == ["−3.3 dB", "−3.0 dB", "−3.4 dB", "−4.6 dB"]
  expect texts(tab, ".marker.unmeasured .name") == ["Esteves", "Henriques", "Pereira"]
  expect texts(tab, ".marker.out_of_date .change").is_empty()
  expect texts(tab, ".marker:has(.next) .name") == ["CTO Ipês"]
}

test "a long name is labeled with its first six characters and its last six" {
  var book = Logbook()
  for name in ["Rua das Flores 120", "Rua das Flores 134", "Rua Ipês 1234", "Rua Ipês 12345"] {
    _ = book.add_point(:home, Details { name })
  }

  tab = open_with(book)
  expect texts(tab, ".marker .name")
    == ["Rua da…es 120", "Rua da…es 134", "Rua Ipês 1234", "Rua Ip… 12345"]
  expect tab.is_visible("Rua das Flores 120: Never measured")
}

test "an accent that's stored apart stays with its letter in a label" {
  expect shortened("Rua Ipe\u{302}s 1234") == "Rua Ipe\u{302}s 1234"
  expect shortened("Rua Sa\u{303}o Joa\u{303}o 120") == "Rua Sa\u{303}…a\u{303}o 120"
}

test "the suspect cable stands out from those before it and beyond it" {
  tab = open_with(east_west_today(["Ana", "Bia"]))
  expect cables(tab, :suspect) == ["East"]
  expect cables(tab, :possible) == ["Trunk"]
  expect cables(tab, :dimmed) == ["Ana", "Bia"]
  expect cables(tab, :unknown) == ["Caio", "West", "Davi", "Eva"]
}

test "a normal home lights its whole route, and leaves the drops as suspects" {
  tab = open_with(east_west_today(["Ana", "Bia"], normal: ["Caio"]))
  expect cables(tab, :clear) == ["Trunk", "East", "Caio"]
  expect cables(tab, :suspect) == ["Ana", "Bia"]
}

test "the shaded branch holds just the points beyond the suspect cable" {
  tab = open_with(east_west_today(["Davi", "Eva"]))
  branch = tab.bounding_box(css(".branch"))
  points = east_west_network().network.points.values()
  inside = points.filter(it => tab.bounding_box(css("#marker-{it.id} .body")).overlaps(branch))
  expect inside.map(it => "{it.name}") == ["West", "Davi", "Eva"]
}

test "a box is marked when its outputs are blamed, and its own cable keeps its look" {
  tab = open_with(east_west_today(["Davi", "Eva"], normal: ["West"]))
  expect texts(tab, ".marker:has(.suspect) :is(.name, .blame)") == ["West", "Suspect outputs"]
  expect tab.attribute("West: Normal", "aria-description") == "Outputs: Suspect"
  expect cables(tab, :clear) == ["Trunk", "West"]
  expect cables(tab, :dimmed) == ["Davi", "Eva"]
  expect cables(tab, :suspect).is_empty() and tab.count(css(".branch")) == 1
  tab.click("Outline")
  expect texts(tab, ".outline-row:has(strong) :is(.name, strong)") == ["West", "Suspect outputs"]
}

test "outputs that are only in question are drawn as not ruled out" {
  tab = open_with(east_west_today(["Davi"], normal: ["West"]))
  expect texts(tab, ".marker:has(.possible) :is(.name, .blame)") == ["West"]
  expect texts(tab, ".marker:has(.suspect)").is_empty()
}

test "a suspect far down a large network is brought into view, beside its history" {
  var book = east_west_network()
  for street in 0..48 {
    box = book.add_point(:box, Details { name: "Box {street}" })
    for door in 0..10 {
      _ = book.add_point(:home, Details { name: "{street}/{door}", feeder: box })
    }
  }

  measure(edit book, "30/4", 50, -20)
  measure(edit book, "30/4", 1, -24)
  tab = open_with(book)
  tab.resize(1280, 800)
  tab.click("Show the drop to 30/4")
  for selector in [".marker.faded .body", "#point-panel h2"] {
    expect 0.0 <= tab.bounding_box(css(selector)).y < 780.0
  }
}

test "long labels side by side don't cover each other's last characters" {
  var book = Logbook()
  for name in ["Rua das Flores 1200", "Rua das Flores 1340", "Rua Ipês 1234"] {
    _ = book.add_point(:home, Details { name })
  }

  tab = open_with(book)
  tab.resize(each(1280, 390), 800)
  labels = [1, 2, 3].map(id => tab.bounding_box(css("#marker-{id} .name")))
  expect not labels[0].overlaps(labels[1]) and not labels[1].overlaps(labels[2])
}

fn expect_nothing_under_the_bubble(tab: BrowserTab) {
  bubble = tab.bounding_box(css(".next"))
  for part in tab.bounding_boxes(css(".body, .outputs, .name, .change, .blame")) {
    expect not part.overlaps(bubble)
  }
}

test "the Read next bubble hides no loss where a box feeds both homes and a box" {
  var book = lettered_baselines()
  measure(edit book, "A", 1, -20)
  for name in ["B", "D", "E", "F"] { measure(edit book, name, 1, -24) }
  remove_named(edit book, "CTO1")
  tab = open_with(book)
  tab.resize(each(1400, 390), 900)
  expect texts(tab, ".marker:has(.next) .name") == ["CTO2"]
  expect texts(tab, ".marker .change")[..3] == ["0.0 dB", "−4.0 dB", "−4.0 dB"]
  expect_nothing_under_the_bubble(tab)
}

// `part` is on the screen, and `area` is in the map's units, from the middle of the marker.
fn is_within(tab: BrowserTab, marker: Str, part: BoundingBox, area: Area) -> Bool {
  target = tab.bounding_box(css("{marker} .target"))
  scale = target.width / 84.0
  (x, y) = ((part.x - target.x) / scale - 42.0, (part.y - target.y) / scale - 20.0)
  F64(area.x) <= x + 0.5
    and F64(area.y) <= y + 0.5
    and x + part.width / scale <= F64(area.x + area.width) + 0.5
    and y + part.height / scale <= F64(area.y + area.height) + 0.5
}

// The layout's own tests keep these areas apart, on any network.
test "a marker and the bubble are drawn within the areas that are kept for them" {
  book = east_west_today(["Davi", "Eva"], normal: ["West"])
  tab = open_with(book)
  tab.resize(each(1400, 390), 900)
  expect is_within(tab, ".marker:has(.next)", tab.bounding_box(css(".next")), bubble_area)
  expect tab.count(css(".blame")) == 1
  for id, point in book.network.points {
    for part in tab.bounding_boxes(css("#marker-{id} > :not(.next)")) {
      expect is_within(tab, "#marker-{id}", part, marker_area(point.kind))
    }
  }
}

fn one_street(names: [Text]) -> Logbook {
  var book = Logbook()
  box = book.add_point(:box, Details { name: "Box" })
  for name in names { _ = book.add_point(:home, Details { name, feeder: box }) }
  book
}

fn expect_labels_apart(tab: BrowserTab) {
  labels = tab.bounding_boxes(css(".name"))
  for i, label in labels { expect not labels[..i].any(other => other.overlaps(label)) }
}

test "neighbors' names in wide letters can each be read whole" {
  names: List<Text> = [
    "RUA GOMES 12", "RUA GOMES 13", "RUA GOMES 14", "WWWWWWWWW1", "WWWWWWWWW2", "Ana",
  ]
  tab = open_with(one_street(names))
  tab.resize(each(1400, 390), 900)
  expect texts(tab, ".marker .name").filter(it => it != "Box") == names
  expect_labels_apart(tab)
  expect tab.attribute(css(".name", text: "Ana"), "textLength") is none
}

// The width of each home's label in the map's units, where a marker is 84 wide.
fn label_widths(tab: BrowserTab) -> List<F64> {
  scale = tab.bounding_box(css("#marker-1 .target")).width / 84.0
  tab.bounding_boxes(css(".marker:not(#marker-1) .name")).map(it => it.width / scale)
}

test "a label of any length is as wide as its letters, or else as its marker" {
  letter = each("i", "n", "W", "Ш", "—", "😀")
  tab = open_with(one_street(List.filled_by(longest_label, i => letter.repeat(i + 1))))

  // A phone's letters are larger, so the same tab is narrowed and then widened again.
  for width in [1400, 390, 1400] {
    tab.resize(width, 900)
    expect_labels_apart(tab)
    widths = label_widths(tab)
    for i, it in widths {
      natural = widths[0] + F64(i) * (widths[2] - widths[0]) / 2.0
      expect (it - min(natural, 82.0)).abs() < 2.0
    }
  }
}

test "a label is fitted again when its point is renamed" {
  tab = open_with(one_street(["Ana"]))
  for (was, name, is_squeezed) in [
    ("Ana", "WWWWWWWWW1", true), ("WWWWWWWWW1", "W          1", false),
  ] {
    correct(tab, "{was}: Never measured", "Name", name)
    expect (label_widths(tab)[0] > 40.0) == is_squeezed and label_widths(tab)[0] < 84.0
  }
}
