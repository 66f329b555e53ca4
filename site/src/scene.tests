import test_tabs { BrowserTab, css }
import ./rules/fixtures { days_ago, id_of }
import ./rules/levels { figure, signed }
import ./rules/model {
  Link, World, age_step, first_seeds, gaining_world, links, places, worlds_from,
}
import ./views/lettering { Lettering }
import ./views/pages { NarrowLettering, open_with, texts }
import ./wording/cards

with test_tabs, Lettering = NarrowLettering {}

// No claim says what a view draws, or that it's handed the right day and findings.
test "the page shows what the model says, on any day and with any limits" {
  worlds = worlds_from(each(0..first_seeds))
  world = worlds[each(0..worlds.size)]
  book = world.to_logbook()
  tab = open_with(book)
  tab.type("Day shown", "{-world.shown * age_step}")

  for place in places() {
    id = id_of(book, "Point {place}")
    status = world.status(place)
    expect tab.attribute(css("#marker-{id}.{status.name}"), "aria-label")
      == "Point {place}: {status.label}"
    expect texts(tab, "#marker-{id} .change").first()
      == world.recent_change(place).map(change => "{signed(change)} dB")
    expect tab.attribute(css("#cable-{id}"), "class") == "cable {world.look(Link { place }).name}"

    outputs = Link { place, is_outputs: true }
    rings = Int(world.plays_a_part(outputs))
    expect tab.count(css("#marker-{id} .outputs")) == rings
    expect tab.count(css("#marker-{id} .outputs.{world.look(outputs).name}")) == rings

    remark = texts(tab, ".loose-ends p").first_where(it => it.starts_with("Point {place} ")) else ""
    expect match world.shortfall(place) {
      some(loss) => remark.contains("still {figure(loss)} dB below")
      none => not remark.contains("below")
    }
  }

  for link in links() {
    subject = "[aria-label$='Point {link.place}']"
    kind = if link.is_outputs { "[aria-label*=outputs]" } else { ":not([aria-label*=outputs])" }
    expect texts(tab, ".finding:has({subject}{kind}) .badge")
      == world.causes(link).map(cause => "{cards.badge(cause, link.segment(book))}")
  }

  expect tab.count(css(".finding")) == links().sum(link => world.causes(link).size)
  expect tab.count(css(".branch")) == links().count(link => world.look(link) == :suspect)
  expect_doubts(tab, world)
}

test "the page doubts just the points that the model does, where gains are common" {
  world = gaining_world(each(0..first_seeds))
  tab = open_with(world.to_logbook())
  tab.type("Day shown", "{-world.shown * age_step}")
  expect_doubts(tab, world)
}

fn expect_doubts(tab: BrowserTab, world: World) {
  lines = places().filter_map(place => {
    (level, steps, gain) = try world.doubt(place)
    when = days_ago(steps * age_step)
    date = "{["Jan", "Feb", "Mar"][when.month - 1]} {when.day}, {when.year}"
    "Point {place} is in doubt. It read {signed(level)} dBm on {date}, a gain of {figure(gain)} dB"
  })

  listed = texts(tab, ".loose-ends p").filter(it => it.contains("doubt"))
  expect listed.map(it => "{it.cut_text(". Erase").0}") == lines
  in_doubt = places().filter(it => world.doubt(it) is not none)
  for nth in 1..=tab.count(css(".finding")) {
    card = ":nth-child({nth} of .finding)"
    expect texts(tab, "{card} .doubt")
      == in_doubt
        .filter(it => is_cited(tab, card, "Point {it}"))
        .map(it => "A reading at Point {it} is in doubt.")
  }
}

// Whether the card's own words name the point as faded, or as having read normal.
fn is_cited(tab: BrowserTab, card: Str, name: Str) -> Bool {
  words = texts(tab, "{card} > :not(.doubt)").join(" ")
  exceptions = words.cut_text("(but not for ").1?.cut(')').0 else ""
  texts(tab, "{card} :is(.witnesses, .slipped) .link").has(name)
    or exceptions.contains(name)
    or [
      "{name} has faded",
      "{name} read normal",
      "{name} itself read",
      "normal reading at {name}",
    ].any(it => words.contains(it))
}
