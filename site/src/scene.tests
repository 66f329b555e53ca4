import test_tabs { css }
import ./rules/findings { Finding }
import ./rules/fixtures { id_of }
import ./rules/levels { figure, signed }
import ./rules/model {
  Link, age_step, busy_world, first_seeds, links, places, slipping_world, staggered_world,
}
import ./views/pages { open_with, texts }
import ./wording

with test_tabs

// No claim says what a view draws, or that it's handed the right day and findings.
test "the page shows what the model says, on any day and with any limits" {
  seed = each(0..first_seeds)
  world = [busy_world(seed), staggered_world(seed), slipping_world(seed)][each(0..3)]
  book = world.to_logbook()
  tab = open_with(book)
  tab.type("Day shown", "{-world.shown * age_step}")

  for place in places() {
    id = id_of(book, "Point {place}")
    status = world.status(place)
    expect tab.attribute(css("#marker-{id}.{status.name}"), "aria-label")
      == "Point {place}: {status.label}"
    expect texts(tab, "#marker-{id} .change").first()
      == world.recent_change(place).map(change => "{signed(change)} dB")
    expect tab.attribute(css("#cable-{id}"), "class") == "cable {world.look(Link { place }).name}"

    outputs = Link { place, is_outputs: true }
    rings = Int(world.plays_a_part(outputs))
    expect tab.count(css("#marker-{id} .outputs")) == rings
    expect tab.count(css("#marker-{id} .outputs.{world.look(outputs).name}")) == rings

    remark = texts(tab, ".loose-ends p").first_where(it => it.starts_with("Point {place} ")) else ""
    expect match world.shortfall(place) {
      some(loss) => remark.contains("still {figure(loss)} dB below")
      none => not remark.contains("below")
    }
  }

  for link in links() {
    subject = "[aria-label$='Point {link.place}']"
    kind = if link.is_outputs { "[aria-label*=outputs]" } else { ":not([aria-label*=outputs])" }
    expect texts(tab, ".finding:has({subject}{kind}) .badge") == world.causes(link)
      .map(cause => "{wording.badge(Finding { at: link.segment(book), cause })}")
  }

  expect tab.count(css(".finding")) == links().sum(link => world.causes(link).size)
  expect tab.count(css(".branch")) == links().count(link => world.look(link) == :suspect)
}
