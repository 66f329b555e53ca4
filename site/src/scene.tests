import test_tabs { css }
import ./rules/fixtures { id_of }
import ./rules/levels { figure, signed }
import ./rules/model { age_step, busy_world, first_seeds, places, staggered_world }
import ./views/pages { open_with, texts }
import ./wording

with test_tabs

// No claim says what a view draws, or that it's handed the right day and findings.
test "the page shows what the model says, on any day and with any limits" {
  seed = each(0..first_seeds)
  world = if each(false, true) { staggered_world(seed) } else { busy_world(seed) }
  book = world.to_logbook()
  tab = open_with(book)
  tab.type("Day shown", "{-world.shown * age_step}")

  for place in places() {
    id = id_of(book, "Point {place}")
    status = world.status(place)
    expect tab.attribute(css("#marker-{id}.{status.name}"), "aria-label")
      == "Point {place}: {status.label}"
    expect texts(tab, "#marker-{id} .change").first()
      == world.recent_change(place).map(change => "{signed(change)} dB")
    expect tab.attribute(css("#cable-{id}"), "class") == "cable {world.look(place).name}"

    remark = texts(tab, ".loose-ends p").first_where(it => it.starts_with("Point {place} ")) else ""
    expect match world.shortfall(place) {
      some(loss) => remark.contains("still {figure(loss)} dB below")
      none => not remark.contains("below")
    }

    badges = texts(tab, ".finding:has([aria-label$='Point {place}']) .badge")
    expect badges == world.causes(place).map(cause => "{wording.cause_label(cause)}")
  }

  expect tab.count(css(".finding")) == places().sum(place => world.causes(place).size)
  expect tab.count(css(".branch")) == places().count(place => world.look(place) == :suspect)
}
