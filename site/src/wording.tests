import messages { Intl }
import time { TimeOfDay }
import ./rules/clearing { trails_in }
import ./rules/entries { Entry }
import ./rules/findings { diagnose, trails_behind }
import ./rules/fixtures { days_ago, east_west_network, id_of, log_at, point_named, today }
import ./rules/model { Link, age_step, links, places, world_of_kind }
import ./rules/standings { baseline_without, preview, standing_on, survey }

with Intl = messages.English {}

type Hour = Int where 0 <= it <= 2

// A visit with no level is a repair.
data Visit { hour: Hour, level: Level? }

test "the level that the form calls the baseline is the one that the next day is judged by" (
  visits: List<Visit>,
  level: Level,
) {
  var book = east_west_network()
  for visit in visits {
    match visit.level {
      some(other) => log_at(edit book, "Ana", 1, visit.hour, :reading(other))
      // A repair after the new reading would leave it nothing to be the baseline of.
      none => log_at(edit book, "East", 1, min(visit.hour, 1), :repair)
    }
  }

  at = TimeOfDay.of(1, 0, 0) else panic("that's a time")
  entry = Entry { point: id_of(book, "Ana"), date: days_ago(1), time: at, event: :reading(level) }
  shown = preview(book, entry) else panic("it's a reading")
  promise = verdict(shown, baseline_without(book, entry), book.settings.fade_limit)

  book.log(entry)
  baseline = standing_on(book, point_named(book, "Ana"), today).baseline else panic("it has one")
  expect if baseline == level {
    promise.ends_with("it sets the baseline.")
  } else {
    promise.contains("{signed(baseline)} stays the baseline")
  }
}

test "a card says that a cable is cleared, or isn't ruled out, just as the model does" (
  seed: u32,
  kind: u8,
) {
  world = world_of_kind(seed, kind)
  book = world.to_logbook()
  all = survey(book, days_ago(world.shown * age_step))
  trails = trails_in(all)
  for finding in diagnose(all) {
    link = links().first_where(it => it.segment(book) == finding.at) else panic("it's one")
    at = link.place
    behind = places().filter(it => world.traced(it) == (link, finding.cause))
    traced = trails_behind(all, trails, finding)
    open_places = (not_ruled_out(all, traced, finding) else "")
      + (not_ruled_out_beyond(all, traced, finding) else "")
    for other in links() {
      is_open = world.uncleared(other).any(it => behind.has(it))
      name = "Point {other.place}"
      is_named = if other.is_outputs {
        open_places.contains("outputs of {name}")
      } else {
        open_places.replace("outputs of {name}", "").contains(name)
      }

      expect is_named == (is_open and other != link)
    }

    words = evidence(all, trails, finding)
    witness = places().first_where(it => words.starts_with("Point {it} read normal"))
    if witness is some(it) { expect world.clears(it, at) }
    match finding.cause {
      :household => if world.feeders[at] is some(box) {
        is_open = world.uncleared(Link { place: box }).has(at)
        expect (witness is none) == is_open
        expect words.contains("only point")
          == (is_open and world.faded_beyond(Link { place: box }) == 1)
      }
      :lone_box =>
        expect headline(all, finding).starts_with("Only") == (world.faded_beyond(link) == 1)
      :conflict => expect witness is not none
      :on_hold => {
        expect words.contains(
          "That doesn't clear the {if link.is_outputs { "outputs" } else { "cable" }}, since"
        )
        slipped = places().filter(it => {
          world.feeds(link, it) and world.uncleared(link).any(faded => world.has_slipped(it, faded))
        })

        expect slipped_beyond(all, trails, finding.at).map(it => "{it.point.name}")
          == slipped.map(it => "Point {it}")
      }
      :shared_segment => expect witness is none
    }
  }
}
