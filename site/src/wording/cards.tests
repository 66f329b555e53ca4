import messages { Intl }
import ../rules/clearing { trails_in }
import ../rules/evidence { evidence_for }
import ../rules/findings { diagnose, trails_behind }
import ../rules/fixtures { days_ago }
import ../rules/model { Link, age_step, links, places, world_of_kind }
import ../rules/standings { survey }

with Intl = messages.English {}

test "a card says that a cable is cleared, or isn't ruled out, just as the model does" (
  seed: u32,
  kind: u8,
) {
  world = world_of_kind(seed, kind)
  book = world.to_logbook()
  all = survey(book, days_ago(world.shown * age_step))
  trails = trails_in(all)
  for finding in diagnose(all) {
    link = links().first_where(it => it.segment(book) == finding.at) else panic("it's one")
    at = link.place
    behind = places().filter(it => world.traced(it) == (link, finding.cause))
    traced = trails_behind(all, trails, finding)
    open_places = (not_ruled_out(all, traced, finding) else "")
      + (not_ruled_out_beyond(all, traced, finding) else "")
    for other in links() {
      is_open = world.uncleared(other).any(it => behind.has(it))
      name = "Point {other.place}"
      is_named = if other.is_outputs {
        open_places.contains("outputs of {name}")
      } else {
        open_places.replace("outputs of {name}", "").contains(name)
      }

      expect is_named == (is_open and other != link)
    }

    evidence = evidence_for(all, trails, finding)
    words = explanation(evidence, finding.at)
    witness = places().first_where(it => words.starts_with("Point {it} read normal"))
    if witness is some(it) { expect world.clears(it, at) }
    match finding.cause {
      :household => if world.feeders[at] is some(box) {
        is_open = world.uncleared(Link { place: box }).has(at)
        expect (witness is none) == is_open
        expect words.contains("only point")
          == (is_open and world.faded_beyond(Link { place: box }) == 1)
      }
      :lone_box =>
        expect headline(all, finding).starts_with("Only") == (world.faded_beyond(link) == 1)
      :conflict => expect witness is not none
      :on_hold => {
        expect words.contains(
          "That doesn't clear the {if link.is_outputs { "outputs" } else { "cable" }}, since"
        )
        slipped = places().filter(it => {
          world.feeds(link, it) and world.uncleared(link).any(faded => world.has_slipped(it, faded))
        })

        expect evidence.grounds is :held_back(hold)
          and hold.slipped.map(it => "{it.point.name}") == slipped.map(it => "Point {it}")
      }
      :shared_segment => expect witness is none
    }
  }
}
