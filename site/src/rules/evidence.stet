// What a finding rests on. Its card gets from here every point that it names as faded or as having
// read normal, and warns of those that are in doubt. So to name another, add it to the evidence.
import time { Date }
import ./clearing { Objection, Trail, clears, fading_of, objection_to, slipped_beyond }
import ./findings { Finding, faded_count }
import ./network { Point, PointId, Segment }
import ./standings { Standing, standing_at }

pub data Evidence {
  // The faded points beyond the finding's segment.
  faded: List<Standing>,
  // If that segment is a box's outputs, this is the box, whose reading puts them in question.
  normal_box: Standing?,
  grounds: Grounds,
}

// Why the finding has its cause. The last four are for a household, and are about the cable into
// the box that feeds it.
pub type Grounds =
  | none_normal
  | held_back(Hold)
  | no_second_point
  | conflicts_with(NormalReading)
  | fed_by_head_end
  | street_cleared(box_name: Text, by: NormalReading, not_for: List<Point>)
  | street_cleared_for_others(box_name: Text)
  | alone_on_street(box_name: Text)

// A point's last recent reading that was normal. They're ordered by date.
pub data NormalReading { date: Date, name: Text, id: PointId }
NormalReading is Ordered

pub data Hold {
  // The reading that holds back the blame.
  reading: NormalReading,
  // The faded points that the segment isn't cleared for.
  held: List<Point>,
  // Those same points, grouped by why that reading doesn't clear it for them.
  objections: List<(Objection, List<Point>)>,
  slipped: List<Standing>,
  // The hold ends once any of these is no longer recent.
  lasts_while: List<NormalReading>,
}

pub fn evidence_for(all: [Standing], trails: [Trail], finding: Finding) -> Evidence {
  subject = standing_at(all, finding.at.point())
  Evidence {
    faded: all.filter(it => it.status == :faded and it.point.is_beyond(finding.at)),
    normal_box: if finding.at is :outputs(_) { subject } else { none },
    grounds: match finding.cause {
      :shared_segment => :none_normal
      :on_hold => :held_back(hold_on(all, trails, finding.at))
      :lone_box => :no_second_point
      :conflict => :conflicts_with(
        clearing_reading(all, finding.at, subject) else panic("that's what conflicts")
      )
      :household => household_grounds(all, trails, subject)
    },
  }
}

// Every point that the evidence has. The patterns leave nothing out, so that a new field or case
// won't compile until it's counted here.
pub fn Evidence.cited_points(self) -> Set<PointId> {
  Evidence { faded, normal_box, grounds } = self
  var cited = faded.map(it => it.point.id)
  if normal_box is some(box) { cited.push(box.point.id) }
  match grounds {
    :held_back(Hold { reading, held, objections: _, slipped, lasts_while }) => {
      cited.push(reading.id)
      cited.append(held.map(it => it.id))
      cited.append(slipped.map(it => it.point.id))
      cited.append(lasts_while.map(it => it.id))
    }
    :conflicts_with(reading) => cited.push(reading.id)
    :street_cleared(_, reading, not_for) => {
      cited.push(reading.id)
      cited.append(not_for.map(it => it.id))
    }
    :none_normal | :no_second_point | :fed_by_head_end => {}
    :street_cleared_for_others(_) | :alone_on_street(_) => {}
  }

  Set.of(cited)
}

fn household_grounds(all: [Standing], trails: [Trail], home: Standing) -> Grounds {
  box = home.point.feeder() else return :fed_by_head_end
  (box_name, street) = (standing_at(all, box).point.name, Segment.cable(box))
  if clearing_reading(all, street, home) is some(reading) {
    :street_cleared(
      box_name,
      reading,
      trails.filter(it => it.uncleared.has(street)).map(it => it.point),
    )
  } else if faded_count(all, street) > 1 {
    :street_cleared_for_others(box_name)
  } else {
    :alone_on_street(box_name)
  }
}

fn hold_on(all: [Standing], trails: [Trail], segment: Segment) -> Hold {
  // Any recent normal reading holds back the blame, and the newest does so the longest.
  reading = newest_normal(all, segment, _ => true) else panic("or the segment would be blamed")
  witness = standing_at(all, reading.id)
  held = trails.filter(it => it.uncleared.has(segment))
  objections = Objection.all.filter_map(objection => {
    points = held.filter(it => objection_to(witness, it.fading) == objection).map(it => it.point)
    if points.is_empty() { none } else { (objection, points) }
  })

  // A hold for just one faded point lasts only as long as a slip does, and that reading may be
  // older.
  slipped = slipped_beyond(all, trails, segment)
  var lasts_while: List<NormalReading> = [reading]
  if held.size == 1
      and newest_normal(slipped, segment, _ => true) is some(slip)
      and slip.date < reading.date {
    lasts_while.push(slip)
  }

  Hold { reading, held: held.map(it => it.point), objections, slipped, lasts_while }
}

// The newest reading that clears a segment for a faded point.
fn clearing_reading(all: [Standing], segment: Segment, faded: Standing) -> NormalReading? {
  newest_normal(all, segment, it => clears(it, fading_of(faded)))
}

// Of the points beyond the segment that `counts`, the one with the newest normal reading.
fn newest_normal(
  all: [Standing],
  segment: Segment,
  counts: fn(Standing) -> Bool,
) -> NormalReading? {
  all
    .filter_map(it => {
      if not it.point.is_beyond(segment) or not counts(it) { return none }
      NormalReading { date: (try it.recent_normal).date, name: it.point.name, id: it.point.id }
    })
    .max()
}
