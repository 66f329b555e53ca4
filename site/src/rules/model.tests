// Checks the rules against a slow model that's written straight from the spec, on generated
// networks and logs. The model shares no code with them.
import ./findings { diagnose }
import ./fixtures { id_of, measure, repair, today }
import ./levels { Decibels, Level }
import ./logbook { Logbook }
import ./network { Details }
import ./standings { survey }

const box_count = 3
const point_count = 7

type Place = Int where 0 <= it < point_count
type Loss = Int where 0 <= it <= 4

// Ages come in steps of ten days, so that ties and the edge of "recent" are common.
type Age = Int where -1 <= it <= 5

// A visit with no loss is a repair.
data Visit { place: Place, age: Age, loss: Loss? }

// The first points are boxes, and each point is fed by an earlier box or by the head end.
data World { feeders: List<Int?>, visits: List<Visit> }

fn World.is_beyond(self, place: Int, cable: Int) -> Bool {
  place == cable or (@feeders[place] is some(feeder) and @is_beyond(feeder, cable))
}

fn World.is_before(self, a: Int, b: Int) -> Bool { (-@visits[a].age, a) < (-@visits[b].age, b) }

fn World.past(self) -> List<Int> {
  List.filled_by(@visits.size, i => Int(i)).filter(i => @visits[i].age >= 0)
}

fn World.resets(self, visit: Int, place: Int) -> Bool {
  @visits[visit].loss is none and @is_beyond(place, @visits[visit].place)
}

// It's none for a repair, and for a reading with nothing to be compared with.
fn World.is_faded(self, visit: Int) -> Bool? {
  now = @visits[visit]
  earlier = @past().filter(i => {
    is_reset = @past().any(j => @resets(j, now.place) and @is_before(i, j) and @is_before(j, visit))
    @visits[i].place == now.place and @visits[i].age > now.age and not is_reset
  })

  try now.loss - try earlier.filter_map(i => @visits[i].loss).min() >= 2
}

fn World.is_latest(self, visit: Int) -> Bool {
  place = @visits[visit].place
  not @past().any(i => @is_before(visit, i) and (@visits[i].place == place or @resets(i, place)))
}

fn World.recent_beyond(self, cable: Int) -> List<Int> {
  @past().filter(i => @visits[i].age <= 3 and @is_beyond(@visits[i].place, cable))
}

fn World.faded_beyond(self, cable: Int) -> Int {
  @recent_beyond(cable).count(i => @is_latest(i) and @is_faded(i) == true)
}

fn World.qualifies(self, cable: Int) -> Bool {
  @faded_beyond(cable) >= 2 and not @recent_beyond(cable).any(i => @is_faded(i) == false)
}

// No cable before it explains more, and none beyond it explains as much.
fn World.is_blamed(self, cable: Int) -> Bool {
  for other in 0..point_count {
    if other == cable or not @qualifies(other) { continue }
    if @is_beyond(cable, other) and @faded_beyond(other) > @faded_beyond(cable) { return false }
    if @is_beyond(other, cable) and @faded_beyond(other) == @faded_beyond(cable) { return false }
  }

  @qualifies(cable)
}

fn World.to_logbook(self) -> Logbook {
  var book = Logbook()
  for place, fed_by in @feeders {
    details = Details {
      name: "Point {place}",
      feeder: fed_by.map(box => id_of(book, "Point {box}")),
    }

    _ = book.add_point(if place < box_count { :box } else { :home }, details)
  }

  for visit in @visits {
    name = "Point {visit.place}"
    match visit.loss {
      some(loss) => measure(edit book, name, visit.age * 10, Decibels.units(-2000 - 100 * loss))
      none => repair(edit book, name, visit.age * 10)
    }
  }

  book
}

test "just the cables that the model blames are blamed" (
  picks: [u8; point_count],
  faded: [Bool; point_count],
  others: List<Visit>,
) {
  var world = World { feeders: [], visits: others }
  for place in 0..point_count {
    pick = Int(picks[place]) % (min(place, box_count) + 1)
    world.feeders.push(if pick == min(place, box_count) { none } else { pick })

    // Random visits alone would seldom add up to a shared fault.
    if faded[place] {
      world.visits.extend([Visit { place, age: 5, loss: 0 }, Visit { place, age: 1, loss: 3 }])
    }
  }

  book = world.to_logbook()
  found = diagnose(survey(book, today)).filter(finding => finding.cause == :shared_cable)
  for place in 0..point_count {
    expect found.any(it => it.at == id_of(book, "Point {place}")) == world.is_blamed(place)
  }
}
