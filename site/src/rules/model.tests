// Checks the rules against a slow model that's written straight from the spec, on generated
// networks and logs. The model shares no code with them.
import random
import ../drawing/glow { Glow, glow_into }
import ./entries { Event }
import ./findings { Cause, diagnose }
import ./fixtures { days_ago, id_of, log_at, point_named, remove_named, today }
import ./levels { Decibels, Level }
import ./logbook { Logbook }
import ./network { Details, Segment }
import ./standings { Status, standing_at, survey }

const box_count = 3
pub const point_count = 7

type Place = Int where 0 <= it < point_count
type Loss = Int where 0 <= it <= 4
type Hour = Int where 0 <= it <= 1

// Ages come in steps of ten days, so that ties and the edge of "recent" are common.
pub const age_step = 10
type Age = Int where -1 <= it <= 5

// A visit with no loss is a repair, which may be of the outputs only.
pub data Visit { place: Place, age: Age, hour: Hour = 0, loss: Loss?, is_of_outputs: Bool = false }

// The first points are boxes, and each point is fed by an earlier box or by the head end.
pub data World {
  feeders: List<Int?>,
  visits: List<Visit>,
  // The age of the day that's being looked at.
  shown: Int = 0,
  fade_limit: Decibels = 2,
  recent_days: Int = 30,
  // Each place that has been removed, with the others that were beyond it.
  removed: Map<Int, List<Int>> = Map(),
}

// The cable into a place, or its outputs. A box has a lower number than all that it feeds, so the
// greater of two links on a route is the nearer to its end.
pub data Link { place: Int, is_outputs: Bool = false }
pub Link is Ordered

pub fn links() -> List<Link> {
  places().flat_map(place => [Link { place }, Link { place, is_outputs: true }])
}

pub fn Link.segment(self, book: Logbook) -> Segment {
  id = id_of(book, "Point {@place}")
  if @is_outputs { :outputs(id) } else { :cable(id) }
}

pub fn places() -> List<Int> { List.filled_by(point_count, i => Int(i)) }

fn level_for(loss: Int) -> Level { Decibels.units(-2000 - 100 * loss) }

fn World.is_beyond(self, place: Int, cable: Int) -> Bool {
  place == cable or (@feeders[place] is some(feeder) and @is_beyond(feeder, cable))
}

pub fn World.feeds(self, link: Link, place: Int) -> Bool {
  @is_beyond(place, link.place) and not (link.is_outputs and place == link.place)
}

// Whether all light that reaches `later` has passed `link`.
fn World.leads_to(self, link: Link, later: Link) -> Bool {
  link <= later and @is_beyond(later.place, link.place)
}

fn World.is_before(self, a: Int, b: Int) -> Bool {
  (-@visits[a].age, @visits[a].hour, a) < (-@visits[b].age, @visits[b].hour, b)
}

fn World.past(self) -> List<Int> {
  List.filled_by(@visits.size, i => Int(i)).filter(i => @visits[i].age >= @shown)
}

fn World.resets(self, visit: Int, place: Int) -> Bool {
  it = @visits[visit]
  if @removed.get(it.place) is some(beyond) { return it.loss is none and beyond.has(place) }
  it.loss is none and @feeds(Link { place: it.place, is_outputs: it.is_of_outputs }, place)
}

// It's none for a repair, and for a reading with nothing to be compared with.
fn World.change(self, visit: Int) -> Decibels? {
  now = @visits[visit]
  earlier = @past().filter(i => {
    @visits[i].place == now.place
      and @visits[i].age > now.age
      and not @past().any(j => @resets(j, now.place) and @is_before(i, j) and @is_before(j, visit))
  })

  level_for(try now.loss) - level_for(try earlier.filter_map(i => @visits[i].loss).min())
}

fn World.is_faded(self, visit: Int) -> Bool? { try @change(visit) + @fade_limit <= 0 }

fn World.is_latest(self, visit: Int) -> Bool {
  place = @visits[visit].place
  not @past().any(i => {
    @is_before(visit, i)
      and ((@visits[i].place == place and @visits[i].loss is not none) or @resets(i, place))
  })
}

fn World.is_recent(self, visit: Int) -> Bool {
  (@visits[visit].age - @shown) * age_step <= @recent_days
}

fn World.readings_at(self, place: Int) -> List<Int> {
  @past().filter(i => @visits[i].place == place and @visits[i].loss is not none)
}

fn World.latest(self, place: Int) -> Int? { @readings_at(place).first_where(i => @is_latest(i)) }

pub fn World.status(self, place: Int) -> Status {
  if @readings_at(place).is_empty() { return :unmeasured }
  visit = @latest(place) else return :repaired
  if not @is_recent(visit) { return :out_of_date }
  has_faded = @is_faded(visit) else return :baseline_only
  if has_faded { :faded } else { :normal }
}

pub fn World.recent_change(self, place: Int) -> Decibels? {
  visit = try @latest(place)
  if @is_recent(visit) { @change(visit) } else { none }
}

fn World.baseline(self, place: Int) -> Level? {
  counted = @readings_at(place).filter(i => {
    @visits[i].age > @shown and not @past().any(j => @resets(j, place) and @is_before(i, j))
  })

  level_for(try counted.filter_map(i => @visits[i].loss).min())
}

fn World.readings_since_repair(self, place: Int) -> List<Int> {
  @readings_at(place).filter(i => not @past().any(j => @resets(j, place) and @is_before(i, j)))
}

// The age of its first reading since its last repair, or ever if it has had none.
fn World.first_age(self, place: Int) -> Int? {
  @readings_since_repair(place).map(i => Int(@visits[i].age)).max()
}

// It's none unless the point is short after a repair.
pub fn World.shortfall(self, place: Int) -> Decibels? {
  visit = try @latest(place)
  if @is_faded(visit) == true { return none }
  if (try @first_age(place) - @visits[visit].age) * age_step > @recent_days { return none }
  before = @readings_at(place).filter(i => not @readings_since_repair(place).has(i))
  best = level_for(try before.filter_map(i => @visits[i].loss).min())
  gap = best - level_for(try @visits[visit].loss)
  if gap >= @fade_limit { gap } else { none }
}

// The level, age and gain of the strongest reading that puts the point in doubt.
pub fn World.doubt(self, place: Int) -> (Level, Int, Decibels)? {
  normal = @readings_at(place).filter(i => @is_faded(i) == false)
  @readings_since_repair(place)
    .filter_map(i => {
      (age, gain) = (Int(@visits[i].age), try @change(i))
      if gain < @fade_limit or normal.any(j => @visits[j].age < age) { return none }
      (level_for(try @visits[i].loss), age, gain)
    })
    .max()
}

fn World.recent_beyond(self, link: Link) -> List<Int> {
  @past().filter(i => @is_recent(i) and @feeds(link, @visits[i].place))
}

pub fn World.faded_beyond(self, link: Link) -> Int {
  @recent_beyond(link).count(i => @is_latest(i) and @is_faded(i) == true)
}

fn World.is_lit(self, link: Link) -> Bool {
  @recent_beyond(link).any(i => @is_latest(i) and @is_faded(i) == false)
}

// Every cable plays a part, and so do outputs that are in question.
pub fn World.plays_a_part(self, link: Link) -> Bool {
  if not link.is_outputs { return true }
  witnesses = places().filter(it => @is_beyond(it, link.place))
  places().any(faded => {
    @feeds(link, faded)
      and @status(faded) == :faded
      and witnesses.filter(it => @clears(it, faded)) == [link.place]
  })
}

fn World.qualifies(self, link: Link) -> Bool {
  @faded_beyond(link) >= 2
    and not @recent_beyond(link).any(i => @is_faded(i) == false)
    and @plays_a_part(link)
}

// No other that qualifies before it explains more, and none beyond it explains as much.
fn World.is_blamed(self, link: Link) -> Bool {
  if not @qualifies(link) { return false }
  for other in links() {
    if other == link or not @qualifies(other) { continue }
    if @leads_to(other, link) and @faded_beyond(other) > @faded_beyond(link) { return false }
    if @leads_to(link, other) and @faded_beyond(other) == @faded_beyond(link) { return false }
  }

  true
}

// The age of the first reading in its latest unbroken run of faded ones.
fn World.first_faded_age(self, place: Int) -> Int? {
  readings = @readings_at(place)
  unfaded = readings.filter(i => @is_faded(i) != true)
  run = readings.filter(i => unfaded.all(j => @is_before(j, i)))
  run.map(i => Int(@visits[i].age)).max()
}

// Whether `witness` is normal, and has lost at least half as much as the faded point at `place`.
pub fn World.has_slipped(self, witness: Int, place: Int) -> Bool {
  @status(witness) == :normal
    and @recent_change(witness) is some(change)
    and @recent_change(place) is some(fade)
    and change + change <= fade
}

// Whether `witness` meets the three conditions for the faded point at `place`, and hasn't slipped.
pub fn World.clears(self, witness: Int, place: Int) -> Bool {
  @status(witness) == :normal
    and @first_faded_age(place) is some(faded_age)
    and @latest(witness) is some(visit)
    and @visits[visit].age <= faded_age
    and @first_age(witness) is some(first_age)
    and first_age > faded_age
    and @shortfall(witness) is none
    and not @has_slipped(witness, place)
}

// The faded points beyond a link for which it isn't cleared.
pub fn World.uncleared(self, link: Link) -> List<Int> {
  if not @plays_a_part(link) { return [] }
  beyond = places().filter(it => @feeds(link, it))
  beyond.filter(it => @status(it) == :faded and not beyond.any(witness => @clears(witness, it)))
}

// Where a point's fading is traced to, and why. It's none for one that hasn't faded.
pub fn World.traced(self, place: Int) -> (Link, Cause)? {
  if @status(place) != :faded { return none }
  route = links().filter(it => @feeds(it, place))
  if route.first_where(it => @is_blamed(it)) is some(link) { return (link, :shared_segment) }

  open = route.map(it => (it, @uncleared(it))).filter(it => it.1.has(place))
  (count, link) = open.map(it => (it.1.size, it.0)).max() else return (Link { place }, :conflict)
  if count >= 2 { return (link, :on_hold) }
  slipped = places().filter(it => @has_slipped(it, place))
  held = open.map(it => it.0).filter(it => slipped.any(witness => @feeds(it, witness)))
  if held.max() is some(nearest) { return (nearest, :on_hold) }
  (Link { place }, if place >= box_count { :household } else { :lone_box })
}

// The findings at a link, with the most urgent first.
pub fn World.causes(self, link: Link) -> List<Cause> {
  traced = places().filter(it => @feeds(link, it)).filter_map(it => @traced(it))
  Cause.all.filter(cause => traced.has((link, cause)))
}

pub fn World.look(self, link: Link) -> Glow {
  suspects = links().filter(it => {
    @leads_to(it, link) and (@is_blamed(it) or @traced(it.place) == (it, Cause.household))
  })

  if suspects.has(link) { return :suspect }
  if @is_lit(link) and @uncleared(link).is_empty() { return :clear }
  if @faded_beyond(link) == 0 { return :unknown }
  if suspects.is_empty() { :possible } else { :dimmed }
}

// It stays as a place that feeds nothing and has no readings, which plays no part. The others keep
// their histories, so its repairs still count for those that were beyond it.
fn World.remove(edit self, gone: Int) {
  @removed[gone] = places().filter(it => it != gone and @is_beyond(it, gone))
  @visits.retain(visit => visit.place != gone or visit.loss is none)
  for place in places() {
    if @feeders[place] == gone { @feeders[place] = @feeders[gone] }
  }
}

fn World.details(self, book: Logbook, place: Int) -> Details {
  Details { name: "Point {place}", feeder: @feeders[place].map(box => id_of(book, "Point {box}")) }
}

pub fn World.to_logbook(self) -> Logbook {
  var book = Logbook()
  book.settings.fade_limit = @fade_limit
  book.settings.recent_days = @recent_days
  for place in places() {
    _ = book.add_point(if place < box_count { :box } else { :home }, @details(book, place))
  }

  for visit in @visits {
    repair: Event = if visit.is_of_outputs { :outputs_repair } else { :repair }
    event: Event = if visit.loss is some(loss) { :reading(level_for(loss)) } else { repair }
    log_at(edit book, "Point {visit.place}", visit.age * age_step, visit.hour, event)
  }

  book
}

test "just the cables that the model blames are blamed" (
  picks: [u8; point_count],
  faded: [Bool; point_count],
  others: List<Visit>,
) {
  var world = World { feeders: [], visits: others }
  for place in 0..point_count {
    pick = Int(picks[place]) % (min(place, box_count) + 1)
    world.feeders.push(if pick == min(place, box_count) { none } else { pick })

    // Random visits alone would seldom add up to a shared fault.
    if faded[place] {
      world.visits.extend([Visit { place, age: 5, loss: 0 }, Visit { place, age: 1, loss: 3 }])
    }
  }

  book = world.to_logbook()
  found = diagnose(survey(book, today)).filter(finding => finding.cause == :shared_segment)
  for link in links() {
    expect found.any(it => it.at == link.segment(book)) == world.is_blamed(link)
  }
}

// Each limit is at an edge: exactly a loss or an age that visits have, or just past one.
const fade_limits: List<Decibels> = [0.1, 1, 1.01, 2, 2.01, 3]
const recent_limits: List<Int> = [1, 9, 10, 19, 20, 30, 365]

// Generated lists are mostly too short to add up to a fault, so this makes a busy world from a
// seed.
pub fn busy_world(seed: Int) -> World {
  var dice = random.new(seed)
  var world = World {
    feeders: [none],
    visits: [],
    shown: dice.below(4),
    fade_limit: fade_limits[dice.below(fade_limits.size)],
    recent_days: recent_limits[dice.below(recent_limits.size)],
  }

  for place in 1..point_count {
    world.feeders.push(if dice.below(8) == 0 { none } else { dice.below(min(place, box_count)) })
  }

  for place in 0..point_count {
    if dice.below(5) > 0 {
      world.visits.push(Visit { place, age: 5, loss: dice.below(2) })
    }
  }

  // Light beyond this cable is weak from this age on. Chance alone would seldom blame a shared one.
  (faulty, since) = (dice.below(box_count + 1), 2 + dice.below(3))
  for _ in 0..dice.below(40) {
    (place, age) = (dice.below(point_count), dice.below(6) - 1)
    least = if world.is_beyond(place, faulty) and age <= since { 3 } else { 0 }
    loss: Loss? = if dice.below(12) == 0 { none } else { least + dice.below(5 - least) }
    is_of_outputs = loss is none and place < box_count and dice.below(2) == 0
    world.visits.push(Visit { place, age, hour: dice.below(2), loss, is_of_outputs })
  }

  world
}

// Each point fades at a time of its own, if ever, and may be new or have had a repair. So a normal
// reading often clears a cable for some of them and not for the rest.
pub fn staggered_world(seed: Int) -> World {
  var dice = random.new(seed)
  var world = World { feeders: [none], visits: [], recent_days: [20, 30, 365][dice.below(3)] }
  for place in 1..point_count { world.feeders.push(dice.below(min(place, box_count))) }
  for place in 0..point_count {
    (first_read, faded_from, repaired_at) =
      (5 - dice.below(8) / 3, dice.below(8) - 3, dice.below(12))
    for age in reverse 0..=first_read {
      if age == repaired_at { world.visits.push(Visit { place, age, loss: none }) }
      if age < first_read and dice.below(2) == 0 { continue }
      loss: Loss = if age <= faded_from { 2 + dice.below(3) } else { dice.below(2) }
      world.visits.push(Visit { place, age, loss })
    }
  }

  world
}

// Losses are close together, so a normal point has often slipped with one faded point and not with
// another. Boxes lose less than homes, so their outputs are often in question.
pub fn slipping_world(seed: Int) -> World {
  var dice = random.new(seed)
  var world = World { feeders: [none], visits: [], fade_limit: fade_limits[3 + dice.below(3)] }
  for place in 1..point_count { world.feeders.push(dice.below(min(place, box_count))) }
  for place in 0..point_count {
    world.visits.push(Visit { place, age: 5, loss: 0 })
    if dice.below(4) == 0 { continue }
    losses = if place < box_count { [0, 0, 0, 1, 2] } else { [1, 2, 3, 4, dice.below(5)] }
    world.visits.push(Visit {
      place,
      age: [0, 0, 1, 1, 2][dice.below(5)],
      loss: losses[dice.below(5)],
    })
  }

  world
}

// One world of each of those three kinds.
pub fn worlds_from(seed: Int) -> List<World> {
  [busy_world(seed), staggered_world(seed), slipping_world(seed)]
}

// Any number will do for `kind`.
pub fn world_of_kind(seed: Int, kind: Int) -> World {
  worlds = worlds_from(seed)
  worlds[kind % worlds.size]
}

// Some points begin with a weak reading, so that a later one is a gain.
pub fn gaining_world(seed: Int) -> World {
  var dice = random.new(seed)
  var world = world_of_kind(seed, seed)
  for place in places() {
    first = world.visits.find_where(it => it.place == place) else continue
    if dice.below(2) == 0 { world.visits[first].loss = 4 }
  }

  world
}

fn expect_agreement(world: World, book: Logbook) {
  all = survey(book, days_ago(world.shown * age_step))
  found = diagnose(all)
  for place in places().filter(it => not world.removed.has(it)) {
    it = standing_at(all, id_of(book, "Point {place}"))
    expect it.status == world.status(place)
    expect it.baseline == world.baseline(place)
    expect it.recent_change() == world.recent_change(place)
    expect it.shortfall == world.shortfall(place)
    expect it.doubt.map(reading => (reading.level, reading.date, reading.change()))
      == world.doubt(place)
        .map(((level, age, gain)) => (level, days_ago(age * age_step), some(gain)))
    expect glow_into(it.point, all, found) == world.look(Link { place })
  }

  for link in links().filter(it => not world.removed.has(it.place)) {
    here = found.filter(finding => finding.at == link.segment(book))
    expect here.map(finding => finding.cause).sorted_by(cause => Int(cause)) == world.causes(link)
  }
}

test "every status, finding and look is the model's, on any day and with any limits" (seed: u32) {
  world = busy_world(seed)
  expect_agreement(world, world.to_logbook())
}

test "they're the model's too when each point fades at a time of its own" (seed: u32) {
  world = staggered_world(seed)
  expect_agreement(world, world.to_logbook())
}

test "they're the model's too when points slip together" (seed: u32) {
  world = slipping_world(seed)
  expect_agreement(world, world.to_logbook())
}

test "they're the model's too when points gain light" (seed: u32) {
  world = gaining_world(seed)
  expect_agreement(world, world.to_logbook())
}

// A page is slow to open, so it's tried with only this many seeds.
pub const first_seeds = 24

fn first_worlds() -> List<World> {
  List.filled_by(first_seeds, seed => worlds_from(seed)).flat_map(worlds => worlds)
}

test "the first few worlds reach every status, finding and look" {
  var statuses = Set<Status>(), causes = Set<(Bool, Cause)>(), looks = Set<Glow>()
  for world in first_worlds() {
    expect_agreement(world, world.to_logbook())
    for place in places() {
      statuses.add(world.status(place))
      looks.add(world.look(Link { place }))
    }

    for link in links() {
      for cause in world.causes(link) { causes.add((link.is_outputs, cause)) }
    }
  }

  // Outputs can only be blamed or on hold.
  expect (statuses.size, causes.size, looks.size)
    == (Status.all.size, Cause.all.size + 2, Glow.all.size)
}

type Correction = erase(pick: u8) | move(home: u8, box: u8?)

test "they still agree as entries are erased and homes are moved" (
  seed: u32,
  corrections: [Correction; 4],
) {
  var world = busy_world(seed)
  var book = world.to_logbook()
  var ids = book.entries.map(entry => entry.id).sorted()
  for correction in corrections {
    match correction {
      :erase(pick) => if not ids.is_empty() {
        visit = Int(pick) % ids.size
        world.visits.remove(visit)
        book.erase(ids.remove(visit))
      }
      :move(home, box) => {
        place = box_count + Int(home) % (point_count - box_count)
        world.feeders[place] = box.map(pick => Int(pick) % box_count)
        book.correct_point(point_named(book, "Point {place}"), world.details(book, place))
      }
    }

    expect_agreement(world, book)
  }
}

test "they still agree as boxes and homes are removed" (seed: u32, picks: [Place; 3]) {
  var world = world_of_kind(seed, seed)
  var book = world.to_logbook()
  for gone in [picks[0] % box_count, picks[1], picks[2]] {
    if world.removed.has(gone) { continue }
    world.remove(gone)
    remove_named(edit book, "Point {gone}")
    expect_agreement(world, book)
    expect book.has_distinct_ids() and book.network.points.size == point_count - world.removed.size
    for _, point in book.network.points {
      place = places().first_where(it => point.name == "Point {it}") else panic("it's a place")
      expect point.feeder() == world.details(book, place).feeder
    }
  }
}
