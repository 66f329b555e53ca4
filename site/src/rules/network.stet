// The tree of junction boxes and homes. Every point is fed by exactly one cable, so a cable is
// known by the id of the point that it leads into.
import json { Json }
import ./same_name { Typed }

pub type PointId = Int
pub type Name = Text where not it.is_blank(), "can't be blank"

pub table Kind | label: Str {
  box          | "Junction box"
  home         | "Home"
}

// `upstream` has the boxes that the light passes on its way here, from the head end onward.
pub data Point { key id: PointId, kind: Kind, name: Name, address: Text, upstream: List<PointId> }

// The cables that carry this point's light, from the head end to its own.
pub fn Point.route(self) -> List<PointId> { @upstream + [@id] }

// A place where a fault can be: the cable into a point, or a box's outputs. Those are whatever its
// branches share after the place where it's read, such as its splitter.
pub type Segment = cable(PointId) | outputs(PointId)

// The point that the cable leads into, or the box that has the outputs.
pub fn Segment.point(self) -> PointId {
  match self {
    :cable(id) | :outputs(id) => id
  }
}

// The point at a cable's far end is beyond it too, since its light has crossed the whole cable. A
// box isn't beyond its own outputs.
pub fn Point.is_beyond(self, segment: Segment) -> Bool {
  claim if segment is :cable(id) { result == @route().has(id) }

  match segment {
    :cable(id) => @id == id or @upstream.has(id)
    :outputs(box) => @upstream.has(box)
  }
}

// All that this point is beyond, from the head end to its own cable.
pub fn Point.segments(self) -> List<Segment> {
  claim every segment: Segment { result.has(segment) == @is_beyond(segment) }

  @upstream.flat_map(box => [Segment.cable(box), Segment.outputs(box)]) + [Segment.cable(@id)]
}

// The box that feeds this point, or none if the head end does.
pub fn Point.feeder(self) -> PointId? { @upstream.last() }

pub type Refusal = name_taken | no_such_point | not_a_box | box_in_use

pub type Network { pub readonly points: Map<PointId, Point> = Map(), next_id: PointId = 1 }
  claim every id, point in @points { point.id == id and id < @next_id }
  // Every point's way back to the head end is that of the box that feeds it, so there are no loops.
  claim every _, point in @points { is_attached(point, @points) }

pub Network is Json

fn is_attached(point: Point, points: Map<PointId, Point>) -> Bool {
  feeder = point.feeder() else return true
  points.get(feeder) is some(box) and box.kind == :box and point.upstream == box.route()
}

// All the rules speak of "beyond", so this says what it means without the help of `route`.
pub proof fn beyond_follows_the_feeder(network: Network, point: Point, id: PointId) {
  require network.points.get(point.id) == point

  spec is_fed_through =
    point.upstream.last() is some(box) and network.points[box].is_beyond(:cable(id))
  claim point.is_beyond(:cable(id)) == (point.id == id or is_fed_through)
  claim point.is_beyond(:outputs(id)) == is_fed_through
}

// Whatever is beyond a point is beyond every cable that leads to
// that point too, and nothing else is beyond a home.
pub proof fn beyond_follows_the_tree(network: Network, id: PointId, cable: PointId) {
  require network.points.get(id) is some(point) and point.is_beyond(:cable(cable))

  spec far = network.points[id]
  claim network.points.get(cable) is some(near)
    and (id == cable or near.kind == :box)
    and every earlier in near.upstream { far.upstream.has(earlier) }

  decreases network.points[id].upstream.size

  if id != cable and far.feeder() is some(feeder) {
    beyond_follows_the_tree(network, feeder, cable)
  }
}

// A box is nearer the head end than all that's beyond its outputs, so it's never beyond them
// itself.
pub proof fn outputs_lead_away(network: Network, id: PointId, box: PointId) {
  require network.points.get(id) is some(point) and point.is_beyond(:outputs(box))

  spec far = network.points[id]
  claim network.points.get(box) is some(near) and near.upstream.size < far.upstream.size

  decreases network.points[id].upstream.size

  if far.feeder() is some(feeder) and feeder != box { outputs_lead_away(network, feeder, box) }
}

// Whatever is beyond a box's outputs is beyond the cable into just one of the points that it feeds.
pub proof fn one_branch_leads_there(network: Network, id: PointId, box: PointId) {
  require network.points.has(id)

  spec far = network.points[id]
  claim if far.is_beyond(:outputs(box)) {
    any near, point in network.points { point.feeder() == box and far.is_beyond(:cable(near)) }
  }

  claim every near, point in network.points {
    if point.feeder() == box and far.is_beyond(:cable(near)) {
      far.is_beyond(:outputs(box))
        and point.upstream.size <= far.upstream.size
        and (far.upstream + [id])[point.upstream.size] == near
    }
  }

  claim every a, first in network.points {
    every b, second in network.points {
      if first.feeder() == box and second.feeder() == box {
        a == b or not (far.is_beyond(:cable(a)) and far.is_beyond(:cable(b)))
      }
    }
  }

  decreases network.points[id].upstream.size

  if far.feeder() is some(feeder) { one_branch_leads_there(network, feeder, box) }
}

pub fn Network.new() -> Network { Network {} }

pub fn Network.name_of(self, id: PointId) -> Str {
  (@points.get(id) else panic("the id comes from this network")).name
}

// The points that a box feeds directly. With none, it's those that the head end feeds.
pub fn Network.fed_by(self, feeder: PointId?) -> List<Point> {
  claim result == @points.values().filter(point => point.upstream.last() == feeder)

  var found = List<Point>()
  for _, point in @points {
    if point.feeder() == feeder { found.push(point) }
  }

  found
}

// The point that already has this name. Case and accents are ignored, so that "Joao" and "João"
// can't be two homes.
pub fn Network.named(self, name: Str) -> PointId? {
  wanted = Typed(name)
  for id, point in @points {
    if wanted.clashes_with(point.name) { return id }
  }

  none
}

// The point that a person means by `typed`, having last picked `picked`. A backup may repeat a
// name, and then only a pick can tell those points apart.
pub fn Network.meant_by(self, typed: Str, picked: PointId?) -> PointId? {
  if picked is some(id) and @points.get(id) is some(point) and point.name == typed { return id }
  wanted = Typed(typed)
  [only] = @points.values().filter(it => wanted.means(it.name)) else return none
  only.id
}

fn Network.route_through(self, feeder: PointId?) -> List<PointId> {
  id = feeder else return []
  box = @points.get(id) else fail Refusal.no_such_point
  if box.kind != :box { fail Refusal.not_a_box }
  box.route()
}

pub fn Network.is_feeder(self, id: PointId) -> Bool {
  @points.any((_, point) => point.feeder() == id)
}

// What a person says about a point, and may correct later.
pub data Details { name: Name, address: Text = "", feeder: PointId? = none }

pub spec fn has_details(point: Point, details: Details) -> Bool {
  point.name == details.name
    and point.address == details.address
    and point.upstream.last() == details.feeder
}

pub fn Network.add(edit self, kind: Kind, details: Details) -> PointId {
  claim every id, point in old @points { @points.get(id) == point }
  claim if succeeds {
    @points.get(result) is some(added) and added.kind == kind and has_details(added, details)
  }

  if @named(details.name) is not none { fail Refusal.name_taken }
  upstream = @route_through(details.feeder)
  id = @next_id
  @points[id] = Point { id, kind, name: details.name, address: details.address, upstream }
  @next_id += 1
  id
}

pub spec fn may_correct(network: Network, id: PointId, details: Details) -> Bool {
  network.points.get(id) is some(point)
    and (network.named(details.name) else id) == id
    and (details.feeder == point.feeder()
      or every _, other in network.points { other.feeder() != id })
    and if details.feeder is some(box) { box != id and network.points.get(box)?.kind == :box }
}

pub spec fn is_corrected(before: Network, after: Network, id: PointId, details: Details) -> Bool {
  after.points.get(id) is some(point)
    and point.kind == before.points.get(id)?.kind
    and has_details(point, details)
    and every other: PointId {
      other == id or after.points.get(other) == before.points.get(other)
    }
}

// A box can only be moved while it feeds nothing.
pub fn Network.correct(edit self, id: PointId, details: Details) {
  claim every other, _ in old @points { @points.has(other) }
  claim succeeds == may_correct(old self, id, details)
  claim if succeeds { is_corrected(old self, self, id, details) } else { identical(self, old self) }

  point = copy (@points.get(id) else fail Refusal.no_such_point)
  if @named(details.name) is some(other) and other != id { fail Refusal.name_taken }
  if details.feeder == id { fail Refusal.not_a_box }
  if details.feeder != point.feeder() and @is_feeder(id) { fail Refusal.box_in_use }
  upstream = @route_through(details.feeder)
  @points[id] = Point { ..point, name: details.name, address: details.address, upstream }
}

// The point has gone, and what it fed directly has its feeder. Every other point is as it was, and
// is beyond the same of what's left.
pub spec fn is_bypassed(before: Network, after: Network, id: PointId) -> Bool {
  before.points.get(id) is some(removed)
    and (every other: PointId {
      after.points.has(other) == (other != id and before.points.has(other))
    })
    and every other, now in after.points {
      was = before.points[other]
      feeder = if was.feeder() == id { removed.feeder() } else { was.feeder() }
      now.kind == was.kind
        and has_details(now, Details { name: was.name, address: was.address, feeder })
        and now.upstream == was.upstream.filter(box => box != id)
    }
}

fn Point.bypassing(self, box: PointId) -> Point {
  Point { ..self, upstream: @upstream.filter(other => other != box) }
}

pub fn Network.remove(edit self, id: PointId) {
  require @points.has(id)
  claim is_bypassed(old self, self, id)

  var points = Map<PointId, Point>()
  for other, point in @points {
    invariant every key: PointId {
      points.get(key)
        == if key == id or _rest.has(key) { none } else { @points.get(key)?.bypassing(id) }
    }

    if other != id { points[other] = point.bypassing(id) }
  }

  prove every other, point in points {
    is_attached(point, points)
      and point.feeder()
        == if @points[other].feeder() == id {
          @points[id].feeder()
        } else {
          @points[other].feeder()
        }
  } by {
    bypass_follows_the_feeder(self, other, id)
  }

  @points = points
}

proof fn bypass_follows_the_feeder(network: Network, id: PointId, removed: PointId) {
  require network.points.has(id) and network.points.has(removed)

  spec was = network.points[id]
  spec feeder = if was.feeder() == removed {
    network.points[removed].feeder()
  } else {
    was.feeder()
  }

  claim feeder != removed
  claim was.bypassing(removed).upstream
    == if feeder is some(box) { network.points[box].bypassing(removed).route() } else { [] }
}
