// Places the network on the map. Light runs from left to right, and a box's homes stand in rows
// like streets, each with a drop of its own that comes in overhead.
import ../rules/network { Network, Point, PointId, Segment }
import ./map_sizes {
  branch_above, branch_below, branch_beside, bubble_room, drop_length, home_spacing, right_margin,
  row_height, top_margin,
}

const drop_gap = 4
const head_end_x = 48
const least_rows = 2

// Each `box_spacing` has to keep a box's bubble clear of the labels of the box that feeds it.
// A small network is given `least_width` anyway, or it would be blown up to fill the frame.
pub table Shape | homes_in_row: Int | box_spacing: Int | least_width: Int {
  wide          | 5                 | 150              | 880
  narrow        | 3                 | 96               | 480
}

pub data Position { x: Int, y: Int }

// `cable` is an SVG path, from whatever feeds the point.
pub data Spot { key id: PointId, at: Position, cable: Text }

pub data Layout { width: Int, height: Int, head_end: Position, spots: List<Spot> }

type Placer {
  shape: Shape,
  spots: List<Spot> = [],
  next_y: Int = top_margin,
  // The x of whatever feeds the row just above, if that's a row of homes.
  street_start: Int? = none,
}

fn Placer.next_row(edit self, street_start: Int? = none) -> Int {
  @street_start = street_start
  @next_y += row_height
  @next_y - row_height
}

// Homes hang below their row, where a box on the next one would have its Read next bubble.
fn Placer.leave_room_above(edit self, x: Int) {
  if @street_start is some(start) and start < x {
    @next_y += bubble_room
    @street_start = none
  }
}

// Places all that a box or the head end feeds, and returns its own position, which is level with
// the middle of them.
fn Placer.place(edit self, network: Network, feeder: PointId?, x: Int) -> Position {
  @leave_room_above(x)
  (homes_in_row, box_spacing) = (@shape.homes_in_row, @shape.box_spacing)
  fed = network.fed_by(feeder)
  homes = fed.filter(point => point.kind == :home)
  var streets = List<Int>(), boxes = List<(PointId, Position)>()
  for _ in 0..homes.size.ceil_div(homes_in_row) { streets.push(@next_row(street_start: x)) }
  for box in fed.filter(point => point.kind == :box) {
    boxes.push((box.id, @place(network, box.id, x + box_spacing)))
  }

  lines = streets + boxes.map(((_, at)) => at.y)
  top = lines.first() else @next_row()
  from = Position { x, y: (top + (lines.last() else top)) / 2 }

  for (id, at) in boxes {
    @spots.push(Spot { id, at, cable: "{bend(from, at.y, box_spacing - 20)} H{at.x}" })
  }

  for row, y in streets {
    street = homes[row * homes_in_row..min(homes.size, (row + 1) * homes_in_row)]
    @place_street(street, from, y)
  }

  from
}

// The drop to the farthest home runs on top, so that no two cross.
fn Placer.place_street(edit self, homes: [Point], from: Position, y: Int) {
  for i, home in homes {
    at = Position { x: from.x + 112 + i * home_spacing, y: y + drop_length }
    line = y + (homes.size - 1) * drop_gap / 2 - i * drop_gap
    cable = "{bend(from, line, 80)} H{at.x - 10} q10 0 10 10 V{at.y}"
    @spots.push(Spot { id: home.id, at, cable })
  }
}

fn bend(from: Position, to_y: Int, length: Int) -> Text {
  // It turns late, to stay clear of the label below the box.
  middle = from.x + length * 2 / 3
  "M{from.x} {from.y} C{middle + 20} {from.y} {middle - 20} {to_y} {from.x + length} {to_y}"
}

pub fn lay_out(network: Network, shape: Shape) -> Layout {
  var placer = Placer { shape }
  head_end = placer.place(network, none, head_end_x)
  rightmost = placer.spots.map(spot => spot.at.x).max() else 0
  Layout {
    width: max(shape.least_width, rightmost + right_margin),
    height: max(top_margin + least_rows * row_height, placer.next_y) + 16,
    head_end,
    spots: placer.spots.sorted_by(spot => (spot.at.y, spot.at.x)),
  }
}

pub data Area { x: Int, y: Int, width: Int, height: Int }

pub spec fn is_inside(at: Position, area: Area) -> Bool {
  area.x < at.x < area.x + area.width and area.y < at.y < area.y + area.height
}

// The rectangle around the points beyond a segment, with room for their labels.
pub fn Layout.area_beyond(self, network: Network, segment: Segment) -> Area? {
  claim every spot in @spots {
    if network.points.get(spot.id) is some(point) and point.is_beyond(segment) {
      result is some(area) and is_inside(spot.at, area)
    }
  }

  inside = @spots.filter(spot => network.points[spot.id].is_beyond(segment))
  (xs, ys) = (inside.map(spot => spot.at.x), inside.map(spot => spot.at.y))
  (x, y) = (try xs.min() - branch_beside, try ys.min() - branch_above)
  Area { x, y, width: try xs.max() + branch_beside - x, height: try ys.max() + branch_below - y }
}
