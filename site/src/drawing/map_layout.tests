import ../rules/network { Details, Kind }

// Each step adds a box or a home, and picks one of the boxes so far, or the head end, to feed it.
fn grow(steps: [(Bool, u8)]) -> Network {
  var grown = Network(), feeders: List<PointId?> = [none]
  for i, (is_box, pick) in steps {
    details = Details { name: "Point {i}", feeder: feeders[Int(pick) % feeders.size] }
    id = grown.add(if is_box { :box } else { :home }, details)
    if is_box { feeders.push(id) }
  }

  grown
}

test "every point has room of its own on the map" (steps: List<(Bool, u8)>, shape: Shape) {
  layout = lay_out(grow(steps), shape)
  expect layout.spots.map(spot => spot.id).sorted() == grow(steps).points.keys()
  for i, spot in layout.spots {
    expect 0 < spot.at.x <= layout.width - 45 and 0 < spot.at.y <= layout.height - 50
    for other in layout.spots[..i] {
      expect (spot.at.x - other.at.x).abs() >= 90 or (spot.at.y - other.at.y).abs() >= 70
    }
  }
}

// What the map draws for a point, from its middle: its marker with its labels, and the Read next
// bubble. A box may have one more label, about its outputs.
pub fn marker_area(kind: Kind) -> Area {
  if kind == :box {
    Area { x: -54, y: -20, width: 108, height: 84 }
  } else {
    Area { x: -44, y: -20, width: 88, height: 72 }
  }
}

pub const bubble_area = Area { x: -38, y: -42, width: 76, height: 22 }

fn are_apart(a: Area, a_at: Position, b: Area, b_at: Position) -> Bool {
  (x, y) = (b_at.x + b.x - a_at.x - a.x, b_at.y + b.y - a_at.y - a.y)
  x >= a.width or -x >= b.width or y >= a.height or -y >= b.height
}

test "a bubble at any point is on the map, and covers no point" (
  steps: List<(Bool, u8)>,
  shape: Shape,
) {
  grown = grow(steps)
  layout = lay_out(grown, shape)
  for spot in layout.spots {
    expect spot.at.y + bubble_area.y >= 0
    expect are_apart(bubble_area, spot.at, marker_area(:box), layout.head_end)
    for other in layout.spots {
      expect are_apart(bubble_area, spot.at, marker_area(grown.points[other.id].kind), other.at)
    }
  }
}

test "every cable runs from a point's feeder to the point" (steps: List<(Bool, u8)>, shape: Shape) {
  grown = grow(steps)
  layout = lay_out(grown, shape)
  for spot in layout.spots {
    point = grown.points[spot.id]
    from = layout.spots.first_where(it => it.id == point.feeder())?.at else layout.head_end
    expect spot.cable.starts_with("M{from.x} {from.y} ")
    expect spot.cable.ends_with(if point.kind == :box { "H{spot.at.x}" } else { "V{spot.at.y}" })
  }
}

test "a branch covers the markers beyond its cable or outputs, and touches no other" (
  steps: List<(Bool, u8)>,
  shape: Shape,
) {
  grown = grow(steps)
  layout = lay_out(grown, shape)
  marker_radius = 15
  for segment in Set.of(grown.points.values().flat_map(it => it.segments())) {
    area = layout.area_beyond(grown, segment) else panic("it has a point beyond it")
    for spot in layout.spots {
      (x, y) = (spot.at.x - area.x, spot.at.y - area.y)
      depth = min(min(x, area.width - x), min(y, area.height - y))
      expect if grown.points[spot.id].is_beyond(segment) {
        depth > marker_radius
      } else {
        depth < -marker_radius
      }
    }
  }
}
