import ../rules/network { Details }

// Each step adds a box or a home, and picks one of the boxes so far, or the head end, to feed it.
fn grow(steps: [(Bool, u8)]) -> Network {
  var grown = Network(), feeders: List<PointId?> = [none]
  for i, (is_box, pick) in steps {
    details = Details { name: "Point {i}", feeder: feeders[Int(pick) % feeders.size] }
    id = grown.add(if is_box { :box } else { :home }, details)
    if is_box { feeders.push(id) }
  }

  grown
}

test "every point has room of its own on the map" (steps: List<(Bool, u8)>, shape: Shape) {
  layout = lay_out(grow(steps), shape)
  expect layout.spots.map(spot => spot.id).sorted() == grow(steps).points.keys()
  for i, spot in layout.spots {
    expect 0 < spot.at.x <= layout.width - 45 and 0 < spot.at.y <= layout.height - 50
    for other in layout.spots[..i] {
      expect (spot.at.x - other.at.x).abs() >= 90 or (spot.at.y - other.at.y).abs() >= 70
    }
  }
}

test "every cable runs from a point's feeder to the point" (steps: List<(Bool, u8)>, shape: Shape) {
  grown = grow(steps)
  layout = lay_out(grown, shape)
  for spot in layout.spots {
    point = grown.points[spot.id]
    from = layout.spots.first_where(it => it.id == point.feeder())?.at else layout.head_end
    expect spot.cable.starts_with("M{from.x} {from.y} ")
    expect spot.cable.ends_with(if point.kind == :box { "H{spot.at.x}" } else { "V{spot.at.y}" })
  }
}

test "a branch covers the markers beyond its cable or outputs, and touches no other" (
  steps: List<(Bool, u8)>,
  shape: Shape,
) {
  grown = grow(steps)
  layout = lay_out(grown, shape)
  marker_radius = 15
  for segment in Set.of(grown.points.values().flat_map(it => it.segments())) {
    area = layout.area_beyond(grown, segment) else panic("it has a point beyond it")
    for spot in layout.spots {
      (x, y) = (spot.at.x - area.x, spot.at.y - area.y)
      depth = min(min(x, area.width - x), min(y, area.height - y))
      expect if grown.points[spot.id].is_beyond(segment) {
        depth > marker_radius
      } else {
        depth < -marker_radius
      }
    }
  }
}
