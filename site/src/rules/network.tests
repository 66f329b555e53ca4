import json

// A trunk box feeds a street box, which feeds one home. Their ids are 1, 2 and 3.
fn chain() -> Network {
  var network = Network()
  trunk = network.add(:box, Details { name: "Trunk" })
  street = network.add(:box, Details { name: "Street", feeder: trunk })
  _ = network.add(:home, Details { name: "João", feeder: street })
  network
}

fn names_beyond(network: Network, segment: Segment) -> List<Text> {
  network.points.values().filter(point => point.is_beyond(segment)).map(point => "{point.name}")
}

test "a cable has its own point beyond it, and all that this feeds" {
  expect names_beyond(chain(), :cable(1)) == ["Trunk", "Street", "João"]
  expect names_beyond(chain(), :cable(2)) == ["Street", "João"]
  expect names_beyond(chain(), :cable(3)) == ["João"]
}

test "all that a box feeds is beyond its outputs, and the box isn't" {
  expect names_beyond(chain(), :outputs(1)) == ["Street", "João"]
  expect names_beyond(chain(), :outputs(2)) == ["João"]
  expect chain().points[2].segments() == [:cable(1), :outputs(1), :cable(2)]
}

test "a point needs a name of its own, and only a box can feed it" {
  var network = chain()
  expect network.add(:home, Details { name: "joao" }) fails Refusal.name_taken
  expect network.add(:home, Details { name: "Ana", feeder: 3 }) fails Refusal.not_a_box
  expect network.add(:home, Details { name: "Ana", feeder: 9 }) fails Refusal.no_such_point
  expect network.correct(3, Details { name: "Street" }) fails Refusal.name_taken
  expect network == chain()
}

test "a home can move, but a box can't while it feeds something" {
  var network = chain()
  expect network.correct(2, Details { name: "Street" }) fails Refusal.box_in_use
  network.correct(2, Details { name: "Avenue", feeder: 1 })
  network.correct(3, Details { name: "João", feeder: 1 })
  expect network.fed_by(1).map(point => "{point.name}") == ["Avenue", "João"]
  expect network.correct(2, Details { name: "Avenue", feeder: 2 }) fails Refusal.not_a_box
}

test "a removed point's id isn't used again" {
  var network = chain()
  network.remove(3)
  expect network.add(:home, Details { name: "João" }) == 4
}

fn routes(network: Network) -> List<List<PointId>> { network.points.values().map(it => it.route()) }

test "a box that's removed drops out of every route" {
  var network = chain()
  (id, expected) = each((2, "[[1],[1,3]]"), (1, "[[2],[2,3]]"))
  network.remove(id)
  expect json.encode(routes(network)) == expected
  expect json.try_decode<Network>(json.encode(network)) == network
}

test "a saved network with a loop isn't read" {
  saved = json.encode(chain())
  expect json.try_decode<Network>(saved) == chain()
  expect json.try_decode<Network>(saved.replace(`"upstream":[]`, `"upstream":[2]`)) is none
}
