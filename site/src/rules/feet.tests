const east = Vector { x: 1000 }

fn stance_at(x: Int) -> Feet { Feet.around(Vector { x }, east, 25 * cm) }

test "feet stay planted if they're near enough" {
  var feet = stance_at(0)
  feet.shuffle(stance_at(6 * cm), 3 * cm)
  expect feet == stance_at(0)
}

test "feet reach a new stance one at a time" {
  var feet = stance_at(0)
  for _ in 0..80 {
    feet.shuffle(stance_at(90 * cm), 3 * cm)
    expect feet.planted_count() >= 1
  }

  expect feet == stance_at(90 * cm)
}

test "a foot over the edge is out only once it's planted" {
  var feet = Feet { left: Vector { x: 240 * cm }, right: Vector {}, footing: :stepping(:left, 1) }
  expect not feet.are_out()
  feet.shuffle(copy feet, 0)
  expect feet.are_out()
}

test "feet that are kept in the ring brace against the straw" {
  feet = stance_at(300 * cm).kept_in_ring()
  expect feet.are_braced() and not feet.are_out()
  expect not stance_at(150 * cm).are_braced()
}
