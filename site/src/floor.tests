const middle = Spot { x: 0, y: 500 }

test "a bottle that touches the tube is neither inside nor outside" {
  expect surrounds(middle, Spot { x: 194, y: 500 })
  expect misses(middle, Spot { x: 286, y: 500 })
  for x in 195..=285 { expect not can_rest(middle, [Spot { x, y: 500 }]) }
}

test "distance is measured on the slant" {
  expect surrounds(middle, Spot { x: -116, y: 656 })
  expect not surrounds(middle, Spot { x: -117, y: 656 })
}

test "a hoop can't lie in a wall" {
  expect can_rest(Spot { x: -393, y: 247 }, []) and can_rest(Spot { x: 393, y: 853 }, [])
  for (x, y) in [(-394, 500), (394, 500), (0, 246), (0, 854)] {
    expect not can_rest(Spot { x, y }, [])
  }
}

test "a hoop that just overlaps a bottle is moved no further than it has to be" {
  spot = resting_spot(middle, [Spot { x: 197, y: 500 }]) else panic("there's room")
  expect spot.x == 3 and (spot.y - 500).abs() <= 3
}

test "a hoop finds room among any three bottles" (wanted: Spot, a: Spot, b: Spot, c: Spot) {
  expect resting_spot(wanted, [a, b, c]) is not none
}
