import ./samples

// This comes down 460 mm from the counter, in the middle of the stall.
const lob = Aim { arc: 70, strength: 30 }

fn Flight.hit(self, surface: Surface) -> Bool { @knocks.any(knock => knock.surface == surface) }

test "a high toss bounces, and stays at its target" {
  flight = fly(lob, 0, [])
  expect flight.end() == Spot { x: 0, y: 460 }
  expect flight.knocks.size >= 2 and flight.knocks.all(knock => knock.surface == :ground)
}

test "a knock is heard in the frame that it happens in, and only then" {
  flight = fly(lob, 0, [])
  first = flight.knocks[0]
  expect flight.loudest_knock(0.0, first.seconds) is none
  expect flight.loudest_knock(first.seconds, 9.0) == first
}

test "the lower the arc, the further it skids" {
  ends = [65, 55, 45, 30].map(arc => fly(Aim { ..lob, arc }, 0, []).end().y)
  expect 480 < ends[0] < ends[1] < ends[2] < ends[3] and ends[3] > 800
}

test "the breeze carries a hoop its own way, and a high one furthest" {
  expect fly(lob, -3, []).end().x < fly(lob, -1, []).end().x < 0 < fly(lob, 2, []).end().x
  expect fly(Aim { ..lob, arc: 75 }, 2, []).end().x > fly(Aim { ..lob, arc: 55 }, 2, []).end().x
}

test "a hoop drops cleanly over a bottle at its center" {
  flight = fly(lob, 0, [Spot { x: 0, y: 460 }])
  expect flight.end() == Spot { x: 0, y: 460 } and not flight.hit(:neck(0))
}

test "a hoop that comes down on a neck is knocked off its line" {
  flight = fly(lob, 0, [Spot { x: 230, y: 420 }])
  expect flight.knocks[0].surface == :neck(0) and flight.end().x > 35
}

test "a low toss is stopped by a bottle that a high one clears" {
  in_the_way = [Spot { x: 0, y: 130 }]
  expect not fly(Aim { arc: 30, strength: 80 }, 0, in_the_way).knocks[0].surface is :ground
  expect fly(Aim { arc: 70, strength: 80 }, 0, in_the_way).knocks[0].surface is :ground
}

test "a hoop that's too narrow for two bottles wedges, and springs free" {
  pair = [Spot { x: -205, y: 460 }, Spot { x: 205, y: 460 }]
  flight = fly(Aim { ..lob, arc: 75 }, 0, pair)
  expect flight.was_wedged
    and resting_spot(flight.end(), pair) is some(spot)
    and spot.distance_squared(flight.end()) <= 25
}

// The game would move a hoop that ended in a bottle, but the player would see it jump.
test "every toss moves smoothly, and stops on the floor where it may lie" (
  aim: Aim,
  breeze: Breeze,
) {
  flight = fly(aim, breeze, samples.spots)
  for step in 1..flight.poses.size {
    center = flight.poses[step].center
    expect (center - flight.poses[step - 1].center).length() < 10.0 and center.z > 5.0
  }

  expect flight.poses.size <= most_steps and flight.pose_at(flight.seconds()).center.z < 8.0
  expect resting_spot(flight.end(), samples.spots) is some(spot)
    and spot.distance_squared(flight.end()) <= 25
}
