import fnv
import random
import ./dealer { Round, deal }
import ./samples

// This comes down 460 mm from the counter, in the middle of the stall.
const lob = Aim { arc: 70, strength: 30 }

fn Flight.hit(self, surface: Surface) -> Bool { @knocks.any(knock => knock.surface == surface) }

test "a high toss bounces, and stays at its target" {
  flight = fly(lob, 0, [])
  expect flight.end() == Spot { x: 0, y: 460 }
  expect flight.knocks.size >= 2 and flight.knocks.all(knock => knock.surface == :ground)
}

test "a knock is heard in the frame that it happens in, and only then" {
  flight = fly(lob, 0, [])
  first = flight.knocks[0]
  expect flight.loudest_knock(0.0, first.seconds) is none
  expect flight.loudest_knock(first.seconds, 9.0) == first
}

test "the lower the arc, the further it skids" {
  ends = [65, 55, 45, 30].map(arc => fly(Aim { ..lob, arc }, 0, []).end().y)
  expect 480 < ends[0] < ends[1] < ends[2] < ends[3] and ends[3] > 800
}

test "the breeze carries a hoop its own way, and a high one furthest" {
  expect fly(lob, -3, []).end().x < fly(lob, -1, []).end().x < 0 < fly(lob, 2, []).end().x
  expect fly(Aim { ..lob, arc: 75 }, 2, []).end().x > fly(Aim { ..lob, arc: 55 }, 2, []).end().x
}

test "a hoop drops cleanly over a bottle at its center" {
  flight = fly(lob, 0, [Spot { x: 0, y: 460 }])
  expect flight.end() == Spot { x: 0, y: 460 } and not flight.hit(:neck(0))
}

test "a hoop that comes down on a neck is knocked off its line" {
  flight = fly(lob, 0, [Spot { x: 230, y: 420 }])
  expect flight.knocks[0].surface == :neck(0) and flight.end().x > 35
}

test "a low toss is stopped by a bottle that a high one clears" {
  in_the_way = [Spot { x: 0, y: 130 }]
  expect not fly(Aim { arc: 30, strength: 80 }, 0, in_the_way).knocks[0].surface is :ground
  expect fly(Aim { arc: 70, strength: 80 }, 0, in_the_way).knocks[0].surface is :ground
}

test "a hoop that's too narrow for two bottles wedges, and springs free" {
  pair = [Spot { x: -205, y: 460 }, Spot { x: 205, y: 460 }]
  flight = fly(Aim { ..lob, arc: 75 }, 0, pair)
  expect flight.was_wedged
    and resting_spot(flight.end(), pair) is some(spot)
    and spot.distance_squared(flight.end()) <= 25
}

// Whether the tube is deeper in a wall, or in a bottle below its shoulder, than its own thickness.
fn is_buried(center: Vector, bottles: [Spot]) -> Bool {
  if center.x.abs() > 393.0 + 14.0 or center.y > 853.0 + 14.0 { return true }
  center.z < 80.0 and bottles.any(bottle => {
    ((center - Vector.at(bottle)).flat().length() - 240.0).abs() < 45.0 - 14.0
  })
}

// The game would move a hoop that ended in a bottle or in the air, but the player would see it
// jump.
fn expect_good_flight(aim: Aim, breeze: Breeze, bottles: [Spot]) {
  flight = fly(aim, breeze, bottles)
  centers = flight.poses.map(pose => pose.center)
  expect centers[0] == hand
  for step in 1..centers.size {
    expect (centers[step] - centers[step - 1]).length() < 10.0 and centers[step].z > 5.0
    expect not is_buried(centers[step], bottles)
  }

  // It has come to a stop on the floor by itself, and the game is told where.
  last = centers[centers.size - 1]
  expect flight.poses.size <= most_steps and flight.seconds() < 12.0
  expect flight.pose_at(flight.seconds()).center == last and last.z < 8.0
  expect (last - centers[centers.size - 11]).length() < 3.0
  expect (last.flat() - Vector.at(flight.end())).length() < 1.0
  expect resting_spot(flight.end(), bottles) is some(spot)
    and spot.distance_squared(flight.end()) <= 25
}

fn expect_good_flight_in(round: Round, aim: Aim) {
  dealt = deal(round)
  expect_good_flight(aim, dealt.breeze, dealt.puzzle.spots())
}

test "every toss moves smoothly, and stops on the floor where it may lie" (
  aim: Aim,
  breeze: Breeze,
) {
  expect_good_flight(aim, breeze, samples.spots)
}

test "so does a toss at a dealt round" (round: Round, aim: Aim) {
  expect_good_flight_in(round, aim)
}

test "so do the stallholder's tosses in every round, and three wild ones" {
  set_time_limit(120s)
  var rng = random.new(1)
  for round in 1..=dealer.last_round {
    dealt = deal(round)
    wild = List.filled_by(3, _ => samples.random_aim(edit rng))
    for aim in dealt.aims + wild { expect_good_flight(aim, dealt.breeze, dealt.puzzle.spots()) }
  }
}

test "a skid goes on until friction has ended it" {
  for arc in 35..=65 {
    flight = fly(Aim { arc, strength: 15 }, 0, [])
    [before, last] = flight.poses[flight.poses.size - 2..] else panic("there are two")
    expect (last.center - before.center).flat().length() < 0.01
  }
}

// The next three each happen to about one toss in a million.
test "a hoop that bounces back over the counter has time to get home" {
  expect_good_flight_in(348, Aim { direction: 77, arc: 74, strength: 91 })
  expect_good_flight_in(534, Aim { direction: -71, arc: 75, strength: 77 })
}

test "a hoop that lands on three necks at once doesn't jump" {
  expect_good_flight_in(764, Aim { direction: -18, arc: 73, strength: 97 })
  expect_good_flight_in(939, Aim { direction: -70, arc: 74, strength: 74 })
}

test "a hoop that rattles on three bottles' shoulders springs free" {
  expect_good_flight_in(118, Aim { direction: -12, arc: 74, strength: 100 })
  expect_good_flight_in(926, Aim { direction: -42, arc: 75, strength: 79 })
}

// A player who has learned a toss expects it to land the same way on every visit. So if this fails,
// don't paste in the new sum: undo whatever moved the hoops.
test "tosses land where they always have" {
  set_time_limit(120s)
  var ends = ""
  for round in 1..=9 {
    dealt = deal(round)
    for direction in -80..=80 by 20 {
      for arc in 30..=75 by 15 {
        for strength in 0..=100 by 20 {
          end = fly(Aim { direction, arc, strength }, dealt.breeze, dealt.puzzle.spots()).end()
          ends.add("({end.x}, {end.y})")
        }
      }
    }
  }

  expect fnv.hash_32(ends) == 1845067569
}
