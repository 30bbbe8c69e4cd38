import random
import ./dealer { deal }
import ./floor { Spot }
import ./samples { random_aim, red_spot, sample_puzzle, yellow_spot }
import ./vector { Vector }

expect label_words(Label {}) == "no hoop"
expect label_words(Label { yellow: true }) == "yellow only"
expect label_words(Label { red: true, blue: true }) == "red and blue"
expect label_words(Label { red: true, yellow: true, blue: true }) == "all three"

test breeze_words {
  -1 => "Light breeze to the left"
  0  => "No breeze"
  2  => "Fresh breeze to the right"
  -3 => "Strong breeze to the left"
}

fn report_for_red(spot: Spot, aim: Aim, in_the_way: [Spot]) -> Text {
  var game = Game(sample_puzzle())
  game.launch(:red)
  game.land(:red, spot)
  toss_report(:red, flight.fly(aim, 0, in_the_way), game)
}

test "a report says how the hoop flew, and what it got wrong" {
  lob = Aim { arc: 70, strength: 30 }
  expect report_for_red(red_spot, lob, [])
    == "Red dropped cleanly. It's around just the right bottles."
  expect report_for_red(yellow_spot, lob, [Spot { x: 230, y: 420 }])
    == "Red clipped a neck. It missed 2 bottles with its dot, and caught 2 without."
  expect report_for_red(red_spot, Aim { ..lob, arc: 45 }, []).starts_with("Red skidded to a stop.")
}

test "a report tells a bottle's body from the wall, and both from getting stuck" {
  skid = Aim { arc: 45, strength: 30 }
  expect report_for_red(red_spot, skid, [Spot { x: 0, y: 900 }])
    .starts_with("Red bounced off a bottle.")
  expect report_for_red(red_spot, Aim { ..skid, strength: 80 }, [])
    .starts_with("Red bounced off the back wall.")
  pair = [Spot { x: -205, y: 460 }, Spot { x: 205, y: 460 }]
  expect report_for_red(red_spot, Aim { arc: 75, strength: 30 }, pair)
    .starts_with("Red got stuck, and sprang free.")
}

// The walls that a hoop is against, by a ruler: it reaches 247 mm from its center, on a floor
// that's 1280 mm across and 1100 deep. In a corner there are two.
fn walls_beside(center: Vector) -> List<Text> {
  gaps: List<(Text, F64)> = [
    ("side", 640.0 - center.x.abs()),
    ("back wall", 1100.0 - center.y),
    ("counter", center.y),
  ]
  gaps.filter(((_, gap)) => gap < 247.1).map(((wall, _)) => wall)
}

// The words that would be true of a flight. There are none if it hit only the floor.
fn true_words(flight: Flight) -> List<Text> {
  hits = flight.knocks.filter(knock => knock.surface != :ground)
  if flight.was_wedged { return ["got stuck, and sprang free"] }
  if hits.any(hit => hit.surface is :neck(_)) { return ["clipped a neck"] }
  if hits.any(hit => hit.surface is :body(_)) { return ["bounced off a bottle"] }
  first = hits.min_by(hit => hit.seconds) else return []

  // A knock is timed from the start of its step, which lasts 2.5 ms.
  walls = walls_beside(flight.pose_at(first.seconds + 0.0025).center)
  expect not walls.is_empty()
  walls.map(wall => "bounced off the {wall}")
}

test "whatever a report says that a hoop hit is what it hit, and of the walls it's the first" {
  set_time_limit(120s)
  var rng = random.new(1), heard = Set<Text>()
  for round in 1..=20 {
    dealt = deal(round)
    for _ in 0..100 {
      aim = random_aim(edit rng)

      // With no bottles in the way, far more tosses reach two walls.
      for bottles in [dealt.puzzle.spots(), []] {
        flown = flight.fly(aim, dealt.breeze, bottles)
        (said, truths) = (flight_words(flown), true_words(flown))
        if truths.is_empty() {
          expect said is "skidded to a stop" | "dropped cleanly"
        } else {
          expect truths.has(said)
        }

        heard.add(said)
      }
    }
  }

  expect heard.size == 8
}

expect slip_words(Slips { missed: 1, caught: 0 }) == "It missed 1 bottle with its dot."
expect slip_words(Slips { missed: 0, caught: 3 }) == "It caught 3 bottles without its dot."
