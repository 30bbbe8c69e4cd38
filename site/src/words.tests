import ./floor { Spot }
import ./samples { red_spot, sample_puzzle, yellow_spot }

expect label_words(Label {}) == "no hoop"
expect label_words(Label { yellow: true }) == "yellow only"
expect label_words(Label { red: true, blue: true }) == "red and blue"
expect label_words(Label { red: true, yellow: true, blue: true }) == "all three"

test breeze_words {
  -1 => "Light breeze to the left"
  0  => "No breeze"
  2  => "Fresh breeze to the right"
  -3 => "Strong breeze to the left"
}

fn report_for_red(spot: Spot, aim: Aim, in_the_way: [Spot]) -> Text {
  var game = Game(sample_puzzle())
  game.launch(:red)
  game.land(:red, spot)
  toss_report(:red, flight.fly(aim, 0, in_the_way), game)
}

test "a report says how the hoop flew, and what it got wrong" {
  lob = Aim { arc: 70, strength: 30 }
  expect report_for_red(red_spot, lob, [])
    == "Red dropped cleanly. It's around just the right bottles."
  expect report_for_red(yellow_spot, lob, [Spot { x: 230, y: 420 }])
    == "Red clipped a neck. It missed 2 bottles with its dot, and caught 2 without."
  expect report_for_red(red_spot, Aim { ..lob, arc: 45 }, []).starts_with("Red skidded to a stop.")
}

test "a report tells a bottle's body from the wall, and both from getting stuck" {
  skid = Aim { arc: 45, strength: 30 }
  expect report_for_red(red_spot, skid, [Spot { x: 0, y: 900 }])
    .starts_with("Red bounced off a bottle.")
  expect report_for_red(red_spot, Aim { ..skid, strength: 80 }, [])
    .starts_with("Red bounced off the side.")
  pair = [Spot { x: -205, y: 460 }, Spot { x: 205, y: 460 }]
  expect report_for_red(red_spot, Aim { arc: 75, strength: 30 }, pair)
    .starts_with("Red got stuck, and sprang free.")
}

expect slip_words(Slips { missed: 1, caught: 0 }) == "It missed 1 bottle with its dot."
expect slip_words(Slips { missed: 0, caught: 3 }) == "It caught 3 bottles without its dot."
