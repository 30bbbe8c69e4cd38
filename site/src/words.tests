import ./floor { Spot }
import ./samples { red_spot, sample_puzzle, yellow_spot }

expect label_words(Label {}) == "no hoop"
expect label_words(Label { yellow: true }) == "yellow only"
expect label_words(Label { red: true, blue: true }) == "red and blue"
expect label_words(Label { red: true, yellow: true, blue: true }) == "all three"

fn report_for_red(spot: Spot, aim: Aim, in_the_way: [Spot]) -> Text {
  var game = Game(sample_puzzle())
  game.land(:red, spot)
  toss_report(:red, flight.fly(aim, 0, in_the_way), game)
}

test "a report says how the hoop flew, and what it got wrong" {
  lob = Aim { arc: 70, strength: 30 }
  expect report_for_red(red_spot, lob, [])
    == "Red dropped cleanly. It's around just the right bottles."
  expect report_for_red(yellow_spot, lob, [Spot { x: 230, y: 420 }])
    == "Red clipped a neck. It missed 2 bottles with its dot, and caught 2 without."
  expect report_for_red(red_spot, Aim { ..lob, arc: 45 }, []).starts_with("Red skidded to a stop.")
}

expect slip_words(Slips { missed: 1, caught: 0 }) == "It missed 1 bottle with its dot."
expect slip_words(Slips { missed: 0, caught: 3 }) == "It caught 3 bottles without its dot."
