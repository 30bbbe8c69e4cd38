import ./samples { blue_spot, red_spot, sample_puzzle, yellow_spot }

fn Game.play(edit self, hoop: Hoop, spot: Spot) {
  @launch(hoop)
  @land(hoop, spot)
}

test "bottles are satisfied as their hoops arrive, and the ninth wins" {
  var game = Game(sample_puzzle())
  expect game.satisfied_count() == 2
  game.play(:red, red_spot)
  expect game.satisfied_count() == 3
  game.play(:yellow, yellow_spot)
  expect game.satisfied_count() == 5 and not game.is_won()
  game.play(:blue, blue_spot)
  expect game.is_won() and game.tosses == 3
}

test "the right circles in the wrong colors don't win" {
  var game = Game(sample_puzzle())
  game.play(:red, yellow_spot)
  game.play(:yellow, red_spot)
  game.play(:blue, blue_spot)
  expect game.satisfied_count() == 5 and not game.is_won()
  expect game.slips(:red) == Slips { missed: 2, caught: 2 }
  expect game.is_placed_well(:blue) and not game.is_placed_well(:red)
}

test "a hoop that's picked up stops counting" {
  var game = Game(sample_puzzle())
  game.play(:red, red_spot)
  game.launch(:red)
  expect game.satisfied_count() == 2 and not game.is_placed_well(:red)
}

test "a hoop finds somewhere to lie, wherever it's dropped" (hoop: Hoop, spot: Spot) {
  var game = Game(sample_puzzle())
  game.play(hoop, spot)
  expect game.lying.spot(hoop) is some(center) and can_rest(center, game.puzzle.spots())
}

// At (393, 760) the tube would be 5 mm into the bottle at (150, 620), and the wall is on its right.
test "a hoop that can't lie where it stopped is laid close by, and not where it's wanted" (
  hoop: Hoop,
) {
  var game = Game(sample_puzzle())
  game.play(hoop, Spot { x: 393, y: 760 })
  expect game.lying.spot(hoop) == Spot { x: 393, y: 769 }
}

test "a region is only as good as its worst bottle" {
  var game = Game(sample_puzzle())
  game.play(:red, red_spot)
  expect game.region_verdict(Label { red: true }) == :pending
  game.play(:blue, blue_spot)
  expect game.region_verdict(Label { red: true, yellow: true }) is none
  game.play(:yellow, yellow_spot)
  expect game.region_verdict(Label { red: true }) == :satisfied
  game.play(:yellow, Spot { x: 390, y: 850 })
  expect game.region_verdict(Label { red: true }) == :wrong
}
