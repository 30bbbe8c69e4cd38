import ./samples { answer, blue_spot, red_spot, sample_puzzle, spots }

test "each label names the hoops that were around its bottle" {
  expect sample_puzzle().bottles
      .map(bottle => bottle.label.hoops().map(hoop => hoop.name).join("+"))
    == ["red", "yellow", "blue", "red+yellow", "red+blue", "yellow+blue", "red+yellow+blue", "", ""]
}

test "labels aren't read from hoops that pass through a bottle" {
  expect Puzzle.read_from(Arrangement { ..answer, red: Spot { x: -50, y: 400 } }, spots) is none
}

test "a puzzle needs nine bottles, one outside, and one in each hoop" {
  expect Puzzle.read_from(answer, spots[..8]) is none
  expect Puzzle.read_from(answer, spots[..7] + spots[..2]) is none
  expect Puzzle.read_from(Arrangement { ..answer, blue: none }, spots) is none
}

test "a hoop too many is as wrong as a hoop too few" {
  wants_red = Bottle { spot: Spot { x: 0, y: 530 }, label: Label { red: true } }
  expect wants_red.verdict(Arrangement {}) == :pending
  expect wants_red.verdict(Arrangement { red: red_spot }) == :satisfied
  expect wants_red.verdict(Arrangement { red: red_spot, blue: blue_spot }) == :wrong
  expect wants_red.verdict(Arrangement { red: Spot { x: 390, y: 800 } }) == :wrong
  expect wants_red.verdict(Arrangement { blue: red_spot }) == :wrong
}
