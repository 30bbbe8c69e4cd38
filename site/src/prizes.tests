expect [3, 4, 6, 7, 40].map(prize_for) == [:bear, :duck, :duck, :lollipop, :lollipop]

test "only the best go at a round is kept" {
  var scores = Scores {}
  for tosses in [8, 5, 9] { scores.record(1, tosses) }
  scores.record(3, 3)
  expect [1, 2, 3].map(round => scores.prize(round)) == [some(:duck), none, some(:bear)]
  expect scores.first_unwon() == 2
}
