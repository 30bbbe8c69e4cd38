import ./game { Game }

test "every round is dealt, and the stallholder's three tosses win it" {
  set_time_limit(120s)
  for round in 1..=last_round {
    dealt = deal(round)
    var game = Game(dealt.puzzle)
    for index, hoop in Hoop.all {
      game.land(hoop, fly(dealt.aims[index], dealt.breeze, dealt.puzzle.spots()).end())
    }

    expect game.is_won()
  }
}

test "a round is the same each time, and differs from the next" {
  expect deal(4) == deal(4) and deal(4).puzzle != deal(5).puzzle
}

test "the breeze gets up over the first nine rounds" {
  expect [1, 2, 3, 4, 5, 6, 7, 8, 9].map(round => deal(round).breeze.abs())
    == [0, 0, 1, 1, 2, 2, 3, 3, 3]
}

test "bottles stand clear of each other and of the walls, from left to right" (round: Round) {
  spots = deal(round).puzzle.spots()
  for index, spot in spots {
    expect spot.x.abs() + bottle_radius < half_width
    expect bottle_radius < spot.y < depth - bottle_radius
    expect spots[..index].all(
      other => other.x <= spot.x and other.distance_squared(spot) > 100 * 100
    )
  }
}

test "a toss at a dealt round stops where it may lie" (round: Round, aim: Aim) {
  dealt = deal(round)
  end = fly(aim, dealt.breeze, dealt.puzzle.spots()).end()
  expect resting_spot(end, dealt.puzzle.spots()) is some(spot) and spot.distance_squared(end) <= 25
}

test "each hoop shares a bottle with another" (round: Round, hoop: Hoop) {
  expect deal(round).puzzle.bottles
    .any(bottle => bottle.label.has(hoop) and bottle.label.hoops() != [hoop])
}
