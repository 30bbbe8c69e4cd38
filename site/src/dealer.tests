import fnv
import ./game { Game }

fn is_won_by_stallholder(dealt: Deal) -> Bool {
  var game = Game(dealt.puzzle)
  for index, hoop in Hoop.all {
    game.launch(hoop)
    game.land(hoop, fly(dealt.aims[index], dealt.breeze, dealt.puzzle.spots()).end())
  }

  game.is_won()
}

test "every round is dealt, and the stallholder's three tosses win it" {
  set_time_limit(120s)
  for round in 1..=last_round { expect is_won_by_stallholder(deal(round)) }
}

test "a round is the same each time, and differs from the next" {
  expect deal(4) == deal(4) and deal(4).puzzle != deal(5).puzzle
}

// All that makes a round the puzzle that it is: its breeze, and each bottle's place and dots.
fn described(dealt: Deal) -> List<Text> {
  ["breeze {dealt.breeze}"] + dealt.puzzle.bottles.map(bottle => {
    dots = bottle.label.hoops().map(hoop => " {hoop.name}").join("")
    "({bottle.spot.x}, {bottle.spot.y}){dots}"
  })
}

test "the tenth round is the one that players have been given" {
  expect described(deal(10)) == [
    "breeze -2",
    "(-448, 357)",
    "(-233, 390) yellow",
    "(-132, 686) blue",
    "(-101, 228) yellow",
    "(-22, 778) blue",
    "(31, 302) red yellow",
    "(91, 566) red blue",
    "(202, 859)",
    "(259, 343) red",
  ]
}

// Saved scores and shared addresses name a round only by its number. So if this fails, don't paste
// in the new sums: undo whatever moved the deals, which may be in the physics or in Stet's
// `random`.
test "every round is the one that players have been given" {
  set_time_limit(120s)
  rounds = List.filled_by(last_round, index => described(deal(index + 1)).join(", "))
  expect rounds.chunks(111).map(ninth => fnv.hash_32(ninth.join("\n"))) == [
    2768841921, 1692631185, 3746192579, 490641933, 963262598, 3105501005, 1033555174, 2957139512,
    3346073963,
  ]
  expect Set.of(rounds).size == 999
}

test "the breeze gets up over the first nine rounds" {
  expect [1, 2, 3, 4, 5, 6, 7, 8, 9].map(round => deal(round).breeze.abs())
    == [0, 0, 1, 1, 2, 2, 3, 3, 3]
}

test "bottles stand clear of each other and of the walls, from left to right" (round: Round) {
  spots = deal(round).puzzle.spots()
  for index, spot in spots {
    expect spot.x.abs() + bottle_radius < half_width
    expect bottle_radius < spot.y < depth - bottle_radius
    expect spots[..index].all(
      other => other.x <= spot.x and other.distance_squared(spot) > 100 * 100
    )
  }
}

test "no bottle stands further back than the shelf allows for" (
  round: Round,
  night: NightNumber,
  stall: StallNumber,
) {
  set_time_limit(120s)
  for dealt in [deal(round), deal_stall(night, stall)] {
    expect dealt.puzzle.spots().all(spot => spot.y <= 1030)
  }
}

test "each hoop shares a bottle with another" (round: Round, hoop: Hoop) {
  expect deal(round).puzzle.bottles
    .any(bottle => bottle.label.has(hoop) and bottle.label.hoops() != [hoop])
}

test "any night's stall is won by the stallholder, and is as tight and windy as its round" (
  night: NightNumber,
  stall: StallNumber,
) {
  set_time_limit(120s)
  dealt = deal_stall(night, stall)
  rounds: List<Round> = [1, 3, 5, 7, 9]
  expect is_won_by_stallholder(dealt)
  expect dealt.breeze.abs() == [0, 1, 2, 3, 3][stall - 1]
  expect is_worth_playing(dealt.puzzle, level_of(rounds[stall - 1]))
}

fn stalls_of_first_nights(count: Size) -> List<Deal> {
  List.filled_by(5 * count, index => deal_stall(index / 5 + 1, index % 5 + 1))
}

test "no stall of the first hundred nights has another's bottles, or a round's" {
  set_time_limit(240s)
  deals = stalls_of_first_nights(100) + List.filled_by(last_round, index => deal(index + 1))
  expect Set.of(deals.map(dealt => dealt.puzzle.spots())).size == 500 + 999
}

// A kept night names its stalls only by its number, so what's said of the rounds' sums goes for
// this one too.
test "the first twenty nights are the ones that players have been given" {
  set_time_limit(120s)
  stalls = stalls_of_first_nights(20).map(dealt => described(dealt).join(", "))
  expect fnv.hash_32(stalls.join("\n")) == 1673077339
}
