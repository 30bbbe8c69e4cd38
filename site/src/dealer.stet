// The stallholder, who deals a round by tossing the three hoops and labeling the bottles by where
// they land. So a round's answer is one that a player can really throw.
import random { Rng }
import ./aim { Aim }
import ./flight { Breeze, fly }
import ./floor { Spot, bottle_radius, depth, half_width, hoop_radius, resting_spot, tube_radius }
import ./hoops { Arrangement, Hoop, Label }
import ./puzzle { Puzzle, bottle_count }
import ./vector { Vector }

pub const last_round = 999
pub type Round = Int where 1 <= it <= last_round

pub const last_stall = 5
pub type StallNumber = Int where 1 <= it <= last_stall
pub type NightNumber = Int where it >= 1

// `aims` are the stallholder's tosses, in the order of Hoop.all.
pub type Deal {
  pub readonly puzzle: Puzzle,
  pub readonly breeze: Breeze,
  pub readonly aims: List<Aim>,
}
  claim @aims.size == 3
  // The labels come from these tosses: each hoop of the answer lies where the game would lay it.
  claim @puzzle.answer == toss_all(@aims, @breeze, @puzzle.spots())

// Each bottle stands between `least_gap` and `most_gap` from the nearest hoop, so smaller gaps
// leave less room for error. `variety` is the fewest different labels.
data Level { least_gap: F64, most_gap: F64, variety: Int, gust: Int }

table level_of(round: Round) -> Level {
  1..=2 => Level { least_gap: 40.0, most_gap: 250.0, variety: 5, gust: 0 }
  3..=4 => Level { least_gap: 30.0, most_gap: 160.0, variety: 6, gust: 1 }
  5..=6 => Level { least_gap: 22.0, most_gap: 110.0, variety: 6, gust: 2 }
  7..=9 => Level { least_gap: 14.0, most_gap: 80.0, variety: 7, gust: 3 }
  else  => Level { least_gap: 14.0, most_gap: 90.0, variety: 6 + round % 2, gust: round % 4 }
}

// A round's number is its seed, so everyone gets the same bottles.
pub fn deal(round: Round) -> Deal { deal_from(round, level_of(round)) }

// A night's stalls are as tight and windy as rounds 1, 3, 5, 7 and 9.
pub fn deal_stall(night: NightNumber, stall: StallNumber) -> Deal {
  deal_from(stall_seed(night, stall), level_of(2 * stall - 1))
}

// The stalls' seeds carry on from the rounds'.
fn stall_seed(night: NightNumber, stall: StallNumber) -> i128 {
  last_round + i128(night - 1) * last_stall + stall
}

// No two stalls share a seed, and none has a round's.
pub proof fn seeds_are_new(
  night: NightNumber,
  stall: StallNumber,
  other_night: NightNumber,
  other_stall: StallNumber,
) {
  claim stall_seed(night, stall) > 999
  claim (stall_seed(night, stall) == stall_seed(other_night, other_stall))
    == (night == other_night and stall == other_stall)
}

fn deal_from(seed: i128, level: Level) -> Deal {
  var rng = random.new(seed)
  breeze = if rng.float() < 0.5 { level.gust } else { -level.gust }
  loop {
    if try_deal(edit rng, level, breeze) is some(dealt) { return dealt }
  }
}

// Stet promises the same numbers in later releases from `below`, `float` and `shuffle`, but not
// from its own `between` or `chance`.
fn between(edit rng: Rng, low: Int, high: Int) -> Int {
  require low <= high
  claim low <= result <= high

  low + rng.below(high - low + 1)
}

fn try_deal(edit rng: Rng, level: Level, breeze: Breeze) -> Deal? {
  aims = choose_aims(edit rng)
  spots = try stand_bottles(edit rng, level, toss_all(aims, breeze, []))

  // The bottles may get in a hoop's way, so the labels come from tossing again among them.
  answer = toss_all(aims, breeze, spots)
  puzzle = try Puzzle.read_from(answer, spots)
  if is_worth_playing(puzzle, level) { Deal { puzzle, breeze, aims } } else { none }
}

// Picks three lobs around a common middle, so that the hoops tend to overlap.
fn choose_aims(edit rng: Rng) -> List<Aim> {
  claim result.size == 3

  middle = Vector { x: F64(between(edit rng, -170, 170)), y: F64(between(edit rng, 480, 640)) }
  first_degrees = rng.below(360)
  var aims = List<Aim>()
  for third in 0..3 {
    angle = F64(first_degrees + 120 * third + between(edit rng, -30, 30)).to_radians()
    way = Vector { x: angle.cos(), y: angle.sin() } * F64(between(edit rng, 130, 210))
    aims.push(Aim { arc: between(edit rng, 68, 73) }.toward(middle + way))
  }

  rng.shuffle(edit aims)
  aims
}

fn toss_all(aims: [Aim], breeze: Breeze, bottles: [Spot]) -> Arrangement {
  require aims.size == 3

  claim every hoop: Hoop {
    if fly(aims[Int(hoop)], breeze, bottles).end() returns end {
      result.spot(hoop) == resting_spot(end, bottles)
    }
  }

  var lying = Arrangement {}
  for index, hoop in Hoop.all {
    lying.put(hoop, resting_spot(fly(aims[index], breeze, bottles).end(), bottles))
  }

  lying
}

// The first bottles each take a region of their own, since the small ones are soon crowded out.
fn stand_bottles(edit rng: Rng, level: Level, hoops: Arrangement) -> List<Spot>? {
  var spots = List<Spot>()
  for _ in 0..1500 {
    spot = Spot {
      x: between(edit rng, 70 - half_width, half_width - 70),
      y: between(edit rng, 130, depth - 70),
    }

    if not (level.least_gap <= gap(spot, hoops) <= level.most_gap) { continue }
    if spots.any(other => is_crowding(spot, other)) { continue }
    label = hoops.around(spot)
    repeats = spots.count(other => hoops.around(other) == label)
    if repeats >= (if spots.size < level.variety { 1 } else { 2 }) { continue }
    spots.push(spot)
    if spots.size == bottle_count { return spots.sorted_by(each => each.x) }
  }

  none
}

// The room between a bottle and the nearest hoop.
fn gap(bottle: Spot, hoops: Arrangement) -> F64 {
  var nearest = F64.infinity()
  for center in Hoop.all.filter_map(hoop => hoops.spot(hoop)) {
    nearest = min(nearest, (F64(center.distance_squared(bottle)).sqrt() - F64(hoop_radius)).abs())
  }

  nearest - F64(bottle_radius + tube_radius)
}

// Bottles need more room front to back than side to side, or one would hide the label behind it.
// At the back of the stall this still lets a cap overlap a label, which the picture allows for.
fn is_crowding(a: Spot, b: Spot) -> Bool { (a.x - b.x).abs() < 105 and (a.y - b.y).abs() < 200 }

fn is_worth_playing(puzzle: Puzzle, level: Level) -> Bool {
  labels: List<Label> = puzzle.bottles.map(bottle => bottle.label)
  Set.of(labels).size >= level.variety
    and Hoop.all.all(hoop => is_entangled(hoop, labels))
    and puzzle.spots().all(spot => gap(spot, puzzle.answer) >= level.least_gap / 2.0)
}

// A hoop with one bottle, or with none that it shares, leaves nothing to work out.
fn is_entangled(hoop: Hoop, labels: [Label]) -> Bool {
  its_labels = labels.filter(label => label.has(hoop))
  its_labels.size >= 2 and its_labels.any(label => label.hoops().size >= 2)
}
