// A puzzle that's small enough to work out by hand, for other files' tests.
import random { Rng }
import ./aim { Aim }
import ./floor { Spot }
import ./hoops { Arrangement }
import ./puzzle { Puzzle }

pub const red_spot = Spot { x: -130, y: 450 }
pub const yellow_spot = Spot { x: 130, y: 450 }
pub const blue_spot = Spot { x: 0, y: 680 }
pub const answer = Arrangement { red: red_spot, yellow: yellow_spot, blue: blue_spot }

// There's one in each region of the three hoops, and two outside.
pub const spots: List<Spot> = [
  Spot { x: -270, y: 400 },
  Spot { x: 270, y: 400 },
  Spot { x: 0, y: 840 },
  Spot { x: 0, y: 350 },
  Spot { x: -150, y: 620 },
  Spot { x: 150, y: 620 },
  Spot { x: 0, y: 530 },
  Spot { x: -500, y: 900 },
  Spot { x: 500, y: 900 },
]

pub fn sample_puzzle() -> Puzzle {
  Puzzle.read_from(answer, spots) else panic("the sample is a proper puzzle")
}

// Any toss that the sliders can make.
pub fn random_aim(edit rng: Rng) -> Aim {
  Aim { direction: rng.between(-80, 80), arc: rng.between(30, 75), strength: rng.between(0, 100) }
}
