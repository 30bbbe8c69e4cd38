// A puzzle that's small enough to work out by hand, and some tosses, for other files' tests.
import random { Rng }
import ./aim { Aim }
import ./dealer { Deal }
import ./floor { Spot }
import ./hoops { Arrangement, Hoop }
import ./night { Night }
import ./puzzle { Puzzle }

pub const red_spot = Spot { x: -130, y: 450 }
pub const yellow_spot = Spot { x: 130, y: 450 }
pub const blue_spot = Spot { x: 0, y: 680 }
pub const answer = Arrangement { red: red_spot, yellow: yellow_spot, blue: blue_spot }

// There's one in each region of the three hoops, and two outside.
pub const spots: List<Spot> = [
  Spot { x: -270, y: 400 },
  Spot { x: 270, y: 400 },
  Spot { x: 0, y: 840 },
  Spot { x: 0, y: 350 },
  Spot { x: -150, y: 620 },
  Spot { x: 150, y: 620 },
  Spot { x: 0, y: 530 },
  Spot { x: -500, y: 900 },
  Spot { x: 500, y: 900 },
]

pub fn sample_puzzle() -> Puzzle {
  Puzzle.read_from(answer, spots) else panic("the sample is a proper puzzle")
}

// Any toss that the sliders can make.
pub fn random_aim(edit rng: Rng) -> Aim {
  Aim { direction: rng.between(-80, 80), arc: rng.between(30, 75), strength: rng.between(0, 100) }
}

// A toss that leaves the hoop wrong: it's another hoop's, which some bottle tells apart.
pub fn bad_aim(dealt: Deal, hoop: Hoop) -> Aim {
  other = Hoop.all.first_where(
    each => dealt.puzzle.bottles.any(bottle => bottle.label.has(each) != bottle.label.has(hoop))
  )

  dealt.aims[Int(other else panic("the hoops aren't all alike"))]
}

// Plays on by a script, in which r, y and b are right tosses, R, Y and B are bad ones, ? is a hint
// for red, w walks on, and n goes to the next stall.
pub fn played(take night: Night, script: Str) -> Night {
  for letter in script.replace(" ", "").bytes {
    night.make(match letter {
      '?' => :hint(:red)
      'w' => :walk_on
      'n' => :next_stall
      else => {
        index = "rybRYB".bytes.find(letter) else panic("that's no move")
        hoop = Hoop.all[index % 3]
        :toss(hoop, if index < 3 { night.dealt.aims[index] } else { bad_aim(night.dealt, hoop) })
      }
    })
  }

  night
}
