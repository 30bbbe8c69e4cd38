// A puzzle that's small enough to work out by hand, and some tosses, for other files' tests.
import random { Rng }
import ./aim { Aim }
import ./dealer { Deal }
import ./floor { Spot }
import ./hoops { Arrangement, Hoop }
import ./night { Night }
import ./puzzle { Puzzle }

pub const red_spot = Spot { x: -130, y: 450 }
pub const yellow_spot = Spot { x: 130, y: 450 }
pub const blue_spot = Spot { x: 0, y: 680 }
pub const answer = Arrangement { red: red_spot, yellow: yellow_spot, blue: blue_spot }

// There's one in each region of the three hoops, and two outside.
pub const spots: List<Spot> = [
  Spot { x: -270, y: 400 },
  Spot { x: 270, y: 400 },
  Spot { x: 0, y: 840 },
  Spot { x: 0, y: 350 },
  Spot { x: -150, y: 620 },
  Spot { x: 150, y: 620 },
  Spot { x: 0, y: 530 },
  Spot { x: -500, y: 900 },
  Spot { x: 500, y: 900 },
]

pub fn sample_puzzle() -> Puzzle {
  Puzzle.read_from(answer, spots) else panic("the sample is a proper puzzle")
}

// Any toss that the sliders can make.
pub fn random_aim(edit rng: Rng) -> Aim {
  Aim { direction: rng.between(-80, 80), arc: rng.between(30, 75), strength: rng.between(0, 100) }
}

// The letters r, y and b are the stallholder's own tosses. R, Y and B are bad ones, which are made
// with the aim of a hoop that belongs around other bottles.
pub fn scripted_toss(dealt: Deal, letter: u8) -> (Hoop, Aim) {
  index = "rybRYB".bytes.find(letter) else panic("that's no toss")
  hoop = Hoop.all[index % 3]
  if index < 3 { return (hoop, dealt.aims[index]) }
  other = Hoop.all.first_where(
    each => dealt.puzzle.bottles.any(bottle => bottle.label.has(each) != bottle.label.has(hoop))
  )

  (hoop, dealt.aims[Int(other else panic("the hoops aren't all alike"))])
}

// Plays on by a script of tosses, in which ? buys a hint for the hoop that's picked, w walks on,
// and n goes to the next stall.
pub fn played(take night: Night, script: Str) -> Night {
  for letter in script.replace(" ", "").bytes {
    night.make(match letter {
      '?' => :hint(night.chosen)
      'w' => :walk_on
      'n' => :next_stall
      else => {
        (hoop, aim) = scripted_toss(night.dealt, letter)
        :toss(hoop, aim)
      }
    })
  }

  night
}
