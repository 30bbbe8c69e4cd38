// The three things that a player sets, and the curve that they'd give in still air.
import json { Json }
import ./floor { tube_radius }
import ./vector { Vector }

// This is about a quarter of the real thing, so that there's time to watch a toss.
pub const gravity = 2600.0

// Every toss starts from here, just in front of the counter.
pub const hand = Vector { y: -230.0, z: 110.0 }

pub const widest_direction = 80
pub const lowest_arc = 30
pub const highest_arc = 75

// The weakest toss just clears the counter, and the strongest reaches the far corners.
const shortest_carry = 480.0
const carry_per_strength = 7.0

// A direction is in half degrees to the right of straight ahead.
pub type Direction = Int where -widest_direction <= it <= widest_direction
pub type Arc = Int where lowest_arc <= it <= highest_arc
pub type Strength = Int where 0 <= it <= 100

// Strength says how far the hoop carries, so that changing the arc doesn't spoil the aim.
pub data Aim { direction: Direction = 0, arc: Arc = 65, strength: Strength = 45 }
pub Aim is Json

pub fn Aim.degrees(self) -> F64 { F64(@direction) / 2.0 }

fn Aim.carry(self) -> F64 { shortest_carry + carry_per_strength * F64(@strength) }

fn Aim.heading(self) -> Vector {
  angle = @degrees().to_radians()
  Vector { x: angle.sin(), y: angle.cos() }
}

// Where the hoop would first touch the floor, with no breeze and nothing in its way.
pub fn Aim.target(self) -> Vector { hand.flat() + @heading() * @carry() }

// The aim with the same arc whose target is nearest to the point.
pub fn Aim.toward(self, point: Vector) -> Aim {
  way = (point - hand).flat()
  direction = (way.x.atan2(way.y).to_degrees() * 2.0).round()
  strength = ((way.length() - shortest_carry) / carry_per_strength).round()
  Aim {
    direction: direction.to_int_clamped(-widest_direction, widest_direction),
    arc: @arc,
    strength: strength.to_int_clamped(0, 100),
  }
}

fn Aim.slope(self) -> F64 { F64(@arc).to_radians().tan() }

fn Aim.seconds_in_air(self) -> F64 {
  drop = @carry() * @slope() + hand.z - F64(tube_radius)
  (2.0 * drop / gravity).sqrt()
}

pub fn Aim.velocity(self) -> Vector {
  (@heading() + Vector { z: @slope() }) * (@carry() / @seconds_in_air())
}

// A point of the curve, from 0 at the hand to 1 at the target.
pub fn Aim.point_along(self, share: F64) -> Vector {
  seconds = share * @seconds_in_air()
  hand + @velocity() * seconds - Vector { z: gravity * seconds * seconds / 2.0 }
}

// Moves each setting by so many steps, and stops at its limit.
pub fn Aim.nudged(self, direction: Int = 0, arc: Int = 0, strength: Int = 0) -> Aim {
  Aim {
    direction: (@direction + direction).clamp(-widest_direction, widest_direction),
    arc: (@arc + arc).clamp(lowest_arc, highest_arc),
    strength: (@strength + strength).clamp(0, 100),
  }
}
