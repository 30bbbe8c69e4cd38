// What a level hoop is touching, and which way each thing pushes it.
import ./floor { Spot, bottle_radius, depth, half_width, hoop_radius, hoop_reach, tube_radius }
import ./vector { Vector }

// A bottle is two upright rods with round tops: a fat one for its body and a thin one for its neck.
pub const bottle_height = 175.0
const shoulder_height = 120.0
const neck_radius = 14.0

pub const counter_height = 30.0

pub table Wall | title: Str {
  side         | "side"
  back         | "back wall"
  counter      | "counter"
}

// A neck or a body has the index of its bottle.
pub type Surface = ground | wall(Wall) | neck(Int) | body(Int)

pub table Surface.bounciness(self) -> F64 {
  :ground  => 0.3
  :wall(_) => 0.2
  :neck(_) => 0.5
  :body(_) => 0.35
}

pub table Surface.friction(self) -> F64 {
  :ground  => 0.27
  :wall(_) => 0.2
  else     => 0.06
}

// `normal` has a length of 1, and `offset` leads from the hoop's center to where it's touching.
pub data Contact { surface: Surface, normal: Vector, overlap: F64, offset: Vector = Vector {} }

pub fn contacts(center: Vector, bottles: [Spot]) -> List<Contact> {
  var found = stall_contacts(center)
  if center.z > bottle_height + F64(tube_radius) { return found }
  for index, spot in bottles {
    neck = rod_contact(:neck(index), center, spot, neck_radius, bottle_height)
    body = rod_contact(:body(index), center, spot, F64(bottle_radius), shoulder_height)
    deeper = if neck.overlap > body.overlap { neck } else { body }
    if deeper.overlap > 0.0 { found.push(deeper) }
  }

  found
}

fn stall_contacts(center: Vector) -> List<Contact> {
  reach = F64(hoop_reach)
  [
    Contact { surface: :ground, normal: Vector { z: 1.0 }, overlap: F64(tube_radius) - center.z },
    wall_contact(:side, Vector { x: -center.x.sign() }, center.x.abs() + reach - F64(half_width)),
    wall_contact(:back, Vector { y: -1.0 }, center.y + reach - F64(depth)),
    counter_contact(center),
  ].filter(contact => contact.overlap > 0.0)
}

fn wall_contact(wall: Wall, normal: Vector, overlap: F64) -> Contact {
  Contact { surface: :wall(wall), normal, overlap, offset: normal * -F64(hoop_radius) }
}

// The counter is a low step along the front, which the near side of the hoop can catch on.
fn counter_contact(center: Vector) -> Contact {
  offset = Vector { y: -F64(hoop_radius) }
  rim = center + offset
  gap = Vector { y: max(rim.y, 0.0), z: max(rim.z - counter_height, 0.0) }
  normal = if gap == Vector {} { Vector { z: 1.0 } } else { gap.with_length(1.0) }
  Contact { surface: :wall(:counter), normal, overlap: F64(tube_radius) - gap.length(), offset }
}

fn rod_contact(surface: Surface, center: Vector, foot: Spot, radius: F64, height: F64) -> Contact {
  toward = (Vector.at(foot) - center).flat()

  // All of the hoop is equally far from a rod at its very center, so any direction will do.
  offset =
    (if toward == Vector {} { Vector { y: 1.0 } } else { toward }).with_length(F64(hoop_radius))
  gap = center + offset - Vector.at(foot, z: min(center.z, height - radius))
  overlap = radius + F64(tube_radius) - gap.length()
  Contact { surface, normal: gap.with_length(1.0), overlap, offset }
}
