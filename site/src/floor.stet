// The floor of the stall, and where a hoop may lie on it. Lengths are whole millimeters, so that
// "inside", "outside" and "touching" have exact answers.

pub const half_width = 640
pub const depth = 1100

pub const bottle_radius = 38

// This is measured to the middle of the hoop's tube.
pub const hoop_radius = 240
pub const tube_radius = 7

// A hoop's center stays this far from the walls.
pub const hoop_reach = hoop_radius + tube_radius

pub type Across = Int where -half_width <= it <= half_width
pub type Back = Int where 0 <= it <= depth

// The center of a bottle or a hoop. x runs to the player's right, and y away from the counter.
pub data Spot { x: Across, y: Back }

pub fn Spot.distance_squared(self, other: Spot) -> Int {
  (@x - other.x) * (@x - other.x) + (@y - other.y) * (@y - other.y)
}

// The larger of the distances across and back, so that equally far spots form a square.
pub spec fn offset(a: Spot, b: Spot) -> Int { max((a.x - b.x).abs(), (a.y - b.y).abs()) }

// Whether the whole of the bottle's base is within the hoop.
pub fn surrounds(hoop: Spot, bottle: Spot) -> Bool {
  limit = hoop_radius - tube_radius - bottle_radius
  hoop.distance_squared(bottle) < limit * limit
}

// Whether the whole of the bottle's base is beyond the hoop.
pub fn misses(hoop: Spot, bottle: Spot) -> Bool {
  limit = hoop_radius + tube_radius + bottle_radius
  hoop.distance_squared(bottle) > limit * limit
}

pub fn is_within_walls(hoop: Spot) -> Bool {
  hoop.x.abs() <= half_width - hoop_reach and hoop_reach <= hoop.y <= depth - hoop_reach
}

pub fn can_rest(hoop: Spot, bottles: [Spot]) -> Bool {
  is_within_walls(hoop) and bottles.all(bottle => surrounds(hoop, bottle) or misses(hoop, bottle))
}

// Returns the wanted spot if a hoop can lie there, and otherwise one close by where it can. The
// search goes outward in squares, and gives none if bottles are in the way all over the floor.
pub fn resting_spot(wanted: Spot, bottles: [Spot]) -> Spot? {
  claim if result is some(spot) { can_rest(spot, bottles) }
  claim if can_rest(wanted, bottles) { result == wanted }

  // It finds room if there's any, and there's none nearer.
  claim every room: Spot {
    if can_rest(room, bottles) {
      result is some(spot) and offset(wanted, spot) <= offset(wanted, room)
    }
  }

  if can_rest(wanted, bottles) { return wanted }
  for reach in 1..2 * half_width + 1 {
    // There was no room on any smaller square.
    invariant every room: Spot { offset(wanted, room) >= reach or not can_rest(room, bottles) }

    for along in -reach..reach + 1 {
      // Nor on the part of this square that has been tried.
      invariant every room: Spot {
        offset(wanted, room) != reach
          or place_along(wanted, room, reach) >= along
          or not can_rest(room, bottles)
      }

      for (right, back) in [(along, -reach), (along, reach), (-reach, along), (reach, along)] {
        x = Across.of(wanted.x + right) else continue
        y = Back.of(wanted.y + back) else continue
        if can_rest(Spot { x, y }, bottles) { return Spot { x, y } }
      }
    }
  }

  none
}

// How far along its side of the square a spot is.
spec fn place_along(middle: Spot, spot: Spot, reach: Int) -> Int {
  if (spot.y - middle.y).abs() == reach { spot.x - middle.x } else { spot.y - middle.y }
}

// This says what `surrounds` and `misses` are for, without their limits: every point of the
// bottle's base is on the same side of the tube, so the hoop can't be passing through it.
pub proof fn tube_touches_no_part_of_a_bottle(hoop: Spot, bottle: Spot, point: Spot) {
  require point.distance_squared(bottle) <= bottle_radius * bottle_radius

  spec inner_edge = hoop_radius - tube_radius
  spec outer_edge = hoop_radius + tube_radius
  claim if surrounds(hoop, bottle) { point.distance_squared(hoop) < inner_edge * inner_edge }
  claim if misses(hoop, bottle) { point.distance_squared(hoop) > outer_edge * outer_edge }

  // Both are the triangle inequality, which follows from a square never being negative.
  spec (x, y) = (point.x - bottle.x, point.y - bottle.y)
  spec inside = inner_edge - bottle_radius
  square_is_not_negative(inside * x - bottle_radius * (bottle.x - hoop.x))
  square_is_not_negative(inside * y - bottle_radius * (bottle.y - hoop.y))
  square_is_not_negative(outer_edge * x + bottle_radius * (point.x - hoop.x))
  square_is_not_negative(outer_edge * y + bottle_radius * (point.y - hoop.y))
}

proof fn square_is_not_negative(n: Int) { claim n * n >= 0 }
