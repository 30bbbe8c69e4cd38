// How a point in the stall is placed in a picture, and how a pointer is traced back to the floor.
import math { tau }
import ./floor { depth }
import ./vector { Vector }

// The player's view is drawn in perspective with uprights kept upright, and the plan is to scale.
pub table Camera | width: F64 | height: F64 {
  front          | 1360.0     | 1110.0
  above          | 1320.0     | 1140.0
}

const eye_distance = 3400.0
const eye_height = 2900.0
const horizon = -1891.0
const plan_margin = 20.0

// Heights are squashed a little, as they are for someone who's looking down.
const squash = 0.9

// x is measured from the middle of the picture, and y from its top.
pub data Point { x: F64, y: F64 }

pub fn Point.text(self) -> Text { "{@x.to_fixed(1)} {@y.to_fixed(1)}" }

pub fn Camera.view_box(self) -> Text { "{-@width / 2.0} 0 {@width} {@height}" }

pub fn Camera.scale_at(self, place: Vector) -> F64 {
  match self {
    :front => eye_distance / (eye_distance + place.y)
    :above => 1.0
  }
}

pub fn Camera.project(self, place: Vector) -> Point {
  scale = @scale_at(place)
  match self {
    :front => Point { x: place.x * scale, y: horizon + (eye_height - place.z * squash) * scale }
    :above => Point { x: place.x, y: plan_margin + F64(depth) - place.y }
  }
}

// The place on the floor that's drawn at these shares of the picture's width and height.
pub fn Camera.floor_at(self, across: F64, down: F64) -> Vector {
  x = (across.clamp(0.0, 1.0) - 0.5) * @width
  y = down.clamp(0.0, 1.0) * @height
  match self {
    :front => {
      scale = (y - horizon) / eye_height
      Vector { x: x / scale, y: eye_distance / scale - eye_distance }
    }
    :above => Vector { x, y: plan_margin + F64(depth) - y }
  }
}

// A transform for a drawing that's made at full size, with its foot at the origin.
pub fn Camera.placement(self, place: Vector) -> Text {
  "translate({@project(place).text()}) scale({@scale_at(place).to_fixed(3)})"
}

// An SVG path through the places.
pub fn Camera.line(self, places: [Vector]) -> Text {
  "M " + places.map(place => @project(place).text()).join(" L ")
}

pub fn Camera.circle(self, center: Vector, radius: F64) -> Text {
  @line(ring_points(center, radius)) + " Z"
}

pub fn ring_points(center: Vector, radius: F64, tilt: Vector = Vector {}) -> List<Vector> {
  List.filled_by(72, index => {
    angle = tau * F64(index) / 72.0
    spoke = Vector { x: angle.cos(), y: angle.sin() } * radius
    center + spoke + Vector { z: spoke.dot(tilt) }
  })
}
