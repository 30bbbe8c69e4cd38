// A whole toss, worked out at once so that the page only has to play it back. Nothing here is
// random, so the same toss among the same bottles always ends the same way.
import ./aim { Aim, gravity, hand }
import ./contact { Contact, Surface, bottle_height, contacts }
import ./floor { Spot, resting_spot, tube_radius }
import ./vector { Vector }

// A step has to be short enough that the fastest hoop can't jump through a neck.
const steps_a_second = 400
const step_seconds = 1.0 / F64(steps_a_second)

// This is only a backstop. A hoop that bounces back over the counter can take over nine seconds.
const most_steps = 30 * steps_a_second

// No hoop flies this far in a step, but one that lands on three necks at once is pushed out by each
// of them, and would jump.
const longest_step = 9.0

// A slower touch than this makes no sound, and doesn't bounce.
const gentle_speed = 110.0

// A hoop that has stayed on the bottles' shoulders or the counter for this long is wedged there.
const wedged_steps = 60

// One that rattles among three bottles is never slow for that long, but it gets nowhere either.
const rattling_steps = steps_a_second
const rattling_reach = 10.0

// The breeze blows across the stall, and is positive toward the right.
pub type Breeze = Int where -3 <= it <= 3
const push_per_breeze = 45.0

// `tilt` is how much the hoop rises for each step along x and y. It's only for show.
pub data Pose { center: Vector, tilt: Vector = Vector {} }

pub data Knock { seconds: F64, surface: Surface, speed: F64 }

pub type Flight {
  poses: List<Pose>,
  pub readonly knocks: List<Knock> = [],
  pub readonly was_wedged: Bool = false,
}

pub fn Flight.seconds(self) -> F64 { F64(@poses.size - 1) * step_seconds }

pub fn Flight.pose_at(self, seconds: F64) -> Pose {
  @poses[(seconds / step_seconds).round().to_int_clamped(0, @poses.size - 1)]
}

// Where the hoop stopped. The game has the last word on whether it may lie there.
pub fn Flight.end(self) -> Spot { @pose_at(@seconds()).center.nearest_spot() }

pub fn Flight.loudest_knock(self, from: F64, to: F64) -> Knock? {
  @knocks.filter(knock => from <= knock.seconds < to).max_by(knock => knock.speed)
}

// How far the hoop went on after it first hit something.
pub fn Flight.skid(self) -> F64 {
  first = @knocks.first() else return 0.0
  (Vector.at(@end()) - @pose_at(first.seconds).center).flat().length()
}

pub fn fly(aim: Aim, breeze: Breeze, bottles: [Spot]) -> Flight {
  var hoop = Motion { center: hand, velocity: aim.velocity() }
  var flight = Flight { poses: [Pose { center: hand }] }
  for _ in 0..most_steps {
    before = hoop.center
    hoop.advance(if flight.knocks.is_empty() { breeze } else { 0 })
    for contact in contacts(hoop.center, bottles) {
      speed = hoop.collide(contact)
      if speed > gentle_speed {
        flight.knocks.push(Knock { seconds: flight.seconds(), surface: contact.surface, speed })
      }
    }

    hoop.keep_near(before)
    flight.poses.push(hoop.pose())
    if not hoop.has_stopped() { continue }
    room = resting_spot(hoop.center.nearest_spot(), bottles) else break
    if hoop.is_lying_at(room) { break }
    hoop.spring_toward(room)
    flight.was_wedged = true
  }

  flight
}

type Motion {
  center: Vector,
  velocity: Vector,
  tilt: Vector = Vector {},
  tilt_rate: Vector = Vector {},
  slow_steps: Int = 0,
  place: Vector = hand,
  steps_in_place: Int = 0,
  goal: Spot? = none,
}

fn Motion.height(self) -> F64 { @center.z - F64(tube_radius) }

fn Motion.has_stopped(self) -> Bool {
  if @steps_in_place > rattling_steps { return true }
  if @height() < 1.0 {
    @velocity.flat().length() < 1.0 and @slow_steps > 10
  } else {
    @slow_steps > wedged_steps
  }
}

// A hoop that leans on a bottle is moved by a hair when its place is rounded to millimeters.
fn Motion.is_lying_at(self, spot: Spot) -> Bool {
  (@center - Vector.at(spot, z: F64(tube_radius))).length() < 4.0
}

// A hoop near the floor has no room to tilt.
fn Motion.pose(self) -> Pose {
  Pose { center: @center, tilt: @tilt.limited_to(max(@height(), 0.0) / F64(floor.hoop_radius)) }
}

fn Motion.advance(edit self, breeze: Breeze) {
  pull = Vector { x: push_per_breeze * F64(breeze), z: -gravity }
  @center = @center + (@velocity + pull * (step_seconds / 2.0)) * step_seconds
  @velocity = @velocity + pull * step_seconds
  if @goal is some(goal) and @center.z > bottle_height { @steer_toward(goal) }
  @slow_steps = if @velocity.length() < gentle_speed { @slow_steps + 1 } else { 0 }
  @steps_in_place += 1
  if (@center - @place).length() > rattling_reach { @mark_place() }

  // The tilt is a damped spring, so that a hoop wobbles after a knock and then levels out.
  @tilt_rate = @tilt_rate - (@tilt * 320.0 + @tilt_rate * 5.0) * step_seconds
  @tilt = @tilt + @tilt_rate * step_seconds
}

fn Motion.mark_place(edit self) {
  @place = @center
  @steps_in_place = 0
}

// Pushes the hoop out of what it's touching, and returns how fast it hit.
fn Motion.collide(edit self, contact: Contact) -> F64 {
  @center = @center + contact.normal * contact.overlap
  speed = -@velocity.dot(contact.normal)
  if speed <= 0.0 { return 0.0 }

  rebound = if speed > gentle_speed { speed * contact.surface.bounciness() } else { 0.0 }
  slide = @velocity + contact.normal * speed
  grip = slide.limited_to((speed + rebound) * contact.surface.friction())
  @velocity = slide - grip + contact.normal * rebound

  side = if contact.surface == :ground { slide } else { contact.offset }
  @tilt_rate = @tilt_rate + side.with_length(rebound / 180.0)
  speed
}

fn Motion.keep_near(edit self, before: Vector) {
  step = @center - before
  if step.length() > longest_step { @center = before + step.with_length(longest_step) }
}

// A wedged hoop is bent, and springs up over the necks toward a place where it can drop.
fn Motion.spring_toward(edit self, goal: Spot) {
  @goal = goal
  @mark_place()
  rise = bottle_height + 70.0 - @center.z
  climb = (2.0 * gravity * rise).sqrt()
  @velocity = (Vector.at(goal) - @center).flat() / (2.0 * climb / gravity) + Vector { z: climb }
}

// Left to itself, a sprung hoop may overshoot a narrow gap and wedge again, over and over.
fn Motion.steer_toward(edit self, goal: Spot) {
  drift = ((Vector.at(goal) - @center).flat() * 14.0).limited_to(700.0)
  @velocity = drift + Vector { z: @velocity.z }
}
