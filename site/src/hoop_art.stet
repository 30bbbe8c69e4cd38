// Hoops on the floor and in the air, and the chalk that shows where one is aimed.
import ./aim { Aim }
import ./camera { Camera, ring_points }
import ./flight { Pose }
import ./floor { hoop_radius, tube_radius }
import ./game { Game }
import ./hoops { Arrangement, Hoop }
import ./vector { Vector }

const radius = F64(hoop_radius)

view Tube(hoop: Hoop, outline: Str, scale: F64) {
  live width = 2.0 * F64(tube_radius) * scale

  <g class="tube hoop-{hoop.name}">
    <path class="edge" d={outline} stroke-width={@width + 5.0}/>
    <path class="paint" d={outline} stroke-width={@width}/>
    <path class="shine" d={outline} stroke-width={@width / 4.0}/>
  </g>
}

pub view LyingHoops(camera: Camera, lying: Arrangement) {
  for hoop in Hoop.all {
    center = Vector.at(lying.spot(hoop) else continue, z: F64(tube_radius))
    <g class="lying">
      <Tube hoop={hoop} outline={camera.circle(center, radius)} scale={camera.scale_at(center)}/>
    </g>
  }
}

// The part of a raised hoop that lies between two distances from the counter. Drawing a hoop in
// slices lets it pass behind one bottle and in front of another.
pub view HoopSlice(hoop: Hoop, pose: Pose, near: F64, far: F64) {
  live outline = slice_outline(ring_points(pose.center, radius, tilt: pose.tilt), near, far)

  <Tube hoop={hoop} outline={@outline} scale={Camera.front.scale_at(pose.center)}/>
}

fn slice_outline(points: [Vector], near: F64, far: F64) -> Text {
  var outline = "", is_drawing = false
  for index, from in points {
    to = points[(index + 1) % points.size]
    is_in_slice = near <= (from.y + to.y) / 2.0 < far
    if is_in_slice and not is_drawing { outline.add("M {Camera.front.project(from).text()} ") }
    if is_in_slice { outline.add("L {Camera.front.project(to).text()} ") }
    is_drawing = is_in_slice
  }

  outline
}

pub view HoopShadow(camera: Camera, pose: Pose) {
  <path class="hoop-shadow" d={camera.circle(pose.center.flat(), radius)}/>
}

pub view ChalkRing(camera: Camera, hoop: Hoop, aim: Aim) {
  <g class="chalk hoop-{hoop.name}">
    <path class="chalk-ring" d={camera.circle(aim.target(), radius)}/>
    <path class="chalk-center" d={camera.circle(aim.target(), 11.0)}/>
  </g>
}

pub view Hints(camera: Camera, game: Game) {
  for hoop in Hoop.all {
    if not game.shows_hint(hoop) { continue }
    center = Vector.at(game.puzzle.answer.spot(hoop) else panic("an answer has every hoop"))
    <path class="hint hoop-{hoop.name}" d={camera.circle(center, radius)}/>
  }
}

pub view ArcDots(hoop: Hoop, aim: Aim) {
  <g class="arc hoop-{hoop.name}">
    for step in 1..26 {
      point = Camera.front.project(aim.point_along(F64(step) / 26.0))
      <circle cx={point.x} cy={point.y} r={8.0 - F64(step) / 7.0}/>
    }
  </g>
}
