// The parts of the stall that take no part in the game.
import ./camera { Camera }
import ./contact { counter_height }
import ./floor { depth, half_width }
import ./vector { Vector }

const right = F64(half_width)
const back = F64(depth)
const wall_height = 1200.0

pub fn floor_outline(camera: Camera) -> Text {
  camera.line([
    Vector { x: -right },
    Vector { x: -right, y: back },
    Vector { x: right, y: back },
    Vector { x: right },
  ]) + " Z"
}

pub view Boards(camera: Camera) {
  <path class="boards" d={floor_outline(camera)}/>
  for board in -4..=4 {
    x = F64(board) * right / 5.0
    <path class="seam" d={camera.line([Vector { x }, Vector { x, y: back }])}/>
  }
}

pub view Booth(is_night: Bool) {
  <defs>
    <linearGradient id="fold">
      <stop offset="0" stop-color="#35143f"/>
      <stop offset="0.55" stop-color="#6a2a6e"/>
      <stop offset="1" stop-color="#35143f"/>
    </linearGradient>
    <radialGradient id="lamplight">
      <stop offset="0" stop-color="#ffdca0" stop-opacity="0.2"/>
      <stop offset="1" stop-color="#ffdca0" stop-opacity="0"/>
    </radialGradient>
  </defs>
  if is_night {
    <Sky/>
  } else {
    for fold in -9..9 {
      <rect x={fold * 56} width="57" height="304" fill="url(#fold)"/>
    }
  }
  <Boards camera={:front}/>
  <ellipse cy="620" rx="720" ry="480" fill="url(#lamplight)"/>
  <SideWall x={-right}/>
  <SideWall x={right}/>
  <path class="skirting" d={floor_outline(:front)}/>
}

// At night the curtain is drawn back.
view Sky() {
  <rect class="sky" x="-504" width="1008" height="304"/>
  for star in 0..40 {
    <circle
      class="star"
      cx={star * 367 % 960 - 480}
      cy={star * star * 53 % 190 + 104}
      r={2 + star % 2}
    />
  }
  <path class="moon" d="M 404 126 a 42 42 0 1 0 42 56 a 37 37 0 0 1 -42 -56 Z"/>
}

view SideWall(x: F64) {
  for stripe in -3..10 {
    (near, far) = (back * F64(stripe) / 10.0, back * F64(stripe + 1) / 10.0)
    corners = [
      Vector { x, y: near },
      Vector { x, y: far },
      Vector { x, y: far, z: wall_height },
      Vector { x, y: near, z: wall_height },
    ]

    <path class="canvas" class.pale={stripe % 2 == 0} d={Camera.front.line(corners)}/>
  }
}

pub view Awning() {
  <linearGradient id="shade" x2="0" y2="1">
    <stop offset="0.5" stop-opacity="0.7"/>
    <stop offset="1" stop-opacity="0"/>
  </linearGradient>
  <rect x="-680" width="1360" height="130" fill="url(#shade)"/>
  for stripe in -8..=8 {
    <path
      class="awning"
      class.pale={stripe % 2 != 0}
      d="M {stripe * 80 - 40} 0 v 62 a 40 34 0 0 0 80 0 V 0 Z"
    />
    <circle class="bulb" cx={stripe * 80} cy="58" r="9"/>
  }
}

pub view Counter() {
  live top = Camera.front.project(Vector { z: counter_height }).y

  <rect class="counter" x="-680" y={@top} width="1360" height="140"/>
  <path class="grain" d="M -680 {@top + 46.0} h 1360 m 0 44 h -1360"/>
  <rect class="brass" x="-680" y={@top} width="1360" height="9"/>
}
