// The shading of the regions that the hoops cut the floor into.
import ./camera { Camera }
import ./floor { hoop_radius }
import ./game { Game }
import ./hoops { Hoop, Label }
import ./vector { Vector }

// Where hoops overlap, their colors mix as paints do.
table Region | label: Label {
  red        | Label { red: true }
  yellow     | Label { yellow: true }
  blue       | Label { blue: true }
  orange     | Label { red: true, yellow: true }
  purple     | Label { red: true, blue: true }
  green      | Label { yellow: true, blue: true }
  white      | Label { red: true, yellow: true, blue: true }
}

const everywhere = "M -700 0 H 700 V 1200 H -700 Z"

pub view Regions(camera: Camera, game: Game) {
  <defs>
    <pattern
      id="hatch-{Int(camera)}"
      width="26"
      height="26"
      patternUnits="userSpaceOnUse"
      patternTransform="rotate(45)"
    >
      <rect class="stripe" width="15" height="26"/>
    </pattern>
    for hoop in Hoop.all {
      disc = disc_outline(camera, game, hoop)
      <clipPath id="side-{side(camera, hoop, true)}"><path d={disc}/></clipPath>
      <clipPath id="side-{side(camera, hoop, false)}">
        <path d="{everywhere} {disc}" clip-rule="evenodd"/>
      </clipPath>
    }
  </defs>
  for region in Region.all {
    if region.label.hoops().all(hoop => game.lying.spot(hoop) is not none) {
      <Shading camera={camera} region={region} game={game}/>
    }
  }
}

// Each picture has a clip for the inside and the outside of each hoop, and this numbers them.
fn side(camera: Camera, hoop: Hoop, is_inside: Bool) -> Int {
  Int(camera) * 6 + Int(hoop) * 2 + (if is_inside { 1 } else { 0 })
}

fn disc_outline(camera: Camera, game: Game, hoop: Hoop) -> Text {
  center = game.lying.spot(hoop) else return ""
  camera.circle(Vector.at(center), F64(hoop_radius))
}

// The whole picture is painted, and then cut down to the inside or the outside of each hoop.
view Shading(camera: Camera, region: Region, game: Game) {
  live verdict = game.region_verdict(region.label)

  <g clip-path="url(#side-{side(camera, :red, region.label.red)})">
    <g clip-path="url(#side-{side(camera, :yellow, region.label.yellow)})">
      <g clip-path="url(#side-{side(camera, :blue, region.label.blue)})">
        <path class="region region-{region.name} is-{@verdict?.name else "empty"}" d={everywhere}/>
        if @verdict == :wrong {
          <path class="stripes" fill="url(#hatch-{Int(camera)})" d={everywhere}/>
        }
      </g>
    </g>
  </g>
}
