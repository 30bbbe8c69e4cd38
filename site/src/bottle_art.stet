// A bottle from the front and from above.
import ./camera { Camera }
import ./floor { Spot, bottle_radius }
import ./hoops { Hoop, Label }
import ./puzzle { Bottle, Verdict }
import ./vector { Vector }
import ./words { label_words }

// The part that's no higher than a lying hoop, which hides it from the front.
pub view BottleFoot(bottle: Bottle, verdict: Verdict) {
  <g class="foot is-{verdict.name}" transform={Camera.front.placement(Vector.at(bottle.spot))}>
    <ellipse class="shadow" cy="4" rx="45" ry="33"/>
    <path class="glass" d="M 38 -20 V 0 A 38 28 0 0 1 -38 0 V -20"/>
    <path class="paper" d="M 38 -20 V -8 A 38 26 0 0 1 -38 -8 V -20"/>
  </g>
}

// The rest, which hides a hoop that lies behind it.
pub view StandingBottle(bottle: Bottle, verdict: Verdict) {
  <g class="bottle is-{verdict.name}" transform={Camera.front.placement(Vector.at(bottle.spot))}>
    <title>"Wants {label_words(bottle.label)}"</title>
    <path
      class="glass"
      d="M -38 -14 V -80 C -38 -108 -14 -108 -14 -130 V -152 H 14 V -130 C 14 -108 38 -108 38 -80 V -14"
    />
    <path class="gleam" d="M -29 -82 C -27 -102 -7 -104 -6 -128 V -140"/>
    <Paper label={bottle.label}/>
    <rect class="cap" x="-17" y="-162" width="34" height="17" rx="7"/>
    <g transform="translate(0 -100)"><Badge verdict={verdict}/></g>
  </g>
}

view Paper(label: Label) {
  <path class="paper" d="M -38 -72 Q 0 -56 38 -72 V -14 A 38 26 0 0 1 -38 -14 Z"/>
  <g transform="translate(0 -22)"><Dots label={label}/></g>
}

// Whether one bottle's cap or neck is drawn over the dots of another that stands behind it. With
// its outline, a cap reaches 19 to each side and 164 up. The dots reach 33 to each side and 4 down.
pub fn covers_dots(near: Spot, far: Spot) -> Bool {
  (front, back) = (Vector.at(near), Vector.at(far))
  (front_foot, back_foot) = (Camera.front.project(front), Camera.front.project(back))
  (front_scale, back_scale) = (Camera.front.scale_at(front), Camera.front.scale_at(back))
  (front_foot.x - back_foot.x).abs() < 19.0 * front_scale + 33.0 * back_scale
    and front_foot.y - 164.0 * front_scale < back_foot.y + 4.0 * back_scale
}

// A label that's drawn again over a cap, so that it shows through.
pub view LabelThroughGlass(bottle: Bottle) {
  <g class="through-glass" transform={Camera.front.placement(Vector.at(bottle.spot))}>
    <title>"Wants {label_words(bottle.label)}"</title>
    <Paper label={bottle.label}/>
  </g>
}

pub view BottleTop(bottle: Bottle, verdict: Verdict) {
  <g class="bottle is-{verdict.name}" transform={Camera.above.placement(Vector.at(bottle.spot))}>
    // The rim is a disc, since half of a stroke would lie outside the bottle.
    <circle class="rim" r={bottle_radius}/>
    <circle class="paper" r={bottle_radius - 5}/>
    <Dots label={bottle.label}/>
    <g transform="translate(40 -40) scale(1.2)"><Badge verdict={verdict}/></g>
  </g>
}

view Badge(verdict: Verdict) {
  match verdict {
    :satisfied => <g class="mark"><circle r="20"/><path d="M -9 1 l 6 7 l 12 -15"/></g>
    :wrong => <g class="mark"><circle r="20"/><path d="M -8 -8 l 16 16 m 0 -16 l -16 16"/></g>
    :pending => {}
  }
}

// Each color keeps its own corner of a label, for people who can't tell the colors apart.
table dot_place(hoop: Hoop) -> (Int, Int) {
  :red    => (0, -19)
  :yellow => (-17, 10)
  :blue   => (17, 10)
}

pub view Dots(label: Label) {
  if label.is_blank() {
    <path class="no-hoop" d="M -13 13 A 18 18 0 0 1 13 -13 A 18 18 0 0 1 -13 13 L 13 -13"/>
  }
  for hoop in label.hoops() {
    (x, y) = dot_place(hoop)
    <circle class="dot hoop-{hoop.name}" cx={x} cy={y} r="15.5"/>
  }
}
