import test_tabs { BrowserTab, css }
import ./dealer { Round, deal }
import ./onlooker { Mark, Picture, Place, attribute, corners, encloses, lying_outline, mark }
import ./player { open_page, toss, win }

with test_tabs

// The color of each set of hoops, where red counts 1, yellow 2 and blue 4.
const colors: List<Str> = ["", "red", "yellow", "orange", "blue", "purple", "green", "white"]

// A clip's path is a ring, or a rectangle with a ring cut out. A hoop that isn't down has no ring.
fn is_let_through(tab: BrowserTab, clipped: Str, point: Place) -> Bool {
  id = attribute(tab, clipped, "clip-path").replace("url(", "").replace(")", "")
  last_shape = attribute(tab, "{id} path", "d").cut_last('M').1 else ""
  is_in_ring = last_shape.has('L') and encloses(corners(last_shape), point)
  is_in_ring != (tab.attribute(css("{id} path"), "clip-rule") == "evenodd")
}

fn is_painted(tab: BrowserTab, picture: Picture, color: Str, point: Place) -> Bool {
  tab.count(css("#{picture.name} .region-{color}")) == 1 and ["", "> g", "> g > g"].all(between => {
    is_let_through(tab, "#{picture.name} g:has({between} > .region-{color})", point)
  })
}

fn state_for(marks: [Mark]) -> Str {
  if marks.is_empty() { return "empty" }
  if marks.has(:cross) { return "wrong" }
  if marks.has(:unmarked) { "pending" } else { "satisfied" }
}

// Goes only by what's drawn: which hoops are around each bottle, and what mark it has.
fn expect_shading_to_match_marks(tab: BrowserTab, round: Round, picture: Picture) {
  outlines = Hoop.all.map(hoop => lying_outline(tab, picture, hoop))
  spots = deal(round).puzzle.spots()
  for index in 1..colors.size {
    color = colors[index]
    within = spots.filter(spot => {
      every bit in 0..3 {
        encloses(outlines[bit], picture.foot(spot)) == ((index >> bit) & 1 == 1)
      }
    })

    expect spots.filter(spot => is_painted(tab, picture, color, picture.foot(spot))) == within
    region = "#{picture.name} .region-{color}"
    if tab.count(css(region)) == 0 { continue }
    marks = within.map(spot => mark(tab, picture.bottle(spot)))
    state = state_for(marks)
    expect tab.count(css("{region}.is-{state}")) == 1
    expect tab.count(css("{region} + .stripes")) == (if state == "wrong" { 1 } else { 0 })
  }
}

test "in both pictures, the floor under each bottle is shaded for its hoops and its mark" {
  set_time_limit(120s)
  tab = open_page("/?round=7")
  aims = deal(7).aims
  for (hoop, aim) in [
    (Hoop.red, aims[0]),
    (Hoop.blue, aims[1]),
    (Hoop.yellow, aims[1]),
    (Hoop.blue, aims[2]),
  ] {
    toss(tab, hoop, aim)
    for picture in Picture.all { expect_shading_to_match_marks(tab, 7, picture) }
  }
}

fn colors_at(tab: BrowserTab, across: F64, back: F64) -> List<Str> {
  colors[1..].filter(color => is_painted(tab, :plan, color, Picture.plan.place(across, back)))
}

// The first round's hoops are listed in plan.tests.
test "each region is painted where its hoops overlap, in their mixed color" {
  tab = open_page()
  win(tab)
  expect colors_at(tab, 330.0, 560.0) == ["red"]
  expect colors_at(tab, -240.0, 730.0) == ["yellow"]
  expect colors_at(tab, -280.0, 420.0) == ["blue"]
  expect colors_at(tab, 67.0, 751.0) == ["orange"]
  expect colors_at(tab, 80.0, 490.0) == ["purple"]
  expect colors_at(tab, -210.0, 640.0) == ["green"]
  expect colors_at(tab, 20.0, 600.0) == ["white"]
  expect colors_at(tab, 450.0, 200.0).is_empty()
}
