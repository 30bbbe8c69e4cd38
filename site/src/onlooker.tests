// Reads a picture back as shapes, for the page's tests. It shares no code with the views.
import test_tabs { BrowserTab, css }
import ./floor { Spot }
import ./hoops { Hoop, Label }
import ./vector { Vector }

// The name of each is the id of its <svg>.
pub type Picture = stall | plan

pub data Place { x: F64, y: F64 }

pub fn Place.distance(self, other: Place) -> F64 { (@x - other.x).hypot(@y - other.y) }

pub fn Picture.scale(self, back: F64) -> F64 {
  if self == :plan { 1.0 } else { 3400.0 / (3400.0 + back) }
}

// Where a point of the stall belongs in the picture.
pub fn Picture.place(self, across: F64, back: F64, up: F64 = 0.0) -> Place {
  if self == :plan { return Place { x: across, y: 1120.0 - back } }
  Place { x: across * @scale(back), y: (2900.0 - 0.9 * up) * @scale(back) - 1891.0 }
}

pub fn Picture.foot(self, spot: Spot) -> Place { @place(F64(spot.x), F64(spot.y)) }

// A selector for whatever is drawn at this spot, at the right size.
pub fn Picture.placed_at(self, spot: Spot) -> Text {
  (foot, scale) = (@foot(spot), @scale(F64(spot.y)))
  transform = "translate({foot.x.to_fixed(1)} {foot.y.to_fixed(1)}) scale({scale.to_fixed(3)})"
  "[transform='{transform}']"
}

pub fn Picture.bottle(self, spot: Spot) -> Text { "#{@name} > .bottle{@placed_at(spot)}" }

pub fn attribute(tab: BrowserTab, selector: Str, name: Str) -> Text {
  tab.attribute(css(selector), name) else panic("{selector} has no {name}")
}

pub fn number(tab: BrowserTab, selector: Str, name: Str) -> F64 {
  attribute(tab, selector, name).to_float() else panic("{selector}'s {name} isn't a number")
}

// The corners of a path that's made of straight lines.
pub fn corners(path: Str) -> List<Place> {
  numbers = path.words().list().filter_map(word => word.to_float())
  numbers.chunks(2).map(pair => Place { x: pair[0], y: pair[1] })
}

// A point is inside an outline if a line from it to the right crosses an odd number of sides.
pub fn encloses(outline: [Place], point: Place) -> Bool {
  var is_inside = false
  for index, from in outline {
    to = outline[(index + 1) % outline.size]
    if (from.y > point.y) == (to.y > point.y) { continue }
    crossing = from.x + (point.y - from.y) / (to.y - from.y) * (to.x - from.x)
    if crossing > point.x { is_inside = not is_inside }
  }

  is_inside
}

// A level ring's corners are 5° apart, starting from its right.
pub fn expect_ring(outline: [Place], picture: Picture, center: Vector) {
  expect outline.size == 72
  for index, corner in outline {
    angle = F64(5 * index).to_radians()
    (across, back) = (center.x + 240.0 * angle.cos(), center.y + 240.0 * angle.sin())
    expect corner.distance(picture.place(across, back, up: center.z)) < 0.1
  }
}

pub fn Picture.tube(self, hoop: Hoop) -> Text { "#{@name} > .lying .hoop-{hoop.name} .paint" }

// This is empty if the hoop isn't drawn on the floor.
pub fn lying_outline(tab: BrowserTab, picture: Picture, hoop: Hoop) -> List<Place> {
  if tab.count(css(picture.tube(hoop))) == 0 { return [] }
  corners(attribute(tab, picture.tube(hoop), "d"))
}

pub fn dots(tab: BrowserTab, bottle: Str) -> Label {
  [red, yellow, blue] = Hoop.all.map(hoop => tab.count(css("{bottle} .dot.hoop-{hoop.name}")))
    else panic("there are three hoops")
  expect tab.count(css("{bottle} .no-hoop")) == (if red + yellow + blue == 0 { 1 } else { 0 })
  Label { red: red == 1, yellow: yellow == 1, blue: blue == 1 }
}

pub type Mark = unmarked | tick | cross

// This goes by the shape: a tick is one stroke, which goes down and then up, and a cross is two.
pub fn mark(tab: BrowserTab, bottle: Str) -> Mark {
  if tab.count(css("{bottle} .mark")) == 0 { return :unmarked }
  path = attribute(tab, "{bottle} .mark path", "d")
  match (path.words().list().filter(word => word.to_float() is none).join(""), corners(path)) {
    ("Mll", [_, down, up]) if down.y > 0.0 and up.y < -down.y => :tick
    ("Mlml", [_, first, _, second]) if first.x * second.x < 0.0 => :cross
    else => panic("{path} is neither a tick nor a cross")
  }
}
