// The rules, as a player would check them by looking at either picture.
import random
import test_tabs { BrowserTab, css }
import ./aim { Aim }
import ./dealer { Round, deal }
import ./floor { Spot }
import ./hoops { Hoop, Label }
import ./onlooker {
  Mark, Picture, Place, attribute, corners, dots, encloses, expect_ring, lying_outline, mark,
  number,
}
import ./player { open_page, press_and_wait, tally, toss, toss_well, win }
import ./samples { random_aim }
import ./vector { Vector }
import ./words { label_words }
import ./flight

with test_tabs

fn expect_bottles_of(tab: BrowserTab, round: Round) {
  for picture in Picture.all {
    expect tab.count(css("#{picture.name} .bottle")) == 9
    for bottle in deal(round).puzzle.bottles {
      expect tab.count(css(picture.bottle(bottle.spot))) == 1
      expect dots(tab, picture.bottle(bottle.spot)) == bottle.label
    }
  }
}

test "each bottle stands at its own spot and wears its own label, however the round was opened" {
  tab = open_page()
  expect_bottles_of(tab, 1)
  win(tab)
  press_and_wait(tab, "Next round")
  expect_bottles_of(tab, 2)
  tab.click("Round 7")
  expect_bottles_of(tab, 7)
  tab.click("Later rounds")
  tab.click("Round 10")
  expect_bottles_of(tab, 10)
  tab.reload()
  expect_bottles_of(tab, 10)
  expect_bottles_of(open_page("/?round=999"), 999)
}

test "each bottle's title names its own dots" {
  tab = open_page()
  for bottle in deal(1).puzzle.bottles {
    expect tab.name_of(css(Picture.stall.bottle(bottle.spot)))
      == "Wants {label_words(bottle.label)}"
  }
}

// People who can't tell the colors apart go by these corners.
test "red's dot is at the top of a label, yellow's at the left and blue's at the right" {
  tab = open_page()
  for picture in Picture.all {
    [red, yellow, blue] = Hoop.all.map(hoop => {
      bottle =
        deal(1).puzzle.bottles.first_where(each => each.label.has(hoop)) else panic("it has one")
      dot = "{picture.bottle(bottle.spot)} .dot.hoop-{hoop.name}"
      expect tab.is_visible(css(dot)) and number(tab, dot, "r") > 10.0
      Place { x: number(tab, dot, "cx"), y: number(tab, dot, "cy") }
    }) else panic("there are three hoops")

    expect yellow.x < red.x < blue.x and red.y < min(yellow.y, blue.y)
    expect min(red.distance(yellow), red.distance(blue)) > 30.0 and yellow.distance(blue) > 30.0
  }
}

// The mark that a bottle has earned, going only by its dots and by the hoops that are drawn.
fn earned_mark(label: Label, foot: Place, outlines: [List<Place>]) -> Mark {
  amiss = Hoop.all.filter(hoop => encloses(outlines[Int(hoop)], foot) != label.has(hoop))
  if amiss.is_empty() { return :tick }
  if amiss.all(hoop => outlines[Int(hoop)].is_empty()) { :unmarked } else { :cross }
}

table class_for(mark: Mark) -> Str {
  :tick     => "is-satisfied"
  :cross    => "is-wrong"
  :unmarked => "is-pending"
}

// Returns the marks from left to right, on which the pictures and the tally have to agree.
fn checked_marks(tab: BrowserTab, round: Round) -> List<Mark> {
  spots = deal(round).puzzle.spots()
  marks = spots.map(spot => mark(tab, Picture.plan.bottle(spot)))
  for picture in Picture.all {
    outlines = Hoop.all.map(hoop => lying_outline(tab, picture, hoop))
    for index, spot in spots {
      bottle = picture.bottle(spot)
      expect mark(tab, bottle) == earned_mark(dots(tab, bottle), picture.foot(spot), outlines)
      expect mark(tab, bottle) == marks[index]
      expect tab.count(css("{bottle}.{class_for(marks[index])}")) == 1
    }
  }

  ticks = marks.count(each => each == :tick)
  expect tally(tab)[0] == "{ticks} of 9" and tab.count(css(".lamp.lit")) == ticks
  expect tab.is_visible("All nine!") == (ticks == 9)
  marks
}

// The first round's bottles are listed in plan.tests.
test "a bottle is ticked just when the hoops that are drawn around it match its dots" {
  tab = open_page()
  expect checked_marks(tab, 1)
    == [:tick, :tick, :unmarked, :unmarked, :unmarked, :unmarked, :unmarked, :unmarked, :unmarked]
  toss(tab, :yellow, deal(1).aims[2])
  toss_well(tab, :red)
  expect checked_marks(tab, 1)
    == [:tick, :tick, :cross, :cross, :unmarked, :cross, :cross, :cross, :tick]
  toss_well(tab, :blue)
  toss_well(tab, :yellow)
  expect checked_marks(tab, 1).all(each => each == :tick)
}

// How much floor the plan shows between a lying hoop's tube and the nearest bottle. The ring's
// straight sides cut up to a quarter of a millimeter off its circle, so this measures the circle.
fn least_gap(tab: BrowserTab, hoop: Hoop, spots: [Spot]) -> F64 {
  outline = lying_outline(tab, :plan, hoop)
  center = Place { x: (outline[0].x + outline[36].x) / 2.0, y: outline[0].y }
  half_tube = number(tab, Picture.plan.tube(hoop), "stroke-width") / 2.0
  gaps = spots.map(spot => {
    to_tube = (center.distance(Picture.plan.foot(spot)) - center.distance(outline[0])).abs()
    to_tube - half_tube - number(tab, "{Picture.plan.bottle(spot)} .rim", "r")
  })

  gaps.min() else panic("there are bottles")
}

fn toss_and_look(tab: BrowserTab, round: Round, hoop: Hoop, aim: Aim) {
  dealt = deal(round)
  spots = dealt.puzzle.spots()
  rest = floor.resting_spot(flight.fly(aim, dealt.breeze, spots).end(), spots) else panic("no room")
  toss(tab, hoop, aim)
  for picture in Picture.all {
    expect_ring(lying_outline(tab, picture, hoop), picture, Vector.at(rest, z: 7.0))
  }

  expect Picture.all.all(picture => tab.is_visible(css(picture.tube(hoop))))
  expect least_gap(tab, hoop, spots) > 0.0
  _ = checked_marks(tab, round)
}

test "a hoop that leans on a bottle is drawn just clear of it" {
  tab = open_page()
  toss_and_look(tab, 1, :red, Aim {})
  expect least_gap(tab, :red, deal(1).puzzle.spots()) < 2.0
}

test "wild tosses are drawn where they stop, and judged as they're drawn, in any breeze" {
  set_time_limit(120s)
  for round in [3, 8, 10, 999] {
    var rng = random.new(round)
    tab = open_page("/?round={round}")
    for hoop in [Hoop.blue, :red, :yellow, :blue] {
      toss_and_look(tab, round, hoop, random_aim(edit rng))
    }
  }
}

test "a hint is drawn where the stallholder's hoop lay, in both pictures" {
  tab = open_page()
  tab.click("Yellow hoop")
  tab.click("Hint (+1 toss)")
  for picture in Picture.all {
    outline = corners(attribute(tab, "#{picture.name} .hint.hoop-yellow", "d"))
    expect_ring(outline, picture, Vector { x: -76.0, y: 738.0 })
  }
}

// This measures what the browser has laid out, so it sees a size that a style sheet has changed.
test "every bottle is 76 mm across, in both pictures" {
  tab = open_page()
  for (picture, width, body) in [(Picture.stall, 1360.0, "glass"), (Picture.plan, 1320.0, "rim")] {
    pixels_a_unit = tab.bounding_box(css("#{picture.name}")).width / width
    for spot in deal(1).puzzle.spots() {
      drawn = tab.bounding_box(css("{picture.bottle(spot)} .{body}")).width / pixels_a_unit
      expect (drawn / picture.scale(F64(spot.y))).is_near(76.0, 0.5)
    }
  }
}
