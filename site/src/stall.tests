// These read back the player's view of the first round, whose bottles are listed in plan.tests.
import test_tabs { css, wait }
import ./aim { Aim }
import ./dealer { deal }
import ./onlooker { Picture, Place, attribute, corners, expect_ring, number }
import ./player { open_page, set_aim, toss_well }

with test_tabs

// At 976 mm back, the scale is 3400 / 4376, and at 209 it's 3400 / 3609.
test "the furthest bottle is drawn first and smallest, and the nearest last" {
  tab = open_page()
  expect attribute(tab, "#stall .bottle:not(.bottle ~ .bottle)", "transform")
    == "translate(-258.0 362.2) scale(0.777)"
  expect attribute(tab, "#stall .bottle:not(:has(~ .bottle))", "transform")
    == "translate(-331.6 841.1) scale(0.942)"
}

// A strength of 30 comes down 460 mm back, where the scale is 3400 / 3860.
test "the dashed ring is drawn at the aim's target, in both pictures" {
  tab = open_page()
  tab.type("Strength", "30")
  expect attribute(tab, "#stall .chalk-ring", "d").starts_with("M 211.4 663.4 ")
  expect attribute(tab, "#plan .chalk-ring", "d").starts_with("M 240.0 660.0 ")
}

test "a hoop starts in front of every bottle, and comes down among them" {
  tab = open_page()
  slices = css("#stall > .tube:has([d^='M'])")
  expect tab.count(slices) == 1 and tab.count(css(".tube:has([d^='M']) ~ .bottle")) == 0

  // Red's last bounces span 418 to 898 mm back, so five bottles cut it into six slices.
  dealt = deal(1)
  seconds = flight.fly(dealt.aims[0], 0, dealt.puzzle.spots()).seconds()
  set_aim(tab, :red, dealt.aims[0])
  tab.click("Toss red")
  wait(Duration.from_ms((seconds * 1000.0).to_int_clamped() - 100))
  expect tab.is_visible("Red is in the air…") and tab.count(slices) == 6
}

// For its first 300 ms this hoop is in front of every bottle, and so is drawn in one piece.
test "a hoop in the air and its shadow follow its flight, and it keeps its color" {
  tab = open_page("/?round=8")
  (dealt, thrown) = (deal(8), Aim { direction: -40, arc: 72, strength: 50 })
  path = flight.fly(thrown, dealt.breeze, dealt.puzzle.spots())
  set_aim(tab, :yellow, thrown)
  tab.click("Toss yellow")
  tab.click("Blue hoop")
  for seconds in [0.1, 0.2, 0.3] {
    wait(100ms)
    center = path.pose_at(seconds).center
    tube = corners(attribute(tab, "#stall > .tube.hoop-yellow .paint[d^='M']", "d"))
    expect_ring(tube[..72], :stall, center)
    for picture in Picture.all {
      shadow = corners(attribute(tab, "#{picture.name} .hoop-shadow", "d"))
      expect_ring(shadow, picture, center.flat())
    }
  }
}

test "the dotted arc follows the toss that's being aimed" {
  tab = open_page()
  aimed = Aim { direction: 50, arc: 40, strength: 70 }
  set_aim(tab, :red, aimed)
  for step in [1, 13, 25] {
    dot = ".arc circle:nth-child({step})"
    point = aimed.point_along(F64(step) / 26.0)
    drawn = Place { x: number(tab, dot, "cx"), y: number(tab, dot, "cy") }
    expect drawn.distance(Picture.stall.place(point.x, point.y, up: point.z)) < 0.1
  }
}

test "the floor is shaded in the player's view too" {
  tab = open_page()
  toss_well(tab, :red)
  toss_well(tab, :yellow)
  expect tab.count(css("#stall .region")) == 3
  expect tab.count(css("#stall .region-orange.is-satisfied")) == 1
}
