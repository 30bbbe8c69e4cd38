// What's drawn over what. These point at a place, and ask the browser what's on top there.
import random { Rng }
import test_tabs { BrowserTab, css }
import ./aim { Aim }
import ./dealer { Deal, Round, deal, deal_stall }
import ./flight { fly }
import ./floor { Spot, resting_spot }
import ./onlooker { Picture, Place, dots }
import ./player { open_night, open_page, play_night, press_and_wait, toss }
import ./samples { random_aim }
import ./vector { Vector }

with test_tabs

fn is_on_top(tab: BrowserTab, picture: Picture, place: Place, selector: Str) -> Bool {
  tab.point_at(css("#{picture.name}"), place.x, place.y)
  tab.count(css("{selector}:hover")) > 0
}

// The chalk is see-through, but catches the pointer. It goes while a hoop is in the air.
fn put_away_chalk(tab: BrowserTab) {
  tab.click("Blue hoop")
  tab.click(css("#toss"))
}

// The hoop stops at (-348, 403), with the bottle at (-352, 209) against its near side.
test "a hoop that leans on the front of a bottle is drawn in front of it" {
  tab = open_page()
  tab.resize(2400, 1500)
  toss(tab, :red, Aim { direction: -68, arc: 50, strength: 30 })
  put_away_chalk(tab)
  expect is_on_top(tab, :stall, Picture.stall.place(-352.0, 163.0, up: 13.0), ".lying")
  expect is_on_top(tab, :plan, Picture.plan.place(-352.0, 169.0), ".lying")
}

// A toss that leaves a hoop against a bottle. `way` leads from the hoop's center to where they
// meet.
data Lean { aim: Aim, center: Vector, way: Vector }

fn random_lean(edit rng: Rng, dealt: Deal) -> Lean {
  spots = dealt.puzzle.spots()
  loop {
    aim = random_aim(edit rng)
    center =
      Vector.at(resting_spot(fly(aim, dealt.breeze, spots).end(), spots) else panic("no room"))
    for way in spots.map(spot => Vector.at(spot) - center) {
      if (way.length() - 240.0).abs() < 46.5 { return Lean { aim, center, way } }
    }
  }
}

// Only a bottle that stands nearer to the player may hide a tube, and from above only a tick or a
// cross may.
fn what_may_show(picture: Picture, tube: Vector, bottles: [Spot]) -> Text {
  if picture == :plan { return ":is(.lying, .mark)" }
  nearer = bottles.filter(spot => F64(spot.y) < tube.y).map(spot => ", {picture.bottle(spot)}")
  ":is(.lying{nearer.join("")})"
}

test "a hoop shows wherever it leans on a bottle, unless it's behind one" {
  set_time_limit(300s)
  for round in [1, 8, 221, 999] {
    (tab, dealt) = (open_page("/?round={round}"), deal(round))
    tab.resize(2400, 1500)
    var rng = random.new(round)
    for _ in 0..3 {
      lean = random_lean(edit rng, dealt)
      toss(tab, :red, lean.aim)
      put_away_chalk(tab)
      for picture in Picture.all {
        for (radius, up) in [(234.5, 7.0), (240.0, 13.0), (245.5, 7.0)] {
          tube = lean.center + lean.way.with_length(radius)
          shown = what_may_show(picture, tube, dealt.puzzle.spots())
          expect is_on_top(tab, picture, picture.place(tube.x, tube.y, up: up), shown)
        }
      }

      tab.click("Start over")
    }
  }
}

// The bottle at (-37, 877) wears a blue dot and no other.
test "a bottle's only dot isn't hidden by the cap in front of it" {
  tab = open_page("/?round=221")
  put_away_chalk(tab)
  expect is_on_top(
    tab,
    :stall,
    Picture.stall.place(-37.0 + 17.0, 877.0, up: 13.0),
    ".dot.hoop-blue",
  )
}

// An empty corner says as much as a dot does, so this looks at all three corners of each label.
test "every label shows, whatever stands in front of it" {
  set_time_limit(300s)
  var rng = random.new(1)
  most_crowded: List<Round> = [26, 651, 895]
  drawn = List.filled_by(7, _ => Round.of(1 + rng.below(999)) else panic("it's a round"))
  for round in most_crowded + drawn {
    tab = open_page("/?round={round}")
    put_away_chalk(tab)
    for bottle in deal(round).puzzle.bottles {
      (spot, its_own) = (bottle.spot, "#stall > {Picture.stall.placed_at(bottle.spot)}")
      for (right, up) in [(0.0, 46.0), (-17.0, 3.0), (17.0, 3.0)] {
        corner = Picture.stall.place(F64(spot.x) + right, F64(spot.y), up: up)
        expect is_on_top(tab, :stall, corner, its_own)
      }

      expect dots(tab, "{its_own}:hover") == bottle.label
    }

    tab.close()
  }
}

// The bottle at (-233, 1030) is as far back as any is dealt, so no cap is drawn higher than its.
test "the words on the shelf are clear of a bottle at the very back" {
  set_time_limit(120s)
  tab = open_night()
  play_night(tab, "wwwww")
  press_and_wait(tab, "Next night")
  spots = deal_stall(2, 1).puzzle.spots()
  expect spots.has(Spot { x: -233, y: 1030 })
  for spot in spots { expect tab.count(css(Picture.stall.bottle(spot))) == 1 }
  for (width, height) in [(1280, 720), (390, 800)] {
    tab.resize(width, height)
    (terms, caps) = (tab.bounding_boxes(css(".offer text")), tab.bounding_boxes(css(".cap")))
    expect terms.size == 3 and caps.size == 9
    for words in terms {
      for cap in caps { expect words.y + words.height <= cap.y }
    }
  }
}
