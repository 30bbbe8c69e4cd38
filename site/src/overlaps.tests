// What's drawn over what. These point at a place, and ask the browser what's on top there.
import test_tabs { BrowserTab, css }
import ./aim { Aim }
import ./onlooker { Picture, Place }
import ./player { open_stall, toss }

with test_tabs

fn is_on_top(tab: BrowserTab, picture: Picture, place: Place, selector: Str) -> Bool {
  tab.point_at(css("#{picture.name}"), place.x, place.y)
  tab.count(css("{selector}:hover")) > 0
}

// The hoop stops at (-348, 403), with the bottle at (-352, 209) against its near side.
test "a hoop that leans on the front of a bottle is drawn in front of it" {
  tab = open_stall()
  tab.resize(2400, 1500)
  toss(tab, :red, Aim { direction: -68, arc: 50, strength: 30 })
  expect is_on_top(tab, :stall, Picture.stall.place(-352.0, 163.0, up: 13.0), ".lying")
  expect is_on_top(tab, :plan, Picture.plan.place(-352.0, 169.0), ".lying")
}
