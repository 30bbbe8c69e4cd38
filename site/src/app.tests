import test_tabs { css, wait }
import ./aim { Aim }
import ./dealer { deal }
import ./hoops { Hoop }
import ./player {
  message, open_page, readings, set_aim, tall_windows, toss, toss_well, usual_aim, wait_for_landing,
  wild_aim,
}

with test_tabs

test "nine bottles wear the dots of their labels" {
  tab = open_page()
  expect tab.count(css("#stall .bottle")) == 9
  bottles = deal(1).puzzle.bottles
  for hoop in Hoop.all {
    expect tab.count(css("#stall .bottle .dot.hoop-{hoop.name}"))
      == bottles.count(each => each.label.has(hoop))
  }

  expect tab.count(css("#stall .bottle .no-hoop")) == bottles.count(each => each.label.is_blank())
}

test "each hoop keeps its own direction, arc and strength" {
  tab = open_page()
  set_aim(tab, :red, Aim { direction: -25, arc: 40, strength: 80 })
  expect readings(tab) == ["12.5° left", "40°", "80%"]
  tab.click("Blue hoop")
  expect readings(tab) == usual_aim
  tab.type("Direction", "20")
  expect readings(tab)[0] == "10° right"
  tab.click("Red hoop")
  expect readings(tab) == ["12.5° left", "40°", "80%"]
}

test "a good toss hands over the next hoop, and a bad one is offered again" {
  tab = open_page()
  toss_well(tab, :red)
  expect message(tab).ends_with("It's around just the right bottles.")
  expect tab.is_visible("Toss yellow") and tab.count(css(".rack .hoop-red .right")) == 1
  toss(tab, :yellow, wild_aim)
  expect message(tab).contains("It missed")
  expect tab.is_visible("Toss yellow again") and tab.count(css(".rack .hoop-yellow .wrong")) == 1
}

test "a hoop that's tossed again leaves the floor, and there's only ever one of it" {
  tab = open_page()
  toss(tab, :red, wild_aim)
  expect tab.count(css("#stall .lying")) == 1
  tab.click("Toss red again")
  expect tab.count(css("#stall .lying")) == 0
  wait_for_landing(tab)
  expect tab.count(css("#stall .lying .hoop-red")) == 1
}

test "the next hoop can be picked and aimed while one is in the air" {
  tab = open_page()
  set_aim(tab, :red, deal(1).aims[0])
  tab.click("Toss red")
  wait(300ms)
  set_aim(tab, :blue, wild_aim)
  wait_for_landing(tab)
  expect message(tab).starts_with("Red") and message(tab).ends_with("the right bottles.")
  expect tab.is_visible("Toss blue") and readings(tab) == ["40° right", "72°", "15%"]
}

test "the keys do nothing behind the rules, and work again once they're closed" {
  tab = open_page()
  tab.click("How to play")
  expect tab.is_visible("Outside all three") and tab.is_visible("Higher arc")
  tab.press("3")
  tab.press("escape")
  expect not tab.is_visible("Outside all three") and tab.is_visible("Toss red")
  tab.press("3")
  expect tab.is_visible("Toss blue")
}

test "the page fits a phone, a tablet and a laptop, with the toss button in view" {
  tab = open_page("/?round=999")
  for (width, height) in tall_windows {
    tab.resize(width, height)
    expect not tab.overflows_horizontally(css("html"))
    button = tab.bounding_box(css("#toss"))
    expect button.y + button.height <= F64(height)
  }
}

test "the whole stall can be seen on a phone that's on its side" {
  tab = open_page()
  tab.resize(667, 375)
  expect tab.bounding_box(css("#stall")).height <= 375.0
}

// A finger on the stall aims, so it needs somewhere else to scroll by.
test "in any window, the stall fits with a finger's width to spare above or below it" {
  set_time_limit(120s)
  tab = open_page("/?round=999")
  for width in [320, 400, 480, 568, 667, 740, 860, 861, 932, 1280] {
    for height in [280, 320, 375, 430, 540, 720] {
      tab.resize(width, height)
      stall = tab.bounding_box(css("#stall"))
      expect stall.height <= F64(height) - 44.0
      expect stall.width >= 260.0 and not tab.overflows_horizontally(css("html"))
    }
  }
}

test "random play breaks nothing" {
  set_time_limit(120s)
  open_page().run_random_steps(60)
}
