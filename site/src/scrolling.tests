// A finger that scrolls the page of a phone.
import random
import test_tabs { BrowserTab, css, open_blank_tab }
import ./aim { Aim }
import ./player {
  hoops_down, open_page, readings, set_aim, sliders, tally, toss, toss_well, wild_aim,
}
import ./snapshots { shown_and_stored }

with test_tabs

fn open_phone(address: Str) -> BrowserTab {
  tab = open_blank_tab()
  tab.add_touch_screen()
  tab.resize(390, 720)
  tab.store(:local, "muted", "true")
  tab.visit(address)
  tab.set_frame_rate(10)
  tab
}

// Swipes from the middle of the target, down or up by so many of its units, and sees that it
// scrolls.
fn scroll_from(tab: BrowserTab, target: Str, down: F64) {
  box = tab.bounding_box(target)
  (x, y) = if target == css("#plan") { (0.0, 570.0) } else { (box.width / 2.0, box.height / 2.0) }
  tab.finger_down(target, x, y)
  top = tab.bounding_box(css("header")).y
  tab.finger_move(target, x, y + down)
  tab.finger_up()
  expect tab.bounding_box(css("header")).y != top
}

fn scroll_to_foot(tab: BrowserTab) { tab.scroll_by(css(".message"), 0.0, 2000.0) }
fn scroll_to_top(tab: BrowserTab) { tab.scroll_by(css(".controls"), 0.0, -2000.0) }

test "scrolling an old tab doesn't replace a later go" {
  set_time_limit(120s)
  old_tab = open_phone("/?round=1")
  toss_well(old_tab, :red)
  later = open_page("/?round=1")
  later.click("Hint (+1 toss)")
  toss_well(later, :yellow)
  toss(later, :blue, wild_aim)
  later.close()
  for target in [css("#plan"), "Strength"] {
    scroll_to_foot(old_tab)
    scroll_from(old_tab, target, 200.0)
  }

  old_tab.reload()
  expect hoops_down(old_tab) == 3 and tally(old_tab) == ["6 of 9", "4"]
}

test "a swipe from a slider scrolls and leaves the aim, but a tap or a sideways drag sets it" {
  set_time_limit(120s)
  tab = open_phone("/?round=1")
  set_aim(tab, :red, Aim { direction: 19, arc: 71, strength: 44 })
  for slider in sliders {
    scroll_to_top(tab)
    scroll_from(tab, slider, -150.0)
    expect readings(tab) == ["9.5° right", "71°", "44%"]
    expect sliders.map(each => tab.value(each)) == ["19", "71", "44"]
  }

  tab.reload()
  expect readings(tab) == ["9.5° right", "71°", "44%"]
  tab.tap("Arc")
  expect readings(tab)[1] == "53°"
  tab.reload()
  expect readings(tab)[1] == "53°"

  box = tab.bounding_box("Arc")
  tab.finger_down("Arc", box.width / 2.0, box.height / 2.0)
  tab.finger_move("Arc", box.width, box.height / 2.0)
  expect readings(tab)[1] == "75°"
  tab.finger_up()
  tab.reload()
  expect readings(tab) == ["9.5° right", "75°", "44%"]
}

test "wherever a swipe begins, if it scrolls then nothing changes that's shown or kept" {
  set_time_limit(300s)
  var rng = random.new(1)
  for address in ["/?round=1", "/?night"] {
    tab = open_phone(address)
    toss(tab, :red, wild_aim)
    scroll_to_top(tab)
    page = css("main")
    (stall, height) = (tab.bounding_box(css("#stall")), tab.bounding_box(page).height)
    before = shown_and_stored(tab)

    // These are closer together than any control is tall. A finger on the stall never scrolls.
    for row in 2..((height - 60.0) / 24.0).to_int_clamped(0, 100) {
      (x, y) = (F64(rng.between(110, 270)), 12.0 + 24.0 * F64(row))
      if stall.y - 12.0 <= y <= stall.y + stall.height + 12.0 { continue }
      is_low = y > 650.0
      if is_low { scroll_to_foot(tab) } else { scroll_to_top(tab) }
      top = tab.bounding_box(page).y
      tab.finger_down(page, x, y)
      tab.finger_move(page, x + F64(rng.between(-30, 30)), if is_low { y + 55.0 } else { y - 55.0 })
      tab.finger_up()
      expect tab.bounding_box(page).y != top and shown_and_stored(tab) == before
    }
  }
}

test "another tab in the night gets a finger's aim only once it lifts" {
  (phone, other) = (open_phone("/?night"), open_page("/?night"))
  box = phone.bounding_box("Arc")
  phone.finger_down("Arc", box.width / 2.0, box.height / 2.0)
  expect readings(phone)[1] == "53°" and readings(other)[1] == "65°"
  phone.finger_up()
  expect readings(phone)[1] == "53°" and readings(other)[1] == "53°"
}
