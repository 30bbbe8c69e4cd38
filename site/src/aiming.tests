import test_tabs { css, open_blank_tab, open_tab }
import ./player { open_page, readings, usual_aim, wait_for_landing }
import ./snapshots { on_show }

with test_tabs

// The floor at (450, 549) is 900 mm from the hand and 30° to the right, which is a strength of 60.
test "a drag on either picture aims at the floor under the pointer" {
  tab = open_tab("/")
  tab.point_at(css("#stall"), -200.0, 700.0)
  expect readings(tab) == usual_aim
  tab.pointer_down()
  tab.point_at(css("#stall"), 387.4, 605.8)
  tab.pointer_up()
  tab.point_at(css("#stall"), -200.0, 700.0)
  expect readings(tab) == ["30° right", "65°", "60%"]
  expect tab.texts(css(".tally dd"))[1] == "0"

  tab.point_at(css("#plan"), -450.0, 571.0)
  tab.pointer_down()
  expect readings(tab) == ["30° left", "65°", "60%"]
}

test "a touch that's canceled leaves the aim as it was" {
  tab = open_blank_tab()
  tab.add_touch_screen()
  tab.visit("/")
  tab.finger_down(css("#stall"), -300.0, 800.0)
  expect readings(tab)[0].ends_with("left")
  tab.cancel_touch()
  expect readings(tab) == usual_aim
}

test "a drag doesn't carry over to another hoop" {
  tab = open_tab("/")
  tab.point_at(css("#stall"), -300.0, 800.0)
  tab.pointer_down()
  tab.press("3")
  tab.point_at(css("#stall"), -250.0, 700.0)
  expect tab.is_visible("Toss blue") and readings(tab) == usual_aim
}

test "pressing the hoop in the hand tosses it, and doesn't change its aim" {
  tab = open_tab("/")
  tab.click(css(".grip"))
  expect tab.is_visible("Red is in the air…") and readings(tab) == usual_aim
}

test "a finger's aim is kept once it lifts, and a toss that's made meanwhile goes where it shows" {
  set_time_limit(120s)
  for address in ["/?round=1", "/?night"] {
    tab = open_page(address)
    tab.finger_down(css("#stall"), 387.4, 605.8)
    tab.finger_up()
    tab.reload()
    expect readings(tab) == ["30° right", "65°", "60%"]

    tab.finger_down(css("#stall"), -387.4, 605.8)
    tab.press("space")
    wait_for_landing(tab)
    tab.finger_up()
    landed = on_show(tab)
    tab.reload()
    expect on_show(tab) == landed and readings(tab) == ["30° left", "65°", "60%"]
  }
}
