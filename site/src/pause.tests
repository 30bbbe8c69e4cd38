// A second press that comes just after one on a card, or on "Are you sure?".
import test_tabs { BrowserTab, becomes_true, css, wait }
import ./dealer { deal_stall }
import ./hoops { Hoop }
import ./player {
  hoops_down, night_bar, open_night, open_page, play_night, readings, tally, toss, usual_aim, win,
}
import ./snapshots { shown_and_stored }

with test_tabs

// Plays up to where this button is on show.
fn come_to(button: Str) -> BrowserTab {
  tab = if button is "Next round" | "My turn" {
    open_page(browser: button)
  } else {
    open_night(browser: button)
  }

  match button {
    "Next round" => win(tab)
    "My turn" => tab.click("Show me")
    "Next stall" => play_night(tab, "ryb")
    "Give it up" | "Keep playing" => tab.click("Walk on")
    else => play_night(tab, "wwwww")
  }

  if button == "Back to the fair" {
    tab.visit("/?stall=1-1")
    for hoop in Hoop.all { toss(tab, hoop, deal_stall(1, 1).aims[Int(hoop)]) }
  }

  expect becomes_true(20s, () => tab.is_visible(button))
  wait(1s)
  tab
}

test "two quick Spaces on Next stall toss nothing, and one a second later does" {
  tab = come_to("Next stall")
  tab.press("space")
  wait(100ms)
  tab.press("space")
  expect night_bar(tab)[1..3] == ["2 of 5", "19"]
  expect tally(tab)[1] == "0" and readings(tab) == usual_aim
  wait(1s)
  tab.press("space")
  expect night_bar(tab)[1..3] == ["2 of 5", "18"] and tab.is_visible("Red is in the air…")
}

test "the keys that pick and aim still work just after a card's button" {
  tab = come_to("Next stall")
  tab.click("Next stall")
  for key in ["2", "left", "space"] { tab.press(key) }
  expect night_bar(tab)[1..3] == ["2 of 5", "19"]
  expect tab.is_visible("Toss yellow") and readings(tab) == ["0.5° left", "65°", "45%"]
}

test "closing the question with Escape is an answer, so a click just after it tosses nothing" {
  tab = open_night()
  play_night(tab, "r")
  tab.click("Walk on")
  tab.press("escape")
  tab.click(css("#toss"))
  expect night_bar(tab)[1..3] == ["1 of 5", "21"] and hoops_down(tab) == 1
  wait(1s)
  tab.click(css("#toss"))
  expect night_bar(tab)[1..3] == ["1 of 5", "20"]
}

test "a double click opens what one click does, with no toss and the usual aim" {
  set_time_limit(180s)
  for (button, address, bar) in [
    ("Next stall", "?night", "1, 2 of 5, 19, 5, none"),
    ("Give it up", "?night", "1, 2 of 5, 22, 0, none"),
    ("Practice stall 3, no prize", "?stall=1-3", ""),
    ("Next night", "?night", "2, 1 of 5, 22, 0, 0"),
    ("Next round", "?round=2", ""),
  ] {
    tab = come_to(button)
    tab.double_click(button)
    expect tab.address().ends_with(address) and night_bar(tab).join(", ") == bar
    expect tally(tab)[1] == "0" and readings(tab) == usual_aim
    tab.close()
  }
}

fn click_and_tap_everything(tab: BrowserTab) {
  (page, origin) = (css("main"), tab.bounding_box(css("main")))
  for box in tab.bounding_boxes(css(":is(button, input, #stall, #plan, .grip)")) {
    (x, y) = (box.x - origin.x + box.width * 0.4, box.y - origin.y + box.height * 0.4)
    tab.point_at(page, x, y)
    tab.pointer_down()
    tab.pointer_up()
    tab.finger_down(page, x, y)
    tab.finger_up()
  }
}

fn press_space_and_enter(tab: BrowserTab) {
  for key in ["space", "enter"] { tab.press(key) }
  for button in ["Night at the fair", "Round 5", "Blue hoop", css("#toss"), "Hint (+1 toss)"] {
    for key in ["space", "enter"] { tab.press_in(button, key) }
  }
}

test "for half a second after any card's button or answer, no press does anything, and then one does" {
  set_time_limit(600s)
  for button in [
    "Next round", "My turn", "Next stall", "Next night", "Practice stall 3, no prize",
    "Back to the fair", "Give it up", "Keep playing",
  ] {
    tab = come_to(button)
    tab.click(button)
    after_one_press = shown_and_stored(tab)
    wait(450ms)
    press_space_and_enter(tab)
    expect shown_and_stored(tab) == after_one_press
    click_and_tap_everything(tab)
    expect shown_and_stored(tab) == after_one_press and tab.count(css("dialog[open]")) == 0
    wait(50ms)
    tab.click("Round 5")
    expect tab.address().ends_with("?round=5")
    tab.close()
  }
}
