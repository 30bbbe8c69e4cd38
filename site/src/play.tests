import test_tabs { becomes_true, css, wait }
import ./aim { Aim }
import ./player {
  message, open_page, press_and_wait, readings, tally, toss, toss_well, wild_aim, win,
}

with test_tabs

test "a hint marks the chosen hoop's place, and costs one toss however often it's asked for" {
  tab = open_page()
  tab.click("Blue hoop")
  tab.click("Hint (+1 toss)")
  expect tally(tab)[1] == "1" and tab.is_disabled("Hint (+1 toss)")
  tab.press_in("Hint (+1 toss)", "enter")
  expect tally(tab)[1] == "1" and tab.count(css("#stall .hint")) == 1

  // Blue lay at (-126, 485), and the outline begins one radius to the right of that.
  expect (tab.attribute(css("#plan .hint.hoop-blue"), "d") else "").starts_with("M 114.0 635.0 ")
  toss_well(tab, :blue)
  expect tab.count(css(".hint")) == 0
  toss_well(tab, :red)
  toss_well(tab, :yellow)
  expect tab.is_visible("4 tosses win the duck.")
}

test "a hoop that's already right has no hint to sell" {
  tab = open_page()
  toss_well(tab, :red)
  tab.click("Red hoop")
  tab.press_in("Hint (+1 toss)", "enter")
  expect tally(tab)[1] == "1" and tab.is_disabled("Hint (+1 toss)")

  toss(tab, :red, wild_aim)
  tab.click("Hint (+1 toss)")
  expect tally(tab)[1] == "3" and tab.count(css("#stall .hint.hoop-red")) == 1
}

test "the stallholder wins the round, but not a prize, and gives the player's aim back" {
  tab = open_page()
  toss(tab, :red, wild_aim)
  tab.click("Show me")
  expect readings(tab) == ["12° right", "68°", "59%"]
  expect becomes_true(20s, () => tab.is_visible("Like that!"))
  expect tally(tab) == ["9 of 9", "3"] and tab.count(css("nav .won")) == 0
  press_and_wait(tab, "My turn")
  expect readings(tab) == ["40° right", "72°", "15%"]
  win(tab)
  expect tab.count(css("nav .won")) == 1
}

test "the player can't join in while the stallholder is tossing" {
  tab = open_page()
  tab.click("Toss red")
  wait(300ms)
  tab.click("Show me")
  for _ in 0..40 {
    for key in ["3", "w", "space"] { tab.press_in("Arc", key) }
    wait(250ms)
  }

  expect tab.is_visible("Like that!") and tally(tab) == ["9 of 9", "3"]
}

test "leaving the round stops the stallholder" {
  tab = open_page()
  tab.click("Show me")
  wait(1s)
  tab.click("Round 3")
  wait(10s)
  expect tally(tab)[1] == "0" and tab.count(css(".lying")) == 0 and tab.is_enabled("Toss red")
}

fn report_of_red(round: Int, direction: Int, arc: Int, strength: Int) -> Text {
  tab = open_page("/?round={round}")
  toss(tab, :red, Aim { direction, arc, strength })
  message(tab)
}

test "the report names the wall that the hoop hit" {
  expect report_of_red(7, 0, 75, 100).starts_with("Red bounced off the back wall.")
  expect report_of_red(5, 0, 65, 0).starts_with("Red bounced off the counter.")
  expect report_of_red(1, 60, 68, 93).starts_with("Red bounced off the side.")
}

test "of two walls, the report names the one that the hoop hit first" {
  expect report_of_red(2, 44, 75, 100).starts_with("Red bounced off the side.")
  expect report_of_red(4, 32, 75, 100).starts_with("Red bounced off the back wall.")
}
