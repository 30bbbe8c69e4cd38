import test_tabs { BrowserTab, becomes_true, css, wait }
import ./aim { Aim }
import ./hoops { Hoop }
import ./player {
  message, on_offer, open_stall, readings, set_aim, state_of_play, tally, toss, wait_for_landing,
  wild_aim, win,
}

with test_tabs

// These win the first round.
const red_aim = Aim { direction: 24, arc: 68, strength: 59 }
const yellow_aim = Aim { direction: -9, arc: 72, strength: 70 }
const blue_aim = Aim { direction: -20, arc: 69, strength: 35 }

fn hoops_down(tab: BrowserTab) -> Int { tab.count(css("#stall .lying")) }

fn is_fresh(tab: BrowserTab) -> Bool {
  hoops_down(tab) == 0 and tally(tab)[1] == "0" and message(tab).starts_with("Land each hoop")
}

fn launch(tab: BrowserTab, hoop: Hoop, aim: Aim) {
  set_aim(tab, hoop, aim)
  tab.click(css("#toss"))
  wait(300ms)
  expect message(tab) == "{hoop.title} is in the air…"
}

fn launch_winning_toss(tab: BrowserTab) {
  toss(tab, :red, red_aim)
  toss(tab, :yellow, yellow_aim)
  launch(tab, :blue, blue_aim)
}

test "a reload during the stallholder's turn keeps the player's aims, and nothing else" {
  tab = open_stall()
  toss(tab, :red, Aim { direction: 60, arc: 68, strength: 93 })
  tab.click("Show me")
  expect becomes_true(10s, () => message(tab) == "Yellow is in the air…")
  expect tab.count(css(".offer.gone")) == 3
  tab.reload()
  expect is_fresh(tab) and on_offer(tab).size == 3 and tab.count(css("nav .won")) == 0
  expect tab.is_visible("Toss red") and readings(tab) == ["30° right", "68°", "93%"]
}

test "a reload keeps the hoops, the count, the hints, the aims and the pick" {
  tab = open_stall()
  toss(tab, :red, red_aim)
  tab.click("Hint (+1 toss)")
  set_aim(tab, :yellow, yellow_aim)
  before = state_of_play(tab)
  tab.reload()
  expect state_of_play(tab) == before and tally(tab) == ["3 of 9", "2"]
  expect message(tab) == "Your go has been picked up again, with 2 tosses so far."
  expect on_offer(tab) == ["4 to 6", "7 or more"]
  expect tab.is_visible("Toss yellow") and readings(tab) == ["4.5° left", "72°", "70%"]
  expect tab.count(css("#stall .hint.hoop-yellow")) == 1 and tab.is_disabled("Hint (+1 toss)")
  toss(tab, :yellow, yellow_aim)
  toss(tab, :blue, blue_aim)
  expect tab.is_visible("4 tosses win the duck.")
}

test "each round keeps its own go, and starting over ends just that one" {
  tab = open_stall()
  toss(tab, :red, red_aim)
  toss(tab, :yellow, yellow_aim)
  tab.click("Round 2")
  toss(tab, :red, Aim { direction: -19, arc: 71, strength: 69 })
  tab.click("Round 1")
  expect tally(tab) == ["6 of 9", "2"] and message(tab).contains("picked up again")
  tab.click("Start over")
  tab.reload()
  expect tally(tab) == ["2 of 9", "0"] and readings(tab) == ["12° right", "68°", "59%"]
  tab.click("Round 2")
  expect tally(tab) == ["4 of 9", "1"]
}

test "a winning toss that's left in the air wins on coming back, and only that once" {
  tab = open_stall()
  launch_winning_toss(tab)
  tab.reload()
  expect hoops_down(tab) == 3 and tab.is_visible("3 tosses win the bear.")
  expect message(tab) == "Your go has been picked up again, and every bottle is satisfied!"
  expect tab.is_visible("Round 1, bear won")
  tab.reload()
  expect is_fresh(tab) and tab.is_visible("Round 1, bear won")
}

test "a damaged go is dropped, and harms no other round or score" {
  tab = open_stall()
  win(tab)
  for round in ["Round 3", "Round 2"] {
    tab.click(round)
    toss(tab, :red, wild_aim)
  }

  tab.store(:local, "go/2", "not a go")
  tab.reload()
  expect is_fresh(tab)
  toss(tab, :red, wild_aim)
  expect hoops_down(tab) == 1 and tally(tab)[1] == "1"
  tab.click("Round 3")
  expect hoops_down(tab) == 1 and tally(tab)[1] == "1" and tab.is_visible("Round 1, bear won")
}
