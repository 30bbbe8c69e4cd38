import random
import test_tabs { BrowserTab, becomes_true, css, role, wait }
import ./aim { Aim }
import ./hoops { Hoop }
import ./player {
  hoops_down, launch, message, on_offer, open_page, readings, set_aim, tally, toss, usual_aim,
  wait_for_landing, wild_aim, win,
}
import ./samples { random_aim }
import ./snapshots { on_show, on_show_for_each_hoop }

with test_tabs

// These win the first round.
const red_aim = Aim { direction: 24, arc: 68, strength: 59 }
const yellow_aim = Aim { direction: -9, arc: 72, strength: 70 }
const blue_aim = Aim { direction: -20, arc: 69, strength: 35 }

fn is_fresh(tab: BrowserTab) -> Bool {
  hoops_down(tab) == 0 and tally(tab)[1] == "0" and message(tab).starts_with("Land each hoop")
}

fn launch_winning_toss(tab: BrowserTab) {
  toss(tab, :red, red_aim)
  toss(tab, :yellow, yellow_aim)
  launch(tab, :blue, blue_aim)
}

test "a reload during the stallholder's turn keeps the player's aims, and nothing else" {
  tab = open_page()
  toss(tab, :red, Aim { direction: 60, arc: 68, strength: 93 })
  tab.click("Show me")
  expect becomes_true(10s, () => message(tab) == "Yellow is in the air…")
  expect tab.count(css(".offer.gone")) == 3
  tab.reload()
  expect is_fresh(tab) and on_offer(tab).size == 3 and tab.count(css("nav .won")) == 0
  expect tab.is_visible("Toss red") and readings(tab) == ["30° right", "68°", "93%"]
}

test "a reload keeps the hoops, the count, the hints, the aims and the pick" {
  tab = open_page()
  toss(tab, :red, red_aim)
  tab.click("Hint (+1 toss)")
  set_aim(tab, :yellow, yellow_aim)
  expect [".lying", ".hint", ".chalk-ring"].all(shape => tab.count(css("#plan {shape}")) == 1)
  before = on_show(tab)
  tab.reload()
  expect on_show(tab) == before and tally(tab) == ["3 of 9", "2"]
  expect message(tab) == "Your go has been picked up again, with 2 tosses so far."
  expect on_offer(tab) == ["4 to 6", "7 or more"]
  expect tab.is_visible("Toss yellow") and readings(tab) == ["4.5° left", "72°", "70%"]
  expect tab.count(css("#stall .hint.hoop-yellow")) == 1 and tab.is_disabled("Hint (+1 toss)")
  toss(tab, :yellow, yellow_aim)
  toss(tab, :blue, blue_aim)
  expect tab.is_visible("4 tosses win the duck.")
}

test "each round keeps its own go, and starting over ends just that one" {
  tab = open_page()
  toss(tab, :red, red_aim)
  toss(tab, :yellow, yellow_aim)
  tab.click("Round 2")
  toss(tab, :red, Aim { direction: -19, arc: 71, strength: 69 })
  tab.click("Round 1")
  expect tally(tab) == ["6 of 9", "2"] and message(tab).contains("picked up again")
  tab.click("Start over")
  tab.reload()
  expect tally(tab) == ["2 of 9", "0"] and readings(tab) == ["12° right", "68°", "59%"]
  tab.click("Round 2")
  expect tally(tab) == ["4 of 9", "1"]
}

test "a winning toss that's left in the air wins on coming back, and only that once" {
  tab = open_page()
  launch_winning_toss(tab)
  tab.reload()
  expect hoops_down(tab) == 3 and tab.is_visible("3 tosses win the bear.")
  expect message(tab) == "Your go has been picked up again, and every bottle is satisfied!"
  expect tab.is_visible("Round 1, bear won")
  tab.reload()
  expect is_fresh(tab) and tab.is_visible("Round 1, bear won")
}

test "a damaged go is dropped, and harms no other round or score" {
  tab = open_page()
  win(tab)
  for round in ["Round 3", "Round 2"] {
    tab.click(round)
    toss(tab, :red, wild_aim)
  }

  tab.store(:local, "go/2", "not a go")
  tab.reload()
  expect is_fresh(tab)
  toss(tab, :red, wild_aim)
  expect hoops_down(tab) == 1 and tally(tab)[1] == "1"
  tab.click("Round 3")
  expect hoops_down(tab) == 1 and tally(tab)[1] == "1" and tab.is_visible("Round 1, bear won")
}

test "a win that's waiting is paid when its round is opened, even from another win's card" {
  tab = open_page()
  launch_winning_toss(tab)
  tab.click("Round 2")
  win(tab, round: 2)
  expect tab.count(css("nav .won")) == 1
  tab.click("Round 1")
  expect tab.is_visible("3 tosses win the bear.") and tab.is_visible("Round 1, bear won")
  for round in [2, 1] {
    tab.click("Round {round}, bear won")
    expect is_fresh(tab)
  }
}

test "a win that's picked up in a hidden tab waits until its card can be seen" {
  tab = open_page()
  launch_winning_toss(tab)
  tab.hide()
  for _ in 0..2 { tab.reload() }
  tab.show()
  expect tab.is_visible("3 tosses win the bear.") and tab.is_visible("Round 1, bear won")
  tab.reload()
  expect is_fresh(tab)
}

test "moving the controls behind the result card doesn't bring the go back" {
  tab = open_page()
  win(tab)
  set_aim(tab, :red, wild_aim)
  tab.reload()
  expect is_fresh(tab) and readings(tab) == usual_aim
}

test "tabs that toss at the same moment in different rounds each keep their go" {
  set_time_limit(120s)
  tabs = [1, 2, 3].map(round => open_page("/?round={round}"))
  for tab in tabs { tab.click("Toss red") }
  for tab in tabs { wait_for_landing(tab) }
  for tab in tabs {
    before = on_show_for_each_hoop(tab)
    tab.reload()
    expect on_show_for_each_hoop(tab) == before and tally(tab)[1] == "1"
  }
}

fn go_on_next_visit() -> List<Text> { on_show_for_each_hoop(open_page("/?round=1")) }

test "of two tabs in one round, the go that was changed last is kept whole" {
  set_time_limit(120s)
  (first, second) = (open_page(), open_page())
  toss(first, :red, red_aim)
  second.click("Hint (+1 toss)")
  toss(second, :blue, wild_aim)
  expect go_on_next_visit() == on_show_for_each_hoop(second)
  first.type("Arc", "40")
  expect go_on_next_visit() == on_show_for_each_hoop(first) and tally(first) == ["3 of 9", "1"]
}

test "a tab that only watches doesn't write over another tab's later go" {
  set_time_limit(120s)
  for watched in ["a toss", "a win", "the stallholder"] {
    (watcher, player) = (open_page(browser: watched), open_page(browser: watched))
    match watched {
      "a toss" => launch(watcher, :red, red_aim)
      "a win" => launch_winning_toss(watcher)
      else => watcher.click("Show me")
    }

    player.click("Hint (+1 toss)")
    wait(15s)
    watcher.click(css(".rack [aria-pressed=true]"))
    watcher.click("Round 2")
    player.reload()
    expect tally(player)[1] == "1" and player.count(css("#plan .hint")) == 1
  }
}

test "a browser that stops saving plays on, says nothing, and hands back no stale go" {
  tab = open_page()
  toss(tab, :red, red_aim)
  tab.set_storage_full(true)
  toss(tab, :yellow, wild_aim)
  expect tally(tab)[1] == "2" and tab.texts(role(:alert)).is_empty()
  tab.click("Round 2")
  tab.click("Round 1")
  expect is_fresh(tab)
  toss(tab, :red, wild_aim)
  tab.click("Start over")
  expect is_fresh(tab) and readings(tab) == ["40° right", "72°", "15%"]
}

test "a player who leaves after every step has the same go as one who never leaves" {
  set_time_limit(300s)
  var rng = random.new(1)
  (stayer, leaver) = (open_page(), open_page(browser: "phone"))
  for _ in 0..30 {
    (step, hoop, next) = (rng.below(10), Hoop.all[rng.below(3)], Hoop.all[rng.below(3)])
    aim = if step < 4 { [red_aim, yellow_aim, blue_aim][Int(hoop)] } else { random_aim(edit rng) }
    next_aim = random_aim(edit rng)
    for tab in [stayer, leaver] {
      match step {
        0..=5 => launch(tab, hoop, aim)
        6 | 7 => tab.press_in("Hint (+1 toss)", "enter")
        8 => tab.click("Show me")
        else => tab.click("Start over")
      }

      if step % 2 == 0 { set_aim(tab, next, next_aim) }
    }

    if rng.below(2) == 0 {
      leaver.reload()
    } else {
      for round in ["2", "1"] { leaver.click(css(".round", text: round)) }
    }

    if step == 8 { stayer.click("Start over") }
    wait_for_landing(stayer)
    expect on_show_for_each_hoop(leaver) == on_show_for_each_hoop(stayer)
    expect leaver.stored(:local, "scores") == stayer.stored(:local, "scores")
    if stayer.is_visible("All nine!") {
      for tab in [stayer, leaver] { tab.click("Start over") }
    }
  }
}
