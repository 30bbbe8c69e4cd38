// One night in several tabs.
import random
import test_tabs { BrowserTab, css, wait }
import ./aim { Aim }
import ./diary { Diary }
import ./hoops { Hoop }
import ./night { Night }
import ./player {
  hoops_down, launch, message, night_bar, open_night, play_night, press_and_wait, purse, readings,
  set_aim, slip_in, stall_deal, wait_for_landing, wild_aim,
}
import ./samples { played }
import ./snapshots { on_show }

with test_tabs

fn kept_night(tab: BrowserTab) -> Text { tab.stored(:local, "fair/night") else "nothing" }

test "a second tab follows the first, and either can toss" {
  (first, second) = (open_night(), open_night())
  play_night(first, "ryb")
  expect second.is_visible("Next stall")
  play_night(first, "n R")
  expect night_bar(second)[1..4] == ["2 of 5", "18", "5"] and hoops_down(second) == 1
  expect on_show(second) == on_show(first)
  play_night(second, "Y")
  expect purse(first) == "17" and purse(second) == "17" and on_show(second) == on_show(first)
}

test "a press on an out-of-date picture spends nothing and writes nothing, and catches up" {
  set_time_limit(120s)
  presses = [
    ("", "Toss red"),
    ("", "Hint (+1 toss)"),
    ("", "Blue hoop"),
    ("", "Arc"),
    ("", "Night at the fair"),
    ("", "Walk on"),
    ("", "Give it up"),
    ("ryb", "Next stall"),
    ("wwwww", "Next night"),
    ("wwwww", "Practice stall 2, no prize"),
  ]

  for (script, button) in presses {
    tab = open_night(browser: button)
    play_night(tab, script)
    if button == "Give it up" { tab.click("Walk on") }
    ahead = played(Night(if script == "wwwww" { 2 } else { 1 }), "ryb n R")
    slip_in(tab, ahead, is_heard: false)
    if button == "Arc" { tab.type("Arc", "40") } else { tab.click(button) }
    wait(10s)
    expect kept_night(tab) == Diary.of(ahead).text()
    expect night_bar(tab)[..4] == ["{ahead.number}", "2 of 5", "18", "5"] and hoops_down(tab) == 1
    expect tab.is_visible("Toss red again") and readings(tab)[1] == "65°"
    expect not tab.is_visible("Give it up")
    play_night(tab, "r")
    expect purse(tab) == "17"
  }
}

test "a tab catches up when it's woken, and when it comes back from a round" {
  tab = open_night()
  tab.hide()
  slip_in(tab, played(Night(1), "w"), is_heard: false)
  tab.show()
  expect night_bar(tab)[1] == "2 of 5"
  tab.click("Round 1")
  play_night(open_night(), "?")
  expect night_bar(tab).is_empty() and tab.count(css(".hint")) == 0
  tab.click("Night at the fair")
  expect night_bar(tab)[1..3] == ["2 of 5", "21"]
}

test "the question is taken back when another tab moves on, so it can't give up the wrong stall" {
  (asker, other) = (open_night(), open_night())
  asker.click("Walk on")
  set_aim(other, :blue, wild_aim)
  expect asker.is_visible("Give it up")
  play_night(other, "w")
  expect not asker.is_visible("Give it up") and night_bar(asker)[1] == "2 of 5"
  play_night(asker, "w")
  expect night_bar(other)[1] == "3 of 5"
}

test "a toss flies on while another tab aims, and is down at once when that one moves" {
  (thrower, other) = (open_night(), open_night())
  launch(thrower, :red, stall_deal(thrower).aims[0])
  set_aim(other, :blue, wild_aim)
  expect message(thrower) == "Red is in the air…" and hoops_down(other) == 1
  wait_for_landing(thrower)
  expect on_show(thrower) == on_show(other) and thrower.is_visible("Toss blue")
  launch(thrower, :yellow, wild_aim)
  other.click("Hint (+1 toss)")
  expect on_show(thrower) == on_show(other) and purse(thrower) == "19"
  wait(10s)
  expect on_show(thrower) == on_show(other) and hoops_down(thrower) == 2
}

test "a save that crosses with this tab's toss doesn't give the toss back" {
  tab = open_night()
  var aimed = Night(1)
  aimed.aims[2] = wild_aim
  launch(tab, :red, wild_aim)
  slip_in(tab, aimed, is_heard: true)
  wait_for_landing(tab)
  expect purse(tab) == "21" and purse(open_night()) == "21"
}

test "of two moves that cross, a tab settles on the one that was kept" {
  tab = open_night()
  launch(tab, :red, wild_aim)
  slip_in(tab, played(Night(1), "?"), is_heard: true)
  wait(10s)
  expect purse(tab) == "21" and hoops_down(tab) == 0 and tab.count(css("#plan .hint")) == 1
}

test "when one tab can't save, another neither replays its tosses nor cuts its night short" {
  (player, other) = (open_night(), open_night())
  player.set_storage_full(true)
  play_night(player, "?R")
  expect night_bar(player)[..3] == ["1", "1 of 5", "20"] and night_bar(other)[0] == "2"
  player.set_storage_full(false)
  play_night(player, "R")
  expect purse(player) == "19" and on_show(other) == on_show(player)
}

test "three tabs that press at random, with hoops in the air, pay once for each toss and hint" {
  set_time_limit(300s)
  var rng = random.new(1), spent = 0, number = "1"
  tabs = [open_night(), open_night(), open_night()]
  for _ in 0..70 {
    tab = tabs[rng.below(3)]
    step = rng.below(10)
    if tab.is_visible("Next night") {
      press_and_wait(tab, "Next night")
      expect night_bar(tab)[0] != number
      number = night_bar(tab)[0]
      spent = 0
    } else if tab.is_visible("Next stall") {
      play_night(tab, "n")
    } else if step == 0 {
      tab.reload()
    } else if step == 1 and tab.is_enabled("Walk on") {
      play_night(tab, "w")
    } else {
      hoop = Hoop.all[rng.below(3)]
      set_aim(tab, hoop, if step < 8 { stall_deal(tab).aims[Int(hoop)] } else { Aim {} })
      button = if step == 2 { "Hint (+1 toss)" } else { css("#toss") }
      if tab.is_enabled(button) { spent += 1 }
      tab.press_in(button, "enter")
    }

    for each in tabs {
      expect night_bar(each)[0] == number and purse(each) == "{22 - spent}"
    }
  }

  wait(10s)
  expect number != "1" and tabs.all(tab => on_show(tab) == on_show(tabs[0]))
}
