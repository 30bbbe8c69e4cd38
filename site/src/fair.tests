// Keeping a night.
import test_tabs { css, role, wait }
import ./aim { Aim }
import ./dealer { deal }
import ./hoops { Hoop }
import ./player {
  closing_card, hoops_down, launch, marked, message, night_bar, open_night, open_page, play_night,
  press_and_wait, purse, set_aim, stall_deal, tally, toss, toss_well, wild_aim,
}
import ./samples { played }
import ./snapshots { on_show, stored }

with test_tabs

const warning = "This browser won't save, so this night can't be kept."

test "a toss in the air is kept, through a reload and a visit to a round" {
  tab = open_night()
  play_night(tab, "r")
  launch(tab, :yellow, wild_aim)
  tab.reload()
  expect night_bar(tab)[..3] == ["1", "1 of 5", "20"] and hoops_down(tab) == 2
  expect message(tab) == "Your night has been picked up again, with 20 tosses in the purse."
  before = on_show(tab)
  tab.click("Round 1")
  expect night_bar(tab).is_empty() and hoops_down(tab) == 0 and tab.is_visible("Show me")
  toss(tab, :red, wild_aim)
  tab.click("Night at the fair")
  expect on_show(tab) == before and purse(tab) == "20"
  expect marked(tab) == ["Night at the fair"]
  tab.click("Round 1")
  tab.reload()
  expect tally(tab)[1] == "1" and night_bar(tab).is_empty()
}

test "a toss that's left in the air lands in its night, and not in the round that's opened" {
  tab = open_page("/?night")
  launch(tab, :red, Aim { direction: 19, arc: 71, strength: 44 })
  tab.click("Round 1")
  wait(3s)
  expect hoops_down(tab) == 0 and tally(tab)[1] == "0"
  tab.click("Night at the fair")
  expect tab.count(css("#stall .lying .hoop-red")) == 1 and tally(tab)[0] == "4 of 9"
  expect tab.is_visible("Toss yellow")
  expect message(tab) == "Your night has been picked up again, with 21 tosses in the purse."
}

test "a card, a hint, the aims and the pick are all there after each reload" {
  set_time_limit(120s)
  tab = open_night()
  for step in ["?", "r", "yb", "n", "B", "w", "ryb", "n", "ww"] {
    play_night(tab, step)
    set_aim(tab, :blue, wild_aim)
    before = on_show(tab)
    for _ in 0..2 { tab.reload() }
    expect on_show(tab) == before
  }

  expect tab.is_visible("8 tickets, with 14 tosses left")
}

test "the best night has the most tickets, then the most tosses left, and then comes first" {
  set_time_limit(120s)
  tab = open_night()
  for (script, left) in [("ryb n wwww", 19), ("ryb n Rwwww", 18), ("ryb n wwww", 19)] {
    play_night(tab, script)
    expect closing_card(tab)[5..] == [
      "5 tickets, with {left} tosses left",
      "Your best is night 1: 5 tickets, with 19 tosses left.",
    ]
    press_and_wait(tab, "Next night")
  }

  play_night(tab, "Rryb n Rryb n www")
  for _ in 0..2 {
    expect closing_card(tab) == [
      "duck",
      "duck",
      "no prize",
      "no prize",
      "no prize",
      "6 tickets, with 14 tosses left",
      "Your best is night 4: 6 tickets, with 14 tosses left.",
    ]
    tab.reload()
  }
}

test "a damaged night is dropped, and the next begins with the best unharmed" {
  set_time_limit(120s)
  tab = open_night()
  play_night(tab, "ryb n ryb n ryb n ryb n ryb")
  press_and_wait(tab, "Next night")
  play_night(tab, "R")
  tab.store(:local, "fair/night", "not a night")
  tab.reload()
  expect night_bar(tab) == ["3", "1 of 5", "22", "0", "25"]
  play_night(tab, "wwwww")
  expect closing_card(tab)[6] == "Your best is night 1: 25 tickets, with 7 tosses left."
}

test "a night that's missing, out of turn or against the rules is dropped too" {
  tab = open_night()
  for index, (part, damage) in [
    (`"walk_on"`, `"next_stall"`),
    (`"number":2`, `"number":1`),
    (`"number":3`, `"number":5`),
  ] {
    play_night(tab, "w")
    text = tab.stored(:local, "fair/night") else panic("the night is kept")
    tab.store(:local, "fair/night", text.replace(part, damage), is_heard: false)
    tab.reload()
    expect night_bar(tab)[..3] == ["{index + 2}", "1 of 5", "22"]
  }

  tab.store(:local, "fair/night", none, is_heard: false)
  tab.reload()
  expect night_bar(tab)[0] == "5"
}

test "damage to the count of nights, or to the best, doesn't harm the night" {
  tab = open_night()
  play_night(tab, "wwwww")
  press_and_wait(tab, "Next night")
  play_night(tab, "?")
  for damage in ["", "-1", "9223372036854775807"] {
    for key in ["fair/begun", "fair/best"] { tab.store(:local, key, damage, is_heard: false) }
    tab.reload()
    expect night_bar(tab) == ["2", "1 of 5", "21", "0", "none"]
  }
}

test "a night whose last toss is left in the air has ended, and counts as the best" {
  tab = open_night()
  play_night(tab, "wwww ry")
  launch(tab, :blue, stall_deal(tab).aims[2])
  expect night_bar(tab)[3..] == ["0", "none"]
  tab.click("Round 2")
  tab.store(:local, "fair/night", "not a night")
  tab.visit("/?night")
  expect night_bar(tab) == ["2", "1 of 5", "22", "0", "5"]
}

test "a browser that stops saving plays on, says so, and gives no toss back" {
  tab = open_night()
  play_night(tab, "r")
  expect tab.texts(role(:alert)).is_empty()
  tab.set_storage_full(true)
  play_night(tab, "yb n R")
  expect night_bar(tab)[..4] == ["1", "2 of 5", "18", "5"] and tab.texts(role(:alert)) == [warning]
  before = on_show(tab)
  tab.click("Round 1")
  expect tab.texts(role(:alert)).is_empty()
  tab.click("Night at the fair")
  expect on_show(tab) == before and tab.is_visible(warning)
  tab.reload()
  expect night_bar(tab)[..3] == ["2", "1 of 5", "22"]
}

test "a browser that never saves goes from night to night, and knows the best" {
  tab = open_page()
  tab.set_storage_full(true)
  tab.click("Night at the fair")
  expect tab.is_visible(warning)
  play_night(tab, "ryb n wwww")
  press_and_wait(tab, "Next night")
  expect night_bar(tab) == ["2", "1 of 5", "22", "0", "5"] and tab.is_visible(warning)
}

test "a night is kept again once there's room, and isn't lost for want of an aim" {
  tab = open_night()
  tab.set_storage_full(true)
  play_night(tab, "?")
  tab.set_storage_full(false)
  play_night(tab, "w")
  expect not tab.is_visible(warning)
  tab.set_storage_full(true)
  set_aim(tab, :yellow, wild_aim)
  expect tab.is_visible(warning)
  tab.reload()
  expect night_bar(tab)[..3] == ["1", "2 of 5", "21"]
}

test "a night changes nothing of a round's, even a win that's waiting to be seen" {
  tab = open_page()
  for hoop in Hoop.all[..2] { toss_well(tab, hoop) }
  launch(tab, :blue, deal(1).aims[2])
  before = stored(tab).filter((key, _) => key != "backup/number")
  tab.click("Night at the fair")
  tab.reload()
  play_night(tab, "?ryb n Rw ryb")
  expect stored(tab).filter((key, _) => key != "backup/number" and not key.starts_with("fair/"))
    == before
  tab.click("Round 1")
  expect tab.is_visible("3 tosses win the bear.") and tab.is_visible("Round 1, bear won")
}

test "a round changes nothing of a night's, and the stallholder doesn't follow into one" {
  tab = open_night()
  play_night(tab, "?R")
  (seen, before) = (on_show(tab), stored(tab).filter((key, _) => key.starts_with("fair/")))
  tab.click("Round 1")
  tab.click("Hint (+1 toss)")
  for hoop in Hoop.all { toss_well(tab, hoop) }
  for button in ["Start over", "Show me"] { tab.click(button) }
  wait(1s)
  tab.click("Night at the fair")
  wait(15s)
  expect on_show(tab) == seen and stored(tab).filter((key, _) => key.starts_with("fair/")) == before
}

test "a visit to the plain address opens a round, and begins no night" {
  tab = open_page()
  expect marked(tab) == ["1"] and tab.stored_keys(:local) == ["muted"]
  tab.click("Night at the fair")
  expect night_bar(open_page()).is_empty()
}

// Which of the first four nights have ended, in a browser that holds these.
fn ended(night: Text?, begun: Text?, best: NightNumber? = none) -> List<NightNumber> {
  nights: List<NightNumber> = [1, 2, 3, 4]
  outcome = best.map(number => Outcome { number, tickets: 5, tosses_left: 19 })
  nights.filter(number => Texts { night, begun }.has_ended(number, outcome))
}

fn third_night(script: Str) -> Text { Diary.of(played(Night(3), script)).text() }

test "a night has ended once it's over or dropped, and not while it's under way or to come" {
  expect ended(none, none).is_empty()
  expect ended(third_night(""), "3") == [1, 2]
  expect ended(third_night("wwww ry"), "3") == [1, 2]
  expect ended(third_night("wwww ryb"), "3") == [1, 2, 3]
  expect ended(third_night("wwwww"), "2") == [1, 2, 3]
  expect ended(third_night("R".repeat(20)), "3") == [1, 2, 3]
  expect ended("not a night", "3") == [1, 2, 3]
  expect ended(third_night("w"), "damaged") == [1, 2]
  expect ended(none, none, best: 2) == [1, 2]
}

test "a night that couldn't be saved isn't known to have ended, unless it's the best" {
  expect ended(none, "3", best: 1) == [1, 2]
  expect ended(none, "3", best: 3) == [1, 2, 3]
}
