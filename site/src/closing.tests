// The closing card stays until the player means to leave it.
import test_tabs { BrowserTab, css, wait }
import ./aim { Aim }
import ./dealer { deal_stall }
import ./hoops { Hoop }
import ./night { Night }
import ./player {
  night_bar, open_night, play_night, press_and_wait, set_aim, slip_in, toss, wait_for_landing,
}
import ./samples { played }
import ./snapshots { shown_and_stored }

with test_tabs

fn press_too_many(tab: BrowserTab) {
  wait(2s)
  for key in ["space", "enter"] { tab.press(key) }
}

test "a Space too many leaves the closing card, and Tab and Space begin the next night" {
  set_time_limit(120s)
  tab = open_night()
  set_aim(tab, :red, Aim { strength: 100 })
  for _ in 0..20 {
    tab.press("space")
    wait_for_landing(tab)
  }

  for _ in 0..2 {
    expect tab.is_visible("Night 1 is over")
    press_too_many(tab)
    expect tab.is_visible("Night 1 is over")
    tab.reload()
  }

  for key in ["tab", "space"] { tab.press(key) }
  expect night_bar(tab)[..3] == ["2", "1 of 5", "22"]
}

type Way =
  | last_win
  | walking_on
  | night_button
  | back_to_the_fair
  | another_tab
  | another_tab_over_a_card
  | a_later_night

fn come_to_closing_card(tab: BrowserTab, way: Way) {
  play_night(tab, match way {
    :last_win => "wwww ryb"
    :another_tab => ""
    :another_tab_over_a_card => "ryb"
    else => "wwwww"
  })

  match way {
    :last_win | :walking_on => {}
    :night_button => for button in ["Round 1", "Night at the fair"] {
      tab.press_in(button, "space")
    }
    :back_to_the_fair => {
      press_and_wait(tab, "Practice stall 1, no prize")
      for hoop in Hoop.all { toss(tab, hoop, deal_stall(1, 1).aims[Int(hoop)]) }
      tab.press("space")
    }
    :another_tab | :another_tab_over_a_card =>
      slip_in(tab, played(Night(1), "ryb n wwww"), is_heard: true)
    :a_later_night => {
      tab.focus("Next night")
      slip_in(tab, played(Night(2), "wwwww"), is_heard: true)
    }
  }
}

test "however the closing card comes, Space and Enter press nothing until Tab has moved to it" {
  set_time_limit(180s)
  for way in Way.all {
    tab = open_night(browser: way.name)
    come_to_closing_card(tab, way)
    expect tab.count(css(".closing")) == 1
    before = shown_and_stored(tab)
    press_too_many(tab)
    expect shown_and_stored(tab) == before
    for key in ["1", "left"] { tab.press(key) }
    press_too_many(tab)
    expect tab.count(css(".closing")) == 1
    tab.press("tab")
    expect tab.is_focused("Next night")
    tab.press("enter")
    expect night_bar(tab)[1..3] == ["1 of 5", "22"] and tab.count(css(".closing")) == 0
  }
}

test "on the other cards, one Space still presses the button" {
  tab = open_night()
  tab.click("Round 1")
  tab.click("Show me")
  wait(20s)
  tab.press("space")
  expect tab.count(css(".finish")) == 0
  wait(500ms)
  for hoop in Hoop.all { toss(tab, hoop, dealer.deal(1).aims[Int(hoop)]) }
  tab.press("space")
  expect tab.address().ends_with("?round=2")
}
