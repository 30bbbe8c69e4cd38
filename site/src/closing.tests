// The closing card stays until the player means to leave it.
import test_tabs { BrowserTab, wait }
import ./aim { Aim }
import ./player { night_bar, open_night, set_aim, wait_for_landing }

with test_tabs

fn press_too_many(tab: BrowserTab) {
  wait(2s)
  for key in ["space", "enter"] { tab.press(key) }
}

test "a Space too many leaves the closing card, and Tab and Space begin the next night" {
  set_time_limit(120s)
  tab = open_night()
  set_aim(tab, :red, Aim { strength: 100 })
  for _ in 0..20 {
    tab.press("space")
    wait_for_landing(tab)
  }

  for _ in 0..2 {
    expect tab.is_visible("Night 1 is over")
    press_too_many(tab)
    expect tab.is_visible("Night 1 is over")
    tab.reload()
  }

  for key in ["tab", "space"] { tab.press(key) }
  expect night_bar(tab)[..3] == ["2", "1 of 5", "22"]
}
