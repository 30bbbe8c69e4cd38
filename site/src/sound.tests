import test_tabs { open_tab }
import ./player { tally, win }

with test_tabs

test "a round can be played with the sound on" {
  set_time_limit(120s)
  tab = open_tab("/")
  tab.set_frame_rate(10)
  expect tab.attribute("Sound", "aria-pressed") == "true"
  win(tab)
  expect tally(tab) == ["9 of 9", "3"] and tab.browser_messages().is_empty()
}

test "sound that's turned off stays off" {
  tab = open_tab("/")
  tab.click("Sound")
  tab.reload()
  expect tab.attribute("Sound", "aria-pressed") == "false"
}
