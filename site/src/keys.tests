import test_tabs { css }
import ./player { message, open_page, readings, wait_for_landing, win }

with test_tabs

test "the keys pick a hoop, aim it and toss it" {
  tab = open_page()
  for key in ["2", "left", "left", "left", "right", "up", "up", "down", "s", "s", "s", "w"] {
    tab.press(key)
  }

  expect readings(tab) == ["1° left", "63°", "46%"]
  tab.press("space")
  expect message(tab) == "Yellow is in the air…"
}

test "a setting stops at its limit" {
  tab = open_page()
  for _ in 0..15 { tab.press("w") }
  expect readings(tab)[1] == "75°"
}

test "Space held down tosses once" {
  tab = open_page()
  tab.key_down("space")
  wait_for_landing(tab)
  tab.key_repeat("space")
  expect not message(tab).ends_with("in the air…")
}

test "a button keeps Space, and a slider keeps the arrows" {
  tab = open_page()
  tab.press_in("Blue hoop", "space")
  expect tab.is_visible("Toss blue") and message(tab).starts_with("Land each hoop")
  tab.press_in("Arc", "left")
  expect readings(tab) == ["straight", "64°", "45%"]
}

test "Space tosses a hoop that was aimed with the keys, and doesn't buy another hint" {
  tab = open_page()
  tab.click("Hint (+1 toss)")
  for key in ["2", "left", "space"] { tab.press(key) }
  expect message(tab) == "Yellow is in the air…" and tab.count(css(".hint.hoop-yellow")) == 0
}

test "once a key has picked or aimed a hoop, Space tosses it, whichever button had the focus" {
  tab = open_page("/?round=10")
  named: List<Text> = [
    "Sound", "How to play", "Earlier rounds", "Later rounds", "Red hoop", "Yellow hoop",
    "Blue hoop", "Toss red", "Hint (+1 toss)", "Show me", "Start over", "Night at the fair",
  ]
  buttons = named + List.filled_by(9, index => "Round {10 + index}")
  expect tab.count(css("button")) == buttons.size

  for button in buttons {
    for key in ["1", "left", "up", "w"] {
      tab.press_in(button, key)
      tab.press("space")
      expect message(tab) == "Red is in the air…"
      tab.click("Start over")
    }
  }
}

test "a stray key after a win leaves the focus on the next round" {
  tab = open_page()
  win(tab)
  tab.press("left")
  expect tab.is_focused("Next round")
}
