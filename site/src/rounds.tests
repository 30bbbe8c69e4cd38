import test_tabs { css, wait }
import ./player {
  marked, message, open_page, press_and_wait, readings, tally, toss, usual_aim, wild_aim, win,
}
import ./snapshots { on_show }

with test_tabs

test "a round that's won takes no more tosses, and leads to the next" {
  tab = open_page()
  expect not tab.is_visible("All nine!")
  win(tab)
  expect tab.is_visible("All nine!") and tab.is_focused("Next round")
  tab.press_in("Arc", "space")
  expect tally(tab) == ["9 of 9", "3"]
  press_and_wait(tab, "Next round")
  expect marked(tab) == ["2"] and tab.address().ends_with("?round=2")
  expect tally(tab)[1] == "0" and tab.count(css(".lying")) == 0
  expect readings(tab) == usual_aim
}

test "an address opens its round, whose breeze is told and can be beaten" {
  tab = open_page("/?round=8")
  is_rightward = dealer.deal(8).breeze > 0
  (toward, against) = if is_rightward { ("right", "left") } else { ("left", "right") }
  expect tab.texts(css(".forecast")) == ["Strong breeze to the {toward}"]
  expect message(tab).ends_with("aim a little to the {against}.")
  expect tab.count(css(".windsock [transform*='scale(1 1)']")) == (if is_rightward { 1 } else { 0 })
  win(tab, round: 8)
  expect tab.is_visible("All nine!")
}

test "an address with no such round opens the first" {
  for asked in ["0", "1000", "-3", "nine", ""] {
    expect marked(open_page("/?round={asked}")) == ["1"]
  }
}

test "the row of rounds turns nine at a time, up to the last" {
  tab = open_page()
  expect tab.is_disabled("Earlier rounds")
  tab.click("Later rounds")
  expect tab.texts(css(".round")) == ["10", "11", "12", "13", "14", "15", "16", "17", "18"]
  tab.click("Earlier rounds")
  expect tab.texts(css(".round"))[0] == "1" and marked(tab) == ["1"]

  last = open_page("/?round=999")
  win(last, round: 999)
  expect last.is_disabled("Later rounds") and not last.is_visible("Next round")
}

test "the row turns by itself to a round that's opened" {
  tab = open_page("/?round=9")
  for _ in 0..3 { tab.click("Later rounds") }
  win(tab, round: 9)
  press_and_wait(tab, "Next round")
  expect tab.texts(css(".round"))[0] == "10" and marked(tab) == ["10"]
}

test "a hoop in the air doesn't land in the next round, or after starting over" {
  tab = open_page()
  for escape in ["Round 2", "Start over"] {
    tab.click("Toss red")
    wait(500ms)
    tab.click(escape)
    wait(8s)
    expect tally(tab)[1] == "0" and tab.count(css(".lying")) == 0
  }
}

test "choosing the round that's open doesn't clear it, and starting over keeps the aims" {
  tab = open_page()
  toss(tab, :red, wild_aim)
  tab.click("Round 1")
  expect tally(tab)[1] == "1"
  tab.click("Start over")
  expect tally(tab)[1] == "0" and readings(tab) == ["40° right", "72°", "15%"]
}

test "a look at the later rounds doesn't end the go" {
  tab = open_page()
  toss(tab, :red, wild_aim)
  tab.click("Later rounds")
  tab.click("Earlier rounds")
  expect tally(tab)[1] == "1" and marked(tab) == ["1"]
}

test "only a button that offers a new go ends the one that's under way" {
  tab = open_page("/?round=14")
  tab.click("Hint (+1 toss)")
  toss(tab, :red, wild_aim)
  expect [".lying", ".hint", ".chalk-ring"].all(shape => tab.count(css("#plan {shape}")) == 1)
  before = on_show(tab)

  // That leaves Toss, Show me, Start over, the night and the other eight rounds.
  harmless = [
    "Round 14", "Hint (+1 toss)", "Sound", "How to play", "Yellow hoop", "Blue hoop", "Red hoop",
    "Earlier rounds", "Later rounds",
  ]
  expect tab.count(css("button")) == harmless.size + 12
  for button in harmless {
    tab.press_in(button, "enter")
    tab.press("escape")
    tab.click("Red hoop")
    expect on_show(tab) == before
  }
}
