// A night as it's played on the page, in one tab.
import test_tabs { BrowserTab, css, wait }
import ./player {
  closing_card, message, night_bar, on_offer, open_night, open_page, play_night, press_and_wait,
  purse, readings, set_aim, stall_deal, tall_windows, tally, usual_aim, wait_for_landing, wild_aim,
  windows,
}
import ./snapshots { on_show }

with test_tabs

fn bottles(tab: BrowserTab) -> List<Text> { tab.texts(css(".plan li")) }

test "three right tosses at each stall win five bears" {
  set_time_limit(120s)
  tab = open_night()
  first_bottles = bottles(tab)
  expect night_bar(tab) == ["1", "1 of 5", "22", "0", "none"]
  expect not tab.is_visible("Show me") and not tab.is_visible("Start over")
  for index, breeze in ["No", "Light", "Fresh", "Strong", "Strong"] {
    expect night_bar(tab)[1..4] == ["{index + 1} of 5", "{22 - 3 * index}", "{5 * index}"]
    expect tab.texts(css(".forecast"))[0].starts_with("{breeze} breeze")
    expect tab.is_visible("Toss red") and readings(tab) == usual_aim
    play_night(tab, "ryb")
    if index == 4 { break }
    expect tab.texts(css(".finish p")) == ["3 tosses win the bear.", "It's worth 5 tickets."]
    expect tab.is_focused("Next stall") and tab.is_disabled("Walk on")
    press_and_wait(tab, "Next stall")
  }

  expect closing_card(tab) == [
    "bear",
    "bear",
    "bear",
    "bear",
    "bear",
    "25 tickets, with 7 tosses left",
    "Your best is night 1: 25 tickets, with 7 tosses left.",
  ]
  expect tab.count(css(".closing .bear")) == 5 and tab.is_visible("That was the last stall.")
  expect tab.count(css("nav .won")) == 0 and tab.stored(:local, "scores") is none
  press_and_wait(tab, "Next night")
  expect night_bar(tab) == ["2", "1 of 5", "22", "0", "25"] and bottles(tab) != first_bottles
}

test "a night of hints, bad tosses and walking on is won with the last toss in the purse" {
  set_time_limit(180s)
  tab = open_night()
  play_night(tab, "?ryb")
  expect tab.is_visible("4 tosses win the duck.") and purse(tab) == "18"
  play_night(tab, "n RRRRryb")
  expect tab.is_visible("7 tosses win the lollipop.") and purse(tab) == "11"
  play_night(tab, "n RR")
  before = on_show(tab)
  tab.click("Walk on")
  press_and_wait(tab, "Keep playing")
  expect on_show(tab) == before
  play_night(tab, "w")
  expect night_bar(tab)[1..4] == ["4 of 5", "9", "4"] and on_offer(tab).size == 3
  play_night(tab, "ryb")
  expect tab.is_visible("3 tosses win the bear.") and purse(tab) == "6"
  play_night(tab, "n")
  expect on_offer(tab) == ["3 tosses", "4 to 6"]
  play_night(tab, "RR")
  expect tab.is_enabled("Hint (+1 toss)")
  play_night(tab, "R")
  expect tab.is_disabled("Hint (+1 toss)") and on_offer(tab) == ["4 to 6"]
  play_night(tab, "ryb")
  expect closing_card(tab)[..6]
    == ["duck", "lollipop", "no prize", "bear", "duck", "12 tickets, with 0 tosses left"]
}

test "the night ends when the toss that leaves too few has landed" {
  set_time_limit(180s)
  tab = open_night()
  play_night(tab, "R".repeat(19))
  tab.press_in("Hint (+1 toss)", "enter")
  expect purse(tab) == "3" and tab.is_disabled("Hint (+1 toss)")
  tab.click("Toss red again")
  wait(300ms)
  expect night_bar(tab) == ["1", "1 of 5", "2", "0", "none"] and closing_card(tab).is_empty()
  wait_for_landing(tab)
  expect closing_card(tab)[..6] == [
    "no prize",
    "not reached",
    "not reached",
    "not reached",
    "not reached",
    "0 tickets, with 2 tosses left",
  ]
  expect tab.is_visible("The purse can't pay for the hoops that aren't right yet.")
  expect on_offer(tab).is_empty() and tab.is_focused(css(".closing"))
  for button in ["Toss red again", "Hint (+1 toss)", "Walk on"] { tab.press_in(button, "enter") }
  expect purse(tab) == "2" and not tab.is_visible("Give it up")
}

test "a stall that the purse can't pay for is never shown" {
  set_time_limit(180s)
  tab = open_night()
  play_night(tab, "R".repeat(17) + "ry")
  always(() => night_bar(tab)[1] == "1 of 5", () => play_night(tab, "b"))
  expect closing_card(tab)[..2] == ["lollipop", "not reached"] and tally(tab) == ["9 of 9", "20"]
  expect tab.is_visible("1 ticket, with 2 tosses left") and not tab.is_visible("Next stall")
  expect tab.is_visible("The purse can't pay for another stall.")
}

test "a toss in the air is paid for, but wins nothing yet and can't be walked away from" {
  tab = open_night()
  play_night(tab, "ry")
  set_aim(tab, :blue, stall_deal(tab).aims[2])
  tab.click("Toss blue")
  wait(300ms)
  for button in ["Walk on", "Night at the fair"] { tab.press_in(button, "enter") }
  expect tab.is_disabled("Walk on") and not tab.is_visible("Give it up")
  expect night_bar(tab)[2..4] == ["19", "0"] and message(tab) == "Blue is in the air…"
  wait_for_landing(tab)
  expect night_bar(tab)[2..4] == ["19", "5"]
}

test "a good toss hands over the next hoop, unless another was picked while it was in the air" {
  tab = open_night()
  play_night(tab, "r")
  expect tab.is_visible("Toss yellow")
  set_aim(tab, :yellow, stall_deal(tab).aims[1])
  tab.click("Toss yellow")
  set_aim(tab, :red, wild_aim)
  wait_for_landing(tab)
  expect tab.is_visible("Toss red again") and readings(tab) == ["40° right", "72°", "15%"]
}

test "a night has a sky in place of the curtain, and the help explains it" {
  tab = open_page()
  expect tab.count(css(":is(.night, .sky)")) == 0
  tab.click("Night at the fair")
  expect tab.count(css(".night .sky")) == 1
  tab.click("How to play")
  expect tab.is_visible("A night at the fair") and tab.has_text(css("dialog"), "purse of 22 tosses")
}

test "a night fits the window, with its toss button in view, and its closing card in the stall" {
  set_time_limit(120s)
  tab = open_night()
  for (width, height) in tall_windows {
    tab.resize(width, height)
    button = tab.bounding_box(css("#toss"))
    expect button.y + button.height <= F64(height)
  }

  play_night(tab, "wwwww")
  expect tab.is_focused(css(".closing"))
  wait(1s)
  for (width, height) in windows {
    tab.resize(width, height)
    (card, stall) = (tab.bounding_box(css(".closing")), tab.bounding_box(css("#stall")))
    expect card.y + card.height <= stall.y + stall.height
    expect not tab.overflows_horizontally(css(".closing"))
  }
}

test "random play in a night breaks nothing" {
  set_time_limit(120s)
  open_night().run_random_steps(40)
}
