// Practicing a stall of a night that's over.
import random
import test_tabs { BrowserTab, becomes_true, css, wait }
import ./aim { Aim }
import ./dealer { Deal, deal, deal_stall }
import ./hoops { Hoop }
import ./onlooker { attribute }
import ./player {
  closing_card, hoops_down, launch, marked, message, night_bar, on_offer, open_night, open_page,
  play_night, press_and_wait, readings, tall_windows, tally, toss, toss_well, usual_aim, wild_aim,
}
import ./samples { random_aim, scripted_toss }
import ./snapshots { floor_of, on_show, stored }

with test_tabs

const short_night = "ryb n wwww"

fn after_night(script: Str) -> BrowserTab {
  tab = open_night()
  play_night(tab, script)
  tab
}

// The letters are those for `samples.scripted_toss`.
fn toss_at(tab: BrowserTab, dealt: Deal, script: Str) {
  for letter in script.bytes {
    (hoop, aim) = scripted_toss(dealt, letter)
    toss(tab, hoop, aim)
  }
}

fn title(tab: BrowserTab) -> Text { tab.texts(css("h1")).join("") }

fn stall_button(stall: Int) -> Text { css(".closing li:nth-child({stall}) button") }

fn bottle_places(tab: BrowserTab) -> List<Text> {
  List.filled_by(
    9,
    index => attribute(tab, "#plan > :nth-child({index + 1} of .bottle)", "transform"),
  )
}

test "a stall's address opens it fresh each time, and leaves the next night as it was" {
  set_time_limit(120s)
  tab = after_night(short_night)
  press_and_wait(tab, "Next night")
  play_night(tab, "R")
  night = on_show(tab)
  tab.visit("/?stall=1-5")
  fresh = on_show(tab)
  expect title(tab) == "Practice: night 1, stall 5" and marked(tab).is_empty()
  expect tab.texts(css(".forecast"))[0].starts_with("Strong breeze")
  toss_at(tab, deal_stall(1, 5), "RY")
  tab.click("Hint (+1 toss)")
  expect tally(tab)[1] == "3" and hoops_down(tab) == 2
  tab.reload()
  expect title(tab) == "Practice: night 1, stall 5" and tab.address().ends_with("?stall=1-5")
  expect on_show(tab) == fresh and hoops_down(tab) == 0 and tally(tab)[1] == "0"
  tab.click("Night at the fair")
  expect night_bar(tab)[..3] == ["2", "1 of 5", "21"] and hoops_down(tab) == 1
  expect on_show(tab) == night and title(tab) == "Three Rings, Nine Bottles"
}

test "an address with no such stall opens the plain address's round, and says so" {
  set_time_limit(120s)
  tab = after_night(short_night)
  for asked in ["1-6", "0-1", "x", "", "x&round=5", "x&night"] {
    tab.visit("/?stall={asked}")
    expect marked(tab) == ["1"] and tab.address().ends_with("/?round=1")
    expect message(tab).starts_with("There's no such stall. Land each hoop")
  }

  tab.store(:local, "scores", `{"fewest":[[1,3]]}`)
  tab.click("Round 2")
  toss(tab, :red, wild_aim)
  tab.visit("/?stall=x")
  expect marked(tab) == ["2"]
  expect message(tab)
    == "There's no such stall. Your go has been picked up again, with 1 toss so far."
}

test "in an address, a stall outranks a night, and a night a round, which only turns the row" {
  tab = after_night("wwwww")
  tab.visit("/?round=12&night&stall=1-3")
  expect title(tab) == "Practice: night 1, stall 3" and tab.address().ends_with("/?stall=1-3")
  tab.visit("/?round=12&night")
  expect tab.is_visible("Night 1 is over") and tab.address().ends_with("/?night")
  expect tab.texts(css(".round")) == ["10", "11", "12", "13", "14", "15", "16", "17", "18"]
  expect marked(tab) == ["Night at the fair"]
}

fn expect_refused(tab: BrowserTab, night: Int, stall: Int) {
  before = stored(tab)
  tab.visit("/?stall={night}-{stall}")
  expect marked(tab) == ["1"] and title(tab) == "Three Rings, Nine Bottles"
  expect message(tab).starts_with("You can't practice that stall until night {night} is over")
  expect stored(tab) == before
}

test "no address shows a stall of a night that's under way or to come, or begins a night" {
  set_time_limit(120s)
  tab = open_page()
  expect_refused(tab, 1, 1)
  tab.click("Night at the fair")
  play_night(tab, "ww")
  for stall in [1, 3, 5] { expect_refused(tab, 1, stall) }
  tab.click("Night at the fair")
  play_night(tab, "www")
  for night in [2, 3, Int.max_value()] { expect_refused(tab, night, 1) }
  tab.visit("/?stall=1-1")
  expect title(tab) == "Practice: night 1, stall 1"
}

test "a second tab can't look ahead in a night that the browser wouldn't save" {
  tab = open_night()
  tab.set_storage_full(true)
  play_night(tab, "w")
  expect_refused(open_page(), 1, 2)
  expect night_bar(tab)[..2] == ["1", "2 of 5"]
}

test "nothing that's done in practice is kept, and no round's go shows in it" {
  set_time_limit(120s)
  tab = after_night("wwwww")
  tab.click("Round 1")
  toss(tab, :red, wild_aim)
  (round, before) = (on_show(tab), stored(tab))
  tab.visit("/?stall=1-2")
  expect tally(tab)[1] == "0" and readings(tab) == usual_aim
  tab.click("Hint (+1 toss)")
  toss_at(tab, deal_stall(1, 2), "ryb")
  expect tab.texts(css(".finish p")) == ["4 tosses win the duck."]
  for button in ["Start over", "Show me"] { tab.click(button) }
  wait(1s)
  tab.click("Round 1")
  wait(15s)
  expect stored(tab) == before and on_show(tab) == round and marked(tab) == ["1"]
}

test "starting a stall over keeps the aims, and opening it again doesn't" {
  tab = after_night("wwwww")
  press_and_wait(tab, stall_button(3))
  toss(tab, :red, Aim { direction: 16, arc: 71, strength: 42 })
  tab.click("Start over")
  expect hoops_down(tab) == 0 and tally(tab)[1] == "0"
  expect tab.is_visible("Toss red") and readings(tab) == ["8° right", "71°", "42%"]
  tab.click("Night at the fair")
  press_and_wait(tab, stall_button(3))
  expect tab.is_visible("Toss red") and readings(tab) == usual_aim
}

test "a round's win that's waiting to be seen waits through practice, and is given afterward" {
  set_time_limit(120s)
  tab = after_night("wwwww")
  tab.click("Round 1")
  for hoop in Hoop.all[..2] { toss_well(tab, hoop) }
  launch(tab, :blue, deal(1).aims[2])
  before = stored(tab)
  tab.visit("/?stall=1-1")
  toss_at(tab, deal_stall(1, 1), "Rryb")
  expect tab.is_visible("4 tosses win the duck.") and stored(tab) == before
  tab.click("Round 1")
  expect tab.is_visible("3 tosses win the bear.") and tab.is_visible("Round 1, bear won")
}

test "practice goes on while another tab plays the night, and then goes back to where that is" {
  set_time_limit(120s)
  other = after_night("wwwww")
  tab = open_page("/?stall=1-1")
  toss_at(tab, deal_stall(1, 1), "r")
  launch(tab, :yellow, deal_stall(1, 1).aims[1])
  press_and_wait(other, "Next night")
  play_night(other, "R")
  expect becomes_true(10s, () => hoops_down(tab) == 2)
  toss_at(tab, deal_stall(1, 1), "b")
  press_and_wait(tab, "Back to the fair")
  expect night_bar(tab)[..3] == ["2", "1 of 5", "21"] and on_show(tab) == on_show(other)
}

test "a stall that was given up can be watched and won, and the closing card stays as it was" {
  set_time_limit(120s)
  tab = after_night("ryb n w")
  given_up = floor_of(tab) + bottle_places(tab)
  play_night(tab, "www")
  (card, before) = (closing_card(tab), stored(tab))
  expect tab.is_visible("Press a stall to practice it.")
  press_and_wait(tab, "Practice stall 3, no prize")
  expect title(tab) == "Practice: night 1, stall 3" and tab.address().ends_with("?stall=1-3")
  expect floor_of(tab) + bottle_places(tab) == given_up
  expect tab.texts(css(".forecast"))[0].starts_with("Fresh breeze")
  expect hoops_down(tab) == 0 and tally(tab)[1] == "0" and on_offer(tab).size == 3
  expect tab.is_visible("Start over") and not tab.is_visible("Walk on")
  expect night_bar(tab).is_empty() and marked(tab).is_empty() and tab.count(css(".sky")) == 0

  tab.click("Show me")
  expect becomes_true(20s, () => tab.is_visible("Like that!"))
  expect tally(tab) == ["9 of 9", "3"]
  press_and_wait(tab, "My turn")
  toss_at(tab, deal_stall(1, 3), "ryb")
  expect tab.texts(css(".finish :is(p, button)")) == ["3 tosses win the bear.", "Back to the fair"]
  expect tab.is_focused("Back to the fair")
  press_and_wait(tab, "Back to the fair")
  expect closing_card(tab) == card and tab.address().ends_with("?night")
  expect card[..6]
    == ["bear", "no prize", "no prize", "no prize", "no prize", "5 tickets, with 19 tosses left"]
  expect tab.count(css("nav .won")) == 0 and stored(tab) == before
}

test "a stall that wasn't reached can be won, which changes no round and no best night" {
  set_time_limit(180s)
  tab = open_page()
  toss(tab, :red, wild_aim)
  tab.click("Night at the fair")
  play_night(tab, "R".repeat(20))
  press_and_wait(tab, "Practice stall 4, not reached")
  expect readings(tab) == usual_aim and tally(tab)[1] == "0"
  toss_at(tab, deal_stall(1, 4), "ryb")
  expect tab.is_visible("3 tosses win the bear.")
  tab.click("Round 1")
  expect hoops_down(tab) == 1 and tally(tab)[1] == "1" and tab.count(css("nav .won")) == 0
  tab.click("Night at the fair")
  expect closing_card(tab)[6] == "Your best is night 1: 0 tickets, with 2 tosses left."
}

test "each stall has the floor that its night gave it, and a toss lands where it did then" {
  set_time_limit(180s)
  var rng = random.new(1)
  tab = after_night("wwwww")
  press_and_wait(tab, "Next night")
  aims = List.filled_by(5, _ => random_aim(edit rng))
  floors = aims.map(aim => {
    toss(tab, :yellow, aim)
    floor = floor_of(tab) + bottle_places(tab)
    play_night(tab, "w")
    floor
  })

  for index, aim in aims {
    press_and_wait(tab, stall_button(index + 1))
    expect title(tab) == "Practice: night 2, stall {index + 1}"
    expect tab.is_visible("Toss red") and readings(tab) == usual_aim
    if index % 2 == 1 { tab.reload() }
    toss(tab, :yellow, aim)
    expect floor_of(tab) + bottle_places(tab) == floors[index]
    launch(tab, :red, wild_aim)
    tab.click("Night at the fair")
  }
}

test "a night that couldn't be saved can be practiced from its card, and is there afterward" {
  tab = open_page()
  tab.set_storage_full(true)
  tab.click("Night at the fair")
  play_night(tab, "?wwwww")
  card = closing_card(tab)
  press_and_wait(tab, stall_button(2))
  expect title(tab) == "Practice: night 1, stall 2"
  tab.click("Night at the fair")
  expect closing_card(tab) == card and card[5] == "0 tickets, with 21 tosses left"
}

test "on a phone the closing card fits, and each stall opens by a tap, or by Tab and Enter" {
  set_time_limit(180s)
  tab = open_night()
  tab.resize(390, 800)
  play_night(tab, short_night)
  wait(1s)
  (card, stage) = (tab.bounding_box(css(".closing")), tab.bounding_box(css("#stall")))
  expect card.y + card.height <= stage.y + stage.height
  expect not tab.overflows_horizontally(css(".closing"))
  for stall in 1..=5 {
    tab.press("tab")
    expect tab.is_focused("Next night")
    for _ in 0..stall { tab.press("tab") }
    expect tab.is_focused(stall_button(stall))
    tab.press("enter")
    wait(500ms)
    expect title(tab) == "Practice: night 1, stall {stall}"
    tab.press("space")
    expect message(tab) == "Red is in the air…"
    tab.click("Night at the fair")
    wait(1s)
    button = tab.bounding_box(stall_button(stall))
    expect button.width >= 44.0 and button.height >= 44.0
    tab.tap(stall_button(stall))
    wait(500ms)
    expect title(tab) == "Practice: night 1, stall {stall}" and readings(tab) == usual_aim
    tab.click("Night at the fair")
  }
}

test "practice fits the window as a round does, with the longest name that a stall can have" {
  set_time_limit(120s)
  tab = open_page()
  tab.store(:local, "fair/begun", "9999999999")
  tab.visit("/?stall=9999999998-5")
  expect title(tab) == "Practice: night 9999999998, stall 5"
  for (width, height) in tall_windows {
    tab.resize(width, height)
    expect not tab.overflows_horizontally(css("html"))
    button = tab.bounding_box(css("#toss"))
    expect button.y + button.height <= F64(height)
  }
}

test "random play in practice breaks nothing" {
  set_time_limit(120s)
  tab = after_night("wwwww")
  press_and_wait(tab, stall_button(3))
  tab.run_random_steps(40)
}

// On a phone, "Next night" appears just where "Back to the fair" was.
test "a double click on the way back to the fair doesn't go on to the next night" {
  set_time_limit(120s)
  tab = after_night("wwwww")
  tab.resize(390, 800)
  press_and_wait(tab, stall_button(1))
  toss_at(tab, deal_stall(1, 1), "ryb")
  wait(1s)
  back = tab.bounding_box("Back to the fair")
  tab.double_click("Back to the fair")
  expect night_bar(tab)[0] == "1"
  wait(1s)
  expect tab.bounding_box("Next night").overlaps(back)
  press_and_wait(tab, "Next night")
  expect night_bar(tab)[0] == "2"
}

test "the help says how to practice a stall" {
  tab = open_page()
  tab.click("How to play")
  expect tab.has_text(css("dialog"), "press any stall on its closing card to practice it")
}
