// Practicing a stall of a night that's over.
import test_tabs { BrowserTab, becomes_true, css, wait }
import ./dealer { Deal, deal, deal_stall }
import ./hoops { Hoop }
import ./player {
  hoops_down, launch, message, night_bar, open_night, open_stall, picture, play_night, readings,
  tally, toss, toss_well, wild_aim,
}
import ./samples { scripted_toss }

with test_tabs

const short_night = "ryb n wwww"
const usual_aim: List<Text> = ["straight", "65°", "45%"]

fn after_night(script: Str) -> BrowserTab {
  tab = open_night()
  play_night(tab, script)
  tab
}

// The letters are those for `samples.scripted_toss`.
fn toss_at(tab: BrowserTab, dealt: Deal, script: Str) {
  for letter in script.bytes {
    (hoop, aim) = scripted_toss(dealt, letter)
    toss(tab, hoop, aim)
  }
}

fn title(tab: BrowserTab) -> Text { tab.texts(css("h1")).join("") }

fn marked(tab: BrowserTab) -> List<Text> { tab.texts(css("[aria-current=true]")) }

fn all_kept(tab: BrowserTab) -> List<(Text, Text?)> {
  tab.stored_keys(:local).sorted().map(key => (key, tab.stored(:local, key)))
}

test "a stall's address opens it fresh each time, and leaves the next night as it was" {
  set_time_limit(120s)
  tab = after_night(short_night)
  tab.click("Next night")
  play_night(tab, "R")
  night = picture(tab)
  tab.visit("/?stall=1-5")
  fresh = picture(tab)
  expect title(tab) == "Practice: night 1, stall 5" and marked(tab).is_empty()
  expect tab.texts(css(".forecast"))[0].starts_with("Strong breeze")
  toss_at(tab, deal_stall(1, 5), "RY")
  tab.click("Hint (+1 toss)")
  expect tally(tab)[1] == "3" and hoops_down(tab) == 2
  tab.reload()
  expect title(tab) == "Practice: night 1, stall 5" and tab.address().ends_with("?stall=1-5")
  expect picture(tab) == fresh and hoops_down(tab) == 0 and tally(tab)[1] == "0"
  tab.click("Night at the fair")
  expect night_bar(tab)[..3] == ["2", "1 of 5", "21"] and hoops_down(tab) == 1
  expect picture(tab) == night and title(tab) == "Three Rings, Nine Bottles"
}

test "an address with no such stall opens the plain address's round, and says so" {
  set_time_limit(120s)
  tab = after_night(short_night)
  for asked in ["1-6", "0-1", "x", "", "x&round=5", "x&night"] {
    tab.visit("/?stall={asked}")
    expect marked(tab) == ["1"] and tab.address().ends_with("/?round=1")
    expect message(tab).starts_with("There's no such stall. Land each hoop")
  }

  tab.store(:local, "scores", `{"fewest":[[1,3]]}`)
  tab.click("Round 2")
  toss(tab, :red, wild_aim)
  tab.visit("/?stall=x")
  expect marked(tab) == ["2"]
  expect message(tab)
    == "There's no such stall. Your go has been picked up again, with 1 toss so far."
}

fn expect_refused(tab: BrowserTab, night: Int, stall: Int) {
  before = all_kept(tab)
  tab.visit("/?stall={night}-{stall}")
  expect marked(tab) == ["1"] and title(tab) == "Three Rings, Nine Bottles"
  expect message(tab).starts_with("You can't practice that stall until night {night} is over")
  expect all_kept(tab) == before
}

test "no address shows a stall of a night that's under way or to come, or begins a night" {
  set_time_limit(120s)
  tab = open_stall()
  expect_refused(tab, 1, 1)
  tab.click("Night at the fair")
  play_night(tab, "ww")
  for stall in [1, 3, 5] { expect_refused(tab, 1, stall) }
  tab.click("Night at the fair")
  play_night(tab, "www")
  for night in [2, 3, Int.max_value()] { expect_refused(tab, night, 1) }
  tab.visit("/?stall=1-1")
  expect title(tab) == "Practice: night 1, stall 1"
}

test "a second tab can't look ahead in a night that the browser wouldn't save" {
  tab = open_night()
  tab.set_storage_full(true)
  play_night(tab, "w")
  expect_refused(open_stall(), 1, 2)
  expect night_bar(tab)[..2] == ["1", "2 of 5"]
}

test "nothing that's done in practice is kept, and no round's go shows in it" {
  set_time_limit(120s)
  tab = after_night("wwwww")
  tab.click("Round 1")
  toss(tab, :red, wild_aim)
  (round, before) = (picture(tab), all_kept(tab))
  tab.visit("/?stall=1-2")
  expect tally(tab)[1] == "0" and readings(tab) == usual_aim
  tab.click("Hint (+1 toss)")
  toss_at(tab, deal_stall(1, 2), "ryb")
  expect tab.texts(css(".finish p")) == ["4 tosses win the duck."]
  for button in ["Start over", "Show me"] { tab.click(button) }
  wait(1s)
  tab.click("Round 1")
  wait(15s)
  expect all_kept(tab) == before and picture(tab) == round and marked(tab) == ["1"]
}

test "a round's win that's waiting to be seen waits through practice, and is given afterward" {
  set_time_limit(120s)
  tab = after_night("wwwww")
  tab.click("Round 1")
  for hoop in Hoop.all[..2] { toss_well(tab, hoop) }
  launch(tab, :blue, deal(1).aims[2])
  before = all_kept(tab)
  tab.visit("/?stall=1-1")
  toss_at(tab, deal_stall(1, 1), "Rryb")
  expect tab.is_visible("4 tosses win the duck.") and all_kept(tab) == before
  tab.click("Round 1")
  expect tab.is_visible("3 tosses win the bear.") and tab.is_visible("Round 1, bear won")
}

test "practice goes on while another tab plays the night, and then goes back to where that is" {
  set_time_limit(120s)
  other = after_night("wwwww")
  tab = open_stall("/?stall=1-1")
  toss_at(tab, deal_stall(1, 1), "r")
  launch(tab, :yellow, deal_stall(1, 1).aims[1])
  other.click("Next night")
  play_night(other, "R")
  expect becomes_true(10s, () => hoops_down(tab) == 2)
  toss_at(tab, deal_stall(1, 1), "b")
  tab.click("Back to the fair")
  expect night_bar(tab)[..3] == ["2", "1 of 5", "21"] and picture(tab) == picture(other)
}
