// What a player does, for the page's tests.
import test_tabs { BrowserTab, becomes_true, css, open_tab, wait }
import ./aim { Aim }
import ./dealer { Deal, NightNumber, Round, StallNumber, deal, deal_stall }
import ./diary { Diary }
import ./hoops { Hoop }
import ./night { Night }
import ./samples { scripted_toss }

// This falls in the near right corner, clear of every bottle in the first round.
pub const wild_aim = Aim { direction: 80, arc: 72, strength: 15 }

// What the sliders read until a hoop has been aimed.
pub const usual_aim: List<Text> = ["straight", "65°", "45%"]

pub const sliders: List<Text> = ["Direction", "Arc", "Strength"]

// Phones, a tablet and laptops, by width and height. The whole list adds phones on their sides.
pub const tall_windows: List<(Int, Int)> = [
  (320, 720), (390, 800), (768, 1024), (900, 700), (1280, 720),
]

pub const windows = tall_windows + [(667, 375), (932, 430)]

// A toss is worked out before it's shown, so a low frame rate only saves time. Sound is off,
// since it would move every test from the simulated browser to Chromium.
pub fn open_page(address: Str = "/", browser: Str = "tab") -> BrowserTab {
  tab = open_tab(address, browser: browser)
  tab.set_frame_rate(10)
  tab.store(:local, "muted", "true")
  tab
}

pub fn message(tab: BrowserTab) -> Text { tab.texts(css(".message")).join("") }

pub fn readings(tab: BrowserTab) -> List<Text> { tab.texts(css(".reading")) }

pub fn set_aim(tab: BrowserTab, hoop: Hoop, aim: Aim) {
  tab.click("{hoop.title} hoop")
  tab.type("Direction", "{aim.direction}")
  tab.type("Arc", "{aim.arc}")
  tab.type("Strength", "{aim.strength}")
}

// Presses a button on a card or a question, and waits until another press would count.
pub fn press_and_wait(tab: BrowserTab, button: Str) {
  tab.click(button)
  wait(500ms)
}

pub fn wait_for_landing(tab: BrowserTab) {
  expect becomes_true(10s, () => not message(tab).ends_with("in the air…"))
}

pub fn toss(tab: BrowserTab, hoop: Hoop, aim: Aim) {
  set_aim(tab, hoop, aim)
  tab.click(css("#toss"))
  wait_for_landing(tab)
}

pub fn launch(tab: BrowserTab, hoop: Hoop, aim: Aim) {
  set_aim(tab, hoop, aim)
  tab.click(css("#toss"))
  wait(300ms)
  expect message(tab) == "{hoop.title} is in the air…"
}

pub fn toss_well(tab: BrowserTab, hoop: Hoop, round: Round = 1) {
  toss(tab, hoop, deal(round).aims[Int(hoop)])
}

// The round that's marked as open, or "Night at the fair".
pub fn marked(tab: BrowserTab) -> List<Text> { tab.texts(css("[aria-current=true]")) }

pub fn hoops_down(tab: BrowserTab) -> Int { tab.count(css("#stall .lying")) }

pub fn tally(tab: BrowserTab) -> List<Text> { tab.texts(css(".tally dd")) }

pub fn on_offer(tab: BrowserTab) -> List<Text> { tab.texts(css(".offer:not(.gone) text")) }

pub fn win(tab: BrowserTab, round: Round = 1) {
  for hoop in Hoop.all { toss_well(tab, hoop, round: round) }
}

pub fn open_night(browser: Str = "tab") -> BrowserTab {
  tab = open_page(browser: browser)
  tab.click("Night at the fair")
  tab
}

// The night, the stall, the purse, the tickets and the best night's tickets.
pub fn night_bar(tab: BrowserTab) -> List<Text> { tab.texts(css(".night-bar dd")) }

pub fn purse(tab: BrowserTab) -> Text { night_bar(tab)[2] }

// The deal of the stall that the bar names.
pub fn stall_deal(tab: BrowserTab) -> Deal {
  bar = night_bar(tab)
  night = NightNumber.of(bar[0].to_int() else 0) else panic("the bar names a night")
  deal_stall(night, StallNumber.of(bar[1][..1].to_int() else 0) else panic("and a stall"))
}

// Plays on by a script, which has the same letters as those for `samples.played`.
pub fn play_night(tab: BrowserTab, script: Str) {
  for letter in script.replace(" ", "").bytes {
    match letter {
      '?' => tab.click("Hint (+1 toss)")
      'w' => {
        tab.click("Walk on")
        press_and_wait(tab, "Give it up")
      }
      'n' => press_and_wait(tab, "Next stall")
      else => {
        (hoop, aim) = scripted_toss(stall_deal(tab), letter)
        toss(tab, hoop, aim)
      }
    }
  }
}

// Keeps a night as if another tab had played it. A tab that's asleep wouldn't hear of that.
pub fn slip_in(tab: BrowserTab, night: Night, is_heard: Bool) {
  tab.store(:local, "fair/night", Diary.of(night).text(), is_heard: is_heard)
  tab.store(:local, "fair/begun", "{night.number}", is_heard: is_heard)
}

pub fn closing_card(tab: BrowserTab) -> List<Text> {
  tab.texts(css(".closing :is(li, .total, .best)"))
}
