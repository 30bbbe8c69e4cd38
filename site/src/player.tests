// What a player does, for the page's tests.
import test_tabs { BrowserTab, becomes_true, css, open_tab }
import ./aim { Aim }
import ./dealer { Round, deal }
import ./hoops { Hoop }
import ./onlooker { attribute }

// This falls in the near right corner, clear of every bottle in the first round.
pub const wild_aim = Aim { direction: 80, arc: 72, strength: 15 }

// A toss is worked out before it's shown, so a low frame rate only saves time. Sound is off,
// since it would move every test from the simulated browser to Chromium.
pub fn open_stall(address: Str = "/", browser: Str = "tab") -> BrowserTab {
  tab = open_tab(address, browser: browser)
  tab.set_frame_rate(10)
  tab.store(:local, "muted", "true")
  tab
}

pub fn message(tab: BrowserTab) -> Text { tab.texts(css(".message")).join("") }

pub fn readings(tab: BrowserTab) -> List<Text> { tab.texts(css(".reading")) }

pub fn set_aim(tab: BrowserTab, hoop: Hoop, aim: Aim) {
  tab.click("{hoop.title} hoop")
  tab.type("Direction", "{aim.direction}")
  tab.type("Arc", "{aim.arc}")
  tab.type("Strength", "{aim.strength}")
}

pub fn wait_for_landing(tab: BrowserTab) {
  expect becomes_true(10s, () => not message(tab).ends_with("in the air…"))
}

pub fn toss(tab: BrowserTab, hoop: Hoop, aim: Aim) {
  set_aim(tab, hoop, aim)
  tab.click(css("#toss"))
  wait_for_landing(tab)
}

pub fn toss_well(tab: BrowserTab, hoop: Hoop, round: Round = 1) {
  toss(tab, hoop, deal(round).aims[Int(hoop)])
}

pub fn tally(tab: BrowserTab) -> List<Text> { tab.texts(css(".tally dd")) }

pub fn on_offer(tab: BrowserTab) -> List<Text> { tab.texts(css(".offer:not(.gone) text")) }

// The stall's shapes show the bottles, the hoops, the hint and the aim.
pub fn state_of_play(tab: BrowserTab) -> List<Text> {
  paths =
    [".lying .paint", ".hint", ".chalk-ring"].map(shape => attribute(tab, "#plan {shape}", "d"))
  paths + tally(tab) + tab.texts(css(".plan li")) + [tab.address()]
}

pub fn win(tab: BrowserTab, round: Round = 1) {
  for hoop in Hoop.all { toss_well(tab, hoop, round: round) }
}
