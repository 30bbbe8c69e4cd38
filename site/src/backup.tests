// A browser that's killed. Its files are safe, but its texts go back to any earlier moment.
import random { Rng }
import test_tabs { BrowserTab, css, open_blank_tab, wait }
import ./dealer { deal }
import ./go { Go }
import ./hoops { Hoop }
import ./night { Night }
import ./player {
  launch, night_bar, open_page, play_night, press_and_wait, set_aim, slip_in, tally, toss,
  toss_well, wild_aim,
}
import ./samples { played, random_aim }
import ./snapshots { Stored, on_show, stored }

with test_tabs

fn start_with(disk: Stored, address: Str, browser: Str = "tab") -> BrowserTab {
  tab = open_blank_tab(browser: browser)
  for key in tab.stored_keys(:local) { tab.store(:local, key, none) }
  for key, text in disk { tab.store(:local, key, text) }
  tab.visit(address)
  tab.set_frame_rate(10)
  wait(1s)
  tab
}

fn force_quit(tab: BrowserTab, disk: Stored, address: Str) -> BrowserTab {
  tab.close()
  start_with(disk, address)
}

// Goes round the first two rounds and the night.
fn tour(tab: BrowserTab) -> List<Text> {
  var seen = on_show(tab)
  for place in [css(".round", text: "1"), css(".round", text: "2"), "Night at the fair"] {
    tab.click(place)
    seen += on_show(tab) + ["{tab.count(css("nav .bear"))} of {tab.count(css("nav .won"))}"]
  }

  seen
}

fn play_at_random(tab: BrowserTab, edit rng: Rng) {
  (step, hoop) = (rng.below(6), Hoop.all[rng.below(3)])
  round: dealer.Round = if rng.below(2) == 0 { 1 } else { 2 }
  tab.click(if step < 3 { css(".round", text: "{round}") } else { "Night at the fair" })
  wait(1s)
  if tab.is_visible("Next night") { return press_and_wait(tab, "Next night") }
  match step {
    _ if tab.is_disabled(css("#toss")) => {}
    0 => for each in Hoop.all {
      if tab.is_enabled(css("#toss")) { toss_well(tab, each, round: round) }
    }
    1 | 3 => launch(tab, hoop, random_aim(edit rng))
    2 => tab.press_in(if hoop == :red { "Start over" } else { "Hint (+1 toss)" }, "enter")
    4 => set_aim(tab, hoop, random_aim(edit rng))
    else => while not tab.is_visible("Next night") { play_night(tab, "w") }
  }
}

test "whatever was played, and however far the texts go back, the page opens as if none were lost" {
  set_time_limit(300s)
  var rng = random.new(1), tab = open_page(), disks: List<Stored> = [stored(tab)]
  for turn, address in ["/", "/?night", "/?round=2", "/?stall=1-2"].flat_map(each => [each, each]) {
    for _ in 0..3 {
      play_at_random(tab, edit rng)
      disks.push(stored(tab))
    }

    unharmed = start_with(stored(tab), address, browser: "unharmed {turn}")
    disks.truncate(1 + rng.below(disks.size - 1))
    tab = force_quit(tab, disks[disks.size - 1], address)
    expect tour(tab) == tour(unharmed)
    unharmed.close()
  }
}

test "a win that was waiting to be seen is given once, though the page first opens with less" {
  set_time_limit(120s)
  tab = open_page()
  for hoop in Hoop.all[..2] { toss_well(tab, hoop) }
  launch(tab, :blue, deal(1).aims[2])
  tab.click("Round 2")
  disk = stored(tab)
  for hoop in Hoop.all { toss_well(tab, hoop, round: 2) }
  again = force_quit(tab, disk, "/?round=1")
  expect again.is_visible("3 tosses win the bear.") and again.count(css("nav .bear")) == 2
  once_more = force_quit(again, disk, "/?round=1")
  expect tally(once_more)[1] == "0" and once_more.count(css("nav .bear")) == 2
}

test "saves from before there was a backup open, and are backed up at once" {
  player = open_page(browser: "earlier")
  toss_well(player, :red)
  player.click("Night at the fair")
  play_night(player, "w?")
  var disk = stored(player)
  disk.retain((key, _) => not key.starts_with("backup/"))
  disk["scores"] = `{"fewest":[[2,3]]}`
  tab = force_quit(start_with(disk, "/"), Map(), "/")
  expect tally(tab) == ["3 of 9", "1"] and tab.is_visible("Round 2, bear won")
  tab.click("Night at the fair")
  expect night_bar(tab)[..3] == ["1", "2 of 5", "21"]
}

test "a tab backs up the night, the scores or the go that it takes from one that has closed" {
  tab = open_page("/?night")
  slip_in(tab, played(Night(1), "w?"), is_heard: true)
  wait(1s)
  again = force_quit(tab, Map(), "/?night")
  expect night_bar(again)[..3] == ["1", "2 of 5", "21"]
  again.store(:local, "scores", `{"fewest":[[2,3]]}`)
  wait(1s)
  once_more = force_quit(again, Map(), "/")
  expect once_more.is_visible("Round 2, bear won")
  var go = Go()
  go.buy_hint(:red)
  once_more.store(:local, "go/3", go.text())
  once_more.click("Round 3")
  wait(1s)
  expect tally(force_quit(once_more, Map(), "/?round=3"))[1] == "1"
}

test "a damaged backup or number harms no save, and the next force quit loses nothing" {
  set_time_limit(120s)
  for damage in ["", "-1", "not json", "9223372036854775807"] {
    tab = open_page(browser: damage)
    tab.click("Hint (+1 toss)")
    tab.store_file("backup", damage.bytes)
    tab.store(:local, "backup/number", damage)
    tab.reload()
    expect tally(tab)[1] == "1"
    disk = stored(tab)
    toss(tab, :red, wild_aim)
    tab.close()
    expect tally(start_with(disk, "/", browser: damage))[1] == "2"
  }
}

test "putting the saves back touches nothing else that the site keeps" {
  tab = open_page()
  tab.store(:local, "another page's", "lost")
  tab.click("Hint (+1 toss)")
  var disk: Stored = Map()
  disk["muted"] = "false"
  again = force_quit(tab, disk, "/")
  expect again.stored_keys(:local) == ["backup/number", "go/1", "muted"]
  expect again.stored(:local, "muted") == "false"
}
