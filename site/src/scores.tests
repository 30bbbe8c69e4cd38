// Each round's best score, and the prize that stands for it in the row of rounds.
import test_tabs { css, wait }
import ./dealer { deal }
import ./player {
  marked, message, open_page, set_aim, toss, toss_well, wait_for_landing, wild_aim, win,
}

with test_tabs

test "three tosses win the bear, which is still there on the next visit" {
  tab = open_page()
  win(tab)
  expect tab.is_visible("3 tosses win the bear.") and tab.count(css(".finish .bear")) == 1
  expect message(tab).ends_with("and every bottle is satisfied!")

  later = open_page()
  expect later.is_visible("Round 1, bear won") and later.count(css("nav .bear")) == 1
  expect marked(later) == ["2"]
}

test "a better go improves the prize, and a worse one doesn't take it away" {
  set_time_limit(120s)
  tab = open_page()
  for (wasted, kept) in [(1, "duck"), (0, "bear"), (1, "bear")] {
    for _ in 0..wasted { toss(tab, :red, wild_aim) }
    win(tab)
    expect tab.is_visible("Round 1, {kept} won")
    tab.click("Start over")
  }
}

test "scores that can't be read or saved don't stop the game" {
  tab = open_page()
  tab.store(:local, "scores", "not json")
  tab.reload()
  tab.set_storage_full(true)
  win(tab)
  expect tab.is_visible("3 tosses win the bear.")
}

test "scores from an earlier visit are shown, and a win is saved beside them under its own round" {
  tab = open_page("/?round=12")
  tab.store(:local, "scores", `{"fewest":[[1,3],[10,7],[11,6]]}`)
  tab.reload()
  expect tab.is_visible("Round 10, lollipop won") and tab.is_visible("Round 11, duck won")
  expect tab.count(css("nav .won")) == 2
  tab.click("Hint (+1 toss)")
  win(tab, round: 12)
  expect tab.stored(:local, "scores") == `{"fewest":[[1,3],[10,7],[11,6],[12,4]]}`
}

test "tabs that win at the same moment keep each round's best between them" {
  set_time_limit(120s)
  goes: List<(dealer.Round, Bool)> = [(1, false), (1, true), (2, true)]
  tabs = goes.map(((round, takes_hint)) => {
    tab = open_page("/?round={round}")
    if takes_hint { tab.click("Hint (+1 toss)") }
    toss_well(tab, :red, round: round)
    toss_well(tab, :yellow, round: round)
    set_aim(tab, :blue, deal(round).aims[2])
    tab
  })

  for tab in tabs { tab.click("Toss blue") }
  for tab in tabs { wait_for_landing(tab) }
  for tab in tabs {
    expect tab.is_visible("All nine!") and tab.count(css("nav .won")) == 2
    expect tab.is_visible("Round 1, bear won") and tab.is_visible("Round 2, duck won")
  }
}

test "a tab that missed another's win doesn't write over it" {
  tab = open_page()
  tab.store(:local, "scores", `{"fewest":[[5,3]]}`, is_heard: false)
  win(tab)
  expect tab.stored(:local, "scores") == `{"fewest":[[5,3],[1,3]]}`
}

test "a winning toss that's abandoned in the air saves no score, in any round" {
  set_time_limit(120s)

  // Another round comes last, since coming back from it would win.
  for escape in ["Start over", "Show me", "Round 2"] {
    tab = open_page("/?round=1")
    toss_well(tab, :red)
    toss_well(tab, :yellow)
    set_aim(tab, :blue, deal(1).aims[2])
    tab.click("Toss blue")
    wait(300ms)
    tab.click(escape)
    wait(15s)
    expect tab.stored(:local, "scores") is none
  }
}
