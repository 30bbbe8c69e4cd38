import test_tabs { BrowserTab, becomes_true, css, wait }
import ./dealer { deal }
import ./hoops { Hoop }
import ./player {
  message, on_offer, open_page, set_aim, toss, toss_well, wait_for_landing, wild_aim, win,
}
import ./prizes { Prize }

with test_tabs

test "three tosses win the bear, which is still there on the next visit" {
  tab = open_page()
  win(tab)
  expect tab.is_visible("3 tosses win the bear.") and tab.count(css(".finish .bear")) == 1
  expect message(tab).ends_with("and every bottle is satisfied!")

  later = open_page()
  expect later.is_visible("Round 1, bear won") and later.count(css("nav .bear")) == 1
  expect later.texts(css("[aria-current=true]")) == ["2"]
}

test "prizes fade from the shelf once they're out of reach, and not before" {
  tab = open_page()
  set_aim(tab, :red, wild_aim)
  tab.click("Toss red")
  expect on_offer(tab) == ["3 tosses", "4 to 6", "7 or more"]
  wait_for_landing(tab)
  expect on_offer(tab) == ["4 to 6", "7 or more"]
  for _ in 0..2 { toss(tab, :red, wild_aim) }
  expect on_offer(tab) == ["4 to 6", "7 or more"]
  toss(tab, :red, wild_aim)
  expect on_offer(tab) == ["7 or more"]
  win(tab)
  expect tab.is_visible("7 tosses win the lollipop.")
}

test "all three prizes are dimmed while the stallholder plays" {
  tab = open_page()
  tab.click("Show me")
  for hoop in ["Red", "Yellow", "Blue"] {
    expect becomes_true(10s, () => message(tab) == "{hoop} is in the air…")
    expect tab.count(css(".offer.gone")) == 3
  }

  tab.click("Start over")
  expect on_offer(tab) == ["3 tosses", "4 to 6", "7 or more"]
}

// Ends the go as well as it can be ended, and gives the prize on its card.
fn play_out(tab: BrowserTab) -> Prize? {
  for hoop in Hoop.all {
    is_right = tab.count(css(".rack .hoop-{hoop.name} .right")) == 1
    if tab.is_enabled(css("#toss")) and not is_right { toss_well(tab, hoop) }
  }

  expect becomes_true(20s, () => tab.count(css(".finish")) == 1)
  Prize.all.first_where(prize => tab.count(css(".finish .{prize.name}")) == 1)
}

test "however a go begins, the shelf offers the best prize that it can end with, and the lesser" {
  set_time_limit(180s)
  tab = open_page()
  steps = ["good toss", "wild toss", "Hint (+1 toss)", "Show me"]
  for first in steps {
    for second in steps {
      for step in [first, second] {
        match step {
          "Hint (+1 toss)" | "Show me" => tab.press_in(step, "enter")
          _ if tab.is_disabled(css("#toss")) => wait(2s)
          "good toss" => toss_well(tab, :red)
          else => toss(tab, :red, wild_aim)
        }
      }

      offered = on_offer(tab)
      winnable = if play_out(tab) is some(best) { Prize.all[Int(best)..] } else { [] }
      expect offered == winnable.map(prize => copy prize.terms)
      tab.click("Start over")
    }
  }
}

test "each prize is drawn as itself, over its own terms" {
  tab = open_page()
  for (feature, terms) in [("bow", "3 tosses"), ("beak", "4 to 6"), ("swirl", "7 or more")] {
    expect tab.texts(css(".offer:has(.{feature}) text")) == [terms]
  }
}

test "a better go improves the prize, and a worse one doesn't take it away" {
  tab = open_page()
  for (wasted, kept) in [(1, "duck"), (0, "bear"), (1, "bear")] {
    for _ in 0..wasted { toss(tab, :red, wild_aim) }
    win(tab)
    expect tab.is_visible("Round 1, {kept} won")
    tab.click("Start over")
  }
}

test "scores that can't be read or saved don't stop the game" {
  tab = open_page()
  tab.store(:local, "scores", "not json")
  tab.reload()
  tab.set_storage_full(true)
  win(tab)
  expect tab.is_visible("3 tosses win the bear.")
}

test "scores from an earlier visit are shown, and a win is saved beside them under its own round" {
  tab = open_page("/?round=12")
  tab.store(:local, "scores", `{"fewest":[[1,3],[10,7],[11,6]]}`)
  tab.reload()
  expect tab.is_visible("Round 10, lollipop won") and tab.is_visible("Round 11, duck won")
  expect tab.count(css("nav .won")) == 2
  tab.click("Hint (+1 toss)")
  win(tab, round: 12)
  expect tab.stored(:local, "scores") == `{"fewest":[[1,3],[10,7],[11,6],[12,4]]}`
}

test "tabs that win at the same moment keep each round's best between them" {
  goes: List<(dealer.Round, Bool)> = [(1, false), (1, true), (2, true)]
  tabs = goes.map(((round, takes_hint)) => {
    tab = open_page("/?round={round}")
    if takes_hint { tab.click("Hint (+1 toss)") }
    toss_well(tab, :red, round: round)
    toss_well(tab, :yellow, round: round)
    set_aim(tab, :blue, deal(round).aims[2])
    tab
  })

  for tab in tabs { tab.click("Toss blue") }
  for tab in tabs { wait_for_landing(tab) }
  for tab in tabs {
    expect tab.is_visible("All nine!") and tab.count(css("nav .won")) == 2
    expect tab.is_visible("Round 1, bear won") and tab.is_visible("Round 2, duck won")
  }
}

test "a tab that missed another's win doesn't write over it" {
  tab = open_page()
  tab.store(:local, "scores", `{"fewest":[[5,3]]}`, is_heard: false)
  win(tab)
  expect tab.stored(:local, "scores") == `{"fewest":[[5,3],[1,3]]}`
}

test "a winning toss that's abandoned in the air saves no score, in any round" {
  // Another round comes last, since coming back from it would win.
  for escape in ["Start over", "Show me", "Round 2"] {
    tab = open_page("/?round=1")
    toss_well(tab, :red)
    toss_well(tab, :yellow)
    set_aim(tab, :blue, deal(1).aims[2])
    tab.click("Toss blue")
    wait(300ms)
    tab.click(escape)
    wait(15s)
    expect tab.stored(:local, "scores") is none
  }
}
