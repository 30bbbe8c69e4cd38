import test_tabs { BrowserTab, css }
import ./player { message, open_stall, set_aim, toss, wait_for_landing, wild_aim, win }

with test_tabs

fn on_offer(tab: BrowserTab) -> List<Text> { tab.texts(css(".offer:not(.gone) text")) }

test "three tosses win the bear, which is still there on the next visit" {
  tab = open_stall()
  win(tab)
  expect tab.is_visible("3 tosses win the bear.") and tab.count(css(".finish .bear")) == 1
  expect message(tab).ends_with("and every bottle is satisfied!")

  later = open_stall()
  expect later.is_visible("Round 1, bear won") and later.count(css("nav .bear")) == 1
  expect later.texts(css("[aria-current=true]")) == ["2"]
}

test "prizes fade from the shelf once they're out of reach, and not before" {
  tab = open_stall()
  set_aim(tab, :red, wild_aim)
  tab.click("Toss red")
  expect on_offer(tab) == ["3 tosses", "4 to 6", "7 or more"]
  wait_for_landing(tab)
  expect on_offer(tab) == ["4 to 6", "7 or more"]
  for _ in 0..2 { toss(tab, :red, wild_aim) }
  expect on_offer(tab) == ["4 to 6", "7 or more"]
  toss(tab, :red, wild_aim)
  expect on_offer(tab) == ["7 or more"]
  win(tab)
  expect tab.is_visible("7 tosses win the lollipop.")
}

test "a better go improves the prize, and a worse one doesn't take it away" {
  tab = open_stall()
  for (wasted, kept) in [(1, "duck"), (0, "bear"), (1, "bear")] {
    for _ in 0..wasted { toss(tab, :red, wild_aim) }
    win(tab)
    expect tab.is_visible("Round 1, {kept} won")
    tab.click("Start over")
  }
}

test "scores that can't be read or saved don't stop the game" {
  tab = open_stall()
  tab.store(:local, "scores", "not json")
  tab.reload()
  tab.set_storage_full(true)
  win(tab)
  expect tab.is_visible("3 tosses win the bear.")
}
