// The prizes on the shelf, and which of them are dimmed.
import test_tabs { BrowserTab, becomes_true, css, wait }
import ./hoops { Hoop }
import ./player {
  message, on_offer, open_page, set_aim, toss, toss_well, wait_for_landing, wild_aim, win,
}
import ./prizes { Prize }

with test_tabs

test "prizes fade from the shelf once they're out of reach, and not before" {
  tab = open_page()
  set_aim(tab, :red, wild_aim)
  tab.click("Toss red")
  expect on_offer(tab) == ["3 tosses", "4 to 6", "7 or more"]
  wait_for_landing(tab)
  expect on_offer(tab) == ["4 to 6", "7 or more"]
  for _ in 0..2 { toss(tab, :red, wild_aim) }
  expect on_offer(tab) == ["4 to 6", "7 or more"]
  toss(tab, :red, wild_aim)
  expect on_offer(tab) == ["7 or more"]
  win(tab)
  expect tab.is_visible("7 tosses win the lollipop.")
}

test "all three prizes are dimmed while the stallholder plays" {
  tab = open_page()
  tab.click("Show me")
  for hoop in ["Red", "Yellow", "Blue"] {
    expect becomes_true(10s, () => message(tab) == "{hoop} is in the air…")
    expect tab.count(css(".offer.gone")) == 3
  }

  tab.click("Start over")
  expect on_offer(tab) == ["3 tosses", "4 to 6", "7 or more"]
}

// Ends the go as well as it can be ended, and gives the prize on its card.
fn play_out(tab: BrowserTab) -> Prize? {
  for hoop in Hoop.all {
    is_right = tab.count(css(".rack .hoop-{hoop.name} .right")) == 1
    if tab.is_enabled(css("#toss")) and not is_right { toss_well(tab, hoop) }
  }

  expect becomes_true(20s, () => tab.count(css(".finish")) == 1)
  Prize.all.first_where(prize => tab.count(css(".finish .{prize.name}")) == 1)
}

test "however a go begins, the shelf offers the best prize that it can end with, and the lesser" {
  set_time_limit(180s)
  tab = open_page()
  steps = ["good toss", "wild toss", "Hint (+1 toss)", "Show me"]
  for first in steps {
    for second in steps {
      for step in [first, second] {
        match step {
          "Hint (+1 toss)" | "Show me" => tab.press_in(step, "enter")
          _ if tab.is_disabled(css("#toss")) => wait(2s)
          "good toss" => toss_well(tab, :red)
          else => toss(tab, :red, wild_aim)
        }
      }

      offered = on_offer(tab)
      winnable = if play_out(tab) is some(best) { Prize.all[Int(best)..] } else { [] }
      expect offered == winnable.map(prize => copy prize.terms)
      tab.click("Start over")
    }
  }
}

test "each prize is drawn as itself, over its own terms" {
  tab = open_page()
  for (feature, terms) in [("bow", "3 tosses"), ("beak", "4 to 6"), ("swirl", "7 or more")] {
    expect tab.texts(css(".offer:has(.{feature}) text")) == [terms]
  }
}
