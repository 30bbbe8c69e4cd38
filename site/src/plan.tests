// These read back what the page shows about the first round. From left to right, its bottles are at
// (-352, 209), (-332, 976), (-191, 811), (-170, 385), (-137, 600), (-86, 850), (-15, 377),
// (67, 751) and (247, 648). The answer has red at (189, 658), yellow at (-76, 738), and blue at
// (-126, 485).
import test_tabs { BrowserTab, css, wait }
import ./dealer { deal }
import ./player { message, open_page, tally, toss, toss_well }

with test_tabs

// How many bottles have a tick and how many a cross, on which both pictures have to agree.
fn marks(tab: BrowserTab) -> (Int, Int) {
  expect tab.count(css("#stall .bottle.is-satisfied"))
    == tab.count(css("#plan .bottle.is-satisfied"))
  expect tab.count(css("#stall .bottle.is-wrong")) == tab.count(css("#plan .bottle.is-wrong"))
  (tab.count(css("#plan .is-satisfied .mark")), tab.count(css("#plan .is-wrong .mark")))
}

test "the tally and the ticks follow each toss" {
  tab = open_page()
  expect tally(tab) == ["2 of 9", "0"] and marks(tab) == (2, 0)
  toss_well(tab, :red)
  expect tally(tab) == ["3 of 9", "1"] and marks(tab) == (3, 0)
  toss_well(tab, :blue)
  expect tally(tab) == ["5 of 9", "2"] and marks(tab) == (5, 0)
  expect tab.count(css(".lamp.lit")) == 5 and tab.texts(css(".scoreboard text")) == ["2 tosses"]
  toss_well(tab, :yellow)
  expect tally(tab) == ["9 of 9", "3"] and marks(tab) == (9, 0)
}

test "the yellow hoop in blue's place is described bottle by bottle" {
  tab = open_page()
  toss(tab, :yellow, deal(1).aims[2])
  expect message(tab).ends_with("It missed 3 bottles with its dot, and caught 2 without.")
  expect marks(tab) == (2, 5)
  expect tab.texts(css(".plan li")) == [
    "Wants no hoop, and is satisfied.",
    "Wants no hoop, and is satisfied.",
    "Wants yellow only, but is in no hoop.",
    "Wants blue only, but is in yellow only.",
    "Wants yellow and blue, but is in yellow only.",
    "Wants yellow only, but is in no hoop.",
    "Wants blue only, but is in yellow only.",
    "Wants red and yellow, but is in no hoop.",
    "Wants red only, but is in no hoop.",
  ]
}

test "a second press while a hoop is in the air isn't a second toss" {
  tab = open_page()
  tab.double_click("Toss red")
  wait(10s)
  expect tally(tab)[1] == "1"
}

test "regions are lit when their bottles are satisfied, and striped when one is wrong" {
  tab = open_page()
  expect tab.count(css(".region")) == 0
  toss_well(tab, :red)
  expect tab.count(css("#plan .region")) == 1
    and tab.count(css("#plan .region-red.is-pending")) == 1
  toss_well(tab, :yellow)
  expect tab.count(css("#plan .region.is-satisfied")) == 2
  expect tab.count(css("#plan .region-yellow.is-pending")) == 1
  expect tab.count(css("#plan .stripes")) == 0
  toss(tab, :blue, deal(1).aims[0])
  expect tab.count(css("#plan .region-purple.is-wrong")) == 1
  expect tab.count(css("#plan .region-blue.is-empty")) == 1
  expect tab.count(css("#plan .stripes")) == 3
}

test "hoops and bottles are drawn where they are" {
  tab = open_page()
  toss_well(tab, :red)
  outline = tab.attribute(css("#plan .lying .hoop-red .paint"), "d") else ""
  expect outline.starts_with("M 429.0 462.0 ")
  expect tab.attribute(css("#plan .bottle:has(.hoop-red):has(.hoop-yellow)"), "transform")
    == "translate(67.0 369.0) scale(1.000)"
}
