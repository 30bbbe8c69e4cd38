import test_tabs { css, open_tab }
import ./hoops { Hoop }

with test_tabs

test "nine bottles wear the dots of their labels" {
  tab = open_tab("/")
  expect tab.count(css("#stall .bottle")) == 9
  bottles = deal(1).puzzle.bottles
  for hoop in Hoop.all {
    expect tab.count(css("#stall .dot.hoop-{hoop.name}"))
      == bottles.count(each => each.label.has(hoop))
  }

  expect tab.count(css("#stall .no-hoop")) == bottles.count(each => each.label.is_blank())
}
