import test_tabs { css }
import ./player { open_night, windows }

with test_tabs

test "the bar stays in view wherever the player scrolls to aim" {
  set_time_limit(120s)
  tab = open_night()
  for (width, height) in windows {
    tab.resize(width, height)
    expect not tab.overflows_horizontally(css("html"))
    for aimed_with in [css("#plan"), "Strength", css("#stall")] {
      tab.hover(aimed_with)
      expect not tab.overflows_horizontally(css(".night-bar"))
      for figure in tab.bounding_boxes(css(".night-bar dd")) {
        expect 0.0 <= figure.y and figure.y + figure.height <= F64(height)
      }
    }
  }
}
