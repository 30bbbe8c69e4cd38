// A page test can't read an SVG's pixels or its computed styles. So these read the style sheets,
// and ask the page which of their rules match.
import test_tabs { BrowserTab, css }
import ./dealer { deal }
import ./hoops { Hoop }
import ./player { open_page, toss, toss_well, win }

with test_tabs

const page_sheet: Str = embed "../style.css"
const regions_sheet: Str = embed "regions.css"
const bottles_sheet: Str = embed "bottle_art.css"
const hoops_sheet: Str = embed "hoop_art.css"

// Each selector that sets the property, with its value. Rules inside an @ rule are left out.
fn settings(sheet: Str, property: Str) -> List<(Text, Text)> {
  var found = List<(Text, Text)>()
  for rule in sheet.split('}') {
    (before, some(body)) = rule.cut_last('\{') else continue
    if before.has('\{') { continue }
    selector = before.trim().lines().last() else continue
    for declaration in body.split(';') {
      if declaration.cut(':') is (name, some(value)) and name.trim() == property {
        found.push((selector, value.trim()))
      }
    }
  }

  found
}

// The last rule that matches wins. That leaves out specificity, which decides none of these today.
fn style(tab: BrowserTab, sheet: Str, element: Str, property: Str) -> Text {
  expect tab.count(css(element)) > 0
  matching = settings(sheet, property)
    .filter(((selector, _)) => { tab.count(css("{element}:is({selector})")) > 0 })

  (matching.last() else panic("nothing sets the {property} of {element}")).1
}

// What a person would call a color that's written as #rrggbb.
fn color_name(hex: Str) -> Str {
  [red, green, blue] = [1, 3, 5].map(
    at => F64(hex[at..at + 2].parse_digits(16) else panic("{hex}"))
  ) else panic("there are three")
  if min(red, min(green, blue)) > 210.0 { return "white" }
  hue = (1.732 * (green - blue)).atan2(2.0 * red - green - blue).to_degrees().floor_mod(360.0)
  match hue.to_int_clamped(0, 360) {
    15..=39 => "orange"
    40..=69 => "yellow"
    70..=179 => "green"
    180..=254 => "blue"
    255..=319 => "purple"
    else => "red"
  }
}

fn opacity(tab: BrowserTab, state: Str) -> F64 {
  style(tab, regions_sheet, ".region.is-{state}", "opacity").to_float() else panic("it's a number")
}

test "a satisfied region is much the brightest, and an empty one the dimmest" {
  tab = open_page()
  toss_well(tab, :red)
  toss_well(tab, :yellow)
  (satisfied, pending) = (opacity(tab, "satisfied"), opacity(tab, "pending"))
  toss(tab, :blue, deal(1).aims[0])
  (wrong, empty) = (opacity(tab, "wrong"), opacity(tab, "empty"))
  expect satisfied >= 1.5 * max(pending, wrong) and min(pending, wrong) >= 1.5 * empty
  expect empty >= 0.1 and satisfied <= 1.0

  stripe = style(tab, regions_sheet, "pattern .stripe", "opacity").to_float()
  expect stripe is some(darkness) and darkness >= 0.4
}

test "hoops, dots and regions are the colors that they're called" {
  tab = open_page()
  win(tab)
  for color in ["red", "yellow", "blue", "orange", "purple", "green", "white"] {
    expect color_name(style(tab, regions_sheet, ".region-{color}", "fill")) == color
  }

  expect style(tab, bottles_sheet, ".dot", "fill") == "var(--hoop)"
  expect style(tab, hoops_sheet, ".lying .paint", "stroke") == "var(--hoop)"
  for hoop in Hoop.all {
    expect style(tab, page_sheet, ".hoop-{hoop.name}", "--hoop") == "var(--{hoop.name})"
    expect color_name(style(tab, page_sheet, "html", "--{hoop.name}")) == hoop.name
  }
}

test "a tick is on green and a cross is on red, and both show" {
  tab = open_page()
  toss(tab, :yellow, deal(1).aims[2])
  expect style(tab, bottles_sheet, ".mark circle", "fill") == "var(--mark)"
  for (state, color) in [("satisfied", "green"), ("wrong", "red")] {
    expect color_name(style(tab, bottles_sheet, ".bottle.is-{state}", "--mark")) == color
    expect tab.is_visible(css("#stall .is-{state} .mark path"))
    expect tab.is_visible(css("#plan .is-{state} .mark path"))
  }
}

// Half of the line would lie outside the bottle, and cover a hoop that leans there.
test "a bottle in the plan has no line around it" {
  tab = open_page()
  expect tab.count(css("#plan .rim")) == 9
  for (selector, _) in settings(bottles_sheet, "stroke") {
    expect tab.count(css("#plan .rim:is({selector})")) == 0
  }
}
