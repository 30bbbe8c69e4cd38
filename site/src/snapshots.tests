// Reads back the page, or what's stored, so that a test can compare two moments or two tabs.
import test_tabs { BrowserTab, css }
import ./hoops { Hoop }
import ./onlooker { attribute }
import ./player { night_bar, on_offer, readings, sliders }

fn outline(tab: BrowserTab, shape: Str) -> Text {
  if tab.count(css("#plan {shape}")) == 0 { "none" } else { attribute(tab, "#plan {shape}", "d") }
}

// The breeze, each bottle's label, the hoops, the hints and the counts, which are the same whether
// a stall is played in its night or practiced. The labels tell one deal from another, so this
// leaves out where the bottles stand, which is slow to read.
pub fn floor_of(tab: BrowserTab) -> List<Text> {
  var seen = tab.texts(css(":is(.forecast, .plan li, .tally dd)"))
  for hoop in Hoop.all {
    seen.push(outline(tab, ".lying .hoop-{hoop.name} .paint"))
    seen.push(outline(tab, ".hint.hoop-{hoop.name}"))
  }

  seen
}

// Which hoop is picked, its aim, and whether it has a hint to sell.
fn hand_of(tab: BrowserTab) -> List<Text> {
  pick = tab.texts(css(":is(.rack [aria-pressed=true], #toss)"))
  pick + readings(tab) + ["hint for sale: {tab.is_enabled("Hint (+1 toss)")}"]
}

// The floor, the hand, and all else that shows of the go or the night. It leaves out the message,
// which changes when the same go is picked up again, and the row of rounds, which is about others.
pub fn on_show(tab: BrowserTab) -> List<Text> {
  aim = sliders.map(slider => tab.value(slider)) + [outline(tab, ".chalk-ring")]
  card = tab.texts(css(".finish"))
  floor_of(tab) + hand_of(tab) + aim + on_offer(tab) + card + night_bar(tab) + [tab.address()]
}

// What's on show, and the hand with each hoop picked in turn. It's the only snapshot that presses
// anything, and it ends by picking the same hoop again.
pub fn on_show_for_each_hoop(tab: BrowserTab) -> List<Text> {
  picked = tab.name_of(css(".rack [aria-pressed=true]"))
  var seen = on_show(tab)
  for hoop in Hoop.all {
    tab.click("{hoop.title} hoop")
    seen += hand_of(tab)
  }

  tab.click(picked)
  seen
}

pub type Stored = Map<Text, Text?>

// The backup's number goes up with every save, so this shows even one that was taken back.
pub fn stored(tab: BrowserTab) -> Stored {
  Map.of(tab.stored_keys(:local), key => (key, tab.stored(:local, key)))
}

pub fn shown_and_stored(tab: BrowserTab) -> (List<Text>, Stored) { (on_show(tab), stored(tab)) }
