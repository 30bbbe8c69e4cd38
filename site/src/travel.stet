// Going to a round, to the night or to a stall to practice, by a button or by the page's address.
import ./address { Address, PlaceName, place_at }
import ./dealer { Round, StallNumber }
import ./place
import ./play
import ./scores
import ./stage
import ./stall_name { StallName }
import ./words

// The address that the page was opened at, until the player goes elsewhere.
var first_address: Address? = Address.current()

task explain_first_address {
  if @first_address is some(opened_at) { explain_refusal(opened_at) }
}

fn explain_refusal(opened_at: Address) {
  if place.name is :round(_) and opened_at.stall is some(asked) {
    stage.say("{words.refusal(StallName.from_text(asked))} {stage.message}")
  }
}

task keep_place_in_address {
  restart on place.name

  address.point_to(place.name)
}

pub fn open_round(round: Round) { go_to(:round(round)) }

pub fn open_night() {
  if place.is_night { _ = play.catch_up() } else { go_to(:night) }
}

// Opens a stall of the night whose closing card is on show.
pub fn practice(stall: StallNumber) {
  if play.catch_up() { return }
  if place.fair is some(fair) and fair.night.is_over() {
    go_to(:practice(StallName { night: fair.night.number, stall }))
  } else {
    panic("a night's stalls are practiced only once it's over")
  }
}

// Opens the page afresh, from what the browser keeps now.
pub fn open_again() {
  opened_at = @first_address else Address.current()
  scores.read_again()
  place.open_afresh(place_at(opened_at))
  arrive()
  explain_refusal(opened_at)
}

fn go_to(name: PlaceName) {
  place.go_to(name)
  arrive()
}

fn arrive() {
  @first_address = none
  play.set_out()
}
