// The places where a player can be, and how the page's address names them.
import router
import ./dealer { Round }
import ./fair { has_ended }
import ./scores
import ./stall_name { StallName }

pub type PlaceName = round(Round) | night | practice(StallName)

pub data Address { round: Text?, stall: Text?, is_night: Bool }

pub fn Address.current() -> Address {
  Address {
    round: router.query("round"),
    stall: router.query("stall"),
    is_night: router.query("night") is not none,
  }
}

pub fn point_to(name: PlaceName) {
  match name {
    :round(round) => router.replace("?round={round}")
    :night => router.replace("?night")
    :practice(stall) => router.replace("?stall={stall.text()}")
  }
}

fn Address.named_round(self) -> Round? {
  if @stall is not none { return none }
  Round.of(try (try @round).to_int())
}

pub fn round_at(address: Address) -> Round {
  address.named_round() else Round.of(scores.best.first_unwon()) else 1
}

pub fn place_at(address: Address) -> PlaceName {
  claim never uses Storage.set

  // An address opens a stall only if its night has ended.
  claim if result is :practice(stall) { has_ended(stall.night) returned true }

  if address.stall is some(asked) {
    if StallName.from_text(asked) is some(stall) and has_ended(stall.night) {
      return :practice(stall)
    }
  } else if address.is_night {
    return :night
  }

  :round(round_at(address))
}
