// Which stall of which night is meant, as an address gives it.
import ./dealer { Deal, NightNumber, StallNumber, deal_stall }
import ./night { Night }

pub data StallName { night: NightNumber, stall: StallNumber }

pub fn StallName.deal(self) -> Deal { deal_stall(@night, @stall) }

// Such as "1-3", for night 1, stall 3.
pub fn StallName.text(self) -> Text { "{@night}-{@stall}" }

// Gives none if no night has such a stall.
pub fn StallName.from_text(text: Str) -> StallName? {
  (night, some(stall)) = text.cut('-') else return none
  StallName {
    night: try NightNumber.of(try night.to_int()),
    stall: try StallNumber.of(try stall.to_int()),
  }
}

// A stall's address leads back to that stall.
pub proof fn reads_back(name: StallName) { claim StallName.from_text(name.text()) == name }

// A stall that's practiced has the bottles, labels and breeze that any night of its number has
// there.
pub proof fn is_dealt_as_in(night: Night) {
  name = StallName { night: night.number, stall: night.stall }
  claim if name.deal() returns dealt { dealt == night.dealt }
}
