// Which stall of which night is meant, as an address gives it.
import ./dealer { Deal, NightNumber, StallNumber, deal_stall }

pub data StallName { night: NightNumber, stall: StallNumber }

pub fn StallName.deal(self) -> Deal { deal_stall(@night, @stall) }

// Such as "1-3", for night 1, stall 3.
pub fn StallName.text(self) -> Text { "{@night}-{@stall}" }

// Gives none if no night has such a stall.
pub fn StallName.from_text(text: Str) -> StallName? {
  (night, some(stall)) = text.cut('-') else return none
  StallName {
    night: try NightNumber.of(try night.to_int()),
    stall: try StallNumber.of(try stall.to_int()),
  }
}
