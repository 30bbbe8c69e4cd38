// How a night ended, and which of two is the better.
import json { Json }
import ./dealer { NightNumber }
import ./diary { impossible_nights }
import ./night { Night, full_purse }

// Five bears are worth 25 tickets.
pub data Outcome { number: NightNumber, tickets: Int, tosses_left: Int }
  where 0 <= tickets <= 25 and 0 <= tosses_left <= full_purse

Outcome is Json { is_saved = true }

// A night that's still under way has none.
pub fn Outcome.of_night(night: Night) -> Outcome? {
  if not night.is_over() { return none }
  Outcome { number: night.number, tickets: night.tickets(), tosses_left: night.purse }
}

pub fn Outcome.text(self) -> Text { json.encode(self) }

pub fn Outcome.from_text(text: Str) -> Outcome? {
  outcome = try json.try_decode<Outcome>(text)
  if outcome.number < impossible_nights { outcome } else { none }
}

fn Outcome.rank(self) -> (Int, Int, Int) { (@tickets, @tosses_left, -@number) }

pub fn better(one: Outcome?, other: Outcome?) -> Outcome? {
  claim result == one or result == other

  // Neither has more tickets, or as many and more tosses left, or ties and came earlier.
  claim every entry in [one, other] {
    if entry is some(night) {
      result is some(best)
        and best.tickets >= night.tickets
        and (best.tickets > night.tickets or best.tosses_left >= night.tosses_left)
        and (best.tickets > night.tickets
          or best.tosses_left > night.tosses_left
          or best.number <= night.number)
    }
  }

  first = one else return other
  second = other else return one
  if second.rank() > first.rank() { second } else { first }
}
