// Nine labeled bottles, with the arrangement of hoops that their labels were read from.
import ./floor { Spot }
import ./hoops { Arrangement, Hoop, Label }

pub const bottle_count = 9

pub data Bottle { spot: Spot, label: Label }

// A bottle is pending while the hoops that are down are right for it, but it needs another.
pub type Verdict = satisfied | pending | wrong

pub fn Bottle.verdict(self, lying: Arrangement) -> Verdict {
  claim (result == :satisfied)
    == (every hoop: Hoop { lying.is_around(hoop, @spot) == @label.has(hoop) })
  claim (result == :wrong) == (any hoop: Hoop { @is_wronged_by(hoop, lying) })

  if lying.around(@spot) == @label { return :satisfied }
  if Hoop.all.any(hoop => @is_wronged_by(hoop, lying)) { :wrong } else { :pending }
}

// Whether the hoop is down, and has either caught this bottle by mistake or missed it.
pub fn Bottle.is_wronged_by(self, hoop: Hoop, lying: Arrangement) -> Bool {
  lying.spot(hoop) is not none and lying.is_around(hoop, @spot) != @label.has(hoop)
}

pub type Puzzle { pub readonly bottles: List<Bottle>, pub readonly answer: Arrangement }
  claim @bottles.size == bottle_count
  // The labels come from a real arrangement: its hoops can lie there, and it matches every one.
  claim @answer.fits_among(@bottles.map(bottle => bottle.spot))
  claim every bottle in @bottles { bottle.label == @answer.around(bottle.spot) }
  // Some bottle has to stay outside all three hoops, and each hoop is needed.
  claim any bottle in @bottles { bottle.label.is_blank() }
  claim every hoop: Hoop {
    any bottle in @bottles { bottle.label.has(hoop) }
  }

// Labels each bottle with the hoops around it. Gives none if that wouldn't be a proper puzzle.
pub fn Puzzle.read_from(answer: Arrangement, spots: [Spot]) -> Puzzle? {
  claim if result is some(puzzle) { puzzle.answer == answer and puzzle.spots() == spots }
  claim (result is not none)
    == (spots.size == 9
      and answer.fits_among(spots)
      and (any spot in spots { answer.around(spot).is_blank() })
      and (every hoop: Hoop {
        any spot in spots { answer.is_around(hoop, spot) }
      }))

  if spots.size != bottle_count or not answer.fits_among(spots) { return none }
  bottles = spots.map(spot => Bottle { spot, label: answer.around(spot) })
  if not bottles.any(bottle => bottle.label.is_blank()) { return none }
  if not Hoop.all.all(hoop => bottles.any(bottle => bottle.label.has(hoop))) { return none }
  Puzzle { bottles, answer }
}

pub fn Puzzle.spots(self) -> List<Spot> { @bottles.map(bottle => bottle.spot) }
