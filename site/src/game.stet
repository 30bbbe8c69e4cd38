// How a puzzle stands: where the hoops lie, and how many tosses and hints that took.
import ./floor { Spot, can_rest, is_within_walls, misses, offset, resting_spot, surrounds }
import ./hoops { Arrangement, Hoop, Label }
import ./puzzle { Bottle, Puzzle, Verdict, bottle_count }

pub type Game {
  pub readonly puzzle: Puzzle,
  pub readonly lying: Arrangement,
  pub readonly tosses: Int,
  pub readonly hinted: Set<Hoop> = Set(),
  pub readonly in_air: Hoop? = none,
}
  // Every hoop that has left the hand has been counted, and so has every hint.
  claim @tosses >= @hinted.size + tossed_count(@lying, @in_air)
  // No hoop rests passing through a bottle, whatever its flight did.
  claim every hoop: Hoop {
    if @lying.spot(hoop) is some(center) {
      every bottle in @puzzle.bottles {
        surrounds(center, bottle.spot) or misses(center, bottle.spot)
      }
    }
  }
  claim every hoop: Hoop {
    if @lying.spot(hoop) is some(center) { is_within_walls(center) }
  }

spec fn tossed_count(lying: Arrangement, in_air: Hoop?) -> Int {
  [Hoop.red, Hoop.yellow, Hoop.blue].count(hoop => lying.spot(hoop) is not none or in_air == hoop)
}

pub fn Game.new(take puzzle: Puzzle) -> Game {
  claim result.puzzle == old puzzle and result.tosses == 0 and result.hinted.is_empty()
  claim result.in_air is none and (every hoop: Hoop { result.lying.spot(hoop) is none })

  Game { puzzle, lying: Arrangement {}, tosses: 0 }
}

// A game that's part way through. Each hoop that has a stop is laid as `land` would have laid it.
pub fn Game.resume(
  take puzzle: Puzzle,
  stops: Arrangement,
  take hinted: Set<Hoop>,
  tosses: Int,
) -> Game {
  proved require tosses >= hinted.size + tossed_count(stops, none)

  claim result.puzzle == old puzzle and result.hinted == old hinted
  claim result.tosses == tosses and result.in_air is none
  claim every hoop: Hoop {
    result.lying.spot(hoop) == laid(stops.spot(hoop), old puzzle)
  }

  lying = Arrangement {
    red: laid(stops.red, puzzle),
    yellow: laid(stops.yellow, puzzle),
    blue: laid(stops.blue, puzzle),
  }

  Game { puzzle, lying, tosses, hinted }
}

fn laid(stop: Spot?, puzzle: Puzzle) -> Spot? { resting_spot(try stop, puzzle.spots()) }

// Takes the hoop off the floor, if it was there, and counts its toss.
pub fn Game.launch(edit self, hoop: Hoop) {
  claim @lying.spot(hoop) is none and @tosses == old @tosses + 1
  claim every other: Hoop {
    other == hoop or @lying.spot(other) == old @lying.spot(other)
  }

  claim identical(self, Game { ..old self, lying: @lying, tosses: @tosses, in_air: hoop })

  @lying.put(hoop, none)
  @in_air = hoop
  @tosses += 1
}

// Lays the hoop at the spot, or as near as it can lie.
pub fn Game.land(edit self, hoop: Hoop, spot: Spot) {
  require @in_air == hoop

  claim if can_rest(spot, @puzzle.spots()) { @lying.spot(hoop) == spot }

  // A game that's resumed lays it in the same place.
  claim @lying.spot(hoop) == laid(spot, @puzzle)

  // A hoop is never lost, and never carried past a place where it could have lain.
  claim @lying.spot(hoop) is some(center) and can_rest(center, @puzzle.spots())
  claim every room: Spot {
    if can_rest(room, @puzzle.spots()) and @lying.spot(hoop) is some(center) {
      offset(spot, center) <= offset(spot, room)
    }
  }

  claim identical(self, Game { ..old self, lying: @lying, in_air: none })
  claim every other: Hoop {
    other == hoop or @lying.spot(other) == old @lying.spot(other)
  }

  @lying.put(hoop, resting_spot(spot, @puzzle.spots()))
  @in_air = none
}

// A hint stays on the floor until its hoop has been placed well.
pub fn Game.shows_hint(self, hoop: Hoop) -> Bool { @hinted.has(hoop) and not @is_placed_well(hoop) }

pub fn Game.has_hint_to_sell(self, hoop: Hoop) -> Bool {
  not @hinted.has(hoop) and not @is_placed_well(hoop)
}

// A hint costs a toss, and is paid for only once.
pub fn Game.buy_hint(edit self, hoop: Hoop) {
  // A player pays just when they're shown something new.
  claim (@tosses != old @tosses) == (@shows_hint(hoop) and not old @shows_hint(hoop))

  claim (@shows_hint(hoop) or @is_placed_well(hoop)) and @lying == old @lying
  claim if old @has_hint_to_sell(hoop) {
    @tosses == old @tosses + 1
  } else {
    identical(self, old self)
  }

  claim every other: Hoop {
    other == hoop or @hinted.has(other) == (old @hinted).has(other)
  }

  claim identical(@puzzle, old @puzzle) and @in_air == old @in_air

  if not @has_hint_to_sell(hoop) { return }
  @hinted.add(hoop)
  @tosses += 1
}

pub fn Game.satisfied_count(self) -> Int {
  claim result == @puzzle.bottles.count(bottle => @lying.around(bottle.spot) == bottle.label)

  @puzzle.bottles.count(bottle => bottle.verdict(@lying) == :satisfied)
}

pub fn Game.is_won(self) -> Bool {
  claim result == (every bottle in @puzzle.bottles { @lying.around(bottle.spot) == bottle.label })

  // A player is never told that they've won with a hoop in hand, nor refused the dealt answer.
  claim if result {
    every hoop: Hoop { @lying.spot(hoop) is not none }
  }

  claim if @lying == @puzzle.answer { result }

  // No prize comes cheap: each hoop was tossed, and each hint was paid for.
  claim if result { @tosses >= 3 + @hinted.size }

  @satisfied_count() == bottle_count
}

// What a hoop that's down has got wrong, as counts of bottles.
pub data Slips { missed: Int, caught: Int }

pub fn Game.slips(self, hoop: Hoop) -> Slips {
  claim if @lying.spot(hoop) is some(center) {
    result.missed
        == @puzzle.bottles.count(bottle => bottle.label.has(hoop) and misses(center, bottle.spot))
      and result.caught == @puzzle.bottles.count(
        bottle => not bottle.label.has(hoop) and surrounds(center, bottle.spot)
      )
  }

  wronged = @puzzle.bottles.filter(bottle => bottle.is_wronged_by(hoop, @lying))
  missed = wronged.count(bottle => bottle.label.has(hoop))
  Slips { missed, caught: wronged.count(bottle => not bottle.label.has(hoop)) }
}

pub fn Game.is_placed_well(self, hoop: Hoop) -> Bool {
  claim result
    == (@lying.spot(hoop) is some(center)
      and (every bottle in @puzzle.bottles {
        surrounds(center, bottle.spot) == bottle.label.has(hoop)
      }))

  @lying.spot(hoop) is not none and @slips(hoop) == Slips { missed: 0, caught: 0 }
}

// The hoop to offer after a toss: the same one again if it's wrong, or else one that's still to do.
pub fn Game.hoop_after(self, tossed: Hoop) -> Hoop {
  claim if not @is_placed_well(tossed) { result == tossed }

  // A player is never handed a hoop that's already right, while there's another to put right.
  claim @is_won() or not @is_placed_well(result)

  if not @is_placed_well(tossed) { return tossed }
  Hoop.all.first_where(hoop => not @is_placed_well(hoop)) else tossed
}

// How the bottles fare that are inside just these hoops. It's none if there are no such bottles.
pub fn Game.region_verdict(self, region: Label) -> Verdict? {
  spec within = @puzzle.bottles.filter(bottle => @lying.around(bottle.spot) == region)
  claim (result is none) == within.is_empty()
  claim (result == :satisfied)
    == (not within.is_empty() and (every bottle in within { bottle.label == region }))

  claim (result == :wrong) == (any bottle in within { bottle.verdict(@lying) == :wrong })

  bottles = @puzzle.bottles.filter(bottle => @lying.around(bottle.spot) == region)
  if bottles.is_empty() { return none }
  if bottles.any(bottle => bottle.verdict(@lying) == :wrong) { return :wrong }
  if bottles.all(bottle => bottle.label == region) { :satisfied } else { :pending }
}

pub fn Game.hoops_to_go(self) -> Int {
  claim 0 <= result <= 3 and (result == 0) == @is_won()

  Hoop.all.count(hoop => not @is_placed_well(hoop))
}

// The count that the player would finish on if every hoop that's still wrong went right next time.
pub fn Game.best_finish(self) -> Int {
  claim @tosses <= result <= @tosses + 3
  claim (result == @tosses) == @is_won()

  @tosses + @hoops_to_go()
}

// The main rules as a player would judge them, with a ruler and without the helpers that the
// game itself uses. A bottle is 38 mm in radius, and a hoop's tube lies from 233 to 247 mm out.
pub proof fn rules_hold_on_the_floor(game: Game, bottle: Bottle, hoop: Hoop, point: Spot) {
  require game.puzzle.bottles.has(bottle)

  claim (bottle.verdict(game.lying) == :satisfied)
    == (is_ringed(game.lying.red, bottle.spot) == bottle.label.red
      and is_ringed(game.lying.yellow, bottle.spot) == bottle.label.yellow
      and is_ringed(game.lying.blue, bottle.spot) == bottle.label.blue)

  claim if game.lying.spot(hoop) is some(center) and square_between(point, bottle.spot) <= 38 * 38 {
    not (233 * 233 <= square_between(point, center) <= 247 * 247)
  }

  if game.lying.spot(hoop) is some(center) and square_between(point, bottle.spot) <= 38 * 38 {
    floor.tube_touches_no_part_of_a_bottle(center, bottle.spot, point)
  }
}

// In the same way, a hoop lies wholly on the floor, which is 1280 mm across and 1100 deep.
pub proof fn hoops_lie_within_the_walls(game: Game, hoop: Hoop) {
  claim if game.lying.spot(hoop) is some(center) { is_on_floor(center) }
}

// And the labels are those of three hoops that are on the floor and clear of every bottle.
pub proof fn labels_come_from_real_hoops(puzzle: Puzzle, bottle: Bottle) {
  require puzzle.bottles.has(bottle)

  claim is_real(puzzle.answer.red, bottle.spot, bottle.label.red)
  claim is_real(puzzle.answer.yellow, bottle.spot, bottle.label.yellow)
  claim is_real(puzzle.answer.blue, bottle.spot, bottle.label.blue)
  claim any other in puzzle.bottles {
    not (other.label.red or other.label.yellow or other.label.blue)
  }
}

spec fn is_on_floor(hoop: Spot) -> Bool {
  -640 <= hoop.x - 247 and hoop.x + 247 <= 640 and 0 <= hoop.y - 247 and hoop.y + 247 <= 1100
}

spec fn is_real(hoop: Spot?, bottle: Spot, has_dot: Bool) -> Bool {
  center = hoop else return false
  square = square_between(center, bottle)
  is_on_floor(center)
    and (if has_dot { square < (233 - 38) * (233 - 38) } else { square > (247 + 38) * (247 + 38) })
}

spec fn is_ringed(hoop: Spot?, bottle: Spot) -> Bool {
  hoop is some(center) and square_between(center, bottle) < 240 * 240
}

spec fn square_between(a: Spot, b: Spot) -> Int {
  (a.x - b.x) * (a.x - b.x) + (a.y - b.y) * (a.y - b.y)
}
