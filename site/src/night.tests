import random
import ./floor
import ./samples { played, random_aim }

fn first_night(script: Str) -> Night { played(Night(1), script) }

fn ending(night: Night) -> (Int, Int, Int)? {
  if night.is_over() { (night.stall, night.tickets(), night.purse) } else { none }
}

test "five bears make 25 tickets, and leave 7 tosses" {
  expect ending(first_night("ryb n ryb n ryb n ryb n ry")) is none
  expect ending(first_night("ryb n ryb n ryb n ryb n ryb")) == (5, 25, 7)
}

test "the last toss in the purse can win" {
  night = first_night("?ryb n RRRRryb n RRw ryb n RRRryb")
  expect ending(night) == (5, 12, 0)
  expect night.prizes == [Prize.duck, Prize.lollipop, none, Prize.bear, Prize.duck]
}

test "the night ends when the purse holds fewer tosses than there are hoops to go" {
  expect ending(first_night("R".repeat(19))) is none
  expect ending(first_night("R".repeat(20))) == (1, 0, 2)
  expect ending(first_night("ry" + "B".repeat(19))) is none
  expect ending(first_night("ry" + "B".repeat(20))) == (1, 0, 0)

  // Spoiling a hoop that was right counts against the player twice.
  expect ending(first_night("ry" + "B".repeat(18) + "R")) == (1, 0, 1)
}

test "a stall that the purse can't pay for is never reached, after a win or after walking on" {
  expect ending(first_night("R".repeat(17) + "ryb")) == (1, 1, 2)
  expect ending(first_night("r" + "Y".repeat(19) + "w")) == (1, 0, 2)
  expect first_night("R".repeat(16) + "ryb n").stall == 2
  expect first_night("R".repeat(19) + "w").stall == 2
}

test "no hint is sold that would end the night" {
  expect first_night("R".repeat(18)).allows(:hint(:red))
  expect not first_night("R".repeat(19)).allows(:hint(:red))
  expect first_night("yb" + "R".repeat(18)).allows(:hint(:red))
  expect not first_night("yb" + "R".repeat(19)).allows(:hint(:red))
}

test "a stall opens with a clear floor and the usual aims" {
  for way_out in ["w", "?ryb n"] {
    var night = first_night("B")
    night.aims = [Aim { arc: 40 }; 3]
    next = played(night, way_out)
    expect next.game == Game(deal_stall(1, 2).puzzle)
    expect next.aims == [Aim {}; 3] and next.chosen == :red
  }
}

// The ticket's rules, told again with nothing but counts and flags.
data Model {
  stall: StallNumber = 1,
  spent: Int = 0,
  spent_here: Int = 0,
  tickets: Int = 0,
  right: Set<Hoop> = Set(),
  hinted: Set<Hoop> = Set(),
  has_ended: Bool = false,
}

fn Model.allows(self, move: Move) -> Bool {
  is_won = @right.size == 3
  not @has_ended and match move {
    :next_stall => is_won
    :hint(hoop) =>
      not @right.has(hoop) and not @hinted.has(hoop) and 22 - @spent - 1 >= 3 - @right.size
    else => not is_won
  }
}

fn Model.make(edit self, move: Move, dealt: Deal) {
  if move is :toss(_, _) | :hint(_) {
    @spent += 1
    @spent_here += 1
  }

  if move is :hint(hoop) { @hinted.add(hoop) }
  if move is :toss(hoop, aim) {
    end = fly(aim, dealt.breeze, dealt.puzzle.spots()).end()
    center = floor.resting_spot(end, dealt.puzzle.spots()) else panic("there is always room")
    _ = @right.swap_remove(hoop)
    if dealt.puzzle.bottles.all(
      bottle => (center.distance_squared(bottle.spot) < 240 * 240) == bottle.label.has(hoop)
    ) {
      @right.add(hoop)
    }

    if @right.size == 3 {
      @tickets += if @spent_here == 3 { 5 } else if @spent_here <= 6 { 3 } else { 1 }
    }
  }

  is_leaving = move == :walk_on or @right.size == 3
  @has_ended = if is_leaving { @stall == 5 or @spent > 19 } else { 22 - @spent < 3 - @right.size }
  if move is :walk_on | :next_stall and not @has_ended {
    self = Model { stall: @stall + 1, spent: @spent, tickets: @tickets }
  }
}

test "any night goes as a plain model of the rules says" (number: NightNumber, seed: u32) {
  set_time_limit(180s)
  var rng = random.new(seed), night = Night(number), model = Model {}
  skill = 4 + rng.below(12)
  for _ in 0..120 {
    hoop = Hoop.all[rng.below(3)]
    move: Move = match rng.below(20) {
      0 => :walk_on
      1 | 2 => :next_stall
      3 => :hint(hoop)
      roll if roll <= skill => :toss(night.chosen, night.dealt.aims[Int(night.chosen)])
      else => :toss(hoop, random_aim(edit rng))
    }

    expect night.allows(move) == model.allows(move)
    if not night.allows(move) { continue }
    model.make(move, night.dealt)
    night.make(move)
    expect (night.stall, night.purse, night.tickets(), night.is_over())
      == (model.stall, 22 - model.spent, model.tickets, model.has_ended)
  }

  expect night.dealt == deal_stall(number, model.stall)
}
