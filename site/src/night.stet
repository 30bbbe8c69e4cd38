// A night at the fair: five stalls and one purse. A toss is over here as soon as it's made.
import json { Json }
import ./aim { Aim }
import ./dealer { Deal, NightNumber, StallNumber, deal_stall, last_stall }
import ./flight { fly }
import ./floor { resting_spot }
import ./game { Game }
import ./hoops { Hoop }
import ./prizes { Prize, prize_for }

pub const full_purse = 22

pub type Move = toss(hoop: Hoop, aim: Aim) | hint(hoop: Hoop) | walk_on | next_stall
pub Move is Json

pub type Night {
  pub readonly number: NightNumber,
  pub readonly moves: List<Move>,
  pub readonly purse: Int,
  // There's one for each stall that has been won or given up.
  pub readonly prizes: List<Prize?>,
  pub readonly stall: StallNumber,
  pub readonly dealt: Deal,
  pub readonly game: Game,
  pub aims: [Aim; 3],
  pub chosen: Hoop,
}
  // The purse, and the tosses and hints that have been spent, always add up to 22.
  claim @purse >= 0 and @purse + @moves.count(move => move is :toss(_, _) | :hint(_)) == 22
  // The floor is that of this night's stall, and every toss has landed on it.
  claim if deal_stall(@number, @stall) returns its_deal { @dealt == its_deal }
  claim @game.puzzle == @dealt.puzzle and @game.in_air is none
  // A stall has one prize at most, which it gives just when it's won.
  claim @stall - 1 <= @prizes.size <= @stall
  claim (@prizes.get(@stall - 1) is some(some(_))) == @game.is_won()
  claim if @prizes.get(@stall - 1) is some(some(prize)) { prize == prize_for(@game.tosses) }

pub fn Night.new(number: NightNumber) -> Night {
  claim result.number == number and result.moves.is_empty() and result.purse == 22
  claim result.stall == 1 and result.prizes.is_empty() and not result.is_over()

  dealt = deal_stall(number, 1)
  Night {
    number,
    moves: [],
    purse: full_purse,
    prizes: [],
    stall: 1,
    dealt,
    game: Game(dealt.puzzle),
    aims: [Aim {}; 3],
    chosen: :red,
  }
}

pub fn Night.tickets(self) -> Int {
  claim result
    == 5 * @prizes.count(prize => prize == :bear)
      + 3 * @prizes.count(prize => prize == :duck)
      + @prizes.count(prize => prize == :lollipop)

  @prizes.sum(prize => prize?.tickets else 0)
}

fn Night.is_done_with_stall(self) -> Bool { @prizes.size == @stall }

pub fn Night.is_over(self) -> Bool {
  spec not_right = [Hoop.red, Hoop.yellow, Hoop.blue].count(hoop => not @game.is_placed_well(hoop))
  claim result
    == (@prizes.size == 5 or @purse < (if @prizes.size == @stall { 3 } else { not_right }))

  if not @is_done_with_stall() { return @purse < @game.hoops_to_go() }
  @stall == last_stall or @purse < Hoop.all.size
}

// The highest count that this stall can reach, if the whole purse goes on it.
pub fn Night.most_tosses(self) -> Int { @game.tosses + @purse }

pub fn Night.allows(self, move: Move) -> Bool {
  // Nothing is done once the night is over, or at a stall that's been won or given up.
  claim if result {
    not @is_over() and (move == :next_stall) == (@prizes.size == @stall)
  }

  // Until then the player can always toss or walk on, or else go to the next stall.
  claim if not @is_over() and move is not :hint(_) {
    result == ((move == :next_stall) == (@prizes.size == @stall))
  }

  if @is_over() { return false }
  if @is_done_with_stall() { return move == :next_stall }
  match move {
    :toss(_, _) | :walk_on => true
    :hint(hoop) => @game.has_hint_to_sell(hoop) and @purse > @game.hoops_to_go()
    :next_stall => false
  }
}

pub fn Night.make(edit self, move: Move) {
  require @allows(move)

  claim @number == old @number and @moves == old @moves + [move]
  claim @purse == old @purse - (if move is :toss(_, _) | :hint(_) { 1 } else { 0 })

  // A toss comes to rest by the same rule as in a round's go, or in practice.
  claim if move is :toss(hoop, aim)
      and fly(aim, @dealt.breeze, @dealt.puzzle.spots()).end() returns end {
    @game.lying.spot(hoop) == resting_spot(end, @dealt.puzzle.spots())
  }

  // A hint never ends the night.
  claim if move is :hint(_) { not @is_over() }

  // No stall starts over or comes round again, and none opens that the purse can't pay for.
  claim if @stall == old @stall {
    @game.tosses - old @game.tosses == old @purse - @purse
  } else {
    @stall == old @stall + 1 and @purse >= 3 and @game.tosses == 0 and @aims == [Aim {}; 3]
  }

  // No prize is lost or changed, and walking on wins none.
  claim @prizes.size >= old @prizes.size and @prizes[..old @prizes.size] == old @prizes
  claim if move == :walk_on { @prizes == old @prizes + [none] }

  match move {
    :toss(hoop, aim) => {
      @game.launch(hoop)
      @game.land(hoop, fly(aim, @dealt.breeze, @dealt.puzzle.spots()).end())
      @purse -= 1
      @chosen = @game.hoop_after(hoop)
      if @game.is_won() { @prizes.push(prize_for(@game.tosses)) }
    }
    :hint(hoop) => {
      @game.buy_hint(hoop)
      @purse -= 1
    }
    :walk_on => @prizes.push(none)
    :next_stall => {}
  }

  @moves.push(move)
  if move is :walk_on | :next_stall and not @is_over() { @open_next_stall() }
}

fn Night.open_next_stall(edit self) {
  proved require @is_done_with_stall() and not @is_over()

  @stall += 1
  @dealt = deal_stall(@number, @stall)
  @game = Game(@dealt.puzzle)
  @aims = [Aim {}; 3]
  @chosen = :red
}
