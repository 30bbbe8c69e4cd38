// A night at the fair: five stalls and one purse. A toss is over here as soon as it's made.
import json { Json }
import ./aim { Aim }
import ./dealer { Deal, NightNumber, StallNumber, deal_stall, last_stall }
import ./flight { fly }
import ./game { Game }
import ./hoops { Hoop }
import ./prizes { Prize, prize_for }

pub const full_purse = 22

pub type Move = toss(hoop: Hoop, aim: Aim) | hint(hoop: Hoop) | walk_on | next_stall
pub Move is Json

pub type Night {
  pub readonly number: NightNumber,
  pub readonly moves: List<Move>,
  pub readonly purse: Int,
  // There's one for each stall that has been won or given up.
  pub readonly prizes: List<Prize?>,
  pub readonly stall: StallNumber,
  pub readonly dealt: Deal,
  pub readonly game: Game,
  pub aims: [Aim; 3],
  pub chosen: Hoop,
}

pub fn Night.new(number: NightNumber) -> Night {
  dealt = deal_stall(number, 1)
  Night {
    number,
    moves: [],
    purse: full_purse,
    prizes: [],
    stall: 1,
    dealt,
    game: Game(dealt.puzzle),
    aims: [Aim {}; 3],
    chosen: :red,
  }
}

pub fn Night.tickets(self) -> Int { @prizes.sum(prize => prize?.tickets else 0) }

fn Night.is_done_with_stall(self) -> Bool { @prizes.size == @stall }

pub fn Night.is_over(self) -> Bool {
  if not @is_done_with_stall() { return @purse < @game.hoops_to_go() }
  @stall == last_stall or @purse < Hoop.all.size
}

// The highest count that this stall can reach, if the whole purse goes on it.
pub fn Night.most_tosses(self) -> Int { @game.tosses + @purse }

pub fn Night.allows(self, move: Move) -> Bool {
  if @is_over() { return false }
  if @is_done_with_stall() { return move == :next_stall }
  match move {
    :toss(_, _) | :walk_on => true
    :hint(hoop) => @game.has_hint_to_sell(hoop) and @purse > @game.hoops_to_go()
    :next_stall => false
  }
}

pub fn Night.make(edit self, move: Move) {
  require @allows(move)

  match move {
    :toss(hoop, aim) => {
      @game.launch(hoop)
      @game.land(hoop, fly(aim, @dealt.breeze, @dealt.puzzle.spots()).end())
      @purse -= 1
      @chosen = @game.hoop_after(hoop)
      if @game.is_won() { @prizes.push(prize_for(@game.tosses)) }
    }
    :hint(hoop) => {
      @game.buy_hint(hoop)
      @purse -= 1
    }
    :walk_on => @prizes.push(none)
    :next_stall => {}
  }

  @moves.push(move)
  if move is :walk_on | :next_stall and not @is_over() { @open_next_stall() }
}

fn Night.open_next_stall(edit self) {
  @stall += 1
  @dealt = deal_stall(@number, @stall)
  @game = Game(@dealt.puzzle)
  @aims = [Aim {}; 3]
  @chosen = :red
}
