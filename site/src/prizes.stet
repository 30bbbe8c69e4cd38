// What a win earns, and the best that the player has done in each round.
import json { Json }

pub table Prize | title: Str | terms: Str  | fewest_tosses: Int | tickets: Int {
  bear          | "bear"     | "3 tosses"  | 3                  | 5
  duck          | "duck"     | "4 to 6"    | 4                  | 3
  lollipop      | "lollipop" | "7 or more" | 7                  | 1
}

pub table prize_for(tosses: Int) -> Prize {
  ..=3  => :bear
  4..=6 => :duck
  else  => :lollipop
}

// The prizes for finishing on any count from `fewest` to `most`, which is none if there's no limit.
pub fn prizes_between(fewest: Int, most: Int?) -> List<Prize> {
  // No prize that can be won is left out, and each that's offered is won by some such count.
  claim every count: Int {
    if 3 <= fewest <= count and (most is none or count <= (most else 0)) {
      result.has(prize_for(count))
    }
  }

  claim every prize in result {
    prize_for(max(fewest, prize.fewest_tosses)) == prize
      and (most is none or max(fewest, prize.fewest_tosses) <= (most else 0))
  }

  Prize.all.filter(
    prize => Int(prize) >= Int(prize_for(fewest))
      and (most is none or most is some(limit) and max(fewest, prize.fewest_tosses) <= limit)
  )
}

// The fewest tosses for each round that has been won.
pub data Scores { fewest: Map<Int, Int> = Map() }
pub Scores is Json

pub fn Scores.record(edit self, round: Int, tosses: Int) {
  claim @fewest.get(round) == min(tosses, (old @fewest).get(round) else tosses)

  // A win never earns or changes a score in another round.
  claim every other: Int {
    other == round or @fewest.get(other) == (old @fewest).get(other)
  }

  // Playing again never costs a prize that has been won, in this round or in any other.
  claim every won, before in old @fewest {
    @fewest.get(won) is some(after) and Int(prize_for(after)) <= Int(prize_for(before))
  }

  @fewest[round] = min(tosses, @fewest.get(round) else tosses)
}

pub fn Scores.prize(self, round: Int) -> Prize? { prize_for(try @fewest.get(round)) }

pub fn Scores.first_unwon(self) -> Int {
  claim result >= 1 and not @fewest.has(result)
  claim every earlier in 1..result { @fewest.has(earlier) }

  var round = 1
  while @fewest.has(round) { round += 1 }
  round
}
