// A night in a form that can be kept. It has just the player's moves, and the purse, the prizes and
// the floor come from making them again. So it can only stand for a night that could be played.
import json { Json }
import ./aim { Aim }
import ./dealer { NightNumber }
import ./hoops { Hoop }
import ./night { Move, Night }

// A night takes some seconds, so nobody has played this many.
pub const impossible_nights = 10_000_000_000

pub data Diary { number: NightNumber, moves: List<Move>, aims: [Aim; 3], chosen: Hoop }
Diary is Json { is_saved = true }

pub fn Diary.of(night: Night) -> Diary {
  Diary { number: night.number, moves: night.moves, aims: night.aims, chosen: night.chosen }
}

pub fn Diary.text(self) -> Text { json.encode(self) }

pub fn Diary.from_text(text: Str) -> Diary? {
  diary = try json.try_decode<Diary>(text)

  // The reader gives an aim its default for a setting that's been lost, which would move a hoop.
  if diary.text() == text and diary.number < impossible_nights { diary } else { none }
}

// The text of a night that a player could have reached is never changed or dropped by being read.
pub proof fn reads_back(diary: Diary) {
  require diary.number < 10_000_000_000

  claim if diary.text() returns text and Diary.from_text(text) returns back { back == diary }
}

// Whether it's of the same night as the other, and has all of that one's moves.
pub fn Diary.follows(self, other: Diary) -> Bool {
  @number == other.number
    and @moves.size >= other.moves.size
    and @moves[..other.moves.size] == other.moves
}

// Gives none if the rules refuse one of the moves. Dealing is slow, so this carries on from a night
// that's known already, where it can.
pub fn Diary.replay(self, known: Night? = none) -> Night? {
  // Picking a night up adds no move and forgets none.
  claim if result is some(night) { Diary.of(night) == self }

  var night = if known is some(start) and @follows(Diary.of(start)) {
    start
  } else {
    Night(@number)
  }

  for index in night.moves.size..@moves.size {
    invariant night.number == @number and night.moves == @moves[..index]

    move = @moves[index]
    if not night.allows(move) { return none }
    night.make(move)
  }

  night.aims = @aims
  night.chosen = @chosen
  night
}
