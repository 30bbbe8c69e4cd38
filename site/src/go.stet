// What the player has done in a round, in a form that can be kept. It has each hoop's last toss and
// not its place, so the only places that it can stand for are those that a toss really reaches.
import json { Json }
import ./aim { Aim }
import ./dealer { Deal }
import ./flight { fly }
import ./floor { Spot }
import ./game { Game }
import ./hoops { Arrangement, Hoop }

// A toss takes about a second, so nobody has made this many.
const impossible_tosses = 10_000_000_000

// The arrays are in the order of Hoop.all.
pub type Go {
  pub aims: [Aim; 3],
  pub chosen: Hoop,
  last_tosses: [Aim?; 3],
  hinted: Set<Hoop>,
  tosses: Int,
}
  // These are just the counts that a player can reach: buy the hints, toss one hoop as often as it
  // takes, and then toss the others.
  claim @tosses >= @hinted.size + @last_tosses.count(toss => toss is not none)
  claim @tosses == @hinted.size or @last_tosses.any(toss => toss is not none)

Go is Json { is_saved = true }

pub fn Go.new(aims: [Aim; 3] = [Aim {}; 3]) -> Go {
  Go { aims, chosen: :red, last_tosses: [none; 3], hinted: Set(), tosses: 0 }
}

pub fn Go.toss(edit self, hoop: Hoop) {
  @last_tosses[Int(hoop)] = @aims[Int(hoop)]
  @tosses += 1
}

pub fn Go.buy_hint(edit self, hoop: Hoop) {
  require not @hinted.has(hoop)

  @hinted.add(hoop)
  @tosses += 1
}

// The game as it stands once every toss has landed.
pub fn Go.game(self, dealt: Deal) -> Game {
  stops = Arrangement {
    red: @stop(:red, dealt),
    yellow: @stop(:yellow, dealt),
    blue: @stop(:blue, dealt),
  }

  Game.resume(dealt.puzzle, stops, @hinted, @tosses)
}

fn Go.stop(self, hoop: Hoop, dealt: Deal) -> Spot? {
  fly(try @last_tosses[Int(hoop)], dealt.breeze, dealt.puzzle.spots()).end()
}

pub fn Go.text(self) -> Text { json.encode(self) }

// Gives none unless the text is a go that a player could have played.
pub fn Go.from_text(text: Str) -> Go? {
  go = try json.try_decode<Go>(text)

  // The reader gives an aim its default for a setting that's been lost, which would move a hoop.
  if go.text() == text and go.tosses < impossible_tosses { go } else { none }
}
