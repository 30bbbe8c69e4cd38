// What the player has done in a round, in a form that can be kept. It has each hoop's last toss and
// not its place, so the only places that it can stand for are those that a toss really reaches.
import json { Json }
import ./aim { Aim }
import ./dealer { Deal }
import ./flight { fly }
import ./floor { Spot, can_rest, resting_spot }
import ./game { Game }
import ./hoops { Arrangement, Hoop }

// A toss takes about a second, so nobody has made this many.
const impossible_tosses = 10_000_000_000

// The arrays are in the order of Hoop.all.
pub type Go {
  pub aims: [Aim; 3],
  pub chosen: Hoop,
  last_tosses: [Aim?; 3],
  hinted: Set<Hoop>,
  tosses: Int,
}
  // These are just the counts that a player can reach: buy the hints, toss one hoop as often as it
  // takes, and then toss the others.
  claim @tosses >= @hinted.size + @last_tosses.count(toss => toss is not none)
  claim @tosses == @hinted.size or @last_tosses.any(toss => toss is not none)

Go is Json { is_saved = true }

pub fn Go.new(aims: [Aim; 3] = [Aim {}; 3]) -> Go {
  claim result.tosses == 0 and result.aims == aims

  Go { aims, chosen: :red, last_tosses: [none; 3], hinted: Set(), tosses: 0 }
}

pub fn Go.toss(edit self, hoop: Hoop) {
  // Coming back finds the toss counted, and its hoop where its flight ends. Nothing else changes.
  claim every dealt: Deal {
    if (old self).game(dealt) returns before
        and @game(dealt) returns after
        and fly(@aims[Int(hoop)], dealt.breeze, dealt.puzzle.spots()).end() returns end {
      after.tosses == before.tosses + 1
        and after.hinted == before.hinted
        and after.lying.spot(hoop) == resting_spot(end, dealt.puzzle.spots())
        and (every other: Hoop {
          other == hoop or after.lying.spot(other) == before.lying.spot(other)
        })
    }
  }

  claim @aims == old @aims and @chosen == old @chosen

  @last_tosses[Int(hoop)] = @aims[Int(hoop)]
  @tosses += 1
}

pub fn Go.buy_hint(edit self, hoop: Hoop) {
  require not @hinted.has(hoop)

  // Coming back finds the hint bought and paid for, and no hoop moved.
  claim every dealt: Deal {
    if (old self).game(dealt) returns before and @game(dealt) returns after {
      after.tosses == before.tosses + 1
        and after.lying == before.lying
        and (every each: Hoop {
          after.hinted.has(each) == (each == hoop or before.hinted.has(each))
        })
    }
  }

  claim @aims == old @aims and @chosen == old @chosen

  @hinted.add(hoop)
  @tosses += 1
}

// The game as it stands once every toss has landed.
pub fn Go.game(self, dealt: Deal) -> Game {
  claim result.puzzle == dealt.puzzle and result.in_air is none
  claim result.tosses == @tosses and result.hinted == @hinted

  // Whatever was kept, no hoop rests through a bottle or a wall, and none is down that wasn't
  // tossed.
  claim every hoop: Hoop {
    if result.lying.spot(hoop) is some(center) { can_rest(center, dealt.puzzle.spots()) }
  }

  claim every hoop: Hoop {
    (result.lying.spot(hoop) is none) == (@last_tosses[Int(hoop)] is none)
  }

  stops = Arrangement {
    red: @stop(:red, dealt),
    yellow: @stop(:yellow, dealt),
    blue: @stop(:blue, dealt),
  }

  Game.resume(dealt.puzzle, stops, @hinted, @tosses)
}

fn Go.stop(self, hoop: Hoop, dealt: Deal) -> Spot? {
  fly(try @last_tosses[Int(hoop)], dealt.breeze, dealt.puzzle.spots()).end()
}

pub fn Go.text(self) -> Text { json.encode(self) }

// Gives none unless the text is a go that a player could have played.
pub fn Go.from_text(text: Str) -> Go? {
  go = try json.try_decode<Go>(text)

  // The reader gives an aim its default for a setting that's been lost, which would move a hoop.
  if go.text() == text and go.tosses < impossible_tosses { go } else { none }
}

// No go that a player could have played is changed or dropped by being kept.
pub proof fn reads_back(go: Go) {
  require go.tosses < 10_000_000_000

  claim if go.text() returns text and Go.from_text(text) returns back { back == go }

  maps_go_by_entries()
  prove if go.text() returns text and json.try_decode<Go>(text) returns back {
    identical(back, some(go))
  }
}
