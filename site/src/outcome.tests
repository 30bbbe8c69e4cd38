import ./samples { played }

fn outcome(number: NightNumber, script: Str) -> Outcome? {
  Outcome.of_night(played(Night(number), script))
}

test "tickets come first, then tosses left, and then the earlier night" {
  first = outcome(1, "ryb n wwww")
  expect first == Outcome { number: 1, tickets: 5, tosses_left: 19 }
  for worse in [outcome(2, "ryb n Rwwww"), outcome(3, "ryb n wwww"), outcome(5, "wwwww"), none] {
    expect better(first, worse) == first and better(worse, first) == first
  }

  richer = outcome(4, "Rryb n Rryb n www")
  expect richer == Outcome { number: 4, tickets: 6, tosses_left: 14 }
  expect better(first, richer) == richer and better(richer, first) == richer
}

test "a night that's under way has no outcome" { expect outcome(1, "ryb n ryb n ww") is none }

test "a best night that's already in a player's browser can be read, unless it's damaged" {
  sample = `{"number":4,"tickets":6,"tosses_left":14}`
  expect Outcome.from_text(sample) == Outcome { number: 4, tickets: 6, tosses_left: 14 }
  for (part, damage) in [(":4", ":0"), (":4", ":10000000000"), (":6", ":26"), (":14", ":23")] {
    expect Outcome.from_text(sample.replace(part, damage)) is none
  }
}
