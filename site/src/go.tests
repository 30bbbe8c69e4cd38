import ./dealer { Round, deal }

type Step = toss(Hoop, Aim) | toss_well(Hoop) | hint(Hoop) | aim(Hoop, Aim) | choose(Hoop)

test "a go that's written down after any step reads back as the game that was played" (
  round: Round,
  steps: [Step; 8],
) {
  set_time_limit(120s)
  dealt = deal(round)
  var go = Go(), played = Game(dealt.puzzle)
  for step in steps {
    match step {
      :toss(hoop, aim) | :aim(hoop, aim) => go.aims[Int(hoop)] = aim
      :toss_well(hoop) => go.aims[Int(hoop)] = dealt.aims[Int(hoop)]
      :choose(hoop) => go.chosen = hoop
      :hint(hoop) => if played.has_hint_to_sell(hoop) {
        go.buy_hint(hoop)
        played.buy_hint(hoop)
      }
    }

    if step is :toss(hoop, _) | :toss_well(hoop) {
      go.toss(hoop)
      played.launch(hoop)
      played.land(hoop, fly(go.aims[Int(hoop)], dealt.breeze, dealt.puzzle.spots()).end())
    }

    expect Go.from_text(go.text()) == go and go.game(dealt) == played
  }
}

// In the first round, red has been tossed well, and a hint has been bought for yellow.
const red_toss = `{"direction":24,"arc":68,"strength":59}`

const sample_aims =
  `[{"direction":0,"arc":65,"strength":45},{"direction":-9,"arc":72,"strength":70},`
    + `{"direction":80,"arc":30,"strength":0}]`

const sample = `{"aims":`
  + sample_aims
  + `,"chosen":"yellow","last_tosses":[`
  + red_toss
  + `,null,null],"hinted":["yellow"],"tosses":2}`

test "a go that's already in a player's browser can be read" {
  go = Go.from_text(sample) else panic("the sample is a go")
  resumed = go.game(deal(1))
  expect resumed.is_placed_well(:red) and resumed.shows_hint(:yellow) and resumed.tosses == 2
  expect go.chosen == :yellow and go.aims[1] == Aim { direction: -9, arc: 72, strength: 70 }
}

test "a go that's cut short, or that no player could have played, can't be read" {
  for size in 0..sample.size { expect Go.from_text(sample[..size]) is none }
  for (part, damage) in [
    (`"tosses":2`, `"tosses":1`),
    (`"tosses":2`, `"tosses":-2`),
    (`"tosses":2`, `"tosses":2.5`),
    (`"tosses":2`, `"tosses":9223372036854775807`),
    (`,"tosses":2`, ""),
    (red_toss, "null"),
    (",null,null", ",null"),
    (`["yellow"]`, `["yellow","blue"]`),
    (`"chosen":"yellow"`, `"chosen":"green"`),
    (`"strength":59`, `"strength":101`),
    (`"strength":59`, `"strenght":59`),
    (`,"strength":59`, ""),
    (`"direction":80`, `"direction":81`),
    (`"arc":30`, `"arc":29`),
  ] {
    expect Go.from_text(sample.replace(part, damage)) is none
  }
}
