import ./samples { played }

fn read(text: Str) -> Night? { (try Diary.from_text(text)).replay() }

test "a night that's written down after any move reads back the same, whatever is known of it" {
  set_time_limit(120s)
  var night = Night(3)
  (rival, later) = (played(Night(3), "Y"), played(Night(4), "?"))
  for letter in "?rybnRRRRrybnRRwrybnRRRryb".chars {
    before = night
    night = played(night, "{letter}")
    night.aims[1] = Aim { strength: night.purse }
    night.chosen = Hoop.all[night.purse % 3]
    diary = Diary.of(night)
    expect read(diary.text()) == night
    for known in [before, night, rival, later] { expect diary.replay(known: known) == night }
    expect Diary.of(before).replay(known: night) == before
  }
}

// In the first night, the first stall has been given up. A hint and a toss have gone on the second.
const sample = `{"number":1,"moves":["walk_on",{"hint":"blue"},`
  + `{"toss":["red",{"direction":80,"arc":72,"strength":15}]}],`
  + `"aims":[{"direction":80,"arc":72,"strength":15},{"direction":0,"arc":65,"strength":45},`
  + `{"direction":-9,"arc":30,"strength":70}],"chosen":"blue"}`

test "a night that's already in a player's browser can be read" {
  night = read(sample) else panic("the sample is a night")
  expect (night.number, night.stall, night.purse, night.tickets()) == (1, 2, 20, 0)
  expect night.game.shows_hint(:blue) and night.game.lying.red is not none
  expect night.chosen == :blue and night.aims[2] == Aim { direction: -9, arc: 30, strength: 70 }
}

test "a night that's cut short or damaged can't be read" {
  for size in 0..sample.size { expect read(sample[..size]) is none }
  for (part, damage) in [
    (`"number":1`, `"number":0`),
    (`"number":1`, `"number":9223372036854775807`),
    (`"walk_on"`, `"start_over"`),
    (`"red"`, `"green"`),
    (`"strength":15}]}`, `"strength":101}]}`),
    (`,"strength":15}]}`, `}]}`),
    (`"chosen"`, `"purse":22,"chosen"`),
  ] {
    expect read(sample.replace(part, damage)) is none
  }
}

test "a night that no player could have played can't be read" {
  wild = Move.toss(:red, Aim {})
  forgeries: List<(Text, Move)> = [
    ("ry", :next_stall),
    ("w", :next_stall),
    ("ryb", wild),
    ("ryb", :walk_on),
    ("?", :hint(:red)),
    ("r", :hint(:red)),
    ("R".repeat(19), :hint(:red)),
    ("R".repeat(20), wild),
    ("R".repeat(17) + "ryb", :next_stall),
    ("wwwww", :walk_on),
  ]

  for (script, move) in forgeries {
    var diary = Diary.of(played(Night(1), script))
    expect read(diary.text()) is not none
    diary.moves.push(move)
    expect read(diary.text()) is none
  }
}
