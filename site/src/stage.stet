// What's on show of the stall. It lags behind the place while a hoop is in the air, and may be the
// stallholder's.
import ./aim { Aim }
import ./flight { Flight, Pose, fly }
import ./hoops { Hoop }
import ./place
import ./sound
import ./words

pub data Airborne { hoop: Hoop, pose: Pose }

pub var game = place.game()
pub var chosen = place.chosen
pub var airborne: Airborne? = none
pub var message = welcome()

// This tells a go that's been set out again from the same one that was on show before.
pub var times_set_out = 0

pub live is_won = @game.is_won()
pub live is_night_over = @airborne is none and place.fair?.night.is_over() == true
pub live has_card = @is_won or @is_night_over

// The game is always of the round that was dealt, and a hoop is never both in the air and down.
tested claim @game.puzzle == place.dealt.puzzle
tested claim if @airborne is some(flying) { @game.lying.spot(flying.hoop) is none }

// The hoop that's drawn in the air is the one that the game has counted, and is waiting for.
tested claim @airborne?.hoop == @game.in_air

// Shows the place as it stands. Whoever is throwing has to be stopped first.
pub fn set_out() {
  @airborne = none
  @game = place.game()
  @chosen = place.chosen
  @message = welcome()
  @times_set_out += 1
}

fn welcome() -> Text {
  if place.fair is some(fair) {
    words.night_welcome(fair.night)
  } else {
    words.welcome(@game, place.dealt.breeze)
  }
}

pub fn say(take text: Text) { @message = text }

pub fn choose(hoop: Hoop) { @chosen = hoop }

pub fn show_hint() {
  @game.buy_hint(@chosen)
  @message = "The band shows where the stallholder's {@chosen.name} hoop lay. That cost a toss."
}

pub fn throw(hoop: Hoop, thrown: Aim) {
  flight = fly(thrown, place.dealt.breeze, @game.puzzle.spots())
  sound.wake()
  @game.launch(hoop)
  @message = "{hoop.title} is in the air…"
  await play_back(hoop, flight)
  @game.land(hoop, flight.end())
  @message = words.toss_report(hoop, flight, @game)
  if @game.is_won() { sound.fanfare() } else if @game.is_placed_well(hoop) { sound.chime() }
}

fn play_back(hoop: Hoop, flight: Flight) {
  @airborne = Airborne { hoop, pose: flight.pose_at(0.0) }
  var seconds = 0.0
  var last_frame = await Window.next_frame()
  while seconds < flight.seconds() {
    now = await Window.next_frame()

    // A hidden tab gets no frames, so a long gap counts as a short one.
    later = seconds + min(now - last_frame, 100.0) / 1000.0
    if flight.loudest_knock(seconds, later) is some(knock) { sound.knock(knock) }
    seconds = later
    last_frame = now
    @airborne = Airborne { hoop, pose: flight.pose_at(seconds) }
  }

  @airborne = none
}
