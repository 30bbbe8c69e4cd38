// The round that's being played, and the hoop that's in the air.
import router
import storage
import ./aim { Aim }
import ./dealer { Round, deal }
import ./flight { Flight, Pose, fly }
import ./game { Game }
import ./hoops { Hoop }
import ./prizes { Prize, Scores, prize_for }
import ./sound
import ./words

pub data Airborne { hoop: Hoop, pose: Pose }

live saved_scores = storage.slot("scores", Scores {})
pub live scores = @saved_scores.value

pub var round: Round = round_in_address() else Round.of(@scores.first_unwon()) else 1
pub var dealt = deal(@round)
pub var game = Game(@dealt.puzzle)
pub var chosen = Hoop.red
pub var airborne: Airborne? = none

// The stallholder has taken over this go, so it can't win a prize, and the sliders show their aim.
pub var is_shown = false
pub var message: Text = words.opening(@dealt.breeze)

// Each hoop remembers its aim, so that a near miss can be corrected.
var aims = List.filled(3, Aim {})

pub live aim = if @is_shown { @dealt.aims[Int(@chosen)] } else { @aims[Int(@chosen)] }
pub live is_won = @game.is_won()
pub live can_toss = @airborne is none and not @is_won and not @is_shown
pub live can_hint = @can_toss and @game.has_hint_to_sell(@chosen)

// A hoop in the air has been counted already, and may yet land well.
pub live prize_within_reach: Prize? = if @is_shown {
  none
} else {
  prize_for(@game.best_finish() - (if @airborne is none { 0 } else { 1 }))
}

// The game is always of the round that was dealt, and a hoop is never both in the air and down.
tested claim @game.puzzle == @dealt.puzzle
tested claim if @airborne is some(flying) { @game.lying.spot(flying.hoop) is none }

// The hoop that's drawn in the air is the one that the game has counted, and is waiting for.
tested claim @airborne?.hoop == @game.in_air

fn round_in_address() -> Round? { Round.of(try (try router.query("round")).to_int()) }

pub fn open_round(number: Round) {
  @round = number
  @dealt = deal(number)
  @aims = List.filled(3, Aim {})
  start_over()
}

// The aims are kept, so that what was learned from one go isn't lost to the next.
pub fn start_over() {
  show_answer.stop()
  clear_floor()
}

fn clear_floor() {
  toss.stop()
  @is_shown = false
  @airborne = none
  @game = Game(@dealt.puzzle)
  @chosen = :red
  @message = words.opening(@dealt.breeze)
}

task keep_round_in_address {
  restart on @round

  router.replace("?round={@round}")
}

pub fn choose(hoop: Hoop) { @chosen = hoop }

pub fn set_aim(new_aim: Aim) {
  if not @is_shown { @aims[Int(@chosen)] = new_aim }
}

pub action toss() {
  skip if running

  if not @can_toss { return }
  hoop = @chosen
  await throw(hoop, @aim)
  if @game.is_won() { record_win(@round, @game) }

  // A player who has already picked up another hoop keeps it.
  if @chosen == hoop { @chosen = @game.hoop_after(hoop) }
}

pub fn hint() {
  if not @can_hint { return }
  @game.buy_hint(@chosen)
  @message = "The band shows where the stallholder's {@chosen.name} hoop lay. That cost a toss."
}

// Plays the three tosses that the labels were dealt from.
pub action show_answer() {
  skip if running

  clear_floor()
  @is_shown = true
  for hoop in Hoop.all {
    @chosen = hoop
    await throw(hoop, @dealt.aims[Int(hoop)])
    await sleep(400ms)
  }
}

fn throw(hoop: Hoop, thrown: Aim) {
  flight = fly(thrown, @dealt.breeze, @game.puzzle.spots())
  sound.wake()
  @game.launch(hoop)
  @message = "{hoop.title} is in the air…"
  await play_back(hoop, flight)
  @game.land(hoop, flight.end())
  @message = words.toss_report(hoop, flight, @game)
  if @game.is_won() { sound.fanfare() } else if @game.is_placed_well(hoop) { sound.chime() }
}

pub fn record_win(won: Round, finished: Game) {
  proved require finished.is_won()

  @saved_scores.change(it => it.record(won, finished.tosses))
}

fn play_back(hoop: Hoop, flight: Flight) {
  @airborne = Airborne { hoop, pose: flight.pose_at(0.0) }
  var seconds = 0.0
  var last_frame = await Window.next_frame()
  while seconds < flight.seconds() {
    now = await Window.next_frame()

    // A hidden tab gets no frames, so a long gap counts as a short one.
    later = seconds + min(now - last_frame, 100.0) / 1000.0
    if flight.loudest_knock(seconds, later) is some(knock) { sound.knock(knock) }
    seconds = later
    last_frame = now
    @airborne = Airborne { hoop, pose: flight.pose_at(seconds) }
  }

  @airborne = none
}
