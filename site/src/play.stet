// The round that's being played, and the hoop that's in the air.
import router
import storage
import tab
import ./aim { Aim }
import ./dealer { Round, deal }
import ./flight { Flight, Pose, fly }
import ./game { Game }
import ./go { Go }
import ./hoops { Hoop }
import ./kept
import ./prizes { Prize, Scores, prize_for }
import ./sound
import ./words

pub data Airborne { hoop: Hoop, pose: Pose }

live saved_scores = storage.slot("scores", Scores {})
pub live scores = @saved_scores.value

pub var round: Round = round_in_address() else Round.of(@scores.first_unwon()) else 1
pub var dealt = deal(@round)

// The player's own go, in which a toss is over as soon as it's made. The vars below are what's on
// show, which lags behind while a hoop is in the air, and may be the stallholder's.
var go = kept.load(@round)

pub var game = @go.game(@dealt)
pub var chosen = @go.chosen
pub var airborne: Airborne? = none

// The stallholder has taken over this go, so it can't win a prize, and the sliders show their aim.
pub var is_shown = false
pub var message: Text = words.welcome(@game, @dealt.breeze)

pub live aim = if @is_shown { @dealt.aims[Int(@chosen)] } else { @go.aims[Int(@chosen)] }
pub live is_won = @game.is_won()
pub live can_toss = @airborne is none and not @is_won and not @is_shown
pub live can_hint = @can_toss and @game.has_hint_to_sell(@chosen)

// A hoop in the air has been counted already, and may yet land well.
pub live prize_within_reach: Prize? = if @is_shown {
  none
} else {
  prize_for(@game.best_finish() - (if @airborne is none { 0 } else { 1 }))
}

// The game is always of the round that was dealt, and a hoop is never both in the air and down.
tested claim @game.puzzle == @dealt.puzzle
tested claim if @airborne is some(flying) { @game.lying.spot(flying.hoop) is none }

// The hoop that's drawn in the air is the one that the game has counted, and is waiting for.
tested claim @airborne?.hoop == @game.in_air

// Between the player's tosses, coming back would show just what's on show now.
tested claim if @airborne is none and not @is_shown {
  @game == @go.game(@dealt) and @chosen == @go.chosen
}

fn round_in_address() -> Round? { Round.of(try (try router.query("round")).to_int()) }

pub fn open_round(number: Round) {
  show_answer.stop()
  @round = number
  @dealt = deal(number)
  @go = kept.load(number)
  set_out(@go)
}

pub fn start_over() {
  show_answer.stop()
  clear_floor()
}

// The aims are kept, so that what was learned from one go isn't lost to the next.
fn clear_floor() {
  fresh = Go(aims: @go.aims)
  set_out(fresh)
  keep(fresh)
}

fn set_out(resumed: Go) {
  toss.stop()
  @is_shown = false
  @airborne = none
  @game = resumed.game(@dealt)
  @chosen = resumed.chosen
  @message = words.welcome(@game, @dealt.breeze)
}

// Only a change is saved, since another tab may have a later go. The controls still move behind the
// result card, but that go is over.
fn keep(take changed: Go) {
  if changed != @go and not @is_won { kept.save(@round, changed) }
  @go = changed
}

task keep_round_in_address {
  restart on @round

  router.replace("?round={@round}")
}

pub fn choose(hoop: Hoop) {
  @chosen = hoop
  if not @is_shown { keep_with_pick(@go, @game.in_air) }
}

// A hoop that lands well gives way to the next, but a player who has picked up another keeps it.
fn keep_with_pick(take changed: Go, in_air: Hoop?) {
  changed.chosen = if in_air == @chosen {
    changed.game(@dealt).hoop_after(@chosen)
  } else {
    @chosen
  }

  keep(changed)
}

pub fn set_aim(new_aim: Aim) {
  if @is_shown { return }
  var changed = @go
  changed.aims[Int(@chosen)] = new_aim
  keep(changed)
}

pub action toss() {
  skip if running

  if not @can_toss { return }
  var changed = @go
  changed.toss(@chosen)
  keep_with_pick(changed, @chosen)
  await throw(@chosen, @aim)
  @chosen = @go.chosen
}

// A won go ends once its card can be seen, whether it was won just now or picked up already won.
task end_won_go {
  run while tab.visible
  restart on @round, @is_won

  if @is_shown or not @game.is_won() { return }
  kept.forget(@round, @go)
  record_win(@round, @game)
}

pub fn hint() {
  if not @can_hint { return }
  var changed = @go
  changed.buy_hint(@chosen)
  keep(changed)
  @game.buy_hint(@chosen)
  @message = "The band shows where the stallholder's {@chosen.name} hoop lay. That cost a toss."
}

// Plays the three tosses that the labels were dealt from.
pub action show_answer() {
  skip if running

  clear_floor()
  @is_shown = true
  for hoop in Hoop.all {
    @chosen = hoop
    await throw(hoop, @dealt.aims[Int(hoop)])
    await sleep(400ms)
  }
}

fn throw(hoop: Hoop, thrown: Aim) {
  flight = fly(thrown, @dealt.breeze, @game.puzzle.spots())
  sound.wake()
  @game.launch(hoop)
  @message = "{hoop.title} is in the air…"
  await play_back(hoop, flight)
  @game.land(hoop, flight.end())
  @message = words.toss_report(hoop, flight, @game)
  if @game.is_won() { sound.fanfare() } else if @game.is_placed_well(hoop) { sound.chime() }
}

pub fn record_win(won: Round, finished: Game) {
  proved require finished.is_won()
  proved require not @is_shown

  @saved_scores.change(it => it.record(won, finished.tosses))
}

fn play_back(hoop: Hoop, flight: Flight) {
  @airborne = Airborne { hoop, pose: flight.pose_at(0.0) }
  var seconds = 0.0
  var last_frame = await Window.next_frame()
  while seconds < flight.seconds() {
    now = await Window.next_frame()

    // A hidden tab gets no frames, so a long gap counts as a short one.
    later = seconds + min(now - last_frame, 100.0) / 1000.0
    if flight.loudest_knock(seconds, later) is some(knock) { sound.knock(knock) }
    seconds = later
    last_frame = now
    @airborne = Airborne { hoop, pose: flight.pose_at(seconds) }
  }

  @airborne = none
}
