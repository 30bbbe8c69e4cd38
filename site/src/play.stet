// What's on show of the round or the stall that's being played, and the hoop that's in the air.
import storage
import tab
import widgets/dialog
import ./address { Address, PlaceName, place_at }
import ./aim { Aim }
import ./backup
import ./dealer { Round, StallNumber }
import ./flight { Flight, Pose, fly }
import ./game { Game }
import ./hoops { Hoop }
import ./pause
import ./place { Missed }
import ./press { Press }
import ./prizes { Prize, prizes_between }
import ./saves { Folder }
import ./scores
import ./sound
import ./stall_name { StallName }
import ./words

pub data Airborne { hoop: Hoop, pose: Pose }

// The address that the page was opened at, until the player goes elsewhere.
var first_address: Address? = Address.current()

// These lag behind the place while a hoop is in the air, and may be the stallholder's.
pub var game = place.game()
pub var chosen = place.chosen
pub var airborne: Airborne? = none

// This tells a go that's been set out again from the same one that was on show before.
var times_set_out = 0

// The stallholder has taken over this go, so it can't win a prize, and the sliders show their aim.
pub var is_shown = false
pub var message: Text = first_message(Address.current())

// A finger may turn out to be scrolling, so until it lifts its aims are shown, but not kept.
var tried_aims: [Aim?; 3] = [none; 3]

live own_aim = @tried_aims[Int(@chosen)] else place.aims[Int(@chosen)]
pub live aim = if @is_shown { place.dealt.aims[Int(@chosen)] } else { @own_aim }
pub live is_won = @game.is_won()
pub live is_night_over = @airborne is none and place.fair?.night.is_over() == true
pub live has_card = @is_won or @is_night_over
pub live can_toss = @airborne is none and not @has_card and not @is_shown

pub live can_hint =
  @can_toss and (place.fair?.night.allows(:hint(@chosen)) else @game.has_hint_to_sell(@chosen))

// A hoop in the air has been counted already, and may yet land well.
live best_finish = @game.best_finish() - (if @airborne is none { 0 } else { 1 })

pub live prizes_within_reach: List<Prize> = if @is_shown {
  []
} else {
  prizes_between(@best_finish, place.fair?.night.most_tosses())
}

// The game is always of the round that was dealt, and a hoop is never both in the air and down.
tested claim @game.puzzle == place.dealt.puzzle
tested claim if @airborne is some(flying) { @game.lying.spot(flying.hoop) is none }

// The hoop that's drawn in the air is the one that the game has counted, and is waiting for.
tested claim @airborne?.hoop == @game.in_air

// Between the player's tosses, coming back would show just what's on show now.
tested claim if @airborne is none and not @is_shown {
  @game == place.game() and @chosen == place.chosen
}

fn first_message(address: Address) -> Text {
  if place.name is :round(_) and address.stall is some(asked) {
    "{words.refusal(StallName.from_text(asked))} {welcome()}"
  } else {
    welcome()
  }
}

// Opens the page afresh, from what the browser keeps now.
fn open_again(address: Address) {
  scores.read_again()
  place.open_afresh(place_at(address))
  arrive()
  @message = first_message(address)
}

task recover_from_force_quit {
  if await backup.restore() { open_again(@first_address else Address.current()) }
}

fn arrive() {
  show_answer.stop()
  @first_address = none
  set_out()
}

fn go_to(name: PlaceName) {
  place.go_to(name)
  arrive()
}

pub fn open_round(round: Round) { go_to(:round(round)) }

pub fn open_night() {
  if place.is_night { _ = catch_up() } else { go_to(:night) }
}

// Opens a stall of the night whose closing card is on show.
pub fn practice(stall: StallNumber) {
  if catch_up() { return }
  if place.fair is some(fair) and fair.night.is_over() {
    go_to(:practice(StallName { night: fair.night.number, stall }))
  } else {
    panic("a night's stalls are practiced only once it's over")
  }
}

pub fn start_over() {
  show_answer.stop()
  clear_floor()
}

fn clear_floor() {
  place.start_over()
  set_out()
}

fn set_out() {
  toss.stop()
  ask_to_walk_on.stop()
  @is_shown = false
  @airborne = none
  drop_tried_aims()
  @game = place.game()
  @chosen = place.chosen
  @message = welcome()
  @times_set_out += 1
}

fn welcome() -> Text {
  if place.fair is some(fair) {
    words.night_welcome(fair.night)
  } else {
    words.welcome(@game, place.dealt.breeze)
  }
}

// Gives false if the picture was out of date, and then only brings it up to date.
fn make(press: Press) -> Bool {
  missed = place.press(press)
  show(missed)
  missed == :nothing
}

// Gives true if the picture was out of date.
fn catch_up() -> Bool {
  missed = place.catch_up()
  show(missed)
  missed != :nothing
}

// Another tab's aiming doesn't cut short a toss or a question here, but its moves do.
fn show(missed: Missed) {
  match missed {
    :nothing => {}
    :aiming => if @airborne is none { @chosen = place.chosen }
    :moves => set_out()
  }
}

live other_tabs = storage.watch(Folder.fair.prefix, on.outside_change: { _ = catch_up() })

// A tab that the browser has put to sleep hears nothing.
task catch_up_when_seen {
  run while tab.visible

  _ = catch_up()
}

// Back and Forward bring a page to life just as it was left, and its round may have moved on since.
task pick_up_go_on_return {
  loop {
    await Window.wait_for(["pagehide"])
    await Window.wait_for(["pageshow"])
    if place.name is :round(round) { open_round(round) }
  }
}

task keep_place_in_address {
  restart on place.name

  address.point_to(place.name)
}

// A hoop that lands well gives way to the next, but a player who has picked up another keeps it.
pub fn choose(hoop: Hoop) {
  @chosen = hoop
  if @is_shown { return }
  _ = make(:pick(if @game.in_air == hoop { place.game().hoop_after(hoop) } else { hoop }))
}

pub fn set_aim(new_aim: Aim, may_scroll: Bool = false) {
  if @is_shown { return }
  if may_scroll { @tried_aims[Int(@chosen)] = new_aim } else { keep_aim(@chosen, new_aim) }
}

pub fn keep_tried_aims() {
  for hoop in Hoop.all {
    if @tried_aims[Int(hoop)] is some(tried) { keep_aim(hoop, tried) }
  }
}

pub fn drop_tried_aims() { @tried_aims = [none; 3] }

fn keep_aim(hoop: Hoop, new_aim: Aim) {
  @tried_aims[Int(hoop)] = none
  _ = make(:aim(hoop, new_aim))
}

pub action toss() {
  skip if running

  if not @can_toss or not make(:move(:toss(@chosen, @aim))) { return }
  await throw(@chosen, @aim)
  @chosen = place.chosen
}

// A won go ends once its card can be seen, whether it was won just now or picked up already won.
task end_won_go {
  run while tab.visible
  restart on @times_set_out, @is_won

  if @is_shown or not @game.is_won() { return }
  :round(round) = place.name else return
  place.end_go()
  record_win(round, @game)
}

pub fn hint() {
  if not @can_hint or not make(:move(:hint(@chosen))) { return }
  @game.buy_hint(@chosen)
  @message = "The band shows where the stallholder's {@chosen.name} hoop lay. That cost a toss."
}

pub action ask_to_walk_on() {
  skip if running

  if not @can_toss or catch_up() { return }
  is_sure = await dialog.confirm(
    "Are you sure you want to walk on?",
    detail: "You'll give up this stall for good, with no prize.",
    accept: "Give it up",
    decline: "Keep playing",
    is_destructive: true,
  )

  pause.begin()
  if is_sure { move_on(:move(:walk_on)) }
}

pub fn next_stall() { move_on(:move(:next_stall)) }
pub fn next_night() { move_on(:next_night) }

fn move_on(press: Press) {
  if make(press) { set_out() }
}

// Plays the three tosses that the labels were dealt from.
pub action show_answer() {
  skip if running

  clear_floor()
  @is_shown = true
  for hoop in Hoop.all {
    @chosen = hoop
    await throw(hoop, place.dealt.aims[Int(hoop)])
    await sleep(400ms)
  }
}

fn throw(hoop: Hoop, thrown: Aim) {
  flight = fly(thrown, place.dealt.breeze, @game.puzzle.spots())
  sound.wake()
  @game.launch(hoop)
  @message = "{hoop.title} is in the air…"
  await play_back(hoop, flight)
  @game.land(hoop, flight.end())
  @message = words.toss_report(hoop, flight, @game)
  if @game.is_won() { sound.fanfare() } else if @game.is_placed_well(hoop) { sound.chime() }
}

pub fn record_win(won: Round, finished: Game) {
  proved require finished.is_won()
  proved require not @is_shown and place.name == :round(won)

  scores.record(won, finished.tosses)
}

fn play_back(hoop: Hoop, flight: Flight) {
  @airborne = Airborne { hoop, pose: flight.pose_at(0.0) }
  var seconds = 0.0
  var last_frame = await Window.next_frame()
  while seconds < flight.seconds() {
    now = await Window.next_frame()

    // A hidden tab gets no frames, so a long gap counts as a short one.
    later = seconds + min(now - last_frame, 100.0) / 1000.0
    if flight.loudest_knock(seconds, later) is some(knock) { sound.knock(knock) }
    seconds = later
    last_frame = now
    @airborne = Airborne { hoop, pose: flight.pose_at(seconds) }
  }

  @airborne = none
}
