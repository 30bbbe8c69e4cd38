// The round or the stall that's being played, and the hoop that's in the air.
import router
import storage
import tab
import widgets/dialog
import ./aim { Aim }
import ./backup
import ./dealer { Round, StallNumber, deal }
import ./fair { Fair, Press, has_ended }
import ./flight { Flight, Pose, fly }
import ./game { Game }
import ./go { Go }
import ./hoops { Hoop }
import ./kept_goes
import ./night { Night }
import ./pause
import ./prizes { Prize, prizes_between }
import ./scores
import ./sound
import ./stall_name { StallName }
import ./words

pub data Airborne { hoop: Hoop, pose: Pose }

data Address { round: Text?, stall: Text?, is_night: Bool }

// The address that the page was opened at, until the player goes elsewhere.
var first_address: Address? = current_address()

pub var round = round_at(current_address())

// The player is in the numbered round, or in the night, or is practicing a stall of a past night.
type Place = round | night(Fair) | practice(StallName)

var place = place_at(current_address())
pub live is_round = @place is :round
pub live practiced: StallName? = if @place is :practice(stall) { stall } else { none }

// The night, while the player is in it. It's set aside while they're elsewhere.
live fair: Fair? = if @place is :night(visit) { visit } else { none }
var fair_set_aside: Fair? = none
pub live is_night = @fair is not none
pub live is_unkept = @fair?.is_kept == false

// The night on show waits for a toss that's in the air, so that nothing gives its landing away.
var fair_before_toss: Fair? = none
pub live landed_fair = if @is_night and @airborne is not none { @fair_before_toss } else { @fair }

pub var dealt = @fair?.night.dealt else @practiced?.deal() else deal(@round)

// The player's own go, in which a toss is over as soon as it's made. The vars below are what's on
// show, which lags behind while a hoop is in the air, and may be the stallholder's.
var go = if @is_round { kept_goes.load(@round) } else { Go() }

pub var game = @fair?.night.game else @go.game(@dealt)
pub var chosen = @fair?.night.chosen else @go.chosen
pub var airborne: Airborne? = none

// This tells a go that's been set out again from the same one that was on show before.
var times_set_out = 0

// The stallholder has taken over this go, so it can't win a prize, and the sliders show their aim.
pub var is_shown = false
pub var message: Text = first_message(current_address())

// A finger may turn out to be scrolling, so until it lifts its aims are shown, but not kept.
var tried_aims: [Aim?; 3] = [none; 3]

live own_aim = @tried_aims[Int(@chosen)] else (@fair?.night.aims else @go.aims)[Int(@chosen)]
pub live aim = if @is_shown { @dealt.aims[Int(@chosen)] } else { @own_aim }
pub live is_won = @game.is_won()
pub live has_card = @is_won or (@landed_fair is some(fair) and fair.night.is_over())
pub live can_toss = @airborne is none and not @has_card and not @is_shown

pub live can_hint = @can_toss
  and (if @fair is some(fair) {
    fair.night.allows(:hint(@chosen))
  } else {
    @game.has_hint_to_sell(@chosen)
  })

// A toss comes out of the purse as it leaves the hand.
pub live purse: Int? = @fair?.night.purse

// A hoop in the air has been counted already, and may yet land well.
live best_finish = @game.best_finish() - (if @airborne is none { 0 } else { 1 })

pub live prizes_within_reach: List<Prize> = if @is_shown {
  []
} else {
  prizes_between(@best_finish, @fair?.night.most_tosses())
}

// The game is always of the round that was dealt, and a hoop is never both in the air and down.
tested claim @game.puzzle == @dealt.puzzle
tested claim if @airborne is some(flying) { @game.lying.spot(flying.hoop) is none }

// The hoop that's drawn in the air is the one that the game has counted, and is waiting for.
tested claim @airborne?.hoop == @game.in_air

// Between the player's tosses, coming back would show just what's on show now.
tested claim if @airborne is none and not @is_shown and not @is_night {
  @game == @go.game(@dealt) and @chosen == @go.chosen
}

tested claim if @airborne is none and @fair is some(fair) {
  @game == fair.night.game and @chosen == fair.night.chosen
}

fn current_address() -> Address {
  Address {
    round: router.query("round"),
    stall: router.query("stall"),
    is_night: router.query("night") is not none,
  }
}

fn Address.named_round(self) -> Round? {
  if @stall is not none { return none }
  Round.of(try (try @round).to_int())
}

fn round_at(address: Address) -> Round {
  address.named_round() else Round.of(scores.best.first_unwon()) else 1
}

fn place_at(address: Address) -> Place {
  claim if Fair.open called { result is :night(_) }

  // An address opens a stall only if its night has ended.
  claim if result is :practice(stall) { has_ended(stall.night) returned true }

  if address.stall is some(asked) {
    stall = StallName.from_text(asked) else return :round
    return if has_ended(stall.night) { :practice(stall) } else { :round }
  }

  if address.is_night { :night(Fair.open()) } else { :round }
}

fn first_message(address: Address) -> Text {
  if @is_round and address.stall is some(asked) {
    "{words.refusal(StallName.from_text(asked))} {welcome()}"
  } else {
    welcome()
  }
}

// Opens the page afresh, from what the browser keeps now.
fn open_again(address: Address) {
  scores.read_again()
  match place_at(address) {
    :round => open_round(round_at(address))
    :practice(name) => open_practice(name)
    :night(visit) => {
      leave_for(:night(visit))
      save_night()
      set_out_night()
    }
  }

  @fair_set_aside = none
  @message = first_message(address)
}

task recover_from_force_quit {
  if await backup.restore() { open_again(@first_address else current_address()) }
}

fn leave_for(take next: Place) {
  show_answer.stop()
  @first_address = none
  if @place is :night(visit) { @fair_set_aside = visit }
  @place = next
}

pub fn open_round(number: Round) {
  leave_for(:round)
  @round = number
  @dealt = deal(number)
  @go = kept_goes.load(number)
  set_out(@go.game(@dealt), @go.chosen)
}

pub fn open_night() {
  if @is_night {
    _ = catch_up()
    return
  }

  if @fair_set_aside.take() is some(visit) {
    leave_for(:night(visit))
    _ = catch_up()
  } else {
    leave_for(:night(Fair.open()))
    save_night()
  }

  set_out_night()
}

// The page may open in a night, which a var's first value can't save.
task save_first_night { save_night() }

fn save_night() {
  if edit @place is :night(visit) { visit.save() }
}

// Opens a stall of the night whose closing card is on show.
pub fn practice(stall: StallNumber) {
  if catch_up() { return }
  night = @fair?.night else panic("the player is in a night")
  if not night.is_over() { panic("a night's stalls are practiced only once it's over") }
  open_practice(StallName { night: night.number, stall })
}

fn open_practice(name: StallName) {
  leave_for(:practice(name))
  @dealt = name.deal()
  @go = Go()
  set_out(@go.game(@dealt), @go.chosen)
}

pub fn start_over() {
  show_answer.stop()
  clear_floor()
}

// The aims are kept, so that what was learned from one go isn't lost to the next.
fn clear_floor() {
  fresh = Go(aims: @go.aims)
  set_out(fresh.game(@dealt), fresh.chosen)
  keep(fresh)
}

fn set_out_night() {
  night = @fair?.night else panic("the player is in a night")
  @dealt = night.dealt
  set_out(night.game, night.chosen)
}

fn set_out(take resumed: Game, pick: Hoop) {
  toss.stop()
  ask_to_walk_on.stop()
  @is_shown = false
  @airborne = none
  drop_tried_aims()
  @game = resumed
  @chosen = pick
  @message = welcome()
  @times_set_out += 1
}

fn welcome() -> Text {
  if @fair is some(fair) {
    words.night_welcome(fair.night)
  } else {
    words.welcome(@game, @dealt.breeze)
  }
}

// Only a change is saved, since another tab may have a later go. The controls still move behind the
// result card, but that go is over.
fn keep(take changed: Go) {
  claim if kept_goes.save called { old @place is :round }

  if @is_night { panic("a night never changes a round's go") }
  if @is_round and changed != @go and not @is_won { kept_goes.save(@round, changed) }
  @go = changed
}

// Gives false if the picture was out of date, and then only brings it up to date.
fn press_at_fair(press: Press) -> Bool {
  :night(visit) = edit @place else panic("the player is in a night")
  shown = visit.night
  if visit.press(press) { return true }
  show_changes_since(shown)
  false
}

// Gives true if the picture was out of date.
fn catch_up() -> Bool {
  :night(visit) = edit @place else return false
  shown = visit.night
  if not visit.catch_up() { return false }
  show_changes_since(shown)
  true
}

// Another tab's aiming doesn't cut short a toss or a question here, but its moves do.
fn show_changes_since(shown: Night) {
  night = @fair?.night else panic("the player is in a night")
  if night.number != shown.number or night.moves != shown.moves { return set_out_night() }
  if @airborne is none { @chosen = night.chosen }
}

live other_tabs = storage.watch("fair/", on.outside_change: { _ = catch_up() })

// A tab that the browser has put to sleep hears nothing.
task catch_up_when_seen {
  run while tab.visible

  _ = catch_up()
}

// Back and Forward bring a page to life just as it was left, and its round may have moved on since.
task pick_up_go_on_return {
  loop {
    await Window.wait_for(["pagehide"])
    await Window.wait_for(["pageshow"])
    if @is_round { open_round(@round) }
  }
}

task keep_place_in_address {
  restart on @round, @is_night, @practiced

  match @place {
    :round => router.replace("?round={@round}")
    :night(_) => router.replace("?night")
    :practice(stall) => router.replace("?stall={stall.text()}")
  }
}

pub fn choose(hoop: Hoop) {
  @chosen = hoop
  if @fair is some(fair) {
    _ = press_at_fair(
      :pick(if @game.in_air == hoop { fair.night.game.hoop_after(hoop) } else { hoop })
    )
  } else if not @is_shown {
    keep_with_pick(@go, @game.in_air)
  }
}

// A hoop that lands well gives way to the next, but a player who has picked up another keeps it.
fn keep_with_pick(take changed: Go, in_air: Hoop?) {
  changed.chosen = if in_air == @chosen {
    changed.game(@dealt).hoop_after(@chosen)
  } else {
    @chosen
  }

  keep(changed)
}

pub fn set_aim(new_aim: Aim, may_scroll: Bool = false) {
  if @is_shown { return }
  if may_scroll { @tried_aims[Int(@chosen)] = new_aim } else { keep_aim(@chosen, new_aim) }
}

pub fn keep_tried_aims() {
  for hoop in Hoop.all {
    if @tried_aims[Int(hoop)] is some(tried) { keep_aim(hoop, tried) }
  }
}

pub fn drop_tried_aims() { @tried_aims = [none; 3] }

fn keep_aim(hoop: Hoop, new_aim: Aim) {
  @tried_aims[Int(hoop)] = none
  if @is_night {
    _ = press_at_fair(:aim(hoop, new_aim))
  } else {
    var changed = @go
    changed.aims[Int(hoop)] = new_aim
    keep(changed)
  }
}

pub action toss() {
  skip if running

  if not @can_toss { return }
  if @is_night {
    @fair_before_toss = @fair
    if not press_at_fair(:move(:toss(@chosen, @aim))) { return }
  } else {
    var changed = @go
    changed.aims[Int(@chosen)] = @aim
    changed.toss(@chosen)
    keep_with_pick(changed, @chosen)
  }

  await throw(@chosen, @aim)
  @chosen = @fair?.night.chosen else @go.chosen
}

// A won go ends once its card can be seen, whether it was won just now or picked up already won.
task end_won_go {
  run while tab.visible
  restart on @times_set_out, @is_won

  if @is_shown or not @is_round or not @game.is_won() { return }
  forget_go()
  record_win(@round, @game)
}

fn forget_go() {
  proved require @place is :round

  kept_goes.forget(@round, @go)
}

pub fn hint() {
  if not @can_hint { return }
  if @is_night {
    if not press_at_fair(:move(:hint(@chosen))) { return }
  } else {
    var changed = @go
    changed.buy_hint(@chosen)
    keep(changed)
  }

  @game.buy_hint(@chosen)
  @message = "The band shows where the stallholder's {@chosen.name} hoop lay. That cost a toss."
}

pub action ask_to_walk_on() {
  skip if running

  if not @can_toss or catch_up() { return }
  is_sure = await dialog.confirm(
    "Are you sure you want to walk on?",
    detail: "You'll give up this stall for good, with no prize.",
    accept: "Give it up",
    decline: "Keep playing",
    is_destructive: true,
  )

  pause.begin()
  if is_sure { move_on(:move(:walk_on)) }
}

pub fn next_stall() { move_on(:move(:next_stall)) }
pub fn next_night() { move_on(:next_night) }

fn move_on(press: Press) {
  if press_at_fair(press) { set_out_night() }
}

// Plays the three tosses that the labels were dealt from.
pub action show_answer() {
  skip if running

  clear_floor()
  @is_shown = true
  for hoop in Hoop.all {
    @chosen = hoop
    await throw(hoop, @dealt.aims[Int(hoop)])
    await sleep(400ms)
  }
}

fn throw(hoop: Hoop, thrown: Aim) {
  flight = fly(thrown, @dealt.breeze, @game.puzzle.spots())
  sound.wake()
  @game.launch(hoop)
  @message = "{hoop.title} is in the air…"
  await play_back(hoop, flight)
  @game.land(hoop, flight.end())
  @message = words.toss_report(hoop, flight, @game)
  if @game.is_won() { sound.fanfare() } else if @game.is_placed_well(hoop) { sound.chime() }
}

pub fn record_win(won: Round, finished: Game) {
  proved require finished.is_won()
  proved require not @is_shown and @place is :round

  scores.record(won, finished.tosses)
}

fn play_back(hoop: Hoop, flight: Flight) {
  @airborne = Airborne { hoop, pose: flight.pose_at(0.0) }
  var seconds = 0.0
  var last_frame = await Window.next_frame()
  while seconds < flight.seconds() {
    now = await Window.next_frame()

    // A hidden tab gets no frames, so a long gap counts as a short one.
    later = seconds + min(now - last_frame, 100.0) / 1000.0
    if flight.loudest_knock(seconds, later) is some(knock) { sound.knock(knock) }
    seconds = later
    last_frame = now
    @airborne = Airborne { hoop, pose: flight.pose_at(seconds) }
  }

  @airborne = none
}
