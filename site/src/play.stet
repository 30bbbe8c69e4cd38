// The player's presses at the stall. Each is made in the place, and then shown on the stage.
import tab
import widgets/dialog
import ./aim { Aim }
import ./aiming
import ./game { Game }
import ./hoops { Hoop }
import ./pause
import ./place { Missed }
import ./press { Press }
import ./prizes { Prize, prizes_between }
import ./stage
import ./stallholder

// The stage shows the player's own go or night, with every toss landed.
live is_settled = stage.airborne is none and not stallholder.has_taken_over

tested claim if @is_settled { stage.game == place.game() and stage.chosen == place.chosen }

pub live can_toss = @is_settled and not stage.has_card

pub live can_hint = @can_toss
  and (place.fair?.night.allows(:hint(stage.chosen)) else stage.game.has_hint_to_sell(stage.chosen))

// A hoop in the air has been counted already, and may yet land well.
live best_finish = stage.game.best_finish() - (if stage.airborne is none { 0 } else { 1 })

pub live prizes_within_reach: List<Prize> = if stallholder.has_taken_over {
  []
} else {
  prizes_between(@best_finish, place.fair?.night.most_tosses())
}

// Stops whatever is under way, and shows the place as it stands.
pub fn set_out() {
  toss.stop()
  ask_to_walk_on.stop()
  stallholder.step_aside()
  aiming.drop_tried_aims()
  stage.set_out()
}

// Makes any press but a toss. Gives false if the stage was out of date, and then only catches up.
fn make(press: Press) -> Bool {
  proved require press is not :move(:toss(_, _))

  not show_missed(place.press(press))
}

// Gives true if the stage was out of date.
pub fn catch_up() -> Bool { show_missed(place.catch_up()) }

// Gives true if there was anything to show. Another tab's aiming doesn't cut short a toss or a
// question here, but its moves do.
fn show_missed(missed: Missed) -> Bool {
  match missed {
    :nothing => return false
    :aiming => if stage.airborne is none { stage.choose(place.chosen) }
    :moves => set_out()
  }

  true
}

// A hoop that lands well gives way to the next, but a player who has picked up another keeps it.
pub fn choose(hoop: Hoop) {
  stage.choose(hoop)
  if stallholder.has_taken_over { return }
  _ = make(:pick(if stage.game.in_air == hoop { place.game().hoop_after(hoop) } else { hoop }))
}

pub fn keep_aim(hoop: Hoop, aim: Aim) { _ = make(:aim(hoop, aim)) }

pub action toss() {
  skip if running

  if not @can_toss or show_missed(place.toss(stage.chosen, aiming.aim)) { return }
  await stage.throw(stage.chosen, aiming.aim)
  stage.choose(place.chosen)
}

pub fn hint() {
  if @can_hint and make(:move(:hint(stage.chosen))) { stage.show_hint() }
}

pub fn start_over() {
  place.start_over()
  set_out()
}

pub fn show_me() {
  if stallholder.show_answer.running { return }
  start_over()
  stallholder.show_answer()
}

pub action ask_to_walk_on() {
  skip if running

  if not @can_toss or catch_up() { return }
  is_sure = await dialog.confirm(
    "Are you sure you want to walk on?",
    detail: "You'll give up this stall for good, with no prize.",
    accept: "Give it up",
    decline: "Keep playing",
    is_destructive: true,
  )

  pause.begin()
  if is_sure { move_on(:move(:walk_on)) }
}

pub fn next_stall() { move_on(:move(:next_stall)) }
pub fn next_night() { move_on(:next_night) }

fn move_on(press: Press) {
  proved require press is :move(:walk_on | :next_stall) | :next_night

  if make(press) { set_out() }
}

// A won go ends once its card can be seen, whether it was won just now or picked up already won.
task end_won_go {
  run while tab.visible
  restart on stage.times_set_out, stage.is_won

  game = stage.game
  if not stallholder.has_taken_over and game.is_won() { record_win(game) }
}

fn record_win(finished: Game) {
  proved require finished.is_won()
  proved require not stallholder.has_taken_over

  place.end_go(finished.tosses)
}
