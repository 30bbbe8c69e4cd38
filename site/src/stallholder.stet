// "Show me": the stallholder plays on the stage, and never touches the player's go.
import ./hoops { Hoop }
import ./place
import ./stage

// While this is so there's no prize to win, and the sliders show the stallholder's aim.
pub var has_taken_over = false

// Plays the three tosses that the labels were dealt from.
pub action show_answer() {
  skip if running

  @has_taken_over = true
  for hoop in Hoop.all {
    stage.choose(hoop)
    await stage.throw(hoop, place.dealt.aims[Int(hoop)])
    await sleep(400ms)
  }
}

pub fn step_aside() {
  show_answer.stop()
  @has_taken_over = false
}
