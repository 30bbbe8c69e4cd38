// The card that appears over the awning when a round is won. It leaves the hoops in view.
import ./dealer { Round }
import ./hoops { Hoop }
import ./play
import ./prize_art { PrizeIcon }
import ./prizes { prize_for }

pub view Finish() {
  live prize = prize_for(play.game.tosses)

  <Confetti/>
  <section class="finish" aria-label="Result">
    <PrizeIcon class="prize" prize={@prize}/>
    <div class="words">
      <h2>"All nine!"</h2>
      <p>"{play.game.tosses} tosses win the {@prize.title}."</p>
    </div>
    if Round.of(play.round + 1) is some(next) {
      <button class="primary" autofocus on.click={play.open_round(next)}>"Next round"</button>
    }
  </section>
}

pub view Shown() {
  <section class="finish" aria-label="Result">
    <div class="words">
      <h2>"Like that!"</h2>
      <p>"There's no prize for watching."</p>
    </div>
    <button class="primary" autofocus on.click={play.start_over()}>"My turn"</button>
  </section>
}

// The pieces are scattered by multiples that share no pattern, since a view can't be random.
view Confetti() {
  <div class="confetti" aria-hidden="true">
    for piece in 0..54 {
      <i
        class="hoop-{Hoop.all[piece % 3].name}"
        style.left="{piece * 37 % 100}%"
        style.animation-delay="{piece * 271 % 900}ms"
        style.animation-duration="{1500 + piece * 419 % 1100}ms"
      ></i>
    }
  </div>
}
