// The card that appears over the awning when a round or a stall is won, or a night is over. All but
// the last leave the hoops in view.
import ./dealer { Round, StallNumber, last_stall }
import ./fair { Fair }
import ./hoops { Hoop }
import ./night { Night }
import ./pause
import ./place
import ./play
import ./prize_art { PrizeIcon }
import ./prizes { prize_for }
import ./stage
import ./stallholder
import ./travel
import ./words

pub view Card() {
  if stage.is_won and not stallholder.has_taken_over { <Confetti/> }
  if stage.is_night_over and place.fair is some(fair) {
    <Closing key={fair.night.number} fair={fair}/>
  } else if stallholder.has_taken_over {
    <Shown/>
  } else {
    <Finish/>
  }
}

view Finish() {
  live prize = prize_for(stage.game.tosses)

  <section class="finish" aria-label="Result">
    <PrizeIcon class="prize" prize={@prize}/>
    <div class="words">
      <h2>"All nine!"</h2>
      <p>"{stage.game.tosses} tosses win the {@prize.title}."</p>
      if place.is_night { <p>"It's worth {words.tickets(@prize.tickets)}."</p> }
    </div>
    match place.name {
      :night => {
        <CardButton class="primary" autofocus on.press={play.next_stall()}>"Next stall"</CardButton>
      }
      :practice(_) => {
        <CardButton class="primary" autofocus on.press={travel.open_night()}>
          "Back to the fair"
        </CardButton>
      }
      :round(round) => if Round.of(round + 1) is some(next) {
        <CardButton class="primary" autofocus on.press={travel.open_round(next)}>
          "Next round"
        </CardButton>
      }
    }
  </section>
}

// The card takes the focus in place of a button, since the player may still be tossing with Space.
view Closing(fair: Fair) {
  live night = fair.night

  <section class="finish closing" aria-label="Result" tabindex="-1" autofocus>
    <div class="words">
      <h2>"Night {@night.number} is over"</h2>
      <p>{words.closing(@night)}</p>
    </div>
    <CardButton class="primary" on.press={play.next_night()}>"Next night"</CardButton>
    <ol aria-label="Each stall's prize">
      for stall in 1..=last_stall {
        <li><StallButton night={@night} stall={stall}/></li>
      }
    </ol>
    <p>"Press a stall to practice it."</p>
    <p class="total">{words.score(@night.tickets(), @night.purse)}</p>
    if fair.best is some(best) {
      <p class="best">
        "Your best is night {best.number}: {words.score(best.tickets, best.tosses_left)}."
      </p>
    }
  </section>
}

view StallButton(night: Night, stall: StallNumber) {
  live prize = night.prizes.get(stall - 1) else none
  live result = @prize?.title else (if stall > night.stall { "not reached" } else { "no prize" })

  <CardButton aria-label="Practice stall {stall}, {@result}" on.press={travel.practice(stall)}>
    if @prize is some(prize) {
      <PrizeIcon class="prize" prize={prize}/>
    } else {
      <span class="blank"></span>
    }
    {@result}
  </CardButton>
}

view Shown() {
  <section class="finish" aria-label="Result">
    <div class="words">
      <h2>"Like that!"</h2>
      <p>"There's no prize for watching."</p>
    </div>
    <CardButton class="primary" autofocus on.press={play.start_over()}>"My turn"</CardButton>
  </section>
}

view CardButton(on.press, children: view(), ...button) {
  <button
    on.click={
      pause.begin()
      on.press()
    }
    ...
  >
    children()
  </button>
}

// The pieces are scattered by multiples that share no pattern, since a view can't be random.
view Confetti() {
  <div class="confetti" aria-hidden="true">
    for piece in 0..54 {
      <i
        class="hoop-{Hoop.all[piece % 3].name}"
        style.left="{piece * 37 % 100}%"
        style.animation-delay="{piece * 271 % 900}ms"
        style.animation-duration="{1500 + piece * 419 % 1100}ms"
      ></i>
    }
  </div>
}
