// The card that comes down over the awning when a round is won. It leaves the hoops in view.
import ./dealer { Round }
import ./play

pub view Finish() {
  <section class="finish" aria-label="Result">
    <div class="words">
      <h2>"All nine!"</h2>
      <p>"That took {play.game.tosses} tosses."</p>
    </div>
    if Round.of(play.round + 1) is some(next) {
      <button class="primary" autofocus on.click={play.open_round(next)}>"Next round"</button>
    }
  </section>
}
