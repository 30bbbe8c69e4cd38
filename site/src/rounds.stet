// The row of rounds to choose from, nine at a time.
import icons { Icon }
import ./dealer { Round, last_round }
import ./place
import ./prize_art { PrizeIcon }
import ./scores
import ./travel

const row_size = 9

fn first_in_row(round: Round) -> Int { (round - 1) / row_size * row_size + 1 }

fn is_open(round: Int) -> Bool { place.name is :round(open) and open == round }

pub view RoundPicker() {
  // Turning the row opens no round, so the go stays in view.
  var first = first_in_row(place.latest_round)

  task follow_round {
    restart on place.latest_round

    @first = first_in_row(place.latest_round)
  }

  fn go_to(number: Int) {
    if Round.of(number) is some(round) and not is_open(round) { travel.open_round(round) }
  }

  <nav aria-label="Rounds">
    <button
      class="turn"
      aria-label="Earlier rounds"
      disabled={@first == 1}
      on.click={@first -= row_size}
    >
      <Icon name={icons.chevron_left}/>
    </button>
    for round in @first..@first + row_size {
      prize = scores.best.prize(round)
      <button
        class="round"
        aria-label={
          if prize is some(won) { "Round {round}, {won.title} won" } else { "Round {round}" }
        }
        aria-current={is_open(round)}
        on.click={go_to(round)}
      >
        "{round}"
        if prize is some(won) { <PrizeIcon class="won" prize={won}/> }
      </button>
    }
    <button
      class="turn"
      aria-label="Later rounds"
      disabled={@first + row_size > last_round}
      on.click={@first += row_size}
    >
      <Icon name={icons.chevron_right}/>
    </button>
  </nav>
}
