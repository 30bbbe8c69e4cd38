// The lamps on the counter, of which one lights for each bottle that's satisfied.
import ./game { Game }
import ./puzzle { bottle_count }

pub view Scoreboard(game: Game) {
  <g class="scoreboard" transform="translate(490 1026)">
    <rect x="-172" y="-22" width="344" height="44" rx="22"/>
    for lamp in 0..bottle_count {
      <circle class="lamp" class.lit={lamp < game.satisfied_count()} cx={lamp * 37 - 148} r="13"/>
    }
    <text y="62">{game.tosses.with_noun("toss", "tosses")}</text>
  </g>
}
