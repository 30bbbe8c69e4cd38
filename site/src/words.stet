// The sentences that the page says about a game.
import ./aim { Aim }
import ./dealer { last_stall }
import ./flight { Breeze, Flight }
import ./game { Game, Slips }
import ./hoops { Arrangement, Hoop, Label }
import ./night { Night }
import ./puzzle { Bottle }
import ./stall_name { StallName }

pub fn opening(breeze: Breeze) -> Text {
  goal = "Land each hoop around just the bottles that wear its dot."
  if breeze == 0 { return "{goal} Drag on the floor to aim." }
  "{goal} To allow for the breeze, aim a little to the {side_word(-breeze)}."
}

// What's said as a round opens.
pub fn welcome(game: Game, breeze: Breeze) -> Text {
  if game.tosses == 0 { return opening(breeze) }
  if game.is_won() {
    return "Your go has been picked up again, and every bottle is satisfied!"
  }

  "Your go has been picked up again, with {game.tosses.with_noun("toss", "tosses")} so far."
}

pub fn night_welcome(night: Night) -> Text {
  if night.is_over() { return "Night {night.number} is over." }
  if night.game.tosses == 0 { return "Stall {night.stall}. {opening(night.dealt.breeze)}" }
  "Your night has been picked up again, with {night.purse.with_noun("toss", "tosses")} in the purse."
}

// Why the stall in an address wasn't opened.
pub fn refusal(asked: StallName?) -> Text {
  stall = asked else return "There's no such stall."
  "You can't practice that stall until night {stall.night} is over in this browser."
}

pub fn tickets(count: Int) -> Text { count.with_noun("ticket", "tickets") }

pub fn score(won: Int, left: Int) -> Text {
  "{tickets(won)}, with {left.with_noun("toss", "tosses")} left"
}

// Why a night is over.
pub fn closing(night: Night) -> Text {
  if night.prizes.size == last_stall { return "That was the last stall." }
  if night.prizes.size == night.stall { return "The purse can't pay for another stall." }
  "The purse can't pay for the hoops that aren't right yet."
}

pub fn breeze_words(breeze: Breeze) -> Text {
  if breeze == 0 { return "No breeze" }
  "{["Light", "Fresh", "Strong"][breeze.abs() - 1]} breeze to the {side_word(breeze)}"
}

fn side_word(toward: Int) -> Str {
  if toward < 0 { "left" } else { "right" }
}

// Such as "red and blue", or "no hoop".
pub fn label_words(label: Label) -> Text {
  match label.hoops() {
    [] => "no hoop"
    [only] => "{only.name} only"
    [first, second] => "{first.name} and {second.name}"
    else => "all three"
  }
}

pub fn bottle_words(bottle: Bottle, lying: Arrangement) -> Text {
  wants = "Wants {label_words(bottle.label)}"
  if bottle.verdict(lying) == :satisfied { return "{wants}, and is satisfied." }
  "{wants}, but is in {label_words(lying.around(bottle.spot))}."
}

pub fn toss_report(hoop: Hoop, flight: Flight, game: Game) -> Text {
  require game.lying.spot(hoop) is not none

  if game.is_won() {
    return "{hoop.title} {flight_words(flight)}, and every bottle is satisfied!"
  }

  "{hoop.title} {flight_words(flight)}. {slip_words(game.slips(hoop))}"
}

fn flight_words(flight: Flight) -> Text {
  if flight.was_wedged { return "got stuck, and sprang free" }
  if flight.knocks.any(knock => knock.surface is :neck(_)) { return "clipped a neck" }
  if flight.knocks.any(knock => knock.surface is :body(_)) { return "bounced off a bottle" }
  for knock in flight.knocks {
    if knock.surface is :wall(wall) { return "bounced off the {wall.title}" }
  }

  if flight.skid() > 60.0 { "skidded to a stop" } else { "dropped cleanly" }
}

fn slip_words(slips: Slips) -> Text {
  missed = "missed {slips.missed.with_noun("bottle", "bottles")} with its dot"
  caught = "caught {slips.caught.with_noun("bottle", "bottles")} without its dot"
  match (slips.missed, slips.caught) {
    (0, 0) => "It's around just the right bottles."
    (_, 0) => "It {missed}."
    (0, _) => "It {caught}."
    else => "It {missed}, and caught {slips.caught} without."
  }
}

pub fn direction_words(aim: Aim) -> Text {
  if aim.direction == 0 { return "straight" }
  "{aim.degrees().abs()}° {side_word(aim.direction)}"
}
