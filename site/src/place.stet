// Where the player is, and what they've done there. This is the true go or night, in which a toss
// is over as soon as it's made. The rest of the page makes the same presses in either.
import ./address { Address, PlaceName, place_at, round_at }
import ./aim { Aim }
import ./fair { Fair }
import ./free_play { FreePlay }
import ./game { Game }
import ./go { Go }
import ./hoops { Hoop }
import ./kept_goes
import ./night { Night }
import ./press { Press }
import ./saves

type Place = free(FreePlay) | night(Fair)

spec fn is_round(place: Place) -> Bool { place is :free(free) and free.name is :round(_) }

var place = opened(place_at(Address.current()))

// The night waits here only while the player is elsewhere, since the browser may not have kept it.
var night_set_aside: Fair? = none

// The row of rounds stays at this one while the player is at a stall.
pub var latest_round = round_at(Address.current())

pub live name: PlaceName = if @place is :free(free) { free.name } else { :night }
pub live is_night = @name is :night
pub live fair: Fair? = if @place is :night(fair) { fair } else { none }

pub live (dealt, aims, chosen) = match @place {
  :free(free) => (free.dealt, free.go.aims, free.go.chosen)
  :night(fair) => (fair.night.dealt, fair.night.aims, fair.night.chosen)
}

// A go works this out by flying its hoops again, so it's too slow to follow a drag.
pub fn game() -> Game {
  match @place {
    :free(free) => free.game()
    :night(fair) => fair.night.game
  }
}

fn opened(name: PlaceName) -> Place {
  match name {
    :round(round) => :free(FreePlay.at_round(round))
    :practice(stall) => :free(FreePlay.at_stall(stall))
    :night => :night(Fair.open())
  }
}

pub fn go_to(name: PlaceName) {
  known = @fair else @night_set_aside
  if name is :night and known is some(fair) {
    @place = :night(fair)
    @night_set_aside = none
    _ = catch_up()
  } else {
    open_afresh(name)
    @night_set_aside = known
  }
}

// Goes by what the browser keeps now, and forgets any night that this tab had.
pub fn open_afresh(name: PlaceName) {
  @place = opened(name)
  @night_set_aside = none
  if name is :round(round) { @latest_round = round }
  save_night()

  // What's opened may have been saved by another tab, or by a later page before Back was pressed.
  saves.note_change()
}

// The page may open in a night, which a var's first value can't save.
task save_first_night { save_night() }

fn save_night() {
  if edit @place is :night(fair) { fair.save() }
}

// What other tabs had done in the night that this one didn't know of.
pub type Missed = nothing | aiming | moves

fn missed_between(known: Night, found: Night) -> Missed {
  if found.number == known.number and found.moves == known.moves { :aiming } else { :moves }
}

// A toss has its own way in, so that app.stet can say who may make one.
pub fn toss(hoop: Hoop, aim: Aim) -> Missed { @place.make(:move(:toss(hoop, aim))) }

pub fn press(press: Press) -> Missed {
  proved require press is not :move(:toss(_, _))
  claim Go.toss never called

  @place.make(press)
}

// If this tab has missed anything, the press only catches up.
fn Place.make(edit self, press: Press) -> Missed {
  claim if kept_goes.save called { is_round(old self) }

  match edit self {
    :free(free) => free.press(press)
    :night(fair) => {
      known = fair.night
      if not fair.press(press) { return missed_between(known, fair.night) }
    }
  }

  :nothing
}

pub fn catch_up() -> Missed {
  if edit @place is :night(fair) {
    known = fair.night
    if fair.catch_up() { return missed_between(known, fair.night) }
  }

  :nothing
}

pub fn start_over() { @place.start_over() }

fn Place.start_over(edit self) {
  claim if kept_goes.save called { is_round(old self) }

  :free(free) = edit self else panic("a night's stall never starts over")
  free.start_over()
}

// A night gives its own prizes, as its tosses are made.
pub fn end_go(tosses: Int) {
  @place.end_go()
  if @place is :free(free) and free.name is :round(round) { free.record_score(round, tosses) }
}

fn Place.end_go(edit self) {
  claim if kept_goes.forget called { is_round(old self) }

  if edit self is :free(free) { free.end() }
}
