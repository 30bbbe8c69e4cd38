// A go and its keeping, as a Fair is a night and its keeping. There's no purse here. A numbered
// round's go is kept, and that of a stall that's being practiced isn't.
import ./address { PlaceName }
import ./dealer { Deal, Round, deal }
import ./game { Game }
import ./go { Go }
import ./kept_goes
import ./press { Press }
import ./scores
import ./stall_name { StallName }

pub type FreePlay {
  pub readonly name: PlaceName,
  pub readonly dealt: Deal,
  pub readonly go: Go,
  // The controls still move behind the result card, but that go is no longer kept.
  has_ended: Bool = false,
}

pub fn FreePlay.at_round(round: Round) -> FreePlay {
  FreePlay { name: :round(round), dealt: deal(round), go: kept_goes.load(round) }
}

pub fn FreePlay.at_stall(stall: StallName) -> FreePlay {
  FreePlay { name: :practice(stall), dealt: stall.deal(), go: Go() }
}

pub fn FreePlay.game(self) -> Game { @go.game(@dealt) }

pub fn FreePlay.press(edit self, press: Press) {
  var changed = @go
  match press {
    :move(:toss(hoop, aim)) => {
      changed.aims[Int(hoop)] = aim
      changed.toss(hoop)
      changed.chosen = changed.game(@dealt).hoop_after(hoop)
    }
    :move(:hint(hoop)) => changed.buy_hint(hoop)
    :aim(hoop, aim) => changed.aims[Int(hoop)] = aim
    :pick(hoop) => changed.chosen = hoop
    :move(:walk_on | :next_stall) | :next_night => panic("only a night can be moved on")
  }

  @keep(changed)
}

// The aims are kept, so that what was learned from one go isn't lost to the next.
pub fn FreePlay.start_over(edit self) {
  @has_ended = false
  @keep(Go(aims: @go.aims))
}

// Only a change is saved, since another tab may have a later go.
fn FreePlay.keep(edit self, take changed: Go) {
  claim before kept_goes.save(round, _) { old @name == :round(round) }

  if @name is :round(round) and changed != @go and not @has_ended { kept_goes.save(round, changed) }

  @go = changed
}

pub fn FreePlay.end(edit self) {
  claim before kept_goes.forget(round, _) { old @name == :round(round) }

  @has_ended = true
  if @name is :round(round) { kept_goes.forget(round, @go) }
}

pub fn FreePlay.record_score(self, round: Round, tosses: Int) {
  proved require @name == :round(round)

  scores.record(round, tosses)
}
