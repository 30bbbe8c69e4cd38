// The night that's under way, and the best one so far.
import ./aim { Aim }
import ./hoops { Hoop }
import ./night { Move, Night }
import ./outcome { Outcome, better }

pub type Press = move(Move) | aim(Hoop, Aim) | pick(Hoop) | next_night

pub type Fair { pub readonly night: Night, pub readonly best: Outcome? }

pub fn Fair.open() -> Fair { Fair { night: Night(1), best: none } }

pub fn Fair.press(edit self, press: Press) {
  match press {
    :move(move) => @night.make(move)
    :aim(hoop, aim) => @night.aims[Int(hoop)] = aim
    :pick(hoop) => @night.chosen = hoop
    :next_night => if @night.is_over() { @night = Night(@night.number + 1) }
  }

  @best = better(@best, Outcome.of_night(@night))
}
