// What the player can do. A night takes all of these, and a go all but those that leave a stall or
// a night.
import ./aim { Aim }
import ./hoops { Hoop }
import ./night { Move }

pub type Press = move(Move) | aim(Hoop, Aim) | pick(Hoop) | next_night
