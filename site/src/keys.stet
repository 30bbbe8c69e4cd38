// Playing from the keyboard.
import widgets/shortcuts { Command }
import ./aiming
import ./hoops { Hoop }
import ./play
import ./stage

pub type Shortcut = choose(Hoop) | turn(Int) | lift(Int) | push(Int) | toss

pub const commands: List<Command<Shortcut>> = [
  Command { id: :choose(:red), label: "Red hoop", keys: "1" },
  Command { id: :choose(:yellow), label: "Yellow hoop", keys: "2" },
  Command { id: :choose(:blue), label: "Blue hoop", keys: "3" },
  Command { id: :toss, label: "Toss", keys: "space" },
  Command { id: :turn(-1), label: "Aim left", keys: "left" },
  Command { id: :turn(1), label: "Aim right", keys: "right" },
  Command { id: :push(1), label: "Stronger", keys: "up" },
  Command { id: :push(-1), label: "Weaker", keys: "down" },
  Command { id: :lift(1), label: "Higher arc", keys: "w" },
  Command { id: :lift(-1), label: "Lower arc", keys: "s" },
]

var listener = shortcuts.Listener()

pub fn press(event: KeyEvent) {
  if is_for_focused_control(event.key) { return }
  shortcut = @listener.press(event, commands) else return
  match shortcut {
    :choose(hoop) => play.choose(hoop)
    :turn(direction) => aiming.set_aim(aiming.aim.nudged(direction: direction))
    :lift(arc) => aiming.set_aim(aiming.aim.nudged(arc: arc))
    :push(strength) => aiming.set_aim(aiming.aim.nudged(strength: strength))
    :toss => if not event.repeat { play.toss() }
  }

  // Whoever aims with the keys will toss with Space, which the last button that they used would
  // take.
  if not stage.has_card and has_match("button:focus") { Window.focus("toss") }
}

// A button keeps Space, and a slider keeps the arrows.
fn is_for_focused_control(key: Str) -> Bool {
  if key == " " { return has_match("button:focus") }
  key.starts_with("Arrow") and has_match("input:focus")
}

fn has_match(selector: Str) -> Bool { not Window.find(selector, "id").is_empty() }
