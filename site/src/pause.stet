// A card or a question goes as soon as it's answered, so the second half of a double press would
// land on whatever was behind it. For a moment the page hears no click, tap, Space or Enter.
import browser

// A finger moves a slider even if its press is dropped, so meanwhile app.css keeps it off them all.
pub live is_on = begin.running

pub action begin() {
  restart if running

  await sleep(500ms)
}

// These hear each press before the page's own handlers do, so none of those has to ask.
task drop_presses {
  window.on_pointerdown(event => drop(event), capture: true)
  window.on_mousedown(event => drop(event), capture: true)
  window.on_click(event => drop(event), capture: true)
  window.on_keydown(event => if event.key is " " | "Enter" { drop(event) }, capture: true)
}

fn drop(event: Event) {
  if not @is_on { return }
  event.stop_propagation()
  event.prevent_default()
}
