// Aiming by dragging on a picture of the stall.
import ./aim { Aim }
import ./camera { Camera }
import ./hoops { Hoop }
import ./play

data Drag { pointer: Int, hoop: Hoop, aim_before: Aim }

pub view AimingPicture(camera: Camera, children: view(), ...svg) {
  var drag: Drag? = none

  fn is_dragging(event: PointerEvent) -> Bool {
    @drag is some(drag) and drag.pointer == event.id and drag.hoop == play.chosen
  }

  fn begin(event: PointerEvent) {
    if event.button != 0 or not play.can_toss { return }
    @drag = Drag { pointer: event.id, hoop: play.chosen, aim_before: play.aim }
    follow(event)
  }

  fn follow(event: PointerEvent) {
    if not is_dragging(event) { return }
    play.set_aim(play.aim.toward(camera.floor_at(event.x / event.width, event.y / event.height)))
  }

  // The browser cancels a touch that turns out to be a scroll, which wasn't meant as an aim.
  fn cancel(event: PointerEvent) {
    if is_dragging(event) and @drag is some(drag) { play.set_aim(drag.aim_before) }
    @drag = none
  }

  <svg
    viewBox={camera.view_box()}
    role="img"
    class.can-aim={play.can_toss}
    on.pointerdown={begin(event)}
    on.pointermove={follow(event)}
    on.pointerup={if @drag?.pointer == event.id { @drag = none }}
    on.pointercancel={cancel(event)}
    ...
  >
    children()
  </svg>
}
