// Aiming by dragging on a picture of the stall.
import ./camera { Camera }
import ./hoops { Hoop }
import ./play
import ./stage

data Drag { pointer: Int, hoop: Hoop }

// The browser cancels such a pointer once it turns out to be scrolling.
pub fn may_scroll(event: PointerEvent) -> Bool { event.touch or event.pen }

pub view AimingPicture(camera: Camera, children: view(), ...svg) {
  var drag: Drag? = none

  fn is_dragging(event: PointerEvent) -> Bool {
    @drag is some(drag) and drag.pointer == event.id and drag.hoop == stage.chosen
  }

  fn begin(event: PointerEvent) {
    if event.button != 0 or not play.can_toss { return }
    @drag = Drag { pointer: event.id, hoop: stage.chosen }
    follow(event)
  }

  fn follow(event: PointerEvent) {
    if not is_dragging(event) { return }
    target = camera.floor_at(event.x / event.width, event.y / event.height)
    play.set_aim(play.aim.toward(target), may_scroll: may_scroll(event))
  }

  fn lift(event: PointerEvent) {
    if @drag?.pointer != event.id { return }
    @drag = none
    play.keep_tried_aims()
  }

  fn cancel() {
    @drag = none
    play.drop_tried_aims()
  }

  <svg
    viewBox={camera.view_box()}
    role="img"
    class.can-aim={play.can_toss}
    on.pointerdown={begin(event)}
    on.pointermove={follow(event)}
    on.pointerup={lift(event)}
    on.pointercancel={cancel()}
    ...
  >
    children()
  </svg>
}
