// Setting the picked hoop's aim, by a key, a mouse or a finger.
//
// A key's or a mouse's aim is kept at once. A finger or a pen may turn out to be scrolling the
// page, which the browser only says later, by canceling it. So its aim is only tried: it shows, and
// a toss goes by it, but it isn't kept until the finger lifts. It's dropped if the finger is
// canceled, or if the stage is set out again.
import ./aim { Aim }
import ./camera { Camera }
import ./hoops { Hoop }
import ./place
import ./play
import ./stage
import ./stallholder

// These are in the order of Hoop.all, since another hoop can be picked while a finger is down.
var tried_aims: [Aim?; 3] = [none; 3]

pub live aim = if stallholder.has_taken_over {
  place.dealt.aims[Int(stage.chosen)]
} else {
  @tried_aims[Int(stage.chosen)] else place.aims[Int(stage.chosen)]
}

pub fn set_aim(new_aim: Aim) {
  if not stallholder.has_taken_over { keep(stage.chosen, new_aim) }
}

fn try_aim(new_aim: Aim) {
  if not stallholder.has_taken_over { @tried_aims[Int(stage.chosen)] = new_aim }
}

fn keep(hoop: Hoop, new_aim: Aim) {
  @tried_aims[Int(hoop)] = none
  play.keep_aim(hoop, new_aim)
}

pub fn drop_tried_aims() { @tried_aims = [none; 3] }

data Down { id: Int, may_scroll: Bool }

// Follows the pointer on a picture, or on the sliders, from when it's pressed until it's gone.
pub helper aiming_pointer() {
  var down: Down? = none

  pub fn press(event: PointerEvent) {
    @down = Down { id: event.id, may_scroll: event.touch or event.pen }
  }

  pub fn made(event: PointerEvent) -> Bool { @down?.id == event.id }

  pub fn move_to(new_aim: Aim) {
    if @down?.may_scroll == true { try_aim(new_aim) } else { set_aim(new_aim) }
  }

  pub fn lift() {
    @down = none
    for hoop in Hoop.all {
      if @tried_aims[Int(hoop)] is some(tried) { keep(hoop, tried) }
    }
  }

  pub fn cancel() {
    @down = none
    drop_tried_aims()
  }
}

// A picture of the stall, on which a drag aims at the floor under the pointer.
pub view AimingPicture(camera: Camera, children: view(), ...svg) {
  live pointer = aiming_pointer()

  // A drag doesn't carry over to another hoop.
  var dragged: Hoop? = none

  fn begin(event: PointerEvent) {
    if event.button != 0 or not play.can_toss { return }
    @pointer.press(event)
    @dragged = stage.chosen
    follow(event)
  }

  fn follow(event: PointerEvent) {
    if not @pointer.made(event) or @dragged != stage.chosen { return }
    @pointer.move_to(@aim.toward(camera.floor_at(event.x / event.width, event.y / event.height)))
  }

  <svg
    viewBox={camera.view_box()}
    role="img"
    class.can-aim={play.can_toss}
    on.pointerdown={begin(event)}
    on.pointermove={follow(event)}
    on.pointerup={if @pointer.made(event) { @pointer.lift() }}
    on.pointercancel={@pointer.cancel()}
    ...
  >
    children()
  </svg>
}
