// The panel where the player picks a hoop, sets its aim and tosses it.
import icons { Icon }
import ./aim { Aim, highest_arc, lowest_arc, widest_direction }
import ./aiming { aiming_pointer }
import ./hoops { Hoop }
import ./play
import ./stage
import ./words { direction_words }

pub view Controls() {
  live pointer = aiming_pointer()

  <section class="controls hoop-{stage.chosen.name}" aria-label="Your toss">
    <div class="rack" role="group" aria-label="Hoop">
      for hoop in Hoop.all { <HoopButton hoop={hoop}/> }
    </div>
    <Slider
      name="Direction"
      low={-widest_direction}
      high={widest_direction}
      setting={aiming.aim.direction}
      reading={direction_words(aiming.aim)}
      pointer={@pointer}
      on.set={@pointer.move_to(Aim { ..aiming.aim, direction: value })}
    />
    <Slider
      name="Arc"
      low={lowest_arc}
      high={highest_arc}
      setting={aiming.aim.arc}
      reading="{aiming.aim.arc}°"
      pointer={@pointer}
      on.set={@pointer.move_to(Aim { ..aiming.aim, arc: value })}
    />
    <Slider
      name="Strength"
      low={0}
      high={100}
      setting={aiming.aim.strength}
      reading="{aiming.aim.strength}%"
      pointer={@pointer}
      on.set={@pointer.move_to(Aim { ..aiming.aim, strength: value })}
    />
    // This isn't `disabled` during a toss, since it would lose the keyboard's focus each time.
    <button id="toss" aria-disabled={not play.can_toss} on.click={play.toss()}>
      "Toss {stage.chosen.name}"
      if stage.game.lying.spot(stage.chosen) is not none { " again" }
    </button>
  </section>
}

view HoopButton(hoop: Hoop) {
  <button
    class="hoop-{hoop.name}"
    aria-label="{hoop.title} hoop"
    aria-pressed={stage.chosen == hoop}
    on.click={play.choose(hoop)}
  >
    <span class="ring">
      if stage.game.is_placed_well(hoop) {
        <Icon class="right" name={icons.check}/>
      } else if stage.game.lying.spot(hoop) is not none {
        <Icon class="wrong" name={icons.x}/>
      }
    </span>
    {hoop.title}
  </button>
}

view Slider(
  name: Str,
  low: Int,
  high: Int,
  setting: Int,
  reading: Str,
  pointer: aiming_pointer,
  on.set: Int,
) {
  // The browser's own slider would stay where the finger put it, so a scroll gets a new one.
  var scrolls = 0

  <div class="slider">
    <span aria-hidden="true">{name}</span>
    <input
      key={@scrolls}
      type="range"
      min={low}
      max={high}
      aria-label={name}
      aria-valuetext={reading}
      value={setting}
      on.input={on.set(value.clamp(low, high))}
      on.pointerdown={pointer.press(event)}
      on.pointerup={pointer.lift()}
      on.pointercancel={
        pointer.cancel()
        @scrolls += 1
      }
    />
    <span class="reading">{reading}</span>
  </div>
}
