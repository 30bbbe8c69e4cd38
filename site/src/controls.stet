// The panel where the player picks a hoop, sets its aim and tosses it.
import icons { Icon }
import ./aim { Aim, highest_arc, lowest_arc, widest_direction }
import ./aiming { may_scroll }
import ./hoops { Hoop }
import ./pause
import ./play
import ./stage
import ./words { direction_words }

// A slider moves as soon as a finger is on it, before it's known whether that will scroll.
var is_touched = false

fn set_aim(aim: Aim) { play.set_aim(aim, may_scroll: @is_touched) }

pub view Controls() {
  <section class="controls hoop-{stage.chosen.name}" aria-label="Your toss">
    <div class="rack" role="group" aria-label="Hoop">
      for hoop in Hoop.all { <HoopButton hoop={hoop}/> }
    </div>
    <Slider
      name="Direction"
      low={-widest_direction}
      high={widest_direction}
      setting={play.aim.direction}
      reading={direction_words(play.aim)}
      on.set={set_aim(Aim { ..play.aim, direction: value })}
    />
    <Slider
      name="Arc"
      low={lowest_arc}
      high={highest_arc}
      setting={play.aim.arc}
      reading="{play.aim.arc}°"
      on.set={set_aim(Aim { ..play.aim, arc: value })}
    />
    <Slider
      name="Strength"
      low={0}
      high={100}
      setting={play.aim.strength}
      reading="{play.aim.strength}%"
      on.set={set_aim(Aim { ..play.aim, strength: value })}
    />
    // This isn't `disabled` during a toss, since it would lose the keyboard's focus each time.
    <button id="toss" aria-disabled={not play.can_toss} on.click={play.toss()}>
      "Toss {stage.chosen.name}"
      if stage.game.lying.spot(stage.chosen) is not none { " again" }
    </button>
  </section>
}

view HoopButton(hoop: Hoop) {
  <button
    class="hoop-{hoop.name}"
    aria-label="{hoop.title} hoop"
    aria-pressed={stage.chosen == hoop}
    on.click={play.choose(hoop)}
  >
    <span class="ring">
      if stage.game.is_placed_well(hoop) {
        <Icon class="right" name={icons.check}/>
      } else if stage.game.lying.spot(hoop) is not none {
        <Icon class="wrong" name={icons.x}/>
      }
    </span>
    {hoop.title}
  </button>
}

view Slider(name: Str, low: Int, high: Int, setting: Int, reading: Str, on.set: Int) {
  // The browser's own slider would stay where the finger put it, so a scroll gets a new one.
  var scrolls = 0

  fn lift() {
    @is_touched = false
    play.keep_tried_aims()
  }

  fn cancel() {
    @is_touched = false
    @scrolls += 1
    play.drop_tried_aims()
  }

  <div class="slider">
    <span aria-hidden="true">{name}</span>
    <input
      key={@scrolls}
      type="range"
      class.paused={pause.is_on}
      min={low}
      max={high}
      aria-label={name}
      aria-valuetext={reading}
      value={setting}
      on.input={on.set(value.clamp(low, high))}
      on.pointerdown={@is_touched = may_scroll(event)}
      on.pointerup={lift()}
      on.pointercancel={cancel()}
    />
    <span class="reading">{reading}</span>
  </div>
}
