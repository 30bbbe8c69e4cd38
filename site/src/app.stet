import icons { Icon }
import widgets/dialog
import ./backup
import ./catching_up  // It has only tasks, which start with the page.
import ./controls { Controls }
import ./fair { Fair }
import ./finish { Card }
import ./free_play { FreePlay }
import ./go { Go }
import ./help { Help }
import ./kept_goes
import ./keys
import ./night_bar { NightBar }
import ./pause
import ./place
import ./plan { Plan }
import ./play
import ./rounds { RoundPicker }
import ./saves
import ./scores
import ./sound
import ./stage
import ./stall { Stall }
import ./stallholder
import ./travel

// Whatever a handler does, a score is saved only by `record_win`, which needs a game that's won.
// The backup only copies saves, and puts them back.
claim never uses Storage.set except [
  play.record_win,
  sound.toggle_mute,
  kept_goes.save,
  kept_goes.forget,
  Fair.save,
  Fair.catch_up,
  Fair.press,
  backup.restore,
  backup.refresh,
]

// Nothing is saved behind the backup's back. Whether the sound is on isn't a save.
claim never uses Storage.set except [
  saves.write,
  scores.record,
  sound.toggle_mute,
  backup.restore,
  backup.refresh,
]

// A go or a score is saved only by these, each of which does that only for its own round.
claim never uses kept_goes.save except [FreePlay.keep]
claim never uses kept_goes.forget except [FreePlay.end]
claim never uses scores.record except [FreePlay.record_score]

// These act only on the go or the night that the player is in. So a night saves no go, a round
// saves no night, and practicing a stall saves nothing.
claim never uses FreePlay.keep except [place.Place.make, place.Place.start_over]
claim never uses FreePlay.end except [place.Place.end_go]
claim never uses FreePlay.record_score except [place.end_go]
claim never uses Fair.press except [place.Place.make]
claim never uses Fair.catch_up except [place.Place.make, place.catch_up]
claim never uses Fair.save except [place.Place.make, place.catch_up, place.save_night]
claim never uses FreePlay.at_round except [place.opened]
claim never uses Fair.open except [place.opened]

// The stallholder's tosses never enter the player's go. `press` claims that it tosses nothing.
claim never uses Go.toss except [play.toss, place.press]

// Only a toss that's being watched makes a sound, so picking up a go makes none.
claim never uses sound.tone except [play.toss, stallholder.show_answer]

view Page() {
  <main
    class="dark"
    class.night={place.is_night}
    class.paused={pause.is_on}
    on.keydown={keys.press(event)}
  >
    <Header/>
    if place.fair is some(fair) { <NightBar fair={fair}/> }
    <div class="stage">
      <Stall/>
      if stage.has_card { <Card/> }
    </div>
    <div class="notes">
      if place.fair?.is_kept == false {
        <p class="unkept" role="alert">"This browser won't save, so this night can't be kept."</p>
      }
      <p class="message" role="status">{stage.message}</p>
    </div>
    <aside>
      <Plan/>
      <Controls/>
      <Extras/>
    </aside>
    <dialog.ConfirmDialog/>
  </main>
}

view Header() {
  var shows_help = false

  <header>
    if place.name is :practice(name) {
      <h1 class="practice">"Practice: night {name.night}, stall {name.stall}"</h1>
    } else {
      <h1>"Three Rings, Nine Bottles"</h1>
    }
    <button class="to-night" aria-current={place.is_night} on.click={travel.open_night()}>
      "Night at the fair"
    </button>
    <RoundPicker/>
    <button
      class="tool"
      aria-label="Sound"
      aria-pressed={not sound.is_muted}
      on.click={sound.toggle_mute()}
    >
      <Icon name={if sound.is_muted { icons.volume_x } else { icons.volume_2 }}/>
    </button>
    <button class="tool" aria-label="How to play" on.click={@shows_help = true}>"?"</button>
  </header>
  if @shows_help { <Help on.close={@shows_help = false}/> }
}

view Extras() {
  <div class="extras">
    <button aria-disabled={not play.can_hint} on.click={play.hint()}>"Hint (+1 toss)"</button>
    if place.is_night {
      <button aria-disabled={not play.can_toss} on.click={play.ask_to_walk_on()}>"Walk on"</button>
    } else {
      <button aria-disabled={stallholder.show_answer.running} on.click={play.show_me()}>
        "Show me"
      </button>
      <button on.click={play.start_over()}>"Start over"</button>
    }
  </div>
}
