// How the night stands. It stays at the top of the window, wherever the player scrolls to aim.
import ./dealer { last_stall }
import ./fair { Fair }
import ./stage

pub view NightBar(fair: Fair) {
  // A toss leaves the purse at once, but these wait for it, so that nothing gives its landing away.
  var tickets = fair.night.tickets()
  var best = fair.best

  task follow_landings {
    run while stage.airborne is none
    restart on fair.night.tickets(), fair.best

    @tickets = fair.night.tickets()
    @best = fair.best
  }

  <dl class="night-bar">
    <div><dt>"Night"</dt><dd>"{fair.night.number}"</dd></div>
    <div><dt>"Stall"</dt><dd>"{fair.night.stall} of {last_stall}"</dd></div>
    <div class="purse"><dt>"Purse"</dt><dd>"{fair.night.purse}"</dd></div>
    <div><dt>"Tickets"</dt><dd>"{@tickets}"</dd></div>
    <div>
      <dt>"Best night"</dt>
      <dd>
        if @best is some(best) { "{best.tickets}" } else { "none" }
      </dd>
    </div>
  </dl>
}
