// How the night stands. It stays at the top of the window, wherever the player scrolls to aim.
import ./dealer { last_stall }
import ./fair { Fair }

pub view NightBar(fair: Fair, purse: Int) {
  <dl class="night-bar">
    <div><dt>"Night"</dt><dd>"{fair.night.number}"</dd></div>
    <div><dt>"Stall"</dt><dd>"{fair.night.stall} of {last_stall}"</dd></div>
    <div class="purse"><dt>"Purse"</dt><dd>"{purse}"</dd></div>
    <div><dt>"Tickets"</dt><dd>"{fair.night.tickets()}"</dd></div>
    <div>
      <dt>"Best night"</dt>
      <dd>
        if fair.best is some(best) { "{best.tickets}" } else { "none" }
      </dd>
    </div>
  </dl>
}
