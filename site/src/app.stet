import ./controls { Controls }
import ./finish { Finish }
import ./keys
import ./plan { Plan }
import ./play
import ./rounds { RoundPicker }
import ./stall { Stall }

view Page() {
  <main class="dark" on.keydown={keys.press(event)}>
    <header>
      <h1>"Three Rings, Nine Bottles"</h1>
      <RoundPicker/>
    </header>
    <div class="stage">
      <Stall/>
      if play.is_won { <Finish/> }
    </div>
    <p class="message" role="status">{play.message}</p>
    <aside>
      <Plan/>
      <Controls/>
      <div class="extras">
        <button on.click={play.start_over()}>"Start over"</button>
      </div>
    </aside>
  </main>
}
