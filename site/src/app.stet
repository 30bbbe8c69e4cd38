import ./controls { Controls }
import ./keys
import ./plan { Plan }
import ./play
import ./stall { Stall }

view Page() {
  <main class="dark" on.keydown={keys.press(event)}>
    <header><h1>"Three Rings, Nine Bottles"</h1></header>
    <div class="stage"><Stall/></div>
    <p class="message" role="status">{play.message}</p>
    <aside>
      <Plan/>
      <Controls/>
    </aside>
  </main>
}
