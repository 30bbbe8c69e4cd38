import ./dealer { deal }
import ./stall { Stall }

var dealt = deal(1)

view Page() {
  <main class="dark">
    <header><h1>"Three Rings, Nine Bottles"</h1></header>
    <div class="stage"><Stall bottles={@dealt.puzzle.bottles}/></div>
  </main>
}
