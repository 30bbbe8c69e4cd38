// The rules, and the keys.
import widgets/dialog
import widgets/shortcuts
import ./bottle_art { Dots }
import ./hoops { Label }
import ./keys

pub view Help(on.close) {
  <dialog.Dialog class="help" aria-label="How to play" on.close={on.close()}>
    <header>
      <h2>"How to play"</h2>
      <button class="primary" on.click={on.close()}>"Got it"</button>
    </header>
    <p>"Land the three hoops so that every bottle is inside just the hoops on its label."</p>
    <div class="examples">
      <Example label={Label { red: true }}>"In red, and no other"</Example>
      <Example label={Label { yellow: true, blue: true }}>"Where yellow and blue overlap"</Example>
      <Example label={Label {}}>"Outside all three"</Example>
    </div>
    <ul>
      <li>
        "Drag on the floor, or use the sliders. The dashed ring is where the hoop would come down in still air."
      </li>
      <li>
        "A low arc skids, and clips necks. A high one drops straight, but the breeze carries it further."
      </li>
      <li>
        "A bright region's bottles are all satisfied. A striped one holds a bottle that's wrong."
      </li>
      <li>"Toss any hoop again, as often as you like. The same toss always lands the same way."</li>
    </ul>
    <h3>"A night at the fair"</h3>
    <ul>
      <li>
        "The numbered rounds are for practice. A night has five stalls, and one purse of 22 tosses for them all. Each toss and each hint takes one."
      </li>
      <li>
        "A bear is worth 5 tickets, a duck 3 and a lollipop 1. There's no starting over, but you can walk on, which gives up a stall for good."
      </li>
      <li>
        "The night ends after the fifth stall, or when the purse holds fewer tosses than there are hoops not yet right."
      </li>
      <li>
        "You play each night once, and can leave it and come back. Your best has the most tickets, and then the most tosses left."
      </li>
      <li>
        "Once a night is over, press any stall on its closing card to practice it, or bookmark it for another day. That earns no tickets, and nothing of it is kept."
      </li>
    </ul>
    <shortcuts.Sheet class="keys" commands={keys.commands}/>
  </dialog.Dialog>
}

view Example(label: Label, children: view()) {
  <figure>
    <svg viewBox="-46 -48 92 92" aria-hidden="true">
      <circle cy="-2" r="43"/>
      <Dots label={label}/>
    </svg>
    <figcaption>children()</figcaption>
  </figure>
}
