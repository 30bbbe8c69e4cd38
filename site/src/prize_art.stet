// The prizes, and the shelf that they wait on. Each is about 100 units tall, and sits on the
// origin.
import ./prizes { Prize }

// The furthest bottle's cap reaches up to 209, so the shelf fits between that and the awning.
pub view PrizeShelf(within_reach: [Prize]) {
  <g class="shelf" transform="translate(0 172)">
    <rect class="plank" x="-330" width="660" height="34" rx="5"/>
    for prize in Prize.all {
      <g
        class="offer"
        class.gone={not within_reach.has(prize)}
        transform="translate({Int(prize) * 220 - 220} 0)"
      >
        <g transform="scale(0.74)"><Toy prize={prize}/></g>
        <text y="26">{prize.terms}</text>
      </g>
    }
  </g>
}

pub view PrizeIcon(prize: Prize, ...svg) {
  <svg viewBox="-55 -106 110 110" aria-hidden="true" ...><Toy prize={prize}/></svg>
}

view Toy(prize: Prize) {
  <g class="toy {prize.name}">
    match prize {
      :bear => <Bear/>
      :duck => <Duck/>
      :lollipop => <Lollipop/>
    }
  </g>
}

view Bear() {
  for side in [-1, 1] {
    <circle cx={side * 23} cy="-89" r="12"/>
    <circle cx={side * 29} cy="-35" r="11"/>
  }
  <ellipse cy="-27" rx="27" ry="26"/>
  <ellipse class="soft" cy="-22" rx="14" ry="15"/>
  <ellipse cy="-69" rx="30" ry="26"/>
  <ellipse class="soft" cy="-60" rx="13" ry="10"/>
  <ellipse class="eye" cy="-64" rx="5" ry="3.5"/>
  for side in [-1, 1] {
    <circle class="eye" cx={side * 12} cy="-75" r="3.5"/>
    <circle cx={side * 25} cy="-12" r="12"/>
    <circle class="soft" cx={side * 25} cy="-12" r="6"/>
  }
  <path class="bow" d="M 0 -42 l -15 -7 v 15 Z l 15 -7 v 15 Z"/>
}

view Duck() {
  <path class="beak" d="M 34 -68 q 22 0 18 8 q -6 8 -20 6 Z"/>
  <path d="M -46 -52 Q -26 -34 0 -44 A 24 24 0 1 1 30 -43 C 54 -24 40 0 10 0 H -12 C -40 0 -50 -26 -46 -52 Z"/>
  <path class="soft" d="M -24 -28 Q 0 -34 14 -26 Q 2 -2 -24 -28 Z"/>
  <circle class="eye" cx="22" cy="-69" r="4"/>
}

view Lollipop() {
  <rect class="soft" x="-4" y="-44" width="8" height="44" rx="3"/>
  <circle cy="-66" r="33"/>
  <path
    class="swirl"
    d="M 0 -66 a 5 5 0 0 1 10 0 a 11 11 0 0 1 -22 0 a 17 17 0 0 1 34 0 a 23 23 0 0 1 -46 0"
  />
}
