// The stall as the player sees it, from the counter.
import ./bottle_art { StandingBottle }
import ./camera { Camera }
import ./puzzle { Bottle }
import ./scenery { Awning, Booth, Counter }

pub view Stall(bottles: [Bottle]) {
  <svg id="stall" viewBox={Camera.front.view_box()} role="img" aria-label="The stall">
    <Booth/>
    for index, bottle in bottles.sorted_by(each => -each.spot.y) key index {
      <StandingBottle bottle={bottle}/>
    }
    <Counter/>
    <Awning/>
  </svg>
}
