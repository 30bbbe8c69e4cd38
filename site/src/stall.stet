// The stall as the player sees it, from the counter.
import ./aim { hand }
import ./aiming { AimingPicture }
import ./bottle_art { BottleFoot, LabelThroughGlass, StandingBottle, covers_dots }
import ./flight { Pose }
import ./hoop_art { ArcDots, ChalkRing, Hints, HoopShadow, HoopSlice, LyingHoops }
import ./place
import ./play
import ./prize_art { PrizeShelf }
import ./regions { Regions }
import ./scenery { Awning, Booth, Counter }
import ./scoreboard { Scoreboard }
import ./stage { Airborne }
import ./windsock { Windsock }
import ./words { breeze_words }

const far_away = 10_000.0

// The hoop that's off the floor, whether it's in the air or waiting in the hand.
live raised: Airborne? = if play.can_toss {
  Airborne { hoop: stage.chosen, pose: Pose { center: hand } }
} else {
  stage.airborne
}

pub view Stall() {
  <AimingPicture
    camera={:front}
    id="stall"
    aria-label="The stall. {breeze_words(place.dealt.breeze)}."
  >
    <Booth is_night={place.is_night}/>
    if not stage.is_won { <PrizeShelf within_reach={play.prizes_within_reach}/> }
    <Regions camera={:front} game={stage.game}/>
    <Hints camera={:front} game={stage.game}/>
    for index, bottle in stage.game.puzzle.bottles key index {
      <BottleFoot bottle={bottle} verdict={bottle.verdict(stage.game.lying)}/>
    }
    <LyingHoops camera={:front} lying={stage.game.lying}/>
    if play.can_toss {
      <ChalkRing camera={:front} hoop={stage.chosen} aim={aiming.aim}/>
    }
    if stage.airborne is some(airborne) { <HoopShadow camera={:front} pose={airborne.pose}/> }
    <Counter/>
    <Windsock breeze={place.dealt.breeze}/>
    <Scoreboard game={stage.game}/>
    <BottlesAndHoop/>
    if play.can_toss { <ArcDots hoop={stage.chosen} aim={aiming.aim}/> }
    if play.can_toss { <Grip/> }
    <Awning/>
  </AimingPicture>
}

// These are drawn from the back to the front, with a slice of the raised hoop behind each bottle.
view BottlesAndHoop() {
  live bottles = stage.game.puzzle.bottles.sorted_by(bottle => -bottle.spot.y)
  live depths = [far_away] + @bottles.map(bottle => F64(bottle.spot.y)) + [-far_away]

  for index in 0..=@bottles.size {
    if @raised is some(raised) {
      <HoopSlice
        hoop={raised.hoop}
        pose={raised.pose}
        near={@depths[index + 1]}
        far={@depths[index]}
      />
    }
    if @bottles.get(index) is some(bottle) {
      <StandingBottle bottle={bottle} verdict={bottle.verdict(stage.game.lying)}/>
      for behind in @bottles[..index] key behind.spot {
        if covers_dots(bottle.spot, behind.spot) { <LabelThroughGlass bottle={behind}/> }
      }
    }
  }
}

// The hoop in the hand is a second Toss button, so that a pointer needn't leave the picture.
view Grip() {
  <g
    class="grip"
    role="presentation"
    on.pointerdown={event.stop_propagation()}
    on.click={play.toss()}
  >
    <path d="M -275 1110 A 275 235 0 0 1 275 1110 Z"/>
    <text y="1068">"Press to toss"</text>
  </g>
}
