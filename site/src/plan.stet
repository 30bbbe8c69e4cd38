// The stall from above, where it's easier to judge what a hoop will cover.
import ./aiming { AimingPicture }
import ./bottle_art { BottleTop }
import ./hoop_art { ChalkRing, Hints, HoopShadow, LyingHoops }
import ./play
import ./puzzle { bottle_count }
import ./regions { Regions }
import ./scenery { Boards }
import ./stage
import ./words { bottle_words }

pub view Plan() {
  <section class="plan" aria-label="How the bottles stand">
    <dl class="tally">
      <div><dt>"Satisfied"</dt><dd>"{stage.game.satisfied_count()} of {bottle_count}"</dd></div>
      <div><dt>"Tosses"</dt><dd>"{stage.game.tosses}"</dd></div>
    </dl>
    <AimingPicture camera={:above} id="plan" aria-label="The stall from above">
      <Boards camera={:above}/>
      <Regions camera={:above} game={stage.game}/>
      <Hints camera={:above} game={stage.game}/>
      <LyingHoops camera={:above} lying={stage.game.lying}/>
      if play.can_toss {
        <ChalkRing camera={:above} hoop={stage.chosen} aim={aiming.aim}/>
      }
      if stage.airborne is some(airborne) { <HoopShadow camera={:above} pose={airborne.pose}/> }
      for index, bottle in stage.game.puzzle.bottles key index {
        <BottleTop bottle={bottle} verdict={bottle.verdict(stage.game.lying)}/>
      }
    </AimingPicture>
    <ol class="sr-only" aria-label="The bottles, from left to right">
      for index, bottle in stage.game.puzzle.bottles key index {
        <li>{bottle_words(bottle, stage.game.lying)}</li>
      }
    </ol>
  </section>
}
