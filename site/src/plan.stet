// The stall from above, where it's easier to judge what a hoop will cover.
import ./aiming { AimingPicture }
import ./bottle_art { BottleTop }
import ./hoop_art { ChalkRing, Hints, HoopShadow, LyingHoops }
import ./play
import ./puzzle { bottle_count }
import ./regions { Regions }
import ./scenery { Boards }
import ./words { bottle_words }

pub view Plan() {
  <section class="plan" aria-label="How the bottles stand">
    <dl class="tally">
      <div><dt>"Satisfied"</dt><dd>"{play.game.satisfied_count()} of {bottle_count}"</dd></div>
      <div><dt>"Tosses"</dt><dd>"{play.game.tosses}"</dd></div>
    </dl>
    <AimingPicture camera={:above} id="plan" aria-label="The stall from above">
      <Boards camera={:above}/>
      <Regions camera={:above} game={play.game}/>
      <Hints camera={:above} game={play.game}/>
      <LyingHoops camera={:above} lying={play.game.lying}/>
      if play.can_toss {
        <ChalkRing camera={:above} hoop={play.chosen} aim={play.aim}/>
      }
      if play.airborne is some(airborne) { <HoopShadow camera={:above} pose={airborne.pose}/> }
      for index, bottle in play.game.puzzle.bottles key index {
        <BottleTop bottle={bottle} verdict={bottle.verdict(play.game.lying)}/>
      }
    </AimingPicture>
    <ol class="sr-only" aria-label="The bottles, from left to right">
      for index, bottle in play.game.puzzle.bottles key index {
        <li>{bottle_words(bottle, play.game.lying)}</li>
      }
    </ol>
  </section>
}
