// Somebody Has to Watch: bring up a meerkat family in which nobody assigns the jobs.
import widgets/tooltips
import ./controls { Controls }
import ./day_chart { DayChart }
import ./game
import ./planner { Planner }
import ./raid_notes { Caption, RaidList }
import ./roster { Roster }
import ./scene/scene { Scene }
import ./stump_sites { StumpSites }

view Page() {
  <main class="page">
    <header class="masthead">
      <hgroup>
        <h1>"Somebody Has to Watch"</h1>
        <p>
          "Nobody assigns jobs in a meerkat family. The well-fed volunteer, and the hungry dig."
        </p>
      </hgroup>
    </header>
    <section class="sheet stage" aria-label="The day">
      <Picture/>
      <Controls/>
      <DayChart/>
    </section>
    <aside class="sheet side">
      if game.phase == :dawn {
        <Planner/>
      } else {
        <Roster/>
        <RaidList/>
      }
    </aside>
    <tooltips.Tooltips/>
  </main>
}

view Picture() {
  <div class="picture">
    <Scene day={game.shown} is_night={game.is_night} pace={70.0 * game.speed.minutes_a_second}/>
    if game.phase == :dawn { <StumpSites/> }
    <Caption/>
  </div>
}
