// Somebody Has to Watch: bring up a meerkat family in which nobody assigns the jobs.
import ./controls { Controls }
import ./day_chart { DayChart }
import ./game
import ./scene/scene { Scene }

view Page() {
  <main class="page">
    <header class="masthead">
      <hgroup>
        <h1>"Somebody Has to Watch"</h1>
        <p>
          "Nobody assigns jobs in a meerkat family. The well-fed volunteer, and the hungry dig."
        </p>
      </hgroup>
    </header>
    <section class="sheet stage" aria-label="The day">
      <Scene day={game.shown} is_night={game.is_night} pace={70.0 * game.speed.minutes_a_second}/>
      <Controls/>
      <DayChart/>
    </section>
  </main>
}
