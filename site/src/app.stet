// Somebody Has to Watch: bring up a meerkat family in which nobody assigns the jobs.
import icons { Icon }
import widgets/dialog
import widgets/tooltips
import ./controls { Controls }
import ./day_chart { DayChart }
import ./game { Keeping }
import ./moving_on { StageAndSide, WeekNumber }
import ./notebook { Notebook }
import ./planner { Planner }
import ./raid_notes { Caption, RaidList }
import ./reports { DuskReport, MorningNews }
import ./roster { Roster }
import ./rules/records
import ./scene/scene { Scene }
import ./stump_sites { StumpSites }
import ./voices { BrowserSpeaker, Speaker }

with Speaker = BrowserSpeaker {}

view Page() {
  <main class="page" class.dawn={game.phase == :dawn}>
    <header class="masthead">
      <hgroup>
        <h1>"Somebody Has to Watch"</h1>
        <p>
          "Nobody assigns jobs in a meerkat family. The well-fed volunteer, and the hungry dig."
        </p>
      </hgroup>
      <Tally/>
    </header>
    <StageAndSide>
      view stage() { <Stage/> }
      view side() { <Side/> }
    </StageAndSide>
    <Notebook/>
    <footer class="colophon">
      <p>{about_save(game.keeping)}</p>
      <button class="ghost small" on.click={await ask_to_start_over()}>
        <Icon name={icons.rotate_ccw}/>"Start a new family"
      </button>
    </footer>
    <tooltips.Tooltips/>
    <dialog.ConfirmDialog/>
  </main>
}

table about_save(keeping: Keeping) -> Str {
  :saved      => "Your family is saved in this browser."
  :not_yet    => "Your family will be saved in this browser as you play."
  :failed     => "Your latest play isn't saved. It's tried again as you play on."
  :unreadable => "The saved family couldn't be read. Playing on replaces it with this one."
}

fn ask_to_start_over() {
  game.pause()
  is_sure = await dialog.confirm(
    "Leave this family?",
    detail: "Its pups, burrows and stumps will be gone for good.",
    accept: "Start over",
    is_destructive: true,
  )
  if is_sure { game.start_over() }
}

view Tally() {
  <dl class="tally">
    <WeekNumber/>
    <div><dt>"Adults"</dt><dd>{game.day.adults.size}</dd></div>
    <div><dt>"Pups"</dt><dd>{game.day.pups.size}</dd></div>
    <div>
      <dt>"Watch kept"</dt>
      <dd>
        if game.season.is_empty() { "–" } else { "{records.watched_percent(game.season)}%" }
      </dd>
    </div>
  </dl>
}

view Stage() {
  <section class="sheet stage" aria-label="The day">
    <div class="pinned">
      <Picture/>
      <Controls/>
      <DayChart/>
    </div>
  </section>
}

view Side() {
  <aside class="sheet side">
    if game.phase == :dawn {
      <MorningNews/>
      <Planner/>
    } else {
      if game.is_night { <DuskReport/> } else { <Roster/> }
      <RaidList/>
    }
  </aside>
}

view Picture() {
  <div class="picture" id="picture">
    <div class="frame">
      <div class="panorama">
        <Scene
          key="{game.family.seed} {game.family.week}"
          day={game.shown}
          is_night={game.is_night}
          pace={70.0 * game.speed.minutes_a_second}
        />
        if game.phase == :dawn { <StumpSites/> }
      </div>
    </div>
    <Caption/>
  </div>
}
