// Moving on to a new dawn. A day starts only when the player has gone to "Start the day" and
// pressed it, so the keyboard is never left on that button, where a stray key would spend the
// morning. Three things see to that:
// - `move_on` puts the keyboard on `WeekNumber`, where Enter and Space do nothing.
// - `StageAndSide` has Tab go through the morning's choices before it comes to the button.
// - A dawn can also come from another tab while the keyboard is on the main button. So
//   controls.stet makes a new button for each of `game.dawns_loaded`, and the old one takes the
//   focus with it.
import ./game
import ./rules/family { weeks_in_season }

pub fn move_on() {
  game.next_week()
  Window.scroll_into_view("picture")
  Window.focus("week")
}

// This is above the picture, so all of the morning's choices lie ahead of it.
pub view WeekNumber() {
  <div id="week" tabindex="-1">
    <dt>"Season {game.family.season()}"</dt>
    <dd>"Week {game.family.week_of_season()} of {weeks_in_season}"</dd>
  </div>
}

// At dawn the side comes before the stage, and `order` in style.css still draws it after the
// picture.
pub view StageAndSide(stage: view(), side: view()) {
  if game.phase == :dawn { side() }
  stage()
  if game.phase != :dawn { side() }
}
