// The clock, and the buttons that run it.
import icons { Icon }
import ./game { Speed }
import ./rules/timeline { minutes_in_day }
import ./words

pub view Controls() {
  <div class="controls">
    <MainButton key={game.dawns_loaded}/>
    <p class="clock">
      {words.clock(if game.is_night { minutes_in_day } else { game.shown.minute() })}
    </p>
    <div class="segmented" role="group" aria-label="Speed">
      for speed in Speed.all {
        <button aria-pressed={game.speed == speed} on.click={game.set_speed(speed)}>
          {speed.label}
        </button>
      }
    </div>
    if game.is_rewound {
      <button on.click={game.back_to_now()}><Icon name={icons.redo_2}/>"Back to now"</button>
    }
    <button class="ghost" disabled={game.phase != :daytime} on.click={game.skip_to_dusk()}>
      <Icon name={icons.sunset}/>"Skip to dusk"
    </button>
  </div>
}

// This stays one element through the day, so that it keeps the keyboard's focus. Each dawn has a
// new one, so that it never turns into "Start the day" while the keyboard is on it. See
// moving_on.stet.
view MainButton() {
  <button
    id="main-button"
    class.primary={not game.is_night}
    on.click={if game.is_playing { game.pause() } else { play() }}
  >
    <Icon name={if game.is_playing { icons.pause } else { icons.play }}/>
    {main_label()}
  </button>
}

// On a narrow screen at dawn, the planner lies between this button and the picture.
fn play() {
  if game.phase == :dawn { Window.scroll_into_view("picture") }
  game.play()
}

fn main_label() -> Str {
  if game.is_playing { return "Pause" }
  if game.phase == :dawn { return "Start the day" }
  if game.is_night { "Watch again" } else { "Play" }
}
