// The clock, and the buttons that run it.
import icons { Icon }
import ./game { Speed }
import ./rules/timeline { minutes_in_day }
import ./words

pub view Controls() {
  <div class="controls">
    <MainButton/>
    <p class="clock">
      {words.clock(if game.phase == :dusk { minutes_in_day } else { game.day.minute() })}
    </p>
    <div class="segmented" role="group" aria-label="Speed">
      for speed in Speed.all {
        <button aria-pressed={game.speed == speed} on.click={game.set_speed(speed)}>
          {speed.label}
        </button>
      }
    </div>
    <button class="ghost" disabled={game.phase != :daytime} on.click={game.skip_to_dusk()}>
      <Icon name={icons.sunset}/>"Skip to dusk"
    </button>
  </div>
}

// This stays one element whatever it says, so that it keeps the keyboard's focus.
view MainButton() {
  <button
    class="primary main-button"
    on.click={if game.is_playing { game.pause() } else { game.play() }}
  >
    <Icon name={if game.is_playing { icons.pause } else { icons.play }}/>
    if game.is_playing { "Pause" } else if game.phase == :dawn { "Start the day" } else { "Play" }
  </button>
}
