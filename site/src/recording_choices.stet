// The recordings that the player sets at dawn, and what each pup would be brought.
import icons { Icon }
import ./game
import ./rules/lessons { Skill, oldest_voice, prey_for }
import ./rules/meerkats { Meerkat }
import ./rules/recordings { Recording, hours_played, latest_start }
import ./voices { Speaker }
import ./words

// A new recording starts once the adults have had time to eat.
const usual_start = 2

pub view RecordingChoices() {
  <section class="recordings">
    <h3>"Who gets a recording?"</h3>
    if game.pupils_at_dawn.is_empty() {
      <p class="note">"No pups are out with the family this week."</p>
    } else {
      <p class="note">
        "For {hours_played} hours today, the pup calls at the age that you pick. Each costs 1 work, and you have {game.plan.work_left} left."
      </p>
    }
    <SameAsLastWeek/>
    <ul>
      for pup in game.pupils_at_dawn { <Choice pup={pup}/> }
    </ul>
  </section>
}

view SameAsLastWeek() {
  live left_out = game.family.left_out_of_repeat(game.plan).map(pup => pup.name)

  <div class="repeat">
    <button
      class="small"
      aria-describedby="left-out"
      disabled={not game.family.can_repeat_recordings(game.plan)}
      on.click={game.repeat_recordings()}
    >
      <Icon name={icons.repeat}/>"Same as last week"
    </button>
    <small id="left-out" role="status">
      if not @left_out.is_empty() {
        "There isn't enough work to include {words.names(@left_out)}."
      }
    </small>
  </div>
}

view Choice(pup: Meerkat) {
  live recording = game.plan.recording_set_for(pup.id)

  <li>
    <header>
      <p><strong>{pup.name}</strong>" "<span class="ability">"Skill {pup.skill}%"</span></p>

      // This stays one element whatever it says, so that it keeps the keyboard's focus.
      <button
        class="small"
        aria-label={
          if @recording is none {
            "Add a recording for {pup.name}"
          } else {
            "Remove {pup.name}'s recording"
          }
        }
        disabled={not game.plan.can_set_recording(pup)}
        on.click={toggle(pup)}
      >
        if @recording is none { "Add" } else { "Remove" }
      </button>
    </header>
    <p class="own">
      "Its own voice fetches " <Forecast weeks={pup.own_voice_weeks()} skill={pup.skill}/>
    </p>
    if @recording is some(recording) {
      <Settings pup={pup} recording={recording}/>
      <p class="recorded" role="status">
        "The recording fetches " <Forecast weeks={recording.weeks} skill={pup.skill}/>
      </p>
    }
  </li>
}

// A new recording sounds the pup's true age.
fn toggle(pup: Meerkat) {
  if game.plan.recording_set_for(pup.id) is none {
    game.set_recording(pup, pup.age_weeks, usual_start)
  } else {
    game.remove_recording(pup.id)
  }
}

view Settings(pup: Meerkat, recording: Recording) {
  <div class="settings">
    <select
      aria-label="Age of {pup.name}'s recording"
      value={recording.weeks}
      on.change={game.set_recording(pup, value, recording.start_hour)}
    >
      for weeks in 1..=oldest_voice {
        <option value={weeks}>{weeks.with_noun("week", "weeks")}</option>
      }
    </select>
    <select
      aria-label="Hours of {pup.name}'s recording"
      value={recording.start_hour}
      on.change={game.set_recording(pup, recording.weeks, value)}
    >
      for hour in 0..=latest_start {
        <option value={hour}>
          "{words.clock(60 * hour)}–{words.clock(60 * (hour + hours_played))}"
        </option>
      }
    </select>
    <button
      class="icon"
      aria-label="Listen to {pup.name}'s recording"
      on.click={Speaker.play_call(recording.weeks)}
    >
      <Icon name={icons.volume_2}/>
    </button>
  </div>
}

view Forecast(weeks: Int, skill: Skill) {
  live prey = prey_for(weeks)

  "a " <b>{@prey.label}</b> ": {@prey.fumble_percent(skill)}% fumbles"
  if @prey.is_too_easy(skill) { ", but too easy to teach anything." } else { "." }
}
