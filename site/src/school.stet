// The pups' voices, and the lessons that they bring.
import icons { Icon }
import ./game
import ./rules/events { Lesson }
import ./rules/lessons { Outcome, Prey, live_from, oldest_voice, prey_for, stingless_from }
import ./rules/jobs { Belly }
import ./rules/meerkats { Meerkat }
import ./scene/cast { Scorpion }
import ./voices { Speaker }
import ./words

pub view School() {
  live pupils = game.shown.pupils()

  <div
    class="school"
    style.--oldest-voice="{oldest_voice}"
    style.--stingless-from="{stingless_from}"
    style.--live-from="{live_from}"
  >
    <p>
      "A teacher can't tell how old a pup is, only how old it sounds. So a squeaky pup is kept on dead prey long after it's ready, and a gruff one gets stung. A recording, set at dawn, can fool it."
    </p>
    <div class="line">
      <p class="key"><span><i class="voice"></i>"Sounds"</span><span><i></i>"True age"</span></p>
      <div class="scale bands">
        <Band prey={:dead} from={1} to={stingless_from - 1}/>
        <Band prey={:stingless} from={stingless_from} to={live_from - 1}/>
        <Band prey={:live} from={live_from} to={oldest_voice}/>
      </div>
    </div>
    for pup in @pupils key pup.meerkat.id {
      <Pupil
        pup={pup.meerkat}
        belly={pup.belly}
        lessons={game.shown.lessons.filter(lesson => lesson.pup.id == pup.meerkat.id)}
      />
    }
    if @pupils.is_empty() {
      <p class="muted">"No pups are out with the family this week."</p>
    }
  </div>
}

view Band(prey: Prey, from: Int, to: Int) {
  <div class="band" style.grid-column="{from} / {to + 1}">
    <svg viewBox="-20 -18 40 28" aria-hidden="true"><Scorpion prey={prey}/></svg>
    <span><b>{prey.name}</b><small>"{from}–{to} weeks"</small></span>
  </div>
}

view Pupil(pup: Meerkat, belly: Belly, lessons: List<Lesson>) {
  live recording = game.recording_playing(pup.id)
  live sounds = pup.sounds_weeks(@recording)

  <div class="line pupil">
    <div class="who">
      <button class="icon" aria-label="Listen to {pup.name}" on.click={Speaker.play_call(@sounds)}>
        <Icon name={icons.volume_2}/>
      </button>
      <p>
        <strong>{pup.name}</strong>
        if @recording is not none { <span class="badge playback">"Recording"</span> }
        <small class="ages">"{pup.age_weeks} weeks old, sounds {@sounds}"</small>
      </p>
    </div>
    <div class="scale ladder" aria-hidden="true">
      <i class="age" style.grid-column="{pup.age_weeks}"></i>
      <i class="voice" style.grid-column="{@sounds}"></i>
    </div>
    <p>
      <span class="diet">{diet(@sounds, lessons)}</span>
      <small>
        <span class="fullness">"Belly {belly / 10}%"</span>
        " · "
        <span class="skill">"Skill {pup.skill}%"</span>
        " · "
        <span class="results">{results(lessons)}</span>
      </small>
    </p>
  </div>
}

fn diet(sounds_weeks: Int, lessons: [Lesson]) -> Text {
  latest = lessons.last() else return "Calls for a {prey_for(sounds_weeks).label}."
  "{latest.teacher} brought a {latest.prey.label} at {words.clock(latest.minute)}."
}

fn results(lessons: [Lesson]) -> Text {
  if lessons.is_empty() { return "No lessons yet today" }
  counts = Outcome.all.filter_map(outcome => {
    count = lessons.count(lesson => lesson.outcome == outcome)
    if count == 0 { none } else { "{count} {words.outcome(outcome)}" }
  })

  "Today: {counts.join(", ")}"
}
