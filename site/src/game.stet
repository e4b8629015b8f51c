// The state of the game, and the things that the player can do to it.
import storage
import ./rules/day { Day }
import ./rules/family { Family }
import ./rules/land { Ground, Improvement, Patch }
import ./rules/meerkats { Meerkat }
import ./rules/plan { Plan }
import ./rules/recordings { RecordedAge, Recording, StartHour }
import ./rules/records { Record }
import ./rules/timeline { minutes_in_day }
import ./saving { Save }

pub type Phase = dawn | daytime | dusk

pub table Speed | label: Str | minutes_a_second: F64 {
  normal        | "1×"       | 6.0
  fast          | "4×"       | 24.0
}

var first_game = new_game()

// When another tab plays on, this one stops and follows it.
live saved =
  storage.slot("somebody-has-to-watch", @first_game, on.outside_change: follow_other_tab())

// Whether the browser has the game that's being played.
pub type Keeping = saved | not_yet | failed | unreadable

pub live keeping: Keeping = if @saved.has_failed {
  :failed
} else if @saved.is_unreadable {
  :unreadable
} else if @saved.found is none {
  :not_yet
} else {
  :saved
}

pub var family = @saved.value.family
pub var plan = @saved.value.plan
pub var day = @saved.value.day()

// A pup that has since been taken is still among these, and so keeps its lane and its report.
pub live pupils_at_dawn = @family.members.filter(member => member.is_pupil())

// This morning's plans for the grounds that were looked at and left. They're never saved or built.
var set_aside = Map<Ground, Plan>()

// An earlier minute of the same day, while the player is looking back at it.
var replay: Day? = none

pub live shown = @replay else @day
pub live is_rewound = @replay is not none

// This goes up whenever a game is loaded at dawn, by this tab's doing or by another's. It's there
// to keep the keyboard off "Start the day", as moving_on.stet explains.
pub var dawns_loaded = 0

pub var is_playing = false
pub var speed = Speed.normal

pub live phase: Phase = if @day.log.is_empty() {
  :dawn
} else if @day.is_over() {
  :dusk
} else {
  :daytime
}

// Everyone is in bed at dusk, unless the day has been rewound.
pub live is_night = @phase == :dusk and not @is_rewound

// The recording that's heard beside a pup in the minute that's shown. Nothing plays before the day
// has started, or once the family is asleep.
pub fn recording_playing(pup_id: Int) -> Recording? {
  if @phase == :dawn or @is_night {
    none
  } else {
    @shown.recording_playing(pup_id, @shown.minute())
  }
}

// The weeks of this season whose day is over.
pub live season: List<Record> = if @phase == :dusk {
  @family.records + [records.of_day(@family.week_of_season(), @day)]
} else {
  @family.records
}

// Each ground has its own plan, which starts from the whole of the morning's work.
pub fn choose_ground(ground: Ground) {
  if @phase != :dawn or ground == @plan.ground { return }
  @set_aside[@plan.ground] = @plan
  adopt(@set_aside.swap_remove(ground) else @family.plan_for(ground))
}

pub fn undo_building() { adopt(@family.plan_for(@plan.ground)) }

pub fn improve(improvement: Improvement) { change_plan((edit it) => it.improve(improvement)) }

pub fn toggle_stump(patch: Patch) { change_plan((edit it) => it.toggle_stump(patch)) }

pub fn set_recording(pup: Meerkat, weeks: RecordedAge, start_hour: StartHour) {
  change_plan((edit it) => it.set_recording(pup, weeks, start_hour))
}

pub fn remove_recording(pup_id: Int) { change_plan((edit it) => it.remove_recording(pup_id)) }

pub fn repeat_recordings() { change_plan((edit it) => @family.repeat_recordings(edit it)) }

fn change_plan(change: fn(edit Plan)) {
  var changed = @plan
  change(edit changed)
  adopt(changed)
}

// A plan can only be changed at dawn, or a rewind would show a day that never happened.
fn adopt(take changed: Plan) {
  if @phase != :dawn { return }
  @plan = changed
  @day = @family.wake(@plan)
  save()
}

pub fn play() {
  if @phase == :dawn { advance() }
  if @is_night { rewind_to(0) }
  @is_playing = true
}

pub fn pause() {
  @is_playing = false
  save()
}

pub fn set_speed(chosen: Speed) { @speed = chosen }

pub fn skip_to_dusk() {
  @day.run_until(minutes_in_day)
  back_to_now()
}

// Shows an earlier minute, by living the day again from dawn.
pub fn rewind_to(minute: Int) {
  back_to_now()
  if @phase == :dawn or (@phase == :daytime and minute >= @day.minute()) { return }
  var again = @family.wake(@plan)
  again.run_until(max(0, minute) + 1)
  @replay = again
}

pub fn back_to_now() {
  @replay = none
  pause()
}

pub fn next_week() {
  if @phase != :dusk { return }
  @family.pass_week(@plan, @day)
  load(saving.at_dawn(@family))
  save()
}

pub fn start_over() {
  load(new_game())
  save()
}

fn new_game() -> Save { saving.at_dawn(Family(u32(Random.below(1_000_000_000)))) }

fn follow_other_tab() { load(copy @saved.value) }

fn load(take game: Save) {
  @day = game.day()
  @family = game.family
  @plan = game.plan
  @set_aside.clear()
  @replay = none
  @is_playing = false
  if @phase == :dawn { @dawns_loaded += 1 }
}

fn save() {
  game = Save { family: @family, plan: @plan, minutes: @day.log.size }

  // The slot holds on to a game that it failed to save, so that one has to be tried again.
  if @saved.found != game or @saved.has_failed { @saved.set(game) }
}

task run_clock {
  run while @is_playing

  var last_frame = await Window.next_frame()
  var minutes_due = 0.0
  loop {
    now = await Window.next_frame()

    // A hidden tab gets no frames, so a long gap counts as a short one.
    minutes_due += min(now - last_frame, 250.0) / 1000.0 * @speed.minutes_a_second
    last_frame = now
    while minutes_due >= 1.0 and @is_playing {
      minutes_due -= 1.0
      advance()
    }
  }
}

fn advance() {
  if edit @replay is some(again) {
    again.run_until(again.log.size + 1)
    if again.log.size == @day.log.size { @replay = none }
  } else {
    @day.run_until(@day.log.size + 1)
    if @day.minute() % 30 == 0 { save() }
  }

  if @is_night { pause() }
}
