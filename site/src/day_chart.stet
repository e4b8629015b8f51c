// The timeline of the day: a lane for the watch, and one for each adult and each pup that's out.
// Each lane is a picture in which one unit across is one minute.
import ./game
import ./pup_track { PupKey, PupTrack }
import ./rules/jobs { Job }
import ./rules/meerkats { Meerkat }
import ./rules/timeline { Minute, Span, minutes_in_day, percent_of_day }
import ./words

const legend: List<Job> = [:watch, :babysit, :teach, :dig, :rest]

pub view DayChart() {
  live gaps = timeline.gaps(game.day.log)

  <section class="chart" class.blank={game.phase == :dawn} aria-label="Timeline">
    <div class="lanes">
      <div class="lane hours" aria-hidden="true">
        <span></span>
        <div>
          for hour in 0..=6 { <span>{words.clock(hour * 120)}</span> }
        </div>
        <span>"Helped"</span>
      </div>
      <RaidLane/>
      <div class="lane watch-lane">
        <strong>"The watch"</strong>
        <GapStrip gaps={@gaps} minutes={game.day.log.size}/>
        <span class="watched">
          {words.duration(game.day.log.size - timeline.total_minutes(@gaps))}
        </span>
      </div>
      for i, adult in game.day.adults key adult.meerkat.id {
        <Lane log={game.day.log} adult={i} name={adult.meerkat.name}/>
      }
      if not game.pupils_at_dawn.is_empty() {
        <div class="lane pups-heading"><span>"Pups"</span><span></span><span>"Lessons"</span></div>
      }
      for pup in game.pupils_at_dawn { <PupLane pup={pup}/> }
      if game.phase != :dawn { <Scrubber/> }
    </div>
    <Legend/>
    if not game.pupils_at_dawn.is_empty() { <PupKey/> }
    <GapList gaps={@gaps}/>
  </section>
}

// The first `minutes` of a day's watch, with its gaps.
pub view GapStrip(gaps: List<Span>, minutes: Int) {
  <svg
    class="track job-watch"
    viewBox="0 0 {minutes_in_day} 1"
    preserveAspectRatio="none"
    role="img"
    aria-label="{gaps.size.with_noun("gap", "gaps")} in the watch"
  >
    <rect width={minutes} height="1"/>
    for gap in gaps {
      <rect class="gap" x={gap.start} width={gap.length()} height="1"/>
    }
  </svg>
}

view RaidLane() {
  <div class="lane raid-lane" aria-hidden="true">
    <span class="muted">"Predators"</span>
    <div>
      for raid in game.day.raids {
        <i class.foiled={raid.is_foiled()} style.left="{percent_of_day(raid.minute)}%"></i>
      }
    </div>
    <span></span>
  </div>
}

view Lane(log: List<Minute>, adult: Int, name: Str) {
  live is_overworked = timeline.is_overworked(log, adult)

  <div class="lane adult-lane" class.overworked={@is_overworked}>
    <span class="who">{name}</span>
    <svg
      class="track"
      viewBox="0 0 {minutes_in_day} 1"
      preserveAspectRatio="none"
      aria-hidden="true"
    >
      for job in Job.all {
        for shift in timeline.shifts(log, adult, job) {
          <rect class="job-{job.name}" x={shift.start} width={shift.length()} height="1"/>
        }
      }
    </svg>
    <span class="helped">
      {words.duration(timeline.minutes_helping(log, adult))}
      if @is_overworked { <small>" overworked"</small> }
    </span>
  </div>
}

view PupLane(pup: Meerkat) {
  live lessons = game.day.lessons.filter(lesson => lesson.pup.id == pup.id)

  <div class="lane pup-lane">
    <span class="pup">{pup.name}</span>
    <PupTrack log={game.day.log} lessons={@lessons} pup_id={pup.id}/>
    <span class="taught">{@lessons.size}</span>
  </div>
}

// A finger or a pen that has come down may be about to scroll the page, so it isn't dragging until
// it has clearly gone sideways.
type Grip = loose | touched(x: F64, y: F64) | dragging

const wobble_pixels = 10.0

// This lies over the lanes, and rewinds the day to wherever it's pressed or dragged.
view Scrubber() {
  var grip = Grip.loose

  fn press(event: PointerEvent) {
    if event.button != 0 { return }
    @grip = if event.touch or event.pen {
      :touched(event.client_x, event.client_y)
    } else {
      :dragging
    }

    if @grip is :dragging { follow(event) }
  }

  fn move(event: PointerEvent) {
    if @grip is :touched(x, y) {
      (across, down) = ((event.client_x - x).abs(), (event.client_y - y).abs())
      if across > max(down, wobble_pixels) { @grip = :dragging }
    }

    if @grip is :dragging { follow(event) }
  }

  fn follow(event: PointerEvent) {
    minute = event.x / event.width * F64(minutes_in_day)
    game.rewind_to(minute.floor().to_int_clamped(0, minutes_in_day - 1))
  }

  <div
    class="scrubber"
    on.pointerdown={press(event)}
    on.pointermove={move(event)}
    on.pointerup={
      if @grip is not :loose { follow(event) }
      @grip = :loose
    }
    on.pointercancel={@grip = :loose}
  >
    <input
      type="range"
      class="sr-only"
      aria-label="Rewind the day"
      aria-valuetext={words.clock(game.shown.minute())}
      min="0"
      max={game.day.minute()}
      value={game.shown.minute()}
      on.input={game.rewind_to(value)}
    />
    <div class="playhead" style.left="{percent_of_day(game.shown.log.size)}%"></div>
  </div>
}

view Legend() {
  <ul class="legend">
    <li><span class="swatch nobody"></span>"Nobody on watch"</li>
    for job in legend {
      <li class="job-{job.name}"><span class="swatch"></span>{words.doing(job)}</li>
    }
    <li class="raid-marks">
      <span><i class="foiled"></i>"Foiled"</span>
      <span><i></i>"Got through"</span>
    </li>
  </ul>
}

view GapList(gaps: List<Span>) {
  <div class="gap-list">
    if game.phase == :dawn {
      <p>"The timeline fills in as the day goes by. Drag along it to rewind."</p>
    } else if gaps.is_empty() {
      <p>"Somebody has been on watch for every minute."</p>
    } else {
      <p>
        "Nobody was on watch for {words.duration(timeline.total_minutes(gaps))}. Pick a gap to see why:"
      </p>
      for gap in gaps {
        <button class="small" on.click={game.rewind_to(gap.start)}>{words.span(gap)}</button>
      }
    }
  </div>
}
