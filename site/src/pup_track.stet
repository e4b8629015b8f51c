// What a pup's lane in the timeline shows. None of it is red, which is kept for gaps in the watch.
import ./rules/events { Lesson }
import ./rules/lessons { Outcome }
import ./rules/timeline { Minute, minutes_in_day, percent_of_day }
import ./words

pub view PupTrack(log: List<Minute>, lessons: List<Lesson>, pup_id: Int) {
  live played = timeline.played(log, pup_id)
  live unanswered = timeline.unanswered(log, pup_id)

  <div class="pup-track">
    <svg
      viewBox="0 0 {minutes_in_day} 4"
      preserveAspectRatio="none"
      role="img"
      aria-label={summary(@played, @unanswered)}
    >
      for span in @played {
        <rect class="played" x={span.start} width={span.length()} height="4"/>
      }
      for span in @unanswered {
        <rect class="unanswered" x={span.start} y="3" width={span.length()} height="1"/>
      }
    </svg>
    for lesson in lessons key lesson.minute {
      <i
        class="outcome {lesson.outcome.name}"
        style.left="{percent_of_day(lesson.minute)}%"
        role="img"
        aria-label="{words.clock(lesson.minute)} {words.outcome(lesson.outcome)}"
      ></i>
    }
  </div>
}

fn summary(played: [timeline.Span], unanswered: [timeline.Span]) -> Text {
  waited = "Unanswered for {words.duration(timeline.total_minutes(unanswered))}"
  span = played.first() else return waited
  "{waited}, with a recording {words.span(span)}"
}

pub view PupKey() {
  <ul class="legend pup-key">
    <li><span class="swatch played"></span>"Recording"</li>
    <li><span class="swatch unanswered"></span>"Calling, unanswered"</li>
    for outcome in Outcome.all {
      <li>
        <i class="outcome {outcome.name}"></i><span class="meaning">{words.outcome(outcome)}</span>
      </li>
    }
  </ul>
}
