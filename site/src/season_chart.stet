// The watch on each of the season's days, one under another.
import ./day_chart { GapStrip }
import ./game
import ./rules/records { Record }
import ./rules/timeline { minutes_in_day }
import ./words

pub view SeasonChart() {
  if game.season.is_empty() {
    <p class="muted">
      "Each day's watch is added here at dusk, so that you can see whether the gaps are closing."
    </p>
  }
  <ol class="season">
    for record in game.season {
      <li>
        <span class="when"><strong>"Week {record.week}"</strong>" {record.ground.label}"</span>
        <GapStrip gaps={record.gaps} minutes={minutes_in_day}/>
        <strong class="kept">"{record.watched_percent()}%"</strong>
        <small class="toll">{toll(record)}</small>
      </li>
    }
  </ol>
}

fn toll(record: Record) -> Text {
  parts = [(record.lost, "lost"), (record.hurt, "hurt"), (record.overworked, "overworked")]
  parts
    .filter_map(((names, fate)) => if names.is_empty() {
      none
    } else {
      "{words.names(names)} {fate}."
    })
    .join(" ")
}
