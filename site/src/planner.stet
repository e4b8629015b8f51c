// The choices that the player makes at dawn.
import icons { Icon }
import ./game
import ./recording_choices { RecordingChoices }
import ./rules/danger
import ./rules/land { Ground, Improvement, Level, hours_in_day, top_level }
import ./scene/scene { Thumbnail }

pub view Planner() {
  <div class="planner">
    <h3>"Where will they dig?"</h3>
    <div class="grounds">
      for ground in Ground.all { <GroundCard ground={ground}/> }
    </div>
    <header>
      <h3>"What will you build here?"</h3>
      <span class="badge work" class.primary={game.plan.work_left > 0}>
        "{game.plan.work_left} work left"
      </span>
    </header>
    <ul>
      <li>
        <div>
          <strong>"Lookout stumps"</strong>
          <small>
            "Place them in the picture, where each patch shows its hours of digging. They overlook  "
            <b class="overlooked">
              "{game.plan.site.hours_overlooked(game.plan.ground)} of {hours_in_day} hours"
            </b>
            ", and a lookout on one never misses."
          </small>
        </div>
      </li>
      for improvement in Improvement.all { <ImprovementRow improvement={improvement}/> }
    </ul>
    <RecordingChoices/>
    <button
      class="ghost small"
      disabled={not game.plan.is_changed()}
      on.click={game.undo_building()}
    >
      <Icon name={icons.undo_2}/>"Undo this morning's building"
    </button>
  </div>
}

view GroundCard(ground: Ground) {
  live site = if ground == game.plan.ground { game.plan.site } else { game.family.site(ground) }

  <button
    class="plain ground"
    aria-label={ground.label}
    aria-describedby="about-{ground.name}"
    aria-pressed={game.plan.ground == ground}
    on.click={game.choose_ground(ground)}
  >
    <span class="view"><Thumbnail ground={ground}/></span>
    <strong>{ground.label}</strong>
    <span class="facts" id="about-{ground.name}">
      <span class="flags">
        if game.family.rained_on == ground { <span class="badge success">"Rain"</span> }
        if game.family.prowled == ground { <span class="badge danger">"Fresh tracks"</span> }
        if @site.work_done() > 0 { <span class="badge">"{@site.work_done()} built"</span> }
      </span>
      <span class="food">
        "Food {@site.food}"
        <span class="bar"><span style.width="{@site.food}%"></span></span>
      </span>
      <span>{game.family.raids_on(ground).with_noun("predator", "predators")}</span>
    </span>
  </button>
}

view ImprovementRow(improvement: Improvement) {
  live level = game.plan.site.burrow.level(improvement)

  <li class="improvement">
    <div>
      <strong>{improvement.label}</strong>
      <span class="level" role="img" aria-label="Level {@level} of {top_level}">
        for step in 0..top_level { <i class.built={step < @level}></i> }
      </span>
      <small>{effect(improvement, @level)}</small>
    </div>
    <button
      class="small"
      aria-label="Improve the {improvement.label.lower_ascii()}"
      disabled={not game.plan.can_improve(improvement)}
      on.click={game.improve(improvement)}
    >
      if @level == top_level { "Done" } else { "Improve" }
    </button>
  </li>
}

fn effect(improvement: Improvement, level: Level) -> Text {
  match improvement {
    :bolt_holes => "Unwarned diggers escape {odds(level)} of the time."
    :nursery => "Unminded infants escape {odds(level)} of cobras."
    :chamber => match level {
      0 => "A warmer night means fuller bellies at dawn."
      1 => "Bellies are fuller at dawn. One more cures overwork."
      else => "Bellies are fullest at dawn, and overwork is slept off."
    }
  }
}

// The chance of escape now, and after one more level if there is one.
fn odds(level: Level) -> Text {
  now = "{danger.escape_percent(level)}%"
  if level == top_level { now } else { "{now} → {danger.escape_percent(level + 1)}%" }
}
