// The news at dawn, and the report at dusk.
import icons { Icon }
import ./game
import ./moving_on { move_on }
import ./rules/family { News, first_dry_week }
import ./rules/meerkats { Condition }
import ./rules/recordings { Recording }
import ./rules/records { Record, good_watch_percent }
import ./words

pub view MorningNews() {
  live lines = weather()
    + game.family.news.map(headline)
    + ailing(:worn_out, "worn out")
    + ailing(:limping, "limping")

  if game.family.week == 1 {
    <p class="news">
      "You can't give orders. Pick good ground, build what helps, and see who steps up. You'll watch one day in each week."
    </p>
  } else if not @lines.is_empty() {
    <ul class="news" aria-label="News">
      for line in @lines { <li>{line}</li> }
    </ul>
  }
}

fn weather() -> List<Text> {
  week = game.family.week_of_season()
  if week == 1 { return ["The rains are back, and the grounds will recover."] }
  if week == first_dry_week {
    return ["The dry weeks have begun. The grounds will barely recover now."]
  }

  []
}

fn headline(news: News) -> Text {
  match news {
    :born(mother, pups) => "{mother} has had a litter: {words.names(pups)}."
    :came_out(pups) => words.sentence(pups, "has left the nursery", "have left the nursery")
    :grew_up(helpers) => words.sentence(helpers, "is now a helper", "are now helpers")
    :left(adults) =>
      words.sentence(adults, "has gone to start a family", "have gone to start a family")
  }
}

fn ailing(condition: Condition, word: Str) -> List<Text> {
  names =
    game.family.members.filter(member => member.condition == condition).map(member => member.name)
  if names.is_empty() { return [] }
  [words.sentence(names, "is {word}, and digs slowly", "are {word}, and dig slowly")]
}

pub view DuskReport() {
  live record = records.of_day(game.family.week_of_season(), game.day)

  <section class="report">
    <h3>"Dusk at the {@record.ground.label}"</h3>
    <p class="score"><strong>"{@record.watched_percent()}%"</strong>" of the day was watched"</p>
    <ul>
      <li>{gap_summary(@record)}</li>
      <li class.danger={not @record.overworked.is_empty()}>
        {words.sentence(@record.overworked, "was overworked", "were overworked")}
      </li>
      <li>"The pups had {@record.lessons.with_noun("lesson", "lessons")}."</li>
      for pup in game.pupils_at_dawn {
        recording = game.plan.recording_set_for(pup.id) else continue
        <li class="fetched">{what_it_fetched(recording, pup.name)}</li>
      }
      if not @record.hurt.is_empty() {
        <li class="danger">{words.sentence(@record.hurt, "was hurt", "were hurt")}</li>
      }
      if not @record.lost.is_empty() {
        <li class="danger">{words.sentence(@record.lost, "was lost", "were lost")}</li>
      }
      <li>
        "You earn {@record.work_earned()} work"
        if @record.is_good_watch() {
          ", with one for a good watch."
        } else {
          ". A watch of {good_watch_percent}% earns one more."
        }
      </li>
    </ul>
    if game.family.is_last_week() { <SeasonVerdict/> }
    <button class="primary" on.click={move_on()}>
      if game.family.is_last_week() {
        "Begin season {game.family.season() + 1}"
      } else {
        "On to week {@record.week + 1}"
      }
      <Icon name={icons.arrow_right}/>
    </button>
  </section>
}

fn gap_summary(record: Record) -> Text {
  longest = record.gaps.max_by(gap => gap.length()) else return "There was never a gap."
  length = words.duration(longest.length())
  if record.gaps.size == 1 { return "There was one gap, of {length}." }
  "There were {record.gaps.size} gaps, and the longest was {length}."
}

fn what_it_fetched(recording: Recording, pup: Str) -> Text {
  fetched = records.fetched_by(recording, game.day)
  gained = fetched.sum(lesson => lesson.skill_gained()).with_noun("point", "points")
  "{pup}'s recording fetched {fetched.size.with_noun("lesson", "lessons")}, for {gained} of skill."
}

view SeasonVerdict() {
  live percent = records.watched_percent(game.season)
  live lost = game.season.sum(record => record.lost.size)

  <div class="news verdict">
    <h3>{title(@percent, @lost)}</h3>
    <p>
      "The season is over. The watch was kept for {@percent}% of it, with {@lost.with_noun("pup", "pups")} lost."
    </p>
  </div>
}

fn title(watched_percent: Int, pups_lost: Int) -> Str {
  if watched_percent >= 90 and pups_lost == 0 { return "The envy of the Kalahari" }
  if watched_percent >= 80 and pups_lost <= 2 { return "A family to be proud of" }
  if watched_percent >= 60 { "They muddled through" } else { "Somebody had to watch" }
}
