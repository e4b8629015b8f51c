// The caption over the picture, and the list of the day's predators.
import ./game
import ./rules/danger { Predator }
import ./rules/events { Raid }
import ./words

pub view Caption() {
  live tone: Literal = if game.phase == :dawn or game.is_night {
    "quiet"
  } else if game.shown.scare() is some(raid) {
    if raid.is_foiled() { "alarm" } else { "danger" }
  } else if game.shown.lookout() == :nobody {
    "danger"
  } else {
    "safe"
  }

  <p class="caption" data-tone={@tone}>{caption()}</p>
}

fn caption() -> Text {
  if game.phase == :dawn { return "Press + to place a lookout stump." }

  if game.is_night { return "The family is asleep." }
  if game.shown.scare() is some(raid) { return story(raid) }
  if game.shown.name_of(:watch) is some(name) {
    "{name} is on watch"
  } else {
    "Nobody is on watch!"
  }
}

pub view RaidList() {
  <section class="raids">
    <h3>"Predators"</h3>
    if game.day.raids.is_empty() { <p class="muted">"None so far."</p> }
    <ul aria-live="polite">
      for raid in game.day.raids {
        <li class.danger={raid.ending == :strike}>
          <button
            class="link"
            aria-label="Rewind to {words.clock(raid.minute)}"
            on.click={look_back_at(raid)}
          >
            {words.clock(raid.minute)}
          </button>
          <span>{story(raid)}</span>
        </li>
      }
    </ul>
  </section>
}

// Under a long roster, the list can be more than a window's height from the caption.
fn look_back_at(raid: Raid) {
  game.rewind_to(raid.minute)
  Window.scroll_into_view("picture")
}

pub fn story(raid: Raid) -> Text {
  predator = a_predator(raid.predator)
  defender = raid.defender else "Nobody"
  if raid.ending == :alarm { return "{defender} spots {predator} and barks the alarm." }
  if raid.ending == :driven_off { return "{defender} drives {predator} from the nursery." }
  lapse = if raid.predator == :cobra {
    "A cobra finds the nursery unminded."
  } else if raid.defender is none {
    "Nobody is watching for {predator}."
  } else {
    "{defender}, with no stump, misses {predator}."
  }

  victim = raid.victim else return "{lapse} It's a narrow escape."
  "{lapse} {victim.name} {if victim.is_grown() { "is hurt" } else { "is taken" }}."
}

table a_predator(predator: Predator) -> Str {
  :eagle  => "an eagle"
  :jackal => "a jackal"
  :cobra  => "a cobra"
}
