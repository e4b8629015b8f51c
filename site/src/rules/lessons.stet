// What a teacher brings to a pup, and what the pup gets out of it.
import random { Rng }

// How well a meerkat handles prey, in percent. A pup keeps its skill when it grows up.
pub type Skill = Int where 0 <= it <= 100

// A pup that has `needs` skill never fumbles this prey, and learns nothing past `teaches_up_to`.
pub table Prey | label: Str           | needs: Skill | teaches_up_to: Skill {
  dead         | "dead scorpion"      | 0            | 35
  stingless    | "stingless scorpion" | 45           | 70
  live         | "live scorpion"      | 80           | 100
}

// Voices are measured by the age that they sound, in weeks.
pub const stingless_from = 6
pub const live_from = 9

// The gruffest pup sounds this old in its last week, and no recording sounds older.
pub const oldest_voice = 13

pub fn prey_for(sounds_weeks: Int) -> Prey {
  claim (result == :dead) == (sounds_weeks < 6)
  claim (result == :live) == (sounds_weeks >= 9)

  if sounds_weeks >= live_from { return :live }
  if sounds_weeks >= stingless_from { :stingless } else { :dead }
}

// All that a teacher knows of a pup, as it's heard in one minute. The pup's true age and skill
// aren't in it.
pub data Call { pup_id: Int, sounds_weeks: Int, minute: Int }

pub const errand_minutes = 24

// A teacher's trip to fetch prey for a pup and see it eaten. It began in the minute of its call.
pub type Errand { pub readonly call: Call, pub readonly prey: Prey, pub minutes_left: Int }
  claim @prey == prey_for(@call.sounds_weeks)

pub fn Call.answer(self) -> Errand {
  claim result.call == self

  Errand { call: self, prey: prey_for(@sounds_weeks), minutes_left: errand_minutes }
}

pub type Outcome = learned | too_easy | escaped | stung

pub fn Outcome.is_meal(self) -> Bool { self is :learned | :too_easy }

// A pup that's this far short of the skill that its prey needs fumbles it every time.
const hopeless_shortfall = 60

// The chance that `attempt` ends in a fumble, to the nearest percent.
pub fn Prey.fumble_percent(self, skill: Skill) -> Int {
  // Each point of skill that's lacking adds one chance in 60.
  spec chances = min(60, max(0, @needs - skill))
  claim -30 <= 60 * result - 100 * chances <= 30

  shortfall = (@needs - skill).clamp(0, hopeless_shortfall)
  (100 * shortfall + hopeless_shortfall / 2) / hopeless_shortfall
}

pub fn Prey.is_too_easy(self, skill: Skill) -> Bool { skill >= @teaches_up_to }

pub fn attempt(prey: Prey, skill: Skill, edit rng: Rng) -> Outcome {
  claim if result == :stung { prey == :live }
  claim if prey == :dead { result.is_meal() }

  shortfall = prey.needs - skill
  if shortfall > 0 and rng.below(hopeless_shortfall) < shortfall {
    return if prey == :live { :stung } else { :escaped }
  }

  if prey.is_too_easy(skill) { :too_easy } else { :learned }
}

// A pup learns a little even from prey that gets away, but nothing from a sting.
pub fn skill_after(outcome: Outcome, prey: Prey, skill: Skill) -> Skill {
  claim result >= skill

  gain = match outcome {
    :learned => 2
    :escaped => 1
    :too_easy | :stung => 0
  }

  max(skill, min(skill + gain, prey.teaches_up_to))
}
