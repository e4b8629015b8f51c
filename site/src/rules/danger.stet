// Predators, and what comes of their visits.
import random { Rng }
import ./land { Burrow, Ground, Level }

// The cobra goes for the nursery, and the others go for the diggers.
pub type Predator = eagle | jackal | cobra

pub type Lookout = nobody | on_foot | on_stump

// How the family stands at the moment that a predator comes.
pub data Defenses { lookout: Lookout, has_sitter: Bool, burrow: Burrow }

pub type Ending = alarm | driven_off | near_miss | strike

pub fn face(predator: Predator, defenses: Defenses, edit rng: Rng) -> Ending {
  // No digger is ever caught under the eye of a lookout on a stump.
  claim if predator != :cobra and defenses.lookout == :on_stump { result == :alarm }

  // No infant is ever taken from a babysitter.
  claim if predator == :cobra and defenses.has_sitter { result == :driven_off }

  // An alarm needs somebody to raise it.
  claim if result == :alarm { defenses.lookout != :nobody }

  if predator == :cobra {
    if defenses.has_sitter { return :driven_off }
    return flee(escape_percent(defenses.burrow.nursery), edit rng)
  }

  match defenses.lookout {
    :on_stump => return :alarm
    :on_foot => if rng.below(100) < spotted_on_foot_percent { return :alarm }
    :nobody => {}
  }

  flee(escape_percent(defenses.burrow.bolt_holes), edit rng)
}

pub const spotted_on_foot_percent = 60

// The chance of getting away unwarned, given the level of the bolt-holes or of the nursery.
pub fn escape_percent(level: Level) -> Int { 50 + 20 * level }

fn flee(percent: Int, edit rng: Rng) -> Ending {
  if rng.below(100) < percent { :near_miss } else { :strike }
}

pub fn pick_predator(ground: Ground, has_infants: Bool, edit rng: Rng) -> Predator {
  claim if result == :cobra { has_infants }

  cobra_chance = if ground == :grove { 0.25 } else { 0.1 }
  if has_infants and rng.chance(cobra_chance) { return :cobra }
  jackal_chance = if ground == :riverbed { 0.75 } else { 0.3 }
  if rng.chance(jackal_chance) { :jackal } else { :eagle }
}
