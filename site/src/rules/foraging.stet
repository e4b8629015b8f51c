// What fills an adult's belly, and what empties it.
import random { Rng }
import ./crew { Adult }
import ./danger { Lookout }
import ./jobs { Belly, Job }
import ./land { Burrow, Food }

const grub = 30

// A warm night leaves more of yesterday's supper.
pub fn belly_at_dawn(burrow: Burrow, edit rng: Rng) -> Belly {
  350 + 70 * burrow.chamber + rng.below(280)
}

// The chance, in thousandths, that a minute of digging turns up a grub.
pub fn luck(adult: Adult, food: Food, adults: Size, lookout: Lookout) -> Int {
  // A big family has to share the same ground.
  from_ground = 148 + 3 * food / 2 - 6 * adults
  from_skill = 60 + adult.meerkat.skill / 2
  from_condition = if adult.meerkat.condition == :fit { 100 } else { 80 }

  // A nearly full meerkat digs idly, so the ones who won't help until they're fuller help less.
  from_appetite = if adult.belly < 700 { 100 } else { 75 }

  // With nobody on watch, each digger has to keep stopping to look up.
  from_watch = if lookout == :nobody { 85 } else { 100 }
  from_ground * from_skill * from_condition * from_appetite * from_watch / 100_000_000
}

fn effort(job: Job, lookout: Lookout) -> Int {
  match job {
    :watch => if lookout == :on_stump { 4 } else { 5 }
    :teach => 4
    :dig | :babysit => 3
    :rest => 2
  }
}

pub fn belly_after_minute(adult: Adult, has_found_grub: Bool, lookout: Lookout) -> Belly {
  // Helping is never free: only digging fills a belly.
  claim if adult.job != :dig { result < adult.belly or result == 0 }

  meal = if adult.job == :dig and has_found_grub { grub } else { 0 }
  (adult.belly + meal - effort(adult.job, lookout)).clamp(0, 1000)
}
