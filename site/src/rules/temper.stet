// A meerkat's temperament, and how a pup comes by its own.
import json { Json }
import random { Rng }

// How keen a meerkat is on one kind of helping.
pub type Keenness = Int where 1 <= it <= 5

pub data Temper { watching: Keenness, sitting: Keenness, teaching: Keenness }
pub Temper is Json

pub fn Temper.keenest(self) -> Keenness { max(@watching, max(@sitting, @teaching)) }

// One word for the temper as a whole.
pub fn Temper.word(self) -> Str {
  if min(@watching, min(@sitting, @teaching)) >= 4 { return "Selfless" }
  if @keenest() <= 2 { return "Easygoing" }
  if @keenest() == 3 { return "Steady" }
  if @watching == @keenest() { return "Watchful" }
  if @sitting == @keenest() { "Doting" } else { "Patient" }
}

// Each side of a pup's temper comes from one parent or the other, give or take a step.
pub fn inherit(mother: Temper, father: Temper, edit rng: Rng) -> Temper {
  claim result.takes_after(mother, father)

  Temper {
    watching: inherit_one(mother.watching, father.watching, edit rng),
    sitting: inherit_one(mother.sitting, father.sitting, edit rng),
    teaching: inherit_one(mother.teaching, father.teaching, edit rng),
  }
}

pub spec fn Temper.takes_after(self, mother: Temper, father: Temper) -> Bool {
  is_near_either(@watching, mother.watching, father.watching)
    and is_near_either(@sitting, mother.sitting, father.sitting)
    and is_near_either(@teaching, mother.teaching, father.teaching)
}

spec fn is_near_either(pup: Int, mother: Int, father: Int) -> Bool {
  -1 <= pup - mother <= 1 or -1 <= pup - father <= 1
}

fn inherit_one(mother: Keenness, father: Keenness, edit rng: Rng) -> Keenness {
  parent = if rng.chance(0.5) { mother } else { father }
  (parent + rng.between(-1, 1)).clamp(1, 5)
}

// The temper of a meerkat whose parents nobody knows.
pub fn of_stranger(edit rng: Rng) -> Temper {
  Temper { watching: rng.between(1, 5), sitting: rng.between(1, 5), teaching: rng.between(1, 5) }
}
