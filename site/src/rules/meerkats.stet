// The members of the family, as they are from one week to the next.
import json { Json }
import ./lessons { Call, Skill }
import ./recordings { Recording }
import ./temper { Temper }

// A pup stays in the nursery until the first of these ages, and is a helper from the second.
pub const weeks_in_nursery = 3
pub const weeks_to_grow_up = 12

pub type Sex = female | male

// How many weeks older than its age a pup sounds. A squeaky one's is below zero.
pub type Voice = Int where -2 <= it <= 2

// A million weeks is more than anyone will play, and keeps a damaged save from overflowing.
pub type Weeks = Int where 0 <= it <= 1_000_000

// An adult who was overworked or hurt digs slowly for a week.
pub type Condition = fit | worn_out | limping

pub data Parent { name: Text, temper: Temper }
pub data Parents { mother: Parent, father: Parent }

pub data Meerkat {
  key id: Int,
  name: Text,
  sex: Sex,
  age_weeks: Weeks,
  temper: Temper,
  skill: Skill,
  voice: Voice = 0,
  parents: Parents? = none,
  condition: Condition = :fit,
}

pub Meerkat is Json

// Prey and predators find a meerkat by its id, so no two in a family may share one.
pub spec fn have_own_ids(members: [Meerkat]) -> Bool {
  every i, one in members {
    every j, other in members { i == j or one.id != other.id }
  }
}

// What a meerkat is born with, its voice and temper included, never changes.
pub spec fn Meerkat.is_same_meerkat(self, other: Meerkat) -> Bool {
  @id == other.id
    and @name == other.name
    and @sex == other.sex
    and @temper == other.temper
    and @voice == other.voice
    and @parents == other.parents
}

pub spec fn Meerkat.takes_after_parents(self) -> Bool {
  @parents is some(parents) and @temper.takes_after(parents.mother.temper, parents.father.temper)
}

pub fn Meerkat.is_grown(self) -> Bool {
  claim result == (@age_weeks >= 12)

  @age_weeks >= weeks_to_grow_up
}

pub fn Meerkat.is_in_nursery(self) -> Bool {
  claim result == (@age_weeks < 3)

  @age_weeks < weeks_in_nursery
}

// A pup that's out with the family, and so can be taught.
pub fn Meerkat.is_pupil(self) -> Bool {
  claim result == (3 <= @age_weeks <= 11)

  not @is_in_nursery() and not @is_grown()
}

pub fn Meerkat.own_voice_weeks(self) -> Int {
  claim if not @is_in_nursery() { result == @age_weeks + @voice }

  // No voice is more than two weeks out.
  claim @age_weeks - 2 <= result <= @age_weeks + 2

  max(1, @age_weeks + @voice)
}

// The age that a pup sounds, to its teachers and to the player, with this recording or none playing
// beside it.
pub fn Meerkat.sounds_weeks(self, playing: Recording?) -> Int {
  if playing is some(recording) { recording.weeks } else { @own_voice_weeks() }
}

pub fn Meerkat.call(self, minute: Int, playing: Recording?) -> Call {
  claim result.pup_id == @id and result.minute == minute
  claim result.sounds_weeks == @sounds_weeks(playing)

  Call { pup_id: @id, sounds_weeks: @sounds_weeks(playing), minute }
}

pub fn Meerkat.as_parent(self) -> Parent { Parent { name: @name, temper: @temper } }
