// The things that happen in a day that are worth writing down.
import ./danger { Ending, Predator }
import ./lessons { Outcome, Prey }
import ./meerkats { Meerkat }

// `pup` is as it was when the lesson began, and `called_at` is the minute that its errand began.
pub data Lesson {
  minute: Int,
  called_at: Int,
  teacher: Text,
  pup: Meerkat,
  prey: Prey,
  outcome: Outcome,
}

pub fn Lesson.skill_gained(self) -> Int {
  lessons.skill_after(@outcome, @prey, @pup.skill) - @pup.skill
}

// `defender` is the lookout, or the babysitter if the predator is a cobra.
pub data Raid {
  key minute: Int,
  predator: Predator,
  ending: Ending,
  defender: Text?,
  victim: Meerkat?,
}

pub fn Raid.is_foiled(self) -> Bool { @ending is :alarm | :driven_off }

// A predator costs the family this many minutes of digging and of errands.
pub const scare_minutes = 14
