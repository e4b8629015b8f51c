// Saved games for the page tests to open, each at a dawn whose day has what a test needs.
import ./rules/day { Day }
import ./rules/families {
  bongo_id, family_where, planned, played_until, recording_of, spend_week, three_stumps,
}
import ./rules/family { Family }
import ./rules/land { Ground, Level, Patch }
import ./rules/plan { Plan }
import ./rules/recordings { Recording }
import ./saving { Save }

pub fn morning_of(family: Family, plan: Plan) -> Save { Save { family, plan, minutes: 0 } }

pub fn whole_day(game: Save) -> Day { Save { ..game, minutes: 720 }.day() }

pub fn next_morning(game: Save) -> Save {
  var family = game.family
  _ = spend_week(edit family, game.plan)
  saving.at_dawn(family)
}

// The same morning with nothing planned yet, for a test that makes the choices on the page.
pub fn unplanned(morning: Save) -> Save { saving.at_dawn(morning.family) }

// A new family's first morning, planned like this, which `is_wanted` may play as far as it likes.
pub fn game_where(
  ground: Ground,
  stumps: [Patch],
  is_wanted: fn(Save) -> Bool,
  chamber: Level = 0,
  recordings: [Recording] = [],
) -> Save {
  family =
    family_where(it => is_wanted(morning_of(it, planned(it, ground, stumps, chamber, recordings))))

  morning_of(family, planned(family, ground, stumps, chamber, recordings))
}

// The same, for a test that only asks how the first day has gone by dusk.
pub fn morning_where(
  ground: Ground,
  stumps: [Patch],
  is_wanted: fn(Day) -> Bool,
  chamber: Level = 0,
  recordings: [Recording] = [],
) -> Save {
  game_where(ground, stumps, game => is_wanted(whole_day(game)), chamber, recordings)
}

pub fn keeps_every_pup(first_day: Day) -> Bool { first_day.pups.size == 5 }

// Bongo sounds 9, so this changes its prey from live to stingless.
pub const bongo_as_7_from_ten = recording_of(bongo_id, 7, 10)

// Bongo is taken at 11:30, having handled the one prey that its recording fetched.
pub fn morning_when_bongo_is_taken() -> Save {
  morning_where(:dunes, [], recordings: [bongo_as_7_from_ten], day => {
    fetched = day.lessons.filter(lesson => lesson.pup.id == bongo_id and lesson.called_at >= 240)
    day.raids.any(raid => raid.minute == 330 and raid.victim?.id == bongo_id)
      and fetched.map(lesson => lesson.outcome.name) == ["learned"]
  })
}

// The first morning of a well-sheltered family on which this many pups are out, with the work to
// give each a recording.
pub fn morning_with_pupils(count: Int) -> Save {
  family = played_until(
    Family(1),
    it => planned(it, ground_in_turn(it), stumps: three_stumps),
    it => it.members.count(member => member.is_pupil()) == count and it.work >= count,
  )

  morning_of(family, family.plan_for(ground_in_turn(family)))
}

fn ground_in_turn(family: Family) -> Ground { Ground.all[family.week % 4] }
