// How a test comes by the family that it needs: one way to plan a morning, one to pass weeks, and
// one search for a family with the right luck.
import ./day { Day }
import ./family { Family }
import ./land { Ground, Level, Patch }
import ./meerkats { Meerkat }
import ./plan { Plan }
import ./recordings { RecordedAge, Recording, StartHour }
import ./timeline { minutes_in_day }

// Every new family has these three pups out. They're 7 weeks old, and sound 5, 7 and 9.
pub const pip_id = 6
pub const fig_id = 7
pub const bongo_id = 8

expect [pip_id, fig_id, bongo_id] == ["Pip", "Fig", "Bongo"].map(name => founder(name).id)

// These overlook the whole of any ground. They count from 0, where the page counts from 1.
pub const three_stumps: List<Patch> = [4, 1, 6]

pub fn founder(name: Str) -> Meerkat {
  Family(1).members.first_where(member => member.name == name) else panic("no founder is {name}")
}

// `hour` is by the clock, from 6 to 14.
pub fn recording_of(pup_id: Int, weeks: RecordedAge, hour: Int) -> Recording {
  Recording { pup_id, weeks, start_hour: StartHour(hour - 6) }
}

// Builds these stumps, then this many levels of the sleeping chamber, and then sets these
// recordings, as far as the work goes. A stump that's there already is left standing.
pub fn planned(
  family: Family,
  ground: Ground,
  stumps: [Patch] = [],
  chamber: Level = 0,
  recordings: [Recording] = [],
) -> Plan {
  var plan = family.plan_for(ground)
  for patch in stumps {
    if not plan.site.stumps.has(patch) { plan.toggle_stump(patch) }
  }

  for _ in 0..chamber { plan.improve(:chamber) }
  for recording in recordings {
    pup = family.members.first_where(member => member.id == recording.pup_id) else continue
    plan.set_recording(pup, recording.weeks, recording.start_hour)
  }

  plan
}

// A player who never leaves the Red Dunes, and builds nothing.
pub fn idle_plan(family: Family) -> Plan { family.plan_for(:dunes) }

// Lives the week's day, which it returns, and goes on to the next dawn.
pub fn spend_week(edit family: Family, plan: Plan) -> Day {
  var day = family.wake(plan)
  day.run_until(minutes_in_day)
  family.pass_week(plan, day)
  day
}

// The family at the first dawn when it's ready, with each week until then planned by `player`.
pub fn played_until(
  start: Family,
  player: fn(Family) -> Plan,
  is_ready: fn(Family) -> Bool,
) -> Family {
  var family = start
  for _ in 0..200 {
    if is_ready(family) { return family }
    _ = spend_week(edit family, player(family))
  }

  panic("in two hundred weeks, this family is never as the test needs it")
}

pub fn idle_until_week(start: Family, week: Int) -> Family {
  played_until(start, idle_plan, family => family.week == week)
}

pub fn has_lost_no_pup_this_season(family: Family) -> Bool {
  family.records.all(record => record.lost.is_empty())
}

// A new family whose luck brings what a test needs, such as a gap or an overworked adult. It's
// searched for, so that a change in the rules or in the luck fails only the tests that are about
// it.
pub fn family_where(is_wanted: fn(Family) -> Bool) -> Family {
  for seed in 0..10_000 {
    family = Family(u32(seed))
    if is_wanted(family) { return family }
  }

  panic("none of ten thousand families has the luck that this test needs")
}
