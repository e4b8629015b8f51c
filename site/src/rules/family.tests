import ./families {
  bongo_id, family_where, fig_id, founder, has_lost_no_pup_this_season, idle_plan, pip_id, planned,
  played_until, recording_of, spend_week, three_stumps,
}
import ./land { Improvement }

// A player who goes where the food is, and builds stumps first.
fn careful_plan(family: Family) -> Plan {
  best = Ground.all.max_by(
    ground => family.site(ground).food
      + 5 * family.site(ground).work_done()
      - 4 * family.raids_on(ground)
  )
  var plan = planned(family, best else :dunes, stumps: three_stumps)
  for improvement in Improvement.all.reversed().repeat(2) { plan.improve(improvement) }
  plan
}

// The share of a season's minutes that were watched, and the number of pups that were lost.
fn season(seed: u32, is_careful: Bool) -> (Int, Int) {
  var family = Family(seed), days = List<Record>()
  for week in 1..=weeks_in_season {
    plan = if is_careful { careful_plan(family) } else { idle_plan(family) }
    days.push(records.of_day(week, spend_week(edit family, plan)))
  }

  (records.watched_percent(days), days.sum(record => record.lost.size))
}

test "a careful player keeps a good watch, and an idle one loses pups" {
  careful = List.filled_by(10, seed => season(u32(seed), true))
  idle = List.filled_by(10, seed => season(u32(seed), false))
  expect careful.all(((percent, _)) => percent >= 80) and idle.all(((percent, _)) => percent < 45)
  expect 4 * careful.sum(((_, lost)) => lost) < idle.sum(((_, lost)) => lost)
}

test "what was built stays, the dug ground is poorer and the others recover" {
  var family = Family(1), plan = Family(1).plan_for(:riverbed)
  plan.toggle_stump(5)
  day = spend_week(edit family, plan)
  rain = Ground.all.map(ground => if family.rained_on == ground { 20 } else { 0 })
  expect family.site(:riverbed) == Site { food: 62 + rain[1], stumps: [5] }
  expect family.site(:grove).food == min(85, 82 + rain[2])
  expect family.work == if records.of_day(1, day).watched_percent() >= 90 { 5 } else { 4 }
  expect family.week == 2 and family.last_ground == :riverbed and family.records.size == 1
}

test "in the dry weeks it never rains, and a rested ground barely recovers" (seed: u16) {
  var family = Family { ..Family(seed), week: 6 }
  _ = spend_week(edit family, family.plan_for(:dunes))
  expect family.rained_on is none and family.site(:grove).food == 72
}

test "pups come out at three weeks, and are helpers at twelve with the skill that they learned" {
  var family = family_where(
    start => has_lost_no_pup_this_season(played_until(start, careful_plan, it => it.week == 6))
  )
  for _ in 1..=2 { _ = spend_week(edit family, careful_plan(family)) }
  expect family.news == [News.came_out(["Dot", "Miko"])]
  for _ in 3..=4 { _ = spend_week(edit family, careful_plan(family)) }
  last_day = spend_week(edit family, careful_plan(family))
  expect family.news[0] == :grew_up(["Pip", "Fig", "Bongo"]) and family.news[1] is :born(_, _)
  helpers = family.wake(family.plan_for(:dunes)).adults[6..].map(adult => adult.meerkat)
  for i, helper in helpers {
    expect helper == Meerkat { ..last_day.pups[i].meerkat, age_weeks: 12 }
  }

  expect helpers.size == 3
}

test "an overworked adult is worn out next week, unless the sleeping chamber is the best" {
  var worn_out = 0
  for seed in 0..20 {
    var family = Family(u32(seed)), plan = Family(u32(seed)).plan_for(:riverbed)
    if seed % 2 == 1 {
      for _ in 0..2 { plan.improve(:chamber) }
    }

    record = records.of_day(1, spend_week(edit family, plan))
    for member in family.members.filter(member => not record.hurt.has(member.name)) {
      expect (member.condition == :worn_out)
        == (record.overworked.has(member.name) and seed % 2 == 0)
      if member.condition == :worn_out { worn_out += 1 }
    }
  }

  expect worn_out > 0
}

test "whatever grounds are chosen, the family carries on and can be saved" (
  seed: u32,
  grounds: [Ground; 5],
) {
  var family = Family(seed)
  for week in 0..26 {
    _ = spend_week(edit family, family.plan_for(grounds[week % 5]))
    members = family.members
    expect 6 <= members.count(member => member.is_grown()) <= kin.most_adults
    expect Set.of(members.map(member => member.name)).size == members.size
    expect Set.of(members.map(member => member.id)).size == members.size
    expect family.records.size == family.week_of_season() - 1
  }

  expect json.try_decode<Family>(json.encode(family)) == family
}

test "fresh tracks bring three more predators, to that ground alone" {
  for (ground, raids) in [(Ground.pan, 4), (Ground.dunes, 3)] {
    var family = Family { ..Family(1), prowled: :pan }
    expect spend_week(edit family, family.plan_for(ground)).raids.size == raids
  }
}

test "over three seasons, litters keep coming, and only a crowded family's elders leave" {
  var voices = Set<Int>(), prowled = Set<Ground?>(), fathers_pups = 0
  for seed in 0..4 {
    var family = Family(u32(seed))
    for week in 2..=36 {
      day = spend_week(edit family, careful_plan(family))
      prowled.add(family.prowled)
      litter = family.members.filter(member => member.age_weeks == 0)
      expect litter.size == if week % 6 == 0 { 3 } else { 0 }
      for pup in litter {
        voices.add(pup.voice)
        mother = pup.parents?.mother else panic("a pup has parents")
        if (pup.temper.watching - mother.temper.watching).abs() > 1 { fathers_pups += 1 }
      }

      grown = day.adults.size + day.pups.count(pup => pup.meerkat.age_weeks == 11)
      expect family.members.count(member => member.is_grown()) == min(9, grown)
      expect day.pups.all(pup => family.members.any(member => member.id == pup.meerkat.id))
    }
  }

  // Every voice turns up, some tempers can only be a father's, and tracks appear anywhere or
  // nowhere.
  expect voices.size == 5 and fathers_pups > 0 and prowled.size == 5
}

test "an adult gains a point of skill in a week" {
  var family = Family(1)
  _ = spend_week(edit family, family.plan_for(:dunes))
  expect family.members[..6].all(adult => adult.skill == 81)
}

test "each week has its own luck" {
  bellies = [Family(1), Family { ..Family(1), week: 2 }].map(
    family => family.wake(family.plan_for(:dunes)).adults.map(adult => adult.belly)
  )
  expect bellies[0] != bellies[1]
}

// Boils down all that happened in a day: each minute's jobs, each lesson and raid, and the bellies.
fn fingerprint(day: Day) -> Int {
  var story = day.log.flat_map(minute => minute.jobs.map(job => Int(job)))
  for lesson in day.lessons {
    story.extend([lesson.minute, lesson.pup.id, Int(lesson.prey), Int(lesson.outcome)])
  }

  for raid in day.raids {
    story.extend([raid.minute, Int(raid.predator), Int(raid.ending), raid.victim?.id else 99])
  }

  for adult in day.adults { story.push(adult.belly) }
  for pup in day.pups { story.extend([pup.belly, pup.meerkat.skill]) }
  var print = 0
  for number in story { print = (print * 1009 + number) % 1_000_000_007 }
  print
}

// Two seasons, on the ground that a careful player picks or on each in turn.
fn fingerprint_of_seasons(seed: u32) -> Int {
  var family = Family(seed), print = 0
  for week in 0..24 {
    plan = if seed % 2 == 0 { careful_plan(family) } else { family.plan_for(Ground.all[week % 4]) }
    print =
      (print * 1009 + fingerprint(spend_week(edit family, plan)) + family.work) % 1_000_000_007
  }

  print
}

// The last release before recordings gave these, and they must never be written from newer code.
test "days with no recordings go exactly as they did before there were any" {
  expect List.filled_by(10, seed => fingerprint_of_seasons(u32(seed))) == [
    677742180, 729875855, 624475807, 815952430, 183395570, 55848035, 491726652, 355179439, 69202980,
    543290584,
  ]
}

// The family has a warm burrow, since hungry pups call most of the time anyway.
test "while they play, recordings draw adults from digging and the watch, and can overwork them" {
  var dug = [0, 0], watched = [0, 0], has_overworked = false
  for seed in 0..100 {
    var overworked = List<List<Text>>()
    for i, pups in [List<Text>(), ["Pip", "Fig", "Bongo"]] {
      var family = Family { ..Family(u32(seed)), work: 12 }
      var plan = careful_plan(family)
      for pup in pups { plan.set_recording(founder(pup), 7, 4) }
      day = spend_week(edit family, plan)
      dug[i] += day.log[240..480].sum(minute => minute.jobs.count(job => job == :dig))
      watched[i] += day.log[240..480].count(minute => minute.jobs.has(:watch))
      overworked.push(family.records[0].overworked)
      expect family.work == 3 - pups.size + family.records[0].work_earned()
    }

    if overworked[0].is_empty() and not overworked[1].is_empty() { has_overworked = true }
  }

  expect dug[1] < dug[0] and watched[1] < watched[0] and has_overworked
}

test "a family remembers just its latest day's recordings, even as a season ends" {
  var family = Family { ..Family(1), week: each(1, 11, 12) }
  expect family.last_recordings.is_empty()
  for (ground, id) in [(Ground.pan, pip_id), (Ground.dunes, fig_id)] {
    recording = recording_of(id, 4, 12)
    _ = spend_week(edit family, planned(family, ground, recordings: [recording]))
    expect family.last_recordings == [recording]
    expect json.try_decode<Family>(json.encode(family)) == family
  }

  _ = spend_week(edit family, family.plan_for(:dunes))
  expect family.last_recordings.is_empty()
}

// Last week Bongo, Fig and Pip each had a recording, and they were given in that order.
fn after_three_recordings(work: Work) -> Family {
  last_recordings: List<Recording> = [
    recording_of(bongo_id, 6, 10),
    recording_of(fig_id, 13, 14),
    recording_of(pip_id, 1, 6),
  ]

  Family { ..Family(1), work, last_recordings }
}

test "when work is short, recordings are repeated in the pups' order, and the rest are left out" {
  (work, left_out) = each((0, "Pip Fig Bongo"), (1, "Fig Bongo"), (2, "Bongo"), (3, ""))
  family = after_three_recordings(work)
  var plan = family.plan_for(:dunes)

  // A second press changes nothing.
  for _ in 0..2 {
    expect family.can_repeat_recordings(plan) == (work > 0)
    expect family.left_out_of_repeat(plan).map(pup => pup.name).join(" ") == left_out
    family.repeat_recordings(edit plan)
    expect plan.recordings.map(recording => recording.pup_id) == [pip_id, fig_id, bongo_id][..work]
    expect plan.work_left == 0
  }
}

test "last week's recording replaces this morning's for free, even after a pup that's left out" {
  family = after_three_recordings(1)
  var plan = planned(family, :dunes, recordings: [recording_of(bongo_id, 9, 7)])
  expect family.can_repeat_recordings(plan)
  family.repeat_recordings(edit plan)
  expect plan.recordings == [recording_of(bongo_id, 6, 10)]
}

test "a recording isn't repeated or paid for if its pup has grown up or gone" {
  var family = after_three_recordings(3)
  for edit member in family.members {
    if member.id == pip_id { member.age_weeks = 12 }
  }

  family.members.retain(member => member.id != fig_id)
  var plan = family.plan_for(:dunes)
  expect family.left_out_of_repeat(plan).is_empty()
  family.repeat_recordings(edit plan)
  expect plan.recordings == [recording_of(bongo_id, 6, 10)]
  expect plan.work_left == 2
}
