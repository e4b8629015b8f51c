// The family from week to week. The player watches one day in each week.
import json { Json }
import random { Rng }
import ./day { Day, Morning }
import ./kin
import ./land { Ground, Site }
import ./meerkats { Meerkat, Weeks, have_own_ids }
import ./plan { Plan, Work }
import ./recordings { Recording, are_one_to_a_pup }
import ./records { Record }

pub const weeks_in_season = 12
pub const first_dry_week = 7
const weeks_between_litters = 6
const extra_raids = 3

// What has changed in the family since the last day that was watched.
pub type News =
  | born(mother: Text, pups: List<Text>)
  | came_out(pups: List<Text>)
  | grew_up(helpers: List<Text>)
  | left(adults: List<Text>)

pub type Family {
  pub readonly seed: u32,
  pub readonly week: Weeks,
  pub readonly members: List<Meerkat>,
  pub readonly next_id: Weeks,
  // There's a site for each ground, in the order of `Ground.all`.
  pub readonly sites: [Site; 4],
  pub readonly last_ground: Ground = :dunes,
  pub readonly work: Work = 3,
  pub readonly rained_on: Ground? = none,
  pub readonly prowled: Ground? = none,
  pub readonly news: List<News> = [],
  // The earlier weeks of this season.
  pub readonly records: List<Record> = [],
  // What the latest day started with, even for a pup that has since grown up or been taken.
  pub readonly last_recordings: List<Recording> = [],
}
  // allow(slow-guard): a family has some fifteen members.
  claim have_own_ids(@members)
  claim every member in @members { member.id < @next_id }
  claim every site in @sites { land.are_apart(site.stumps) }
  // allow(slow-guard): a family has six pups out at most.
  claim are_one_to_a_pup(@last_recordings)

  // The records are of weeks that this season has already had, in order.
  claim @week >= 1 and every record in @records { 1 <= record.week <= (@week - 1) % 12 }
  claim every i in 1..@records.size { @records[i - 1].week < @records[i].week }
  claim every record in @records { record.has_orderly_gaps() }

pub Family is Json

pub fn Family.new(seed: u32) -> Family {
  claim result.last_recordings.is_empty()

  var rng = random.new(seed)
  members = kin.founders(edit rng)
  sites = [Site { food: 75 }, Site { food: 80 }, Site { food: 70 }, Site { food: 55 }]
  Family { seed, week: 1, members, next_id: members.size, sites }
}

pub fn Family.site(self, ground: Ground) -> Site { @sites[Int(ground)] }

pub fn Family.season(self) -> Int { (@week - 1) / weeks_in_season + 1 }
pub fn Family.week_of_season(self) -> Int { (@week - 1) % weeks_in_season + 1 }
pub fn Family.is_last_week(self) -> Bool { @week_of_season() == weeks_in_season }

pub fn Family.is_dry(self) -> Bool { @week_of_season() >= first_dry_week }

pub fn Family.raids_on(self, ground: Ground) -> Int {
  ground.raids + if @prowled == ground { extra_raids } else { 0 }
}

pub fn Family.plan_for(self, ground: Ground) -> Plan {
  claim result.ground == ground and result.site == @sites[Int(ground)] and result.work_left == @work
  claim result.starts_from(@sites[Int(ground)], @work) and result.recordings.is_empty()

  Plan(ground, @site(ground), @work)
}

fn Family.last_recording_for(self, pup_id: Int) -> Recording? {
  @last_recordings.first_where(recording => recording.pup_id == pup_id)
}

pub fn Family.can_repeat_recordings(self, plan: Plan) -> Bool {
  @members.any(pup => @last_recording_for(pup.id) is not none and plan.can_set_recording(pup))
}

// Gives the pups last week's recordings again, in turn, for as long as the work lasts.
pub fn Family.repeat_recordings(self, edit plan: Plan) {
  // Whatever it sets is just what the same pup had last week, and that pup is still out.
  claim every recording in plan.recordings {
    (old plan).recordings.has(recording) or @is_repeatable(recording)
  }

  // Each such pup gets its recording, unless it had none to replace and the work ran out.
  claim every last in @last_recordings {
    if @is_repeatable(last) and not plan.recordings.has(last) {
      plan.work_left == 0 and every other in plan.recordings { other.pup_id != last.pup_id }
    }
  }

  // No pup loses a recording, and one that had none last week keeps this morning's as it is.
  claim every earlier in (old plan).recordings {
    plan.recordings.has(earlier) or any last in @last_recordings {
      last.pup_id == earlier.pup_id and plan.recordings.has(last)
    }
  }

  // Each new recording costs a piece of work, and the ground and its building are left alone.
  claim plan.work_left + plan.recordings.size == old plan.work_left + old plan.recordings.size
  claim plan.ground == old plan.ground and plan.site == old plan.site
  claim if (old plan).starts_from(@sites[Int(plan.ground)], @work) {
    plan.starts_from(@sites[Int(plan.ground)], @work)
  }

  for pup in @members {
    last = @last_recording_for(pup.id) else continue
    plan.set_recording(pup, last.weeks, last.start_hour)
  }
}

spec fn Family.is_repeatable(self, recording: Recording) -> Bool {
  @last_recordings.has(recording)
    and any pup in @members { pup.id == recording.pup_id and 3 <= pup.age_weeks <= 11 }
}

// The pups whose recordings there isn't enough work to repeat.
pub fn Family.left_out_of_repeat(self, plan: Plan) -> List<Meerkat> {
  var repeated = plan
  @repeat_recordings(edit repeated)
  @members.filter(
    pup => pup.is_pupil()
      and @last_recording_for(pup.id) is not none
      and repeated.recording_set_for(pup.id) is none
  )
}

pub fn Family.wake(self, plan: Plan) -> Day {
  // The day is spent where the plan says, by the whole family and nobody else.
  claim result.log.is_empty() and result.ground == plan.ground and result.site == plan.site
  claim result.recordings == plan.recordings
  claim result.adults.map(adult => adult.meerkat) == @members.filter(member => member.is_grown())
  claim result.pups.map(pup => pup.meerkat) == @members.filter(member => not member.is_grown())

  Day(Morning {
    ground: plan.ground,
    site: plan.site,
    members: @members,
    raids: @raids_on(plan.ground),
    seed: Int(@seed) * 1_000_003 + @week,
    recordings: plan.recordings,
  })
}

// Moves on a week from the day that has just been watched.
pub fn Family.pass_week(edit self, plan: Plan, day: Day) {
  // The day has to be this family's own.
  require day.adults.all(adult => adult.meerkat.id < @next_id)
  require day.pups.all(pup => pup.meerkat.id < @next_id)

  // The plan has to be the one that the day was spent on.
  require plan.ground == day.ground and plan.site == day.site and plan.recordings == day.recordings

  // Each member is newborn and takes after its parents, or came through the day and is a week
  // older.
  claim every member in @members {
    if member.age_weeks == 0 { member.takes_after_parents() } else { came_through(member, day) }
  }

  // No pup goes missing between one day and the next. One that has just grown up is free to leave.
  claim every pup in day.pups {
    pup.meerkat.age_weeks == 11 or @members.any(member => member.id == pup.meerkat.id)
  }

  // What was built stays where it was built, and the work that wasn't spent is kept.
  claim every ground: Ground {
    built = if ground == plan.ground { plan.site } else { (old @sites)[Int(ground)] }
    @sites[Int(ground)].stumps == built.stumps and @sites[Int(ground)].burrow == built.burrow
  }

  claim plan.work_left + 2 <= @work <= plan.work_left + 3

  // Nothing is built or paid for on a ground where the family didn't spend the day.
  claim every ground: Ground {
    ground == day.ground
      or @sites[Int(ground)] == Site { ..(old @sites)[Int(ground)], food: @sites[Int(ground)].food }
  }

  claim if plan.starts_from((old @sites)[Int(day.ground)], old @work) {
    built = day.site.work_done() - (old @sites)[Int(day.ground)].work_done()
    paid = built + day.recordings.size
    old @work - paid + 2 <= @work <= old @work - paid + 3
  }

  // Just this day's recordings are remembered, whatever its ground and its week of the season.
  claim @last_recordings == day.recordings

  // The family never dies out.
  claim if not day.adults.is_empty() { @members.any(member => member.is_grown()) }

  var rng = random.stream(@seed, @week)
  record = records.of_day(@week_of_season(), day)
  @work = plan.work_left + record.work_earned()
  if @is_last_week() { @records.clear() } else { @records.push(record) }
  @last_recordings = plan.recordings
  @week += 1
  @members = after_day(day)
  @news = @milestones()
  if @week % weeks_between_litters == 0 { @give_birth(edit rng) }
  leavers = kin.send_off_eldest(edit @members)
  if not leavers.is_empty() { @news.push(:left(leavers)) }
  @weather_land(plan, day.adults.size, edit rng)
}

// Everyone who came through the day, a week older.
fn after_day(day: Day) -> List<Meerkat> {
  claim result.size == day.adults.size + day.pups.size
  claim every i, adult in day.adults { is_a_week_on(result[i], adult.meerkat) }
  claim every i, pup in day.pups { is_a_week_on(result[day.adults.size + i], pup.meerkat) }
  claim have_own_ids(result) and every member in result { came_through(member, day) }

  var members = List<Meerkat>()
  for i, adult in day.adults {
    condition = records.condition_after(day, i)
    members.push(Meerkat { ..adult.meerkat, condition, skill: min(100, adult.meerkat.skill + 1) })
  }

  for pup in day.pups { members.push(pup.meerkat) }
  for edit member in members { member.age_weeks += 1 }
  members
}

spec fn came_through(member: Meerkat, day: Day) -> Bool {
  (any adult in day.adults { is_a_week_on(member, adult.meerkat) })
    or any pup in day.pups { is_a_week_on(member, pup.meerkat) }
}

spec fn is_a_week_on(now: Meerkat, before: Meerkat) -> Bool {
  now.is_same_meerkat(before) and now.age_weeks == before.age_weeks + 1
}

fn Family.milestones(self) -> List<News> {
  came_out = @names_aged(meerkats.weeks_in_nursery)
  grew_up = @names_aged(meerkats.weeks_to_grow_up)
  var news = List<News>()
  if not came_out.is_empty() { news.push(:came_out(came_out)) }
  if not grew_up.is_empty() { news.push(:grew_up(grew_up)) }
  news
}

fn Family.names_aged(self, weeks: Int) -> List<Text> {
  @members.filter(member => member.age_weeks == weeks).map(member => member.name)
}

fn Family.give_birth(edit self, edit rng: Rng) {
  claim old @members.size <= @members.size and @members[..old @members.size] == old @members

  // A litter's mother is one of the family's grown females, with her own temper.
  claim every i in old @members.size..@members.size {
    @members[i].age_weeks == 0
      and @members[i].takes_after_parents()
      and any mother in old @members {
        mother.is_grown()
          and mother.sex == :female
          and @members[i].parents?.mother.name == mother.name
          and @members[i].parents?.mother.temper == mother.temper
      }
  }

  mother = kin.next_mother(@members) else return
  pups = kin.add_litter(edit @members, mother.as_parent(), @next_id, edit rng)
  @next_id += pups.size
  @news.push(:born(mother.name, pups))
}

// The ground that was dug is the poorer for it, while the others recover if it's wet.
fn Family.weather_land(edit self, plan: Plan, diggers: Int, edit rng: Rng) {
  @last_ground = plan.ground
  @sites[Int(plan.ground)] = plan.site
  @rained_on = if not @is_dry() and rng.chance(0.5) { rng.choice(Ground.all) } else { none }
  @prowled = if rng.chance(0.6) { rng.choice(Ground.all) } else { none }
  regrowth = if @is_dry() { 2 } else { 12 }
  for ground in Ground.all {
    growth = if ground == plan.ground { -3 * diggers } else { regrowth }
    rain = if @rained_on == ground { 20 } else { 0 }
    edit site = @sites[Int(ground)]
    site.food = (site.food + growth + rain).clamp(0, ground.richness)
  }
}
