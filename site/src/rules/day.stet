// One day in the family's life, a minute at a time. The same morning always leads to the same day,
// which is what lets the page rewind to any minute.
import random { Rng }
import ./crew { Adult, Needs }
import ./danger { Defenses, Lookout, Predator }
import ./day_terms
import ./events { Lesson, Raid }
import ./foraging
import ./jobs { Belly, Job }
import ./land { Food, Ground, Patch, Site }
import ./lessons { Call, Errand }
import ./meerkats { Meerkat, have_own_ids }
import ./recordings { Recording }
import ./timeline { Minute, minutes_in_day }

const begs_below = 500
const pup_meal = 250

pub data Pup { meerkat: Meerkat, belly: Belly }

pub data Morning {
  ground: Ground,
  site: Site,
  members: List<Meerkat>,
  raids: Int,
  seed: Int,
  recordings: List<Recording> = [],
}

pub type Day {
  pub readonly ground: Ground,
  pub readonly site: Site,
  pub readonly recordings: List<Recording>,
  pub readonly adults: List<Adult>,
  pub readonly pups: List<Pup>,
  pub readonly log: List<Minute> = [],
  pub readonly lessons: List<Lesson> = [],
  pub readonly raids: List<Raid> = [],
  raid_minutes: List<Int>,
  rng: Rng,
}
  claim @log.size <= minutes_in_day
  claim day_terms.are_sorted_out(@adults, @pups)

  // The latest minute in the log is just what the adults are doing, so each rule about them is a
  // rule about every minute that's logged.
  claim if @log.last() is some(minute) { minute.jobs == @adults.map(adult => adult.job) }
  claim crew.hungry_dig(@adults) and crew.share_no_job(@adults)

  // Once the day has begun, no post is empty beside a free adult who is full enough for it.
  claim @log.is_empty() or crew.is_filled_if_possible(@adults, :watch)
  claim if not @log.is_empty() and day_terms.has_an_infant(@pups) {
    crew.is_filled_if_possible(@adults, :babysit)
  }

  // Prey suits the age that its pup sounded when the errand began, both on its way and once given.
  claim every adult in @adults {
    if adult.errand is some(errand) { day_terms.is_for_one_of(errand, @pups, @recordings) }
  }
  claim every lesson in @lessons {
    day_terms.suits(lesson.prey, lesson.pup, lesson.called_at, @recordings)
  }

  // No lesson is given during a scare.
  claim every lesson in @lessons {
    lesson.minute < @log.size and not day_terms.is_in_scare(lesson.minute, @raids)
  }

  // No raid came later than the last in the list, so that one's scare is the last to end.
  claim every raid in @raids { raid.minute <= @raids[@raids.size - 1].minute }

  // Each raid agrees with what the log has the adults doing in its minute.
  claim every raid in @raids {
    0 <= raid.minute < @log.size
      and day_terms.ended_fairly(
        raid,
        @log[raid.minute],
        day_terms.has_stump_near(@ground, @site, raid.minute),
      )
      and day_terms.names_its_defender(raid, @log[raid.minute], @adults)
      and day_terms.caught_only_the_exposed(raid, @log[raid.minute], @adults)
  }

// Whether a predator caught this meerkat in the latest minute.
spec fn Day.has_just_caught(self, meerkat: Meerkat) -> Bool {
  @raids.last() is some(raid) and raid.minute == @log.size - 1 and raid.victim?.id == meerkat.id
}

// Whether an adult had an errand for this pup in the latest minute.
spec fn Day.is_or_was_just_taught(self, pup_id: Int) -> Bool {
  day_terms.has_teacher(pup_id, @adults)
    or any lesson in @lessons { lesson.minute == @log.size - 1 and lesson.pup.id == pup_id }
}

// Whether this pup calls in the coming minute, which takes 2 from its belly.
spec fn Day.is_about_to_call(self, pup: Pup) -> Bool {
  day_terms.calls(pup.meerkat, pup.belly - 2, @log.size, @recordings)
}

pub fn Day.new(morning: Morning) -> Day {
  proved require have_own_ids(morning.members)
  claim result.log.is_empty() and every adult in result.adults { adult.job == :dig }
  claim result.ground == morning.ground and result.site == morning.site
  claim result.recordings == morning.recordings
  claim result.adults.map(adult => adult.meerkat)
    == morning.members.filter(member => member.is_grown())
  claim result.pups.map(pup => pup.meerkat)
    == morning.members.filter(member => not member.is_grown())

  var rng = random.new(morning.seed), adults = List<Adult>(), pups = List<Pup>()
  for meerkat in morning.members {
    belly = foraging.belly_at_dawn(morning.site.burrow, edit rng)
    if meerkat.is_grown() {
      adults.push(Adult { meerkat, belly })
    } else {
      pups.push(Pup { meerkat, belly })
    }
  }

  raid_minutes = spread_over_day(morning.raids, edit rng)
  Day {
    ground: morning.ground,
    site: morning.site,
    recordings: morning.recordings,
    adults,
    pups,
    raid_minutes,
    rng,
  }
}

// Each raid falls in its own part of the day, so that one scare is over before the next.
fn spread_over_day(count: Int, edit rng: Rng) -> List<Int> {
  var minutes = List<Int>()
  for i in 0..count {
    part = minutes_in_day / count
    minutes.push(i * part + rng.below(max(1, part - 2 * events.scare_minutes)) + 10)
  }

  minutes
}

pub fn Day.is_over(self) -> Bool { @log.size == minutes_in_day }

// The minute that the adults' jobs belong to, which is the last one in the log.
pub fn Day.minute(self) -> Int { max(0, @log.size - 1) }

pub fn Day.patch(self) -> Patch { @ground.route()[@minute() / 60] }

// The pups that are out with the family, and haven't been taken.
pub fn Day.pupils(self) -> List<Pup> { @pups.filter(pup => pup.meerkat.is_pupil()) }

pub fn Day.lookout(self) -> Lookout {
  claim (result == :nobody) == not @adults.any(adult => adult.job == :watch)
  claim if result != :nobody {
    (result == :on_stump) == day_terms.has_stump_near(@ground, @site, max(0, @log.size - 1))
  }

  if not crew.is_anyone(@adults, :watch) { return :nobody }
  if @site.stump_over(@patch()) is none { :on_foot } else { :on_stump }
}

// The raid that everyone is still running from, if any.
pub fn Day.scare(self) -> Raid? {
  claim (result is none) == not day_terms.is_in_scare(@minute(), @raids)

  raid = try @raids.last()
  if @minute() < raid.minute + events.scare_minutes { raid } else { none }
}

// The recording that plays beside a pup at this minute, if any.
pub fn Day.recording_playing(self, pup_id: Int, minute: Int) -> Recording? {
  claim result == @recordings.first_where(recording => day_terms.plays(recording, pup_id, minute))

  @recordings.first_where(recording => recording.is_heard(pup_id, minute))
}

pub fn Day.is_calling(self, pup: Pup, minute: Int) -> Bool {
  claim result == day_terms.calls(pup.meerkat, pup.belly, minute, @recordings)

  not pup.meerkat.is_in_nursery()
    and (pup.belly < begs_below or @recording_playing(pup.meerkat.id, minute) is not none)
}

pub fn Day.needs(self, minute: Int) -> Needs {
  claim result.has_infants == day_terms.has_an_infant(@pups)
  claim every call in result.calls {
    call.minute == minute and any pup in @pups {
      call.pup_id == pup.meerkat.id
        and day_terms.calls(pup.meerkat, pup.belly, minute, @recordings)
        and call.sounds_weeks == day_terms.sounds(pup.meerkat, minute, @recordings)
    }
  }

  claim every pup in @pups {
    if day_terms.calls(pup.meerkat, pup.belly, minute, @recordings) {
      any call in result.calls { call.pup_id == pup.meerkat.id }
    }
  }

  calling = @pups.filter(pup => @is_calling(pup, minute)).sorted_by(pup => pup.belly)
  Needs {
    has_infants: @pups.any(pup => pup.meerkat.is_in_nursery()),
    calls: calling.map(pup => pup.meerkat.call(minute, @recording_playing(pup.meerkat.id, minute))),
  }
}

pub fn Day.run_until(edit self, minutes: Int) {
  claim @log.size == max(old @log.size, min(minutes, 720)) and @log[..old @log.size] == old @log
  claim @recordings == old @recordings

  for _ in @log.size..min(minutes, minutes_in_day) { @advance() }
}

pub fn Day.advance(edit self) {
  require not @is_over()

  // The log gains one minute, and the past stays put.
  claim @log.size == old @log.size + 1 and @log[..old @log.size] == old @log

  // No adult is lost, and each takes up or leaves a job only as its own belly and temper say.
  claim @adults.size == old @adults.size
  claim every i, adult in @adults {
    adult.follows_own_temper((old @adults)[i], day_terms.has_an_infant(old @pups))
  }

  // An errand that goes on keeps its pup and its prey, and gets a minute nearer its lesson just
  // when there's no scare.
  claim every i, adult in @adults {
    day_terms.has_gone_on(
      (old @adults)[i].errand,
      adult.errand,
      if day_terms.is_in_scare(old @log.size, @raids) { 0 } else { 1 },
    )
  }

  // A new errand dates from this minute, and is for a pup that's calling in it.
  claim @recordings == old @recordings
  claim every i, adult in @adults {
    if (old @adults)[i].errand is none and adult.errand is some(errand) {
      errand.call.minute == old @log.size and any pup in old @pups {
        pup.meerkat.id == errand.call.pup_id and (old self).is_about_to_call(pup)
      }
    }
  }

  // The log has a recording as played just in its own four hours, while its own pup is out.
  claim every id: Int {
    @log[old @log.size].played.has(id) == any pup in old @pups {
      pup.meerkat.id == id
        and pup.meerkat.age_weeks >= 3
        and day_terms.is_played_for(id, old @log.size, @recordings)
    }
  }

  // It has a pup as unanswered just when that called and no adult had an errand for it. The second
  // claim leaves out a pup that has just been taken, since its errand is called off with no trace.
  claim every id in @log[old @log.size].unanswered {
    (any pup in old @pups { pup.meerkat.id == id and (old self).is_about_to_call(pup) })
      and not @is_or_was_just_taught(id)
  }

  claim every pup in old @pups {
    if (old self).is_about_to_call(pup) and not @has_just_caught(pup.meerkat) {
      @log[old @log.size].unanswered.has(pup.meerkat.id) or @is_or_was_just_taught(pup.meerkat.id)
    }
  }

  // Only digging fills a belly, and nobody digs for 14 minutes after a predator comes.
  spec is_scared = (old @raids).last() is some(raid) and old @log.size <= raid.minute + 14
  claim every i, adult in old @adults {
    if is_scared or adult.job != :dig { @adults[i].belly <= adult.belly }
  }

  // They dig on today's ground, under the watch that's really being kept.
  claim before digest(_, food, guard, _, _) {
    food == old @site.food and guard == (old self).lookout()
  }

  // Nobody's age, voice or temper changes during a day.
  claim day_terms.are_among(@pups, old @pups)
  claim every i, adult in @adults {
    adult.meerkat.is_same_meerkat((old @adults)[i].meerkat)
      and adult.meerkat.age_weeks == (old @adults)[i].meerkat.age_weeks
  }

  // A pup is lost, or an adult hurt, just when a predator catches it.
  claim old @raids.size <= @raids.size and @raids[..old @raids.size] == old @raids
  claim every pup in old @pups {
    (any kept in @pups { kept.meerkat.id == pup.meerkat.id }) == not @has_just_caught(pup.meerkat)
  }

  claim every i, adult in old @adults {
    @adults[i].meerkat.condition
      == if @has_just_caught(adult.meerkat) { :limping } else { adult.meerkat.condition }
  }

  for edit pup in @pups { pup.belly = max(0, pup.belly - 2) }
  (needs, lookout, is_calm) = (@needs(@log.size), @lookout(), @scare() is none)
  digest(edit @adults, @site.food, lookout, is_calm, edit @rng)
  crew.settle(edit @adults, needs)
  @log.push(log_entry(@adults, needs.calls, @recordings))
  prove every id in @log[old @log.size].unanswered {
    any pup in old @pups { pup.meerkat.id == id and (old self).is_about_to_call(pup) }
  }

  prove every pup in old @pups {
    not (old self).is_about_to_call(pup)
      or @log[old @log.size].unanswered.has(pup.meerkat.id)
      or day_terms.has_teacher(pup.meerkat.id, @adults)
  }

  // The predator comes first, so that it holds up a lesson that was due in the same minute.
  spec settled = @adults
  if @raid_minutes.has(@minute()) { @meet_predator() }
  prove every pup in old @pups {
    if day_terms.has_teacher(pup.meerkat.id, settled) {
      day_terms.has_teacher(pup.meerkat.id, @adults) or @has_just_caught(pup.meerkat)
    }
  }

  prove every i, adult in old @adults {
    @adults[i].meerkat.condition
      == if @has_just_caught(adult.meerkat) { :limping } else { adult.meerkat.condition }
  }

  if @scare() is none { @run_errands() }
}

// What's written down of a minute, once the adults have heard these calls and chosen their jobs.
fn log_entry(adults: [Adult], calls: [Call], recordings: [Recording]) -> Minute {
  claim every id: Int {
    result.played.has(id) == any call in calls {
      call.pup_id == id and day_terms.is_played_for(id, call.minute, recordings)
    }
  }

  // A pup is unanswered just when it calls and no adult has an errand for it.
  claim every id: Int {
    result.unanswered.has(id)
      == ((any call in calls { call.pup_id == id })
        and every adult in adults { adult.errand?.call.pup_id != id })
  }

  played = calls.filter(call => recordings.any(it => it.is_heard(call.pup_id, call.minute)))
  unanswered = calls.filter(call => not adults.any(adult => adult.is_teaching(call.pup_id)))
  Minute {
    jobs: adults.map(adult => adult.job),
    played: played.map(call => call.pup_id),
    unanswered: unanswered.map(call => call.pup_id),
  }
}

// This can leave a helper hungry, so it isn't given the Day, whose rules hold again once the adults
// have chosen their jobs.
fn digest(edit adults: List<Adult>, food: Food, lookout: Lookout, is_calm: Bool, edit rng: Rng) {
  claim adults.size == old adults.size
  claim every i, adult in adults { adult == Adult { ..(old adults)[i], belly: adult.belly } }
  claim every i, adult in old adults {
    if not is_calm or adult.job != :dig { adults[i].belly <= adult.belly }
  }

  // Each belly answers to the real ground, family and lookout.
  claim before foraging.luck(_, dug, sharers, guard) {
    dug == food and sharers == old adults.size and guard == lookout
  }

  claim before foraging.belly_after_minute(_, _, post) { post == lookout }

  mouths = adults.size
  for edit adult in adults {
    is_lucky = rng.below(1000) < foraging.luck(adult, food, mouths, lookout)
    adult.belly = foraging.belly_after_minute(adult, is_calm and is_lucky, lookout)
  }
}

fn Day.run_errands(edit self) {
  proved require not @log.is_empty() and @scare() is none
  claim @pups.size == old @pups.size
    and every i, pup in @pups { pup.meerkat.id == (old @pups)[i].meerkat.id }
  claim day_terms.are_among(@pups, old @pups)

  // An errand ends only in its lesson, which has the errand's pup, prey and first minute.
  claim old @lessons.size <= @lessons.size and @lessons[..old @lessons.size] == old @lessons
  claim every i, adult in old @adults {
    if adult.errand is some(errand) and @adults[i].errand is none {
      any lesson in @lessons {
        lesson.minute == @log.size - 1 and day_terms.ends(lesson, errand)
      }
    }
  }

  claim every k in old @lessons.size..@lessons.size {
    any adult in old @adults {
      adult.errand is some(errand) and day_terms.ends(@lessons[k], errand)
    }
  }

  // Each errand is a minute further on, or has ended, and nothing else about an adult changes.
  claim @adults.size == old @adults.size
  claim every i, adult in @adults {
    adult == Adult { ..(old @adults)[i], errand: adult.errand }
      and (adult.errand is none or (old @adults)[i].errand is not none)
      and day_terms.has_gone_on((old @adults)[i].errand, adult.errand, 1)
  }

  for i in 0..@adults.size {
    if edit @adults[i].errand is some(errand) { errand.minutes_left -= 1 }
    if @adults[i].errand is some(errand) and errand.minutes_left == 0 {
      @give_lesson(copy @adults[i].meerkat.name, copy errand)
      @adults[i].errand = none
    }
  }
}

fn Day.give_lesson(edit self, take teacher: Text, errand: Errand) {
  proved require day_terms.is_for_one_of(errand, @pups, @recordings)
  proved require not @log.is_empty() and @scare() is none

  // The pup that called gets the prey, and the others get nothing from it.
  claim @lessons.size == old @lessons.size + 1 and @lessons[..old @lessons.size] == old @lessons
  claim @pups.size == old @pups.size
  claim every i, pup in old @pups {
    if pup.meerkat.id == errand.call.pup_id {
      @lessons[old @lessons.size].pup == pup.meerkat
        and @lessons[old @lessons.size].prey == errand.prey
        and @lessons[old @lessons.size].called_at == errand.call.minute
    } else {
      @pups[i] == pup
    }
  }

  index = @pups.find_where(pup => pup.meerkat.id == errand.call.pup_id) else return
  minute = @minute()
  edit pup = @pups[index]
  outcome = lessons.attempt(errand.prey, pup.meerkat.skill, edit @rng)
  @lessons.push(Lesson {
    minute,
    called_at: errand.call.minute,
    teacher,
    pup: pup.meerkat,
    prey: errand.prey,
    outcome,
  })

  pup.meerkat.skill = lessons.skill_after(outcome, errand.prey, pup.meerkat.skill)

  // A pup that fumbles its prey still gets some scraps.
  pup.belly = min(1000, pup.belly + if outcome.is_meal() { pup_meal } else { pup_meal / 2 })
}

fn Day.meet_predator(edit self) {
  proved require not @log.is_empty()
  proved require every lesson in @lessons { lesson.minute < @minute() }
  claim every pup in @pups { (old @pups).has(pup) }
  claim @raids.size == old @raids.size + 1 and @raids[..old @raids.size] == old @raids
  claim @pups == (old @pups).filter(pup => not @has_just_caught(pup.meerkat))

  // An errand is called off only if its pup is taken, and none is changed.
  claim @adults.size == old @adults.size
  claim every i, adult in @adults {
    adult.errand is none or adult.errand == (old @adults)[i].errand
  }

  claim every id: Int {
    if day_terms.has_teacher(id, old @adults) {
      day_terms.has_teacher(id, @adults)
        or (@raids.last() is some(raid) and raid.minute == @log.size - 1 and raid.victim?.id == id)
    }
  }

  // The predator is one of this ground's, and meets the defenses that the family really has.
  claim before danger.pick_predator(haunt, _, _) { haunt == old @ground }
  claim before danger.face(_, defenses, _) {
    defenses.lookout == (old self).lookout() and defenses.burrow == old @site.burrow
  }

  has_infants = @needs(@minute()).has_infants
  predator = danger.pick_predator(@ground, has_infants, edit @rng)
  has_sitter = crew.is_anyone(@adults, :babysit)
  defenses = Defenses { lookout: @lookout(), has_sitter, burrow: @site.burrow }
  ending = danger.face(predator, defenses, edit @rng)
  defender = @name_of(if predator == :cobra { :babysit } else { :watch })
  victim = if ending == :strike { @pick_victim(predator) } else { none }
  if victim is some(meerkat) { @harm(meerkat.id) }
  @raids.push(Raid { minute: @minute(), predator, ending, defender, victim })
}

// The name of the adult who is doing a job.
pub fn Day.name_of(self, job: Job) -> Text? {
  @adults.first_where(adult => adult.job == job).map(adult => adult.meerkat.name)
}

fn Day.pick_victim(edit self, predator: Predator) -> Meerkat? {
  claim identical(self, Day { ..old self, rng: @rng })
  claim if result is none {
    if predator == :cobra {
      not day_terms.has_an_infant(@pups)
    } else {
      every adult in @adults { adult.job == :babysit }
    }
  }

  claim if result is some(victim) {
    (victim.age_weeks < 3) == (predator == :cobra)
      and every adult in @adults { adult.meerkat.id != victim.id or adult.job != :babysit }
  }

  in_burrow = predator == :cobra
  var exposed = @pups.map(pup => pup.meerkat).filter(pup => pup.is_in_nursery() == in_burrow)
  if not in_burrow {
    exposed.append(@adults.filter(adult => adult.job != :babysit).map(adult => adult.meerkat))
  }

  @rng.choice(exposed)
}

// An adult gets away with a limp, but a pup is lost.
fn Day.harm(edit self, id: Int) {
  claim identical(self, Day { ..old self, adults: @adults, pups: @pups })
  claim @pups == (old @pups).filter(pup => pup.meerkat.id != id)
  claim @adults.size == old @adults.size
  claim every i, adult in old @adults {
    @adults[i].job == adult.job
      and @adults[i].belly == adult.belly
      and @adults[i].errand == if adult.is_teaching(id) { none } else { adult.errand }
      and @adults[i].meerkat
        == if adult.meerkat.id == id {
          Meerkat { ..adult.meerkat, condition: :limping }
        } else {
          adult.meerkat
        }
  }

  @pups.retain(pup => pup.meerkat.id != id)
  for edit adult in @adults {
    if adult.meerkat.id == id { adult.meerkat.condition = :limping }
    if adult.is_teaching(id) { adult.errand = none }
  }
}
