// One day in the family's life, a minute at a time. The same morning always leads to the same day,
// which is what lets the page rewind to any minute.
import random { Rng }
import ./crew { Adult, Needs }
import ./danger { Defenses, Lookout, Predator }
import ./day_terms
import ./events { Lesson, Raid }
import ./foraging
import ./jobs { Belly, Job }
import ./land { Food, Ground, Patch, Site }
import ./lessons { Call, Errand }
import ./meerkats { Meerkat, have_own_ids }
import ./minute_terms
import ./recordings { Recording }
import ./timeline { Minute, minutes_in_day }

part day_calls, day_errands, day_raids

pub data Pup { meerkat: Meerkat, belly: Belly }

pub data Morning {
  ground: Ground,
  site: Site,
  members: List<Meerkat>,
  raids: Int,
  seed: Int,
  recordings: List<Recording> = [],
}

pub type Day {
  pub readonly ground: Ground,
  pub readonly site: Site,
  pub readonly recordings: List<Recording>,
  pub readonly adults: List<Adult>,
  pub readonly pups: List<Pup>,
  pub readonly log: List<Minute> = [],
  pub readonly lessons: List<Lesson> = [],
  pub readonly raids: List<Raid> = [],
  raid_minutes: List<Int>,
  rng: Rng,
}
  claim @log.size <= minutes_in_day
  claim day_terms.are_sorted_out(@adults, @pups)

  // The latest minute in the log is just what the adults are doing, so each rule about them is a
  // rule about every minute that's logged.
  claim if @log.last() is some(minute) { minute.jobs == @adults.map(adult => adult.job) }
  claim crew.hungry_dig(@adults) and crew.share_no_job(@adults)

  // Once the day has begun, no post is empty beside a free adult who is full enough for it.
  claim @log.is_empty() or crew.is_filled_if_possible(@adults, :watch)
  claim if not @log.is_empty() and day_terms.has_an_infant(@pups) {
    crew.is_filled_if_possible(@adults, :babysit)
  }

  // Prey suits the age that its pup sounded when the errand began, both on its way and once given.
  claim every adult in @adults {
    if adult.errand is some(errand) { day_terms.is_for_one_of(errand, @pups, @recordings) }
  }
  claim every lesson in @lessons {
    day_terms.suits(lesson.prey, lesson.pup, lesson.called_at, @recordings)
  }

  // No lesson is given during a scare.
  claim every lesson in @lessons {
    lesson.minute < @log.size and not day_terms.is_in_scare(lesson.minute, @raids)
  }

  // No raid came later than the last in the list, so that one's scare is the last to end.
  claim every raid in @raids { raid.minute <= @raids[@raids.size - 1].minute }

  // Each raid agrees with what the log has the adults doing in its minute.
  claim every raid in @raids {
    0 <= raid.minute < @log.size
      and day_terms.ended_fairly(
        raid,
        @log[raid.minute],
        day_terms.has_stump_near(@ground, @site, raid.minute),
      )
      and day_terms.names_its_defender(raid, @log[raid.minute], @adults)
      and day_terms.caught_only_the_exposed(raid, @log[raid.minute], @adults)
  }

pub fn Day.new(morning: Morning) -> Day {
  proved require have_own_ids(morning.members)
  claim result.log.is_empty() and every adult in result.adults { adult.job == :dig }
  claim result.ground == morning.ground and result.site == morning.site
  claim result.recordings == morning.recordings
  claim result.adults.map(adult => adult.meerkat)
    == morning.members.filter(member => member.is_grown())
  claim result.pups.map(pup => pup.meerkat)
    == morning.members.filter(member => not member.is_grown())

  var rng = random.new(morning.seed), adults = List<Adult>(), pups = List<Pup>()
  for meerkat in morning.members {
    belly = foraging.belly_at_dawn(morning.site.burrow, edit rng)
    if meerkat.is_grown() {
      adults.push(Adult { meerkat, belly })
    } else {
      pups.push(Pup { meerkat, belly })
    }
  }

  raid_minutes = spread_over_day(morning.raids, edit rng)
  Day {
    ground: morning.ground,
    site: morning.site,
    recordings: morning.recordings,
    adults,
    pups,
    raid_minutes,
    rng,
  }
}

pub fn Day.is_over(self) -> Bool { @log.size == minutes_in_day }

// The minute that the adults' jobs belong to, which is the last one in the log.
pub fn Day.minute(self) -> Int { max(0, @log.size - 1) }

pub fn Day.patch(self) -> Patch { @ground.route()[@minute() / 60] }

// The pups that are out with the family, and haven't been taken.
pub fn Day.pupils(self) -> List<Pup> { @pups.filter(pup => pup.meerkat.is_pupil()) }

// The name of the adult who is doing a job.
pub fn Day.name_of(self, job: Job) -> Text? {
  @adults.first_where(adult => adult.job == job).map(adult => adult.meerkat.name)
}

pub fn Day.lookout(self) -> Lookout {
  claim (result == :nobody) == not @adults.any(adult => adult.job == :watch)
  claim if result != :nobody {
    (result == :on_stump) == day_terms.has_stump_near(@ground, @site, max(0, @log.size - 1))
  }

  if not crew.is_anyone(@adults, :watch) { return :nobody }
  if @site.stump_over(@patch()) is none { :on_foot } else { :on_stump }
}

pub fn Day.run_until(edit self, minutes: Int) {
  claim @log.size == max(old @log.size, min(minutes, 720)) and @log[..old @log.size] == old @log
  claim @recordings == old @recordings

  for _ in @log.size..min(minutes, minutes_in_day) { @advance() }
}

// Lives the next minute.
pub fn Day.advance(edit self) {
  require not @is_over()

  // The log gains one minute, the past stays put, and the day keeps its adults and its recordings.
  claim @log.size == old @log.size + 1 and @log[..old @log.size] == old @log
  claim old @raids.size <= @raids.size and @raids[..old @raids.size] == old @raids
  claim @adults.size == old @adults.size
  claim @recordings == old @recordings

  // The adults dig on today's ground, under the watch that's really being kept.
  claim before digest(_, food, guard, _, _) {
    food == old @site.food and guard == (old self).lookout()
  }

  claim minute_terms.only_calm_digging_feeds(old self, self)
  claim minute_terms.adults_follow_their_tempers(old self, self)
  claim minute_terms.new_errands_answer_calls(old self, self)
  claim minute_terms.errands_go_on_unless_scared(old self, self)
  claim minute_terms.logs_just_what_played(old self, self)
  claim minute_terms.logs_only_unanswered_calls(old self, self)
  claim minute_terms.logs_every_unanswered_call(old self, self)
  claim minute_terms.pups_are_lost_just_if_caught(old self, self)
  claim minute_terms.adults_are_hurt_just_if_caught(old self, self)
  claim minute_terms.adults_are_who_they_were(old self, self)
  claim day_terms.are_among(@pups, old @pups)

  // Bellies change first, by the jobs, the lookout and the scare of the minute before.
  @make_pups_hungrier()
  (needs, lookout, is_calm) = (@needs(@log.size), @lookout(), @scare() is none)
  digest(edit @adults, @site.food, lookout, is_calm, edit @rng)

  // The adults choose their jobs. Once those are logged, `@minute()` is the new minute.
  crew.settle(edit @adults, needs)
  @log.push(log_entry(@adults, needs.calls, @recordings))

  // The predator comes before the errands, so that it holds up a lesson that was due this minute.
  if @raid_minutes.has(@minute()) { @meet_predator() }
  if @scare() is none { @run_errands() }
}

// What's written down of a minute, once the adults have heard these calls and chosen their jobs.
fn log_entry(adults: [Adult], calls: [Call], recordings: [Recording]) -> Minute {
  claim every id: Int {
    result.played.has(id) == any call in calls {
      call.pup_id == id and day_terms.is_played_for(id, call.minute, recordings)
    }
  }

  // A pup is unanswered just when it calls and no adult has an errand for it.
  claim every id: Int {
    result.unanswered.has(id)
      == ((any call in calls { call.pup_id == id })
        and every adult in adults { adult.errand?.call.pup_id != id })
  }

  played = calls.filter(call => recordings.any(it => it.is_heard(call.pup_id, call.minute)))
  unanswered = calls.filter(call => crew.is_unanswered(call, adults))
  Minute {
    jobs: adults.map(adult => adult.job),
    played: played.map(call => call.pup_id),
    unanswered: unanswered.map(call => call.pup_id),
  }
}

fn Day.make_pups_hungrier(edit self) {
  claim identical(self, Day { ..old self, pups: @pups }) and @pups.size == old @pups.size
  claim every i, pup in @pups {
    pup.meerkat == (old @pups)[i].meerkat and pup.belly == max(0, (old @pups)[i].belly - 2)
  }

  for edit pup in @pups { pup.belly = max(0, pup.belly - 2) }
}

// This can leave a helper hungry, so it isn't given the Day, whose rules hold again once the adults
// have chosen their jobs.
fn digest(edit adults: List<Adult>, food: Food, lookout: Lookout, is_calm: Bool, edit rng: Rng) {
  claim adults.size == old adults.size
  claim every i, adult in adults { adult == Adult { ..(old adults)[i], belly: adult.belly } }
  claim every i, adult in old adults {
    if not is_calm or adult.job != :dig { adults[i].belly <= adult.belly }
  }

  // Each belly answers to the real ground, family and lookout.
  claim before foraging.luck(_, dug, sharers, guard) {
    dug == food and sharers == old adults.size and guard == lookout
  }

  claim before foraging.belly_after_minute(_, _, post) { post == lookout }

  mouths = adults.size
  for edit adult in adults {
    is_lucky = rng.below(1000) < foraging.luck(adult, food, mouths, lookout)
    adult.belly = foraging.belly_after_minute(adult, is_calm and is_lucky, lookout)
  }
}
