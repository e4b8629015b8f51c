// What a day adds up to.
import json { Json }
import ./day { Day }
import ./day_terms
import ./events { Lesson }
import ./land { Ground }
import ./meerkats { Condition }
import ./recordings { Recording }
import ./timeline { Span, minutes_in_day }

const weekly_work = 2

// A watch that's kept for this much of the day earns an extra piece of work.
pub const good_watch_percent = 90

pub data Record {
  key week: Int,
  ground: Ground,
  gaps: List<Span>,
  overworked: List<Text>,
  hurt: List<Text>,
  lost: List<Text>,
  lessons: Size,
}

pub Record is Json

// The gaps are within the day and in order, so no minute counts against the watch twice.
pub spec fn Record.has_orderly_gaps(self) -> Bool {
  (every gap in @gaps { gap.start < gap.end <= 720 })
    and every i in 1..@gaps.size { @gaps[i - 1].end < @gaps[i].start }
}

pub fn of_day(week: Int, day: Day) -> Record {
  claim result.week == week and result.has_orderly_gaps()

  // The season's chart has the day's own gaps.
  claim every minute in 0..day.log.size {
    result.gaps.any(gap => gap.start <= minute < gap.end) == not day.log[minute].jobs.has(:watch)
  }

  // It names everyone who was overworked, and nobody else.
  claim every i, adult in day.adults {
    if timeline.is_overworked(day.log, i) { result.overworked.has(adult.meerkat.name) }
  }

  claim every name in result.overworked {
    any i, adult in day.adults {
      adult.meerkat.name == name and timeline.is_overworked(day.log, i)
    }
  }

  // It names just the pups that were taken, infants included.
  claim result.lost
    == day.raids
      .filter_map(raid => raid.victim)
      .filter(victim => victim.age_weeks < 12)
      .map(victim => victim.name)

  victims = day.raids.filter_map(raid => raid.victim)
  var overworked = List<Text>(), hurt = List<Text>()
  for i, adult in day.adults {
    if timeline.is_overworked(day.log, i) { overworked.push(adult.meerkat.name) }
    if was_hurt(day, i) { hurt.push(adult.meerkat.name) }
  }

  Record {
    week,
    ground: day.ground,
    gaps: timeline.gaps(day.log),
    overworked,
    hurt,
    lost: victims.filter(victim => not victim.is_grown()).map(victim => victim.name),
    lessons: day.lessons.size,
  }
}

// A lesson counts for a recording if its errand began while that played.
pub fn fetched_by(recording: Recording, day: Day) -> List<Lesson> {
  claim result
    == day.lessons.filter(lesson => day_terms.plays(recording, lesson.pup.id, lesson.called_at))

  day.lessons.filter(lesson => recording.is_heard(lesson.pup.id, lesson.called_at))
}

fn was_hurt(day: Day, adult: Int) -> Bool {
  day.raids.any(raid => raid.victim?.id == day.adults[adult].meerkat.id)
}

// The best sleeping chamber lets an overworked adult sleep it off.
pub fn condition_after(day: Day, adult: Int) -> Condition {
  // Whoever was caught today limps, and nobody else does, so an old limp has always healed.
  claim (result == :limping) == any raid in day.raids {
    raid.victim is some(victim) and victim.id == day.adults[adult].meerkat.id
  }

  claim if result != :limping {
    (result == :worn_out)
      == (timeline.is_overworked(day.log, adult) and day.site.burrow.chamber < 2)
  }

  if was_hurt(day, adult) { return :limping }
  sleeps_well = day.site.burrow.chamber == land.top_level
  if timeline.is_overworked(day.log, adult) and not sleeps_well { :worn_out } else { :fit }
}

// This rounds down, so that 100% means that there was no gap at all.
pub fn watched_percent(days: [Record]) -> Int {
  if days.is_empty() { return 0 }
  minutes = days.size * minutes_in_day
  (minutes - days.sum(record => timeline.total_minutes(record.gaps))) * 100 / minutes
}

pub fn Record.watched_percent(self) -> Int { watched_percent([self]) }

pub fn Record.is_good_watch(self) -> Bool { @watched_percent() >= good_watch_percent }

pub fn Record.work_earned(self) -> Int {
  weekly_work + if @is_good_watch() { 1 } else { 0 }
}
