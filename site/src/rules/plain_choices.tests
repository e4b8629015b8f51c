// A plain model of one minute's choices, which the real day is compared with. It shares no code or
// constant with the rules, and has to stay that way.
import ./day { Day }
import ./jobs { Job }
import ./temper { Temper }

// `pupil` is the id of the pup that it's teaching.
pub data Choice { job: Job, pupil: Int? }

data Chooser { belly: Int, temper: Temper, job: Job, pupil: Int? }

// What the adults choose in the minute after `before`, by when they have these bellies.
pub fn choices(before: Day, bellies: [Int]) -> List<Choice> {
  var crew = List.filled_by(bellies.size, i => {
    adult = before.adults[i]
    pupil = adult.errand.map(errand => errand.call.pup_id)
    Chooser { belly: bellies[i], temper: adult.meerkat.temper, job: adult.job, pupil }
  })

  // The helpers think again first, and then the rest, starting with the keenest and fullest.
  everyone = List.filled_by(crew.size, i => i)
  for i in everyone {
    if is_helper(crew[i]) { crew[i] = chosen(crew, i, before) }
  }

  for i in everyone.sorted_by(i => -eagerness(crew[i])) {
    if not is_helper(crew[i]) { crew[i] = chosen(crew, i, before) }
  }

  crew.map(adult => Choice { job: adult.job, pupil: adult.pupil })
}

fn is_helper(adult: Chooser) -> Bool { adult.job != :dig and adult.job != :rest }

fn eagerness(adult: Chooser) -> Int {
  adult.belly + 80 * max(adult.temper.watching, max(adult.temper.sitting, adult.temper.teaching))
}

table steps_up_at(liking: Int) -> Int {
  5    => 600
  4    => 680
  3    => 760
  2    => 840
  else => 920
}

// The age of the recording that's set for a pup in this minute, which is in one of four hours.
pub fn recorded_age(day: Day, pup_id: Int, minute: Int) -> Int? {
  for recording in day.recordings {
    if recording.pup_id == pup_id and minute / 60 - recording.start_hour is 0..=3 {
      return recording.weeks
    }
  }

  none
}

// The ids of the pups that beg in the coming minute, which takes 2 from a belly. The hungriest is
// first.
pub fn begging(before: Day) -> List<Int> {
  before.pups
    .filter(pup => pup.meerkat.age_weeks >= 3)
    .filter(
      pup => pup.belly - 2 < 500
        or recorded_age(before, pup.meerkat.id, before.log.size) is not none
    )
    .sorted_by(pup => max(0, pup.belly - 2))
    .map(pup => pup.meerkat.id)
}

fn chosen(crew: [Chooser], index: Int, before: Day) -> Chooser {
  me = crew[index]
  others = crew[..index] + crew[index + 1..]
  waiting = begging(before).first_where(id => not others.any(other => other.pupil == id))
  pupil = if me.pupil is none { waiting } else { me.pupil }

  // The jobs that want doing, each with this adult's liking for it, in the order that wins a tie.
  var open = List<(Job, Int)>()
  if not others.any(other => other.job == :watch) { open.push((:watch, me.temper.watching)) }
  if before.pups.any(pup => pup.meerkat.age_weeks < 3)
      and not others.any(other => other.job == :babysit) {
    open.push((:babysit, me.temper.sitting))
  }

  if pupil is not none { open.push((:teach, me.temper.teaching)) }

  // A helper may run 20 points down at its work, but a teacher who is between errands may not.
  slack = if me.job == :teach and me.pupil is none { 0 } else { 200 }
  kept = open.filter(((job, liking)) => job == me.job and me.belly >= steps_up_at(liking) - slack)
  liked = open
    .filter(((_, liking)) => me.belly >= steps_up_at(liking))
    .sorted_by(((_, liking)) => -liking)
  is_drowsy = me.belly >= if me.job == :rest { 850 } else { 950 }
  job = (kept + liked).first().map(pair => pair.0) else if is_drowsy { Job.rest } else { Job.dig }
  Chooser { ..me, job, pupil: if job == :teach { pupil } else { none } }
}
