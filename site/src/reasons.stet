// What each adult is doing and why, in words.
import ./rules/crew { Adult }
import ./rules/day { Day }
import ./rules/jobs { Job }
import ./words

const helping_jobs: List<(Job, Text)> = [
  (:watch, "watch"), (:babysit, "babysit"), (:teach, "teach"),
]

// In a scare everyone keeps its job, but only the lookout and the babysitter can get on with it.
pub fn doing(day: Day, index: Int) -> Text {
  adult = day.adults[index]
  if day.scare() is none or adult.job is :watch | :babysit { return words.doing(adult.job) }
  if adult.errand is none { "Cowering" } else { "Waiting" }
}

pub fn why(day: Day, index: Int) -> Text {
  adult = day.adults[index]
  match adult.job {
    :watch if day.lookout() == :on_stump => "Up a stump, and missing nothing"
    :watch => "On foot, with no stump near"
    :babysit => "Keeping cobras out of the nursery"
    :teach => lesson_plan(day, adult)
    _ if adult.belly < jobs.hungry_below => "Too hungry to look up"
    else => holding_back(day, index)
  }
}

fn lesson_plan(day: Day, teacher: Adult) -> Text {
  is_calm = day.scare() is none

  // No lesson is given during a scare, so only the predator can have ended that errand.
  errand = teacher.errand
    else return if is_calm { "Just finished a lesson" } else { "Its pup has been taken" }
  pup = day.pups.first_where(pup => pup.meerkat.id == errand.call.pup_id)
    else panic("an errand is called off when its pup is lost")
  plan = "A {errand.prey.label} for {pup.meerkat.name}"

  // A no-break space keeps the number and its unit on one line.
  age = "{errand.call.sounds_weeks}\u{a0}wk"
  is_recording = day.recording_playing(errand.call.pup_id, errand.call.minute) is not none
  match (is_recording, is_calm) {
    (false, true) => "{plan}, who sounds {age}"
    (false, false) => "{plan}, once it's safe"
    (true, true) => "{plan}, answering a recording of {age}"
    (true, false) => "{plan}, answering a recording, once it's safe"
  }
}

// A scare stops nobody from volunteering, so it's never the reason that a job is left undone.
fn holding_back(day: Day, index: Int) -> Text {
  adult = day.adults[index]
  openings = crew.openings_for(day.adults, index, day.needs(day.minute()))
  for (job, verb) in helping_jobs {
    if not openings.has(job) { continue }
    needed = jobs.volunteers_at(adult.meerkat.temper, job)
    return if adult.belly < needed {
      "Won't {verb} until {needed / 10}% full"
    } else {
      "Free to {verb}"
    }
  }

  if day.scare() is none {
    "Every other job is covered"
  } else {
    "Lying low until the danger passes"
  }
}
