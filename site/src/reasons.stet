// Why each adult is doing what it's doing, in words.
import ./rules/crew { Adult }
import ./rules/day { Day }
import ./rules/jobs { Job }

const helping_jobs: List<(Job, Text)> = [
  (:watch, "watch"), (:babysit, "babysit"), (:teach, "teach"),
]

pub fn why(day: Day, index: Int) -> Text {
  adult = day.adults[index]
  match adult.job {
    :watch if day.lookout() == :on_stump => "Up a stump, and missing nothing"
    :watch => "On foot, with no stump near"
    :babysit => "Keeping cobras out of the nursery"
    :teach => lesson_plan(day, adult)
    _ if adult.belly < jobs.hungry_below => "Too hungry to look up"
    _ if day.scare() is not none => "Lying low until the danger passes"
    else => holding_back(adult, crew.openings_for(day.adults, index, day.needs()))
  }
}

fn lesson_plan(day: Day, teacher: Adult) -> Text {
  errand = teacher.errand else return "Just finished a lesson"
  pup = day.pups.first_where(pup => pup.meerkat.id == errand.call.pup_id)
    else panic("an errand is called off when its pup is lost")
  "A {errand.prey.label} for {pup.meerkat.name}, who sounds {errand.call.sounds_weeks} wk"
}

fn holding_back(adult: Adult, openings: jobs.Openings) -> Text {
  for (job, verb) in helping_jobs {
    if not openings.has(job) { continue }
    needed = jobs.volunteers_at(adult.meerkat.temper, job)
    return if adult.belly < needed {
      "Won't {verb} until {needed / 10}% full"
    } else {
      "Free to {verb}"
    }
  }

  "Every other job is covered"
}
