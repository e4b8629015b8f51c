// Why each adult is doing what it's doing, in words.
import ./rules/crew { Adult }
import ./rules/day { Day }
import ./rules/jobs { Job }

const helping_jobs: List<(Job, Text)> = [
  (:watch, "watch"), (:babysit, "babysit"), (:teach, "teach"),
]

pub fn why(day: Day, index: Int) -> Text {
  adult = day.adults[index]
  match adult.job {
    :watch if day.lookout() == :on_stump => "Up a stump, and missing nothing"
    :watch => "On foot, with no stump near"
    :babysit => "Keeping cobras out of the nursery"
    :teach => lesson_plan(day, adult)
    _ if adult.belly < jobs.hungry_below => "Too hungry to look up"
    else => holding_back(day, index)
  }
}

fn lesson_plan(day: Day, teacher: Adult) -> Text {
  errand = teacher.errand else return "Just finished a lesson"
  pup = day.pups.first_where(pup => pup.meerkat.id == errand.call.pup_id)
    else panic("an errand is called off when its pup is lost")
  "A {errand.prey.label} for {pup.meerkat.name}, who sounds {errand.call.sounds_weeks} wk"
}

// A scare stops nobody from volunteering, so it's never the reason that a job is left undone.
fn holding_back(day: Day, index: Int) -> Text {
  adult = day.adults[index]
  openings = crew.openings_for(day.adults, index, day.needs())
  for (job, verb) in helping_jobs {
    if not openings.has(job) { continue }
    needed = jobs.volunteers_at(adult.meerkat.temper, job)
    return if adult.belly < needed {
      "Won't {verb} until {needed / 10}% full"
    } else {
      "Free to {verb}"
    }
  }

  if day.scare() is none {
    "Every other job is covered"
  } else {
    "Lying low until the danger passes"
  }
}
