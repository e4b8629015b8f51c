// What `Day.advance` claims of every minute. Each of these compares the day as it `was` with the
// day as it is `now`, a minute later. Like day_terms.stet, none of this runs, and it spells out its
// own numbers.
import ./day { Day, Pup }
import ./day_terms
import ./meerkats { Meerkat }

// Each adult takes up or leaves a job only as its own belly and temper say.
pub spec fn adults_follow_their_tempers(was: Day, now: Day) -> Bool {
  every i, adult in now.adults {
    adult.follows_own_temper(was.adults[i], day_terms.has_an_infant(was.pups))
  }
}

// Only digging fills a belly, and nobody digs for 14 minutes after a predator comes.
pub spec fn only_calm_digging_feeds(was: Day, now: Day) -> Bool {
  is_scared = was.raids.last() is some(raid) and was.log.size <= raid.minute + 14
  every i, adult in was.adults {
    if is_scared or adult.job != :dig { now.adults[i].belly <= adult.belly }
  }
}

// A new errand dates from this minute, and is for a pup that's calling in it.
pub spec fn new_errands_answer_calls(was: Day, now: Day) -> Bool {
  every i, adult in now.adults {
    if was.adults[i].errand is none and adult.errand is some(errand) {
      errand.call.minute == was.log.size and any pup in was.pups {
        pup.meerkat.id == errand.call.pup_id and is_about_to_call(was, pup)
      }
    }
  }
}

// An errand that goes on keeps its pup and its prey, and gets a minute nearer its lesson just when
// there's no scare.
pub spec fn errands_go_on_unless_scared(was: Day, now: Day) -> Bool {
  every i, adult in now.adults {
    day_terms.has_gone_on(
      was.adults[i].errand,
      adult.errand,
      if day_terms.is_in_scare(was.log.size, now.raids) { 0 } else { 1 },
    )
  }
}

// The log has a recording as played just in its own four hours, while its own pup is out.
pub spec fn logs_just_what_played(was: Day, now: Day) -> Bool {
  every id: Int {
    now.log[was.log.size].played.has(id) == any pup in was.pups {
      pup.meerkat.id == id
        and pup.meerkat.age_weeks >= 3
        and day_terms.is_played_for(id, was.log.size, now.recordings)
    }
  }
}

// The log has a pup as unanswered only if that called and no adult had an errand for it.
pub spec fn logs_only_unanswered_calls(was: Day, now: Day) -> Bool {
  every id in now.log[was.log.size].unanswered {
    (any pup in was.pups { pup.meerkat.id == id and is_about_to_call(was, pup) })
      and not is_or_was_just_taught(now, id)
  }
}

// It has every such pup. This leaves out one that has just been taken, since its errand is called
// off with no trace.
pub spec fn logs_every_unanswered_call(was: Day, now: Day) -> Bool {
  every pup in was.pups {
    if is_about_to_call(was, pup) and not has_just_caught(now, pup.meerkat) {
      now.log[was.log.size].unanswered.has(pup.meerkat.id)
        or is_or_was_just_taught(now, pup.meerkat.id)
    }
  }
}

// No adult's age, voice or temper changes during a day.
pub spec fn adults_are_who_they_were(was: Day, now: Day) -> Bool {
  every i, adult in now.adults {
    adult.meerkat.is_same_meerkat(was.adults[i].meerkat)
      and adult.meerkat.age_weeks == was.adults[i].meerkat.age_weeks
  }
}

pub spec fn pups_are_lost_just_if_caught(was: Day, now: Day) -> Bool {
  every pup in was.pups {
    (any kept in now.pups { kept.meerkat.id == pup.meerkat.id })
      == not has_just_caught(now, pup.meerkat)
  }
}

pub spec fn adults_are_hurt_just_if_caught(was: Day, now: Day) -> Bool {
  every i, adult in was.adults {
    now.adults[i].meerkat.condition
      == if has_just_caught(now, adult.meerkat) { :limping } else { adult.meerkat.condition }
  }
}

// Whether a predator caught this meerkat in the latest minute.
pub spec fn has_just_caught(day: Day, meerkat: Meerkat) -> Bool {
  day.raids.last() is some(raid)
    and raid.minute == day.log.size - 1
    and raid.victim?.id == meerkat.id
}

// Whether an adult had an errand for this pup in the latest minute.
pub spec fn is_or_was_just_taught(day: Day, pup_id: Int) -> Bool {
  day_terms.has_teacher(pup_id, day.adults) or any lesson in day.lessons {
    lesson.minute == day.log.size - 1 and lesson.pup.id == pup_id
  }
}

// Whether this pup calls in the coming minute, which takes 2 from its belly.
spec fn is_about_to_call(day: Day, pup: Pup) -> Bool {
  day_terms.calls(pup.meerkat, pup.belly - 2, day.log.size, day.recordings)
}
