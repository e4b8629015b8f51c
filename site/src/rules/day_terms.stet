// The terms that the claims about a Day are stated in. None of this runs. It spells out its own
// numbers, so that a slip in the rules can't change the claims along with it.
import ./crew { Adult }
import ./day { Pup }
import ./events { Lesson, Raid }
import ./jobs { Job }
import ./land { Ground, Site }
import ./lessons { Errand, Prey }
import ./meerkats { Meerkat }
import ./recordings { Recording }
import ./timeline { Minute }

// A recording is heard only for its own pup, in its own four hours.
pub spec fn plays(recording: Recording, pup_id: Int, minute: Int) -> Bool {
  recording.pup_id == pup_id and 0 <= minute - 60 * recording.start_hour < 240
}

pub spec fn is_played_for(pup_id: Int, minute: Int, recordings: [Recording]) -> Bool {
  any recording in recordings { plays(recording, pup_id, minute) }
}

// A pup sounds the age of its recording while that plays, and otherwise that of its own voice.
pub spec fn sounds(pup: Meerkat, minute: Int, recordings: [Recording]) -> Int {
  recording = recordings.first_where(recording => plays(recording, pup.id, minute))
    else return pup.age_weeks + pup.voice
  recording.weeks
}

// A pup that's out calls when it's under half full, and however full it is while its recording
// plays.
pub spec fn calls(pup: Meerkat, belly: Int, minute: Int, recordings: [Recording]) -> Bool {
  pup.age_weeks >= 3 and (belly < 500 or is_played_for(pup.id, minute, recordings))
}

// Infants get no prey, and older pups get what they sounded ready for in the minute that they
// called, whatever their age or skill.
pub spec fn suits(prey: Prey, pup: Meerkat, called_at: Int, recordings: [Recording]) -> Bool {
  weeks = sounds(pup, called_at, recordings)
  pup.age_weeks >= 3 and (prey == :dead) == (weeks < 6) and (prey == :live) == (weeks >= 9)
}

pub spec fn is_for_one_of(errand: Errand, pups: [Pup], recordings: [Recording]) -> Bool {
  any pup in pups {
    pup.meerkat.id == errand.call.pup_id
      and suits(errand.prey, pup.meerkat, errand.call.minute, recordings)
  }
}

pub spec fn has_teacher(pup_id: Int, adults: [Adult]) -> Bool {
  any adult in adults { adult.is_teaching(pup_id) }
}

// Whether this is the lesson that the errand was for.
pub spec fn ends(lesson: Lesson, errand: Errand) -> Bool {
  lesson.pup.id == errand.call.pup_id
    and lesson.prey == errand.prey
    and lesson.called_at == errand.call.minute
}

// An errand that's still being run has the same pup and prey, and is this much nearer its lesson.
pub spec fn has_gone_on(before: Errand?, now: Errand?, minutes: Int) -> Bool {
  if before is some(was) and now is some(errand) {
    errand.call == was.call
      and errand.prey == was.prey
      and errand.minutes_left == was.minutes_left - minutes
  } else {
    true
  }
}

// Each pup was there before, and is as old as it was, with the same voice and temper.
pub spec fn are_among(pups: [Pup], before: [Pup]) -> Bool {
  every pup in pups { is_among(pup.meerkat, before) }
}

spec fn is_among(meerkat: Meerkat, pups: [Pup]) -> Bool {
  any pup in pups {
    meerkat.is_same_meerkat(pup.meerkat) and meerkat.age_weeks == pup.meerkat.age_weeks
  }
}

// A scare is the minute that any predator comes and the next 13, whatever its ending.
pub spec fn is_in_scare(minute: Int, raids: [Raid]) -> Bool {
  any raid in raids { raid.minute <= minute <= raid.minute + 13 }
}

// Whether there's a stump on the patch that the family digs in at this minute, or next to it.
pub spec fn has_stump_near(ground: Ground, site: Site, minute: Int) -> Bool {
  any stump in site.stumps { -1 <= stump - ground.route()[minute / 60] <= 1 }
}

// A babysitter always drives off a cobra, and a lookout with a stump always spots anything else.
// Nothing is foiled from an empty post.
pub spec fn ended_fairly(raid: Raid, minute: Minute, has_stump: Bool) -> Bool {
  if raid.predator == :cobra {
    return raid.ending != :alarm and (raid.ending == :driven_off) == minute.jobs.has(:babysit)
  }

  if not minute.jobs.has(:watch) { return raid.ending is :near_miss | :strike }
  raid.ending == :alarm or (not has_stump and raid.ending != :driven_off)
}

// Whoever was at the post that this predator had to get past is named, and nobody else.
pub spec fn names_its_defender(raid: Raid, minute: Minute, adults: [Adult]) -> Bool {
  post = if raid.predator == :cobra { Job.babysit } else { Job.watch }
  name = raid.defender else return not minute.jobs.has(post)
  any i, adult in adults { adult.meerkat.name == name and minute.jobs.get(i) == post }
}

// Only a strike has a victim, and it has one if anyone is in reach. A cobra gets only at the
// infants. An eagle or a jackal gets at nobody who's down in the burrow: the infants and their
// babysitter.
pub spec fn caught_only_the_exposed(raid: Raid, minute: Minute, adults: [Adult]) -> Bool {
  is_anyone_in_reach = raid.predator == :cobra or minute.jobs.any(job => job != :babysit)
  victim = raid.victim else return raid.ending != :strike or not is_anyone_in_reach
  raid.ending == :strike
    and (victim.age_weeks < 3) == (raid.predator == :cobra)
    and every i, adult in adults {
      adult.meerkat.id != victim.id or minute.jobs.get(i) != some(:babysit)
    }
}

// The adults are grown and the pups aren't, and no two of them share an id.
pub spec fn are_sorted_out(adults: [Adult], pups: [Pup]) -> Bool {
  (every i, one in adults {
    one.meerkat.is_grown()
      and (every j, other in adults { i == j or one.meerkat.id != other.meerkat.id })
      and (every pup in pups { one.meerkat.id != pup.meerkat.id })
  })
    and every i, one in pups {
      not one.meerkat.is_grown()
        and every j, other in pups { i == j or one.meerkat.id != other.meerkat.id }
    }
}

pub spec fn has_an_infant(pups: [Pup]) -> Bool {
  any pup in pups { pup.meerkat.age_weeks < 3 }
}
