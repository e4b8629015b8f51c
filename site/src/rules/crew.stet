// The adults during a day, and how they sort themselves into jobs with nobody in charge.
import ./jobs { Belly, Job, Openings }
import ./lessons { Call, Errand }
import ./meerkats { Meerkat }

// An adult has just one `job`, so it can never be doing two things at once.
pub data Adult { meerkat: Meerkat, belly: Belly, job: Job = :dig, errand: Errand? = none }

// What the pups want of the adults. The calls are in order, with the hungriest pup's first.
pub data Needs { has_infants: Bool, calls: List<Call> }

// Lets every adult choose its job for the coming minute.
pub fn settle(edit adults: List<Adult>, needs: Needs) {
  claim adults.size == old adults.size
  claim every i, adult in adults { adult.belly == (old adults)[i].belly }

  // No hungry adult is left doing anything but digging.
  claim every adult in adults { adult.belly >= 400 or adult.job == :dig }

  // Nobody who isn't well fed has taken up a helping job.
  claim every i, adult in adults {
    if adult.job.is_helping() and adult.job != (old adults)[i].job { adult.belly >= 600 }
  }

  // Nobody joins a watch that somebody else is keeping.
  claim if has_one_lookout_at_most(old adults) { has_one_lookout_at_most(adults) }

  // A new errand answers one of the calls that can be heard.
  claim every i, adult in adults {
    if adult.errand is some(errand) {
      adult.errand == (old adults)[i].errand or needs.calls.has(errand.call)
    }
  }

  // The watch is left empty only if nobody who's free is full enough to take it.
  claim is_anyone(adults, :watch) or every adult in adults { not adult.could_watch() }

  // Helpers go first, so that a post that's given up can be taken in the same minute.
  for i in 0..adults.size {
    invariant every j in 0..i { adults[j].belly >= 400 or not adults[j].job.is_helping() }

    if adults[i].job.is_helping() { reconsider(edit adults, i, needs) }
  }

  order = keenest_first(adults)
  for turn, i in order {
    invariant every adult in adults { adult.belly >= 400 or not adult.job.is_helping() }
    invariant every j in order[..turn] { adults[j].belly >= 400 or adults[j].job == :dig }
    invariant is_anyone(adults, :watch) or every j in order[..turn] { not adults[j].could_watch() }

    if not adults[i].job.is_helping() { reconsider(edit adults, i, needs) }
  }
}

spec fn has_one_lookout_at_most(adults: [Adult]) -> Bool {
  every i, one in adults {
    every j, other in adults { i == j or one.job != :watch or other.job != :watch }
  }
}

spec fn Adult.could_watch(self) -> Bool {
  not @job.is_helping() and @belly >= jobs.volunteers_at(@meerkat.temper, :watch)
}

// When several could take a job, the keenest and fullest gets there first.
fn keenest_first(adults: [Adult]) -> List<Int> {
  claim every i in 0..adults.size { result.has(i) }
  claim every i in result { 0 <= i < adults.size }

  var order = List.filled_by(adults.size, i => i)
  order.sort_by(i => -(adults[i].belly + 80 * adults[i].meerkat.temper.keenest()))
  order
}

fn reconsider(edit adults: List<Adult>, index: Int, needs: Needs) {
  waiting = unanswered_call(adults, needs)
  open = openings_for(adults, index, needs)
  edit adult = adults[index]
  adult.job = jobs.choose(adult.belly, adult.meerkat.temper, adult.job, open)
  if adult.job != :teach {
    adult.errand = none
  } else if adult.errand is none {
    adult.errand = waiting.map(call => call.answer())
  }
}

// What one adult sees when it looks up to check on the others.
pub fn openings_for(adults: [Adult], index: Int, needs: Needs) -> Openings {
  me = adults[index]
  Openings {
    watch: me.job == :watch or not is_anyone(adults, :watch),
    babysit: needs.has_infants and (me.job == :babysit or not is_anyone(adults, :babysit)),
    teach: me.errand is not none or unanswered_call(adults, needs) is not none,
  }
}

pub fn is_anyone(adults: [Adult], job: Job) -> Bool { adults.any(adult => adult.job == job) }

fn unanswered_call(adults: [Adult], needs: Needs) -> Call? {
  needs.calls.first_where(call => not adults.any(adult => adult.is_teaching(call.pup_id)))
}

pub fn Adult.is_teaching(self, pup_id: Int) -> Bool {
  @errand is some(errand) and errand.call.pup_id == pup_id
}
