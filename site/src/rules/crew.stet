// The adults during a day, and how they sort themselves into jobs with nobody in charge.
import ./jobs { Belly, Job, Openings }
import ./lessons { Call, Errand }
import ./meerkats { Meerkat }

// An adult has just one `job`, so it can never be doing two things at once.
pub data Adult { meerkat: Meerkat, belly: Belly, job: Job = :dig, errand: Errand? = none }

// What the pups want of the adults. The calls are in order, with the hungriest pup's first.
pub data Needs { has_infants: Bool, calls: List<Call> }

// Lets every adult choose its job for the coming minute.
pub fn settle(edit adults: List<Adult>, needs: Needs) {
  proved require share_no_job(adults)

  // Only jobs and errands change.
  claim adults.size == old adults.size
  claim every i, adult in adults {
    adult.belly == (old adults)[i].belly and adult.meerkat == (old adults)[i].meerkat
  }

  claim hungry_dig(adults)
  claim every i, adult in adults { adult.follows_own_temper((old adults)[i], needs.has_infants) }
  claim share_no_job(adults)

  // A new errand answers one of the calls that can be heard.
  claim every i, adult in adults {
    if adult.errand is some(errand) {
      adult.errand == (old adults)[i].errand or needs.calls.has(errand.call)
    }
  }

  // No errand is begun by an adult who isn't full enough to volunteer to teach.
  claim every i, adult in adults {
    if adult.errand is not none and adult.errand != (old adults)[i].errand {
      adult.belly >= 1000 - 80 * adult.meerkat.temper.teaching
    }
  }

  // Nobody swaps one errand for another.
  claim every i, adult in adults {
    adult.errand is none or (old adults)[i].errand is none or adult.errand == (old adults)[i].errand
  }

  // A job that wants doing is left undone only if nobody who's free is full enough to take it.
  claim is_filled_if_possible(adults, :watch)
  claim if needs.has_infants { is_filled_if_possible(adults, :babysit) }
  claim are_answered(needs.calls, adults) or every adult in adults { not adult.could_take(:teach) }

  // Helpers go first, so that a post that's given up can be taken in the same minute.
  for i in 0..adults.size {
    invariant share_no_job(adults)

    if adults[i].job.is_helping() { reconsider(edit adults, i, needs) }
  }

  order = keenest_first(adults)
  for turn, i in order {
    invariant share_no_job(adults)

    invariant every j in order[..turn] { adults[j].belly >= 400 or adults[j].job == :dig }
    invariant is_anyone(adults, :watch)
      or every j in order[..turn] { not adults[j].could_take(:watch) }
    invariant not needs.has_infants
      or is_anyone(adults, :babysit)
      or every j in order[..turn] { not adults[j].could_take(:babysit) }
    invariant are_answered(needs.calls, adults)
      or every j in order[..turn] { not adults[j].could_take(:teach) }

    if not adults[i].job.is_helping() { reconsider(edit adults, i, needs) }
  }
}

// No adult who's under 40% full is doing anything but digging.
pub spec fn hungry_dig(adults: [Adult]) -> Bool {
  every adult in adults { adult.belly >= 400 or adult.job == :dig }
}

// The watch, the nursery and each pup have one helper at most, and only teachers run errands.
pub spec fn share_no_job(adults: [Adult]) -> Bool {
  every i, one in adults {
    (one.errand is none or one.job == :teach)
      and every j, other in adults { i == j or not one.shares_job_with(other) }
  }
}

spec fn Adult.shares_job_with(self, other: Adult) -> Bool {
  (@job == other.job and @job is :watch | :babysit)
    or (@errand is some(errand) and other.is_teaching(errand.call.pup_id))
}

// How an adult's job may differ from the minute before. It takes up helping, or a new errand, only
// if it's full enough for its temper, and leaves work that's still wanted only once it's 20% below
// that.
pub spec fn Adult.follows_own_temper(self, before: Adult, has_infants: Bool) -> Bool {
  is_still_wanted = before.job == :watch
    or (before.job == :babysit and has_infants)
    or (before.job == :teach and before.errand is not none)
  can_carry_on = @belly >= jobs.volunteers_at(@meerkat.temper, before.job) - 200
  is_new_errand = @job == :teach and before.errand is none
  if @job == before.job and not is_new_errand { return not @job.is_helping() or can_carry_on }
  not (is_still_wanted and can_carry_on)
    and (not @job.is_helping() or @belly >= jobs.volunteers_at(@meerkat.temper, @job))
}

pub spec fn is_filled_if_possible(adults: [Adult], job: Job) -> Bool {
  is_anyone(adults, job) or every adult in adults { not adult.could_take(job) }
}

spec fn Adult.could_take(self, job: Job) -> Bool {
  not @job.is_helping() and @belly >= jobs.volunteers_at(@meerkat.temper, job)
}

spec fn are_answered(calls: [Call], adults: [Adult]) -> Bool {
  every call in calls {
    any adult in adults { adult.is_teaching(call.pup_id) }
  }
}

// When several could take a job, the keenest and fullest gets there first.
fn keenest_first(adults: [Adult]) -> List<Int> {
  claim every i in 0..adults.size { result.has(i) }
  claim every i in result { 0 <= i < adults.size }

  var order = List.filled_by(adults.size, i => i)
  order.sort_by(i => -(adults[i].belly + 80 * adults[i].meerkat.temper.keenest()))
  order
}

fn reconsider(edit adults: List<Adult>, index: Int, needs: Needs) {
  waiting = unanswered_call(adults, needs)
  open = openings_for(adults, index, needs)
  edit adult = adults[index]
  if adult.is_too_hungry_for_next_lesson() { adult.job = :dig }
  adult.job = jobs.choose(adult.belly, adult.meerkat.temper, adult.job, open)
  if adult.job != :teach {
    adult.errand = none
  } else if adult.errand is none {
    adult.errand = waiting.map(call => call.answer())
  }
}

// A teacher has to be as full for each new lesson as it was for its first.
fn Adult.is_too_hungry_for_next_lesson(self) -> Bool {
  @job == :teach and @errand is none and @belly < jobs.volunteers_at(@meerkat.temper, :teach)
}

// What one adult sees when it looks up to check on the others.
pub fn openings_for(adults: [Adult], index: Int, needs: Needs) -> Openings {
  me = adults[index]
  Openings {
    watch: me.job == :watch or not is_anyone(adults, :watch),
    babysit: needs.has_infants and (me.job == :babysit or not is_anyone(adults, :babysit)),
    teach: me.errand is not none or unanswered_call(adults, needs) is not none,
  }
}

pub fn is_anyone(adults: [Adult], job: Job) -> Bool {
  claim result == any adult in adults { adult.job == job }

  adults.any(adult => adult.job == job)
}

fn unanswered_call(adults: [Adult], needs: Needs) -> Call? {
  needs.calls.first_where(call => is_unanswered(call, adults))
}

pub fn is_unanswered(call: Call, adults: [Adult]) -> Bool {
  not adults.any(adult => adult.is_teaching(call.pup_id))
}

pub fn Adult.is_teaching(self, pup_id: Int) -> Bool {
  claim result == (@errand?.call.pup_id == pup_id)

  @errand is some(errand) and errand.call.pup_id == pup_id
}
