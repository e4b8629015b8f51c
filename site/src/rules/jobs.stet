// How one adult chooses its job, from its belly, its temper and what the others have left undone.
import ./temper { Keenness, Temper }

// A belly is measured in thousandths of what it can hold.
pub type Belly = Int where 0 <= it <= 1000

pub const hungry_below = 400
pub const well_fed = 600
const stuffed = 950
const wakes_from_nap = 850

pub type Job = dig | rest | watch | babysit | teach

pub fn Job.is_helping(self) -> Bool {
  claim result == (self != :dig and self != :rest)

  self is :watch | :babysit | :teach
}

// The helping jobs that want doing, and that nobody else is doing.
pub data Openings { watch: Bool, babysit: Bool, teach: Bool }

pub fn Openings.has(self, job: Job) -> Bool {
  claim result
    == ((job == :watch and @watch) or (job == :babysit and @babysit) or (job == :teach and @teach))

  match job {
    :watch => @watch
    :babysit => @babysit
    :teach => @teach
    :dig | :rest => false
  }
}

pub fn keenness(temper: Temper, job: Job) -> Keenness {
  claim if job == :watch { result == temper.watching }
  claim if job == :babysit { result == temper.sitting }
  claim if job == :teach { result == temper.teaching }

  match job {
    :watch => temper.watching
    :babysit => temper.sitting
    :teach => temper.teaching
    :dig | :rest => 1
  }
}

// The less keen an adult is on a job, the fuller it has to be before it steps up.
pub fn volunteers_at(temper: Temper, job: Job) -> Belly {
  claim result == 1000 - 80 * keenness(temper, job)

  well_fed + (5 - keenness(temper, job)) * 80
}

// Having stepped up, it carries on until it has gone without a fifth of a bellyful.
pub const staying_power = 200

fn gives_up_below(temper: Temper, job: Job) -> Belly { volunteers_at(temper, job) - staying_power }

pub fn choose(belly: Belly, temper: Temper, current: Job, openings: Openings) -> Job {
  // A hungry adult digs, whatever its temper and however badly it's needed.
  claim if belly < 400 { result == :dig }

  // Only the well-fed take up a helping job, and only one that nobody else is doing.
  claim if result.is_helping() and result != current { belly >= volunteers_at(temper, result) }
  claim if result.is_helping() { openings.has(result) }

  // A helper carries on while it's wanted, until it's a fifth of a bellyful short of stepping up.
  claim if current.is_helping() {
    (result == current) == (openings.has(current) and belly >= volunteers_at(temper, current) - 200)
  }

  // One who takes up a job prefers it to every other opening that it's full enough for.
  claim every other: Job {
    if result != current and openings.has(other) and belly >= volunteers_at(temper, other) {
      result == other or prefers(temper, result, other)
    }
  }

  // Nobody who is full enough for its own temper leaves an opening unfilled.
  claim every job: Job {
    if openings.has(job) and belly >= volunteers_at(temper, job) { result.is_helping() }
  }

  // Even the idlest meerkat never lies down for a nap while there's something to be done.
  claim if result == :rest and current != :rest {
    not (openings.watch or openings.babysit or openings.teach)
  }

  if openings.has(current) and belly >= gives_up_below(temper, current) { return current }
  if favorite_opening(belly, temper, openings) is some(job) { return job }
  if belly >= stuffed or (current == :rest and belly >= wakes_from_nap) { :rest } else { :dig }
}

// Between jobs that it likes as well, the watch comes first and teaching last.
spec fn prefers(temper: Temper, job: Job, other: Job) -> Bool {
  keenness(temper, job) > keenness(temper, other)
    or (keenness(temper, job) == keenness(temper, other) and (job == :watch or other == :teach))
}

// Of the jobs that it's full enough for, an adult takes the one that it likes best. The watch wins
// a tie, and then the nursery.
fn favorite_opening(belly: Belly, temper: Temper, openings: Openings) -> Job? {
  watch = appeal(:watch, belly, temper, openings)
  babysit = appeal(:babysit, belly, temper, openings)
  teach = appeal(:teach, belly, temper, openings)
  best = max(watch, max(babysit, teach))
  if best == 0 { return none }
  if watch == best { :watch } else if babysit == best { :babysit } else { :teach }
}

fn appeal(job: Job, belly: Belly, temper: Temper, openings: Openings) -> Int {
  if openings.has(job) and belly >= volunteers_at(temper, job) { keenness(temper, job) } else { 0 }
}
