import ./temper { Keenness, Temper }

fn adult(belly: Belly, keenness: Keenness = 5, job: Job = :dig) -> Adult {
  temper = Temper { watching: keenness, sitting: keenness, teaching: keenness }
  meerkat = Meerkat { id: 0, name: "Ada", sex: :female, age_weeks: 50, temper, skill: 80 }
  Adult { meerkat, belly, job }
}

const no_pups = Needs { has_infants: false, calls: [] }

fn settled(take adults: List<Adult>, needs: Needs) -> List<Job> {
  var crew = adults
  settle(edit crew, needs)
  crew.map(adult => adult.job)
}

test "nobody watches while everyone is hungry" {
  expect settled([adult(100), adult(399, job: :watch)], no_pups) == [Job.dig, Job.dig]
}

test "the keenest of several volunteers takes the watch, and the others leave it be" {
  crew = [adult(800, keenness: 3), adult(800), adult(800, keenness: 4)]
  expect settled(crew, no_pups) == [Job.dig, Job.watch, Job.dig]
}

test "a lookout who gets hungry is relieved in the same minute" {
  expect settled([adult(700), adult(399, job: :watch)], no_pups) == [Job.watch, Job.dig]
}

test "the nursery gets one sitter, and only if there are infants in it" {
  crew = [adult(900), adult(800), adult(700)]
  expect settled(crew, Needs { ..no_pups, has_infants: true }) == [Job.watch, Job.babysit, Job.dig]
  expect settled(crew, no_pups) == [Job.watch, Job.dig, Job.dig]
}

test "each begging pup gets one teacher, who brings prey to suit its voice" {
  calls = [
    Call { pup_id: 7, sounds_weeks: 4, minute: 0 },
    Call { pup_id: 8, sounds_weeks: 10, minute: 0 },
  ]
  var crew = [adult(900), adult(850), adult(800), adult(750)].list()
  settle(edit crew, Needs { has_infants: false, calls })
  expect crew.map(adult => adult.job) == [Job.watch, Job.teach, Job.teach, Job.dig]
  expect crew[1].is_teaching(7) and crew[1].errand?.prey == some(:dead)
  expect crew[2].is_teaching(8) and crew[2].errand?.prey == some(:live)
}

test "a teacher who gets hungry drops the lesson, and another picks it up" {
  call = Call { pup_id: 7, sounds_weeks: 4, minute: 0 }
  teacher = Adult { ..adult(399, job: :teach), errand: call.answer() }
  var crew = [teacher, adult(500, job: :watch), adult(700)].list()
  settle(edit crew, Needs { has_infants: false, calls: [call] })
  expect crew[0].job == :dig and crew[0].errand is none
  expect crew[2].is_teaching(7)
}

// Tandi volunteers to teach at 68%, and for the other jobs at 60%. She has just given a lesson.
fn tandi(belly: Belly) -> Adult {
  var teacher = adult(belly, job: :teach)
  teacher.meerkat.temper.teaching = 4
  teacher
}

const next_call = Call { pup_id: 8, sounds_weeks: 7, minute: 0 }
const one_calling = Needs { has_infants: true, calls: [next_call] }

fn with_posts_covered(teacher: Adult) -> Adult {
  var crew = [teacher, adult(500, job: :watch), adult(500, job: :babysit)].list()
  settle(edit crew, one_calling)
  crew[0]
}

test "a teacher answers another call only if it's full enough to volunteer" {
  expect with_posts_covered(tandi(680)) == Adult { ..tandi(680), errand: next_call.answer() }
  expect with_posts_covered(tandi(679)) == Adult { ..tandi(679), job: :dig }
}

test "a teacher who leaves off takes another job that it's full enough for" {
  crew = [tandi(650), adult(599), adult(500, job: :babysit)]
  expect settled(crew, one_calling) == [Job.watch, Job.dig, Job.babysit]
}

test "a teacher who is full enough goes on teaching, though a job that it likes better is open" {
  expect settled([tandi(680)], one_calling) == [Job.teach]
}

test "during an errand, a teacher carries on until it's more than 20 points short" {
  var errand = next_call.answer()
  errand.minutes_left = 12
  expect with_posts_covered(Adult { ..tandi(480), errand }) == Adult { ..tandi(480), errand }
  expect with_posts_covered(Adult { ..tandi(479), errand }) == Adult { ..tandi(479), job: :dig }
}

expect settled([], no_pups).is_empty()
