import ./temper { Keenness, Temper }

fn adult(belly: Belly, keenness: Keenness = 5, job: Job = :dig) -> Adult {
  temper = Temper { watching: keenness, sitting: keenness, teaching: keenness }
  meerkat = Meerkat { id: 0, name: "Ada", sex: :female, age_weeks: 50, temper, skill: 80 }
  Adult { meerkat, belly, job }
}

const no_pups = Needs { has_infants: false, calls: [] }

fn settled(take adults: List<Adult>, needs: Needs) -> List<Job> {
  var crew = adults
  settle(edit crew, needs)
  crew.map(adult => adult.job)
}

test "nobody watches while everyone is hungry" {
  expect settled([adult(100), adult(399, job: :watch)], no_pups) == [Job.dig, Job.dig]
}

test "the keenest of several volunteers takes the watch, and the others leave it be" {
  crew = [adult(800, keenness: 3), adult(800), adult(800, keenness: 4)]
  expect settled(crew, no_pups) == [Job.dig, Job.watch, Job.dig]
}

test "a lookout who gets hungry is relieved in the same minute" {
  expect settled([adult(700), adult(399, job: :watch)], no_pups) == [Job.watch, Job.dig]
}

test "the nursery gets one sitter, and only if there are infants in it" {
  crew = [adult(900), adult(800), adult(700)]
  expect settled(crew, Needs { ..no_pups, has_infants: true }) == [Job.watch, Job.babysit, Job.dig]
  expect settled(crew, no_pups) == [Job.watch, Job.dig, Job.dig]
}

test "each begging pup gets one teacher, who brings prey to suit its voice" {
  calls = [Call { pup_id: 7, sounds_weeks: 4 }, Call { pup_id: 8, sounds_weeks: 10 }]
  var crew = [adult(900), adult(850), adult(800), adult(750)].list()
  settle(edit crew, Needs { has_infants: false, calls })
  expect crew.map(adult => adult.job) == [Job.watch, Job.teach, Job.teach, Job.dig]
  expect crew[1].is_teaching(7) and crew[1].errand?.prey == some(:dead)
  expect crew[2].is_teaching(8) and crew[2].errand?.prey == some(:live)
}

test "a teacher who gets hungry drops the lesson, and another picks it up" {
  call = Call { pup_id: 7, sounds_weeks: 4 }
  teacher = Adult { ..adult(399, job: :teach), errand: call.answer() }
  var crew = [teacher, adult(500, job: :watch), adult(700)].list()
  settle(edit crew, Needs { has_infants: false, calls: [call] })
  expect crew[0].job == :dig and crew[0].errand is none
  expect crew[2].is_teaching(7)
}

expect settled([], no_pups).is_empty()
