import ./danger { Ending }
import ./families { three_stumps }
import ./land { Burrow }
import ./lessons { Prey }
import ./meerkats { Voice, Weeks }
import ./plain_choices
import ./recordings { RecordedAge, StartHour }
import ./records
import ./temper { Temper }

fn meerkat(id: Int, age_weeks: Weeks, temper: Temper, voice: Voice = 0) -> Meerkat {
  Meerkat { id, name: "No. {id}", sex: :female, age_weeks, temper, skill: 50, voice }
}

// Its pups are an infant, and three seven-week-olds who sound five, seven and nine.
fn morning_of(tempers: [Temper], ground: Ground, site: Site, seed: Int) -> Morning {
  plain = Temper { watching: 3, sitting: 3, teaching: 3 }
  var members = List.filled_by(tempers.size, i => meerkat(i, 60, tempers[i]))
  members.extend([
    meerkat(100, 1, plain),
    meerkat(101, 7, plain, voice: -2),
    meerkat(102, 7, plain),
    meerkat(103, 7, plain, voice: 2),
  ])
  Morning { ground, site, members, raids: 6, seed }
}

fn whole_day(morning: Morning) -> Day {
  var day = Day(morning)
  day.run_until(minutes_in_day)
  day
}

// A recording's age and start, or none, for each of the pups that `morning_of` has.
type Settings = [(RecordedAge, StartHour)?; 4]

fn recordings_of(settings: Settings) -> List<Recording> {
  var made = List<Recording>()
  for i, setting in settings {
    if setting is some((weeks, start_hour)) {
      made.push(Recording { pup_id: 100 + i, weeks, start_hour })
    }
  }

  made
}

const keen = [Temper { watching: 5, sitting: 4, teaching: 4 }; 6]

test "no post or pup ever has two helpers, and only teachers have errands" (
  tempers: [Temper; 6],
  ground: Ground,
  food: Food,
  burrow: Burrow,
  seed: u16,
) {
  var day = Day(morning_of(tempers, ground, Site { food, burrow }, seed))
  while not day.is_over() {
    day.advance()
    expect day.adults.count(adult => adult.job == :watch) <= 1
    expect day.adults.count(adult => adult.job == :babysit) <= 1
    expect day.adults.all(adult => adult.errand is none or adult.job == :teach)
    expect [101, 102, 103].all(id => day.adults.count(adult => adult.is_teaching(id)) <= 1)
  }
}

test "each minute's jobs and pupils are those that a plain model chooses" (
  tempers: [Temper; 6],
  ground: Ground,
  food: Food,
  burrow: Burrow,
  settings: Settings,
  seed: u16,
) {
  var morning = morning_of(tempers, ground, Site { food, burrow, stumps: [4] }, seed)
  morning.recordings = recordings_of(settings)
  morning.members[0].condition = :limping
  morning.members[1].condition = :worn_out
  var day = Day(morning)
  while not day.is_over() {
    before = copy day
    day.advance()
    expected = plain_choices.choices(before, day.adults.map(adult => Int(adult.belly)))
    expect day.log[before.log.size].jobs == expected.map(choice => choice.job)
    for i, adult in day.adults {
      if adult.errand is some(errand) { expect errand.call.pup_id == expected[i].pupil }
    }

    minute = before.log.size
    calling = plain_choices.begging(before)
    expect day.log[minute].unanswered
      == calling.filter(id => not expected.any(choice => choice.pupil == id))
    expect day.log[minute].played
      == calling.filter(id => plain_choices.recorded_age(day, id, minute) is not none)
  }
}

test "littermates of one age are brought the prey that their voices ask for" (seed: u16) {
  day = whole_day(Morning { ..morning_of(keen, :dunes, Site { food: 100 }, seed), raids: 0 })
  brought = Set.of(day.lessons.map(lesson => "{lesson.pup.id} {lesson.prey.name}"))
  expect brought == Set.of(["101 dead", "102 stingless", "103 live"].map(text => Text(text)))
}

test "pups of every age and voice are brought the prey that they sound ready for" {
  (age, voice) = (each(3..12), each(-2..3))
  pup = meerkat(100, age, keen[0], voice: voice)
  members = List.filled_by(6, i => meerkat(i, 60, keen[i])) + [pup]
  day = whole_day(Morning { ground: :pan, site: Site { food: 100 }, members, raids: 0, seed: 1 })
  expected: Prey = match age + voice {
    ..=5 => :dead
    6..=8 => :stingless
    else => :live
  }

  expect Set.of(day.lessons.map(lesson => lesson.prey)) == Set.of([expected])
}

test "a lesson takes 24 minutes, and feeds and teaches just the pup that called" (seed: u16) {
  var day = Day(Morning { ..morning_of(keen, :dunes, Site { food: 100 }, seed), raids: 0 })
  var minutes_waited = Map<Int, Int>()
  while not day.is_over() {
    before = copy day
    day.advance()
    for i, pup in before.pups {
      id = pup.meerkat.id
      var (belly, skill) = (max(0, pup.belly - 2), pup.meerkat.skill)
      lesson = day.lessons[before.lessons.size..].first_where(lesson => lesson.pup.id == id)
      teacher = before.adults.first_where(adult => adult.is_teaching(id))
      if lesson is some(given) {
        expect given.teacher == teacher?.meerkat.name and minutes_waited.get(id) == 23
        belly += if given.outcome is :learned | :too_easy { 250 } else { 125 }
        skill = lessons.skill_after(given.outcome, given.prey, skill)
      }

      expect day.pups[i].belly == belly and day.pups[i].meerkat.skill == skill
      now_teaching = day.adults.first_where(adult => adult.is_teaching(id))
      is_same_errand = teacher is not none and now_teaching?.meerkat.id == teacher?.meerkat.id
      minutes_waited[id] = if is_same_errand { (minutes_waited.get(id) else 0) + 1 } else { 1 }
    }
  }

  expect day.lessons.size > 0
}

test "with no predator about, every errand that's begun in time ends in a lesson" (
  tempers: [Temper; 6],
  food: Food,
  seed: u16,
) {
  var day = Day(Morning { ..morning_of(tempers, :dunes, Site { food }, seed), raids: 0 }), begun = 0
  while not day.is_over() {
    before = copy day.adults
    day.advance()
    for i, adult in day.adults {
      if adult.job == :teach and before[i].errand is none { begun += 1 }
    }
  }

  expect begun == day.lessons.size + day.adults.count(adult => adult.errand is not none)
}

test "each raid agrees with the log, and only a strike costs a pup" (
  tempers: [Temper; 6],
  food: Food,
  seed: u16,
) {
  day = whole_day(morning_of(tempers, :grove, Site { food, stumps: three_stumps }, seed))
  expect day.raids.size == 6
  for raid in day.raids {
    post = if raid.predator == :cobra { Job.babysit } else { Job.watch }
    expect (raid.ending is :alarm | :driven_off) == day.log[raid.minute].jobs.has(post)
    expect (raid.victim is none) == (raid.ending != :strike)
    if raid.victim is some(victim) { expect victim.is_in_nursery() == (raid.predator == :cobra) }
  }

  lost = day.raids.count(raid => raid.victim is some(victim) and not victim.is_grown())
  expect day.pups.size == 4 - lost
}

test "a stump changes nothing until the family digs on its patch or the next, and then it counts" (
  ground: Ground,
  stump: Patch,
  seed: u16,
) {
  var bare = Day(morning_of(keen, ground, Site { food: 90 }, seed))
  var built = Day(morning_of(keen, ground, Site { food: 90, stumps: [stump] }, seed))
  is_near = ground.route().map(patch => (patch - stump).abs() <= 1)
  arrival = 60 * (is_near.find(true) else panic("every route passes every patch, or the next"))
  bare.run_until(arrival)
  built.run_until(arrival)
  expect built.adults == bare.adults and built.pups == bare.pups and built.raids == bare.raids
  for minute in arrival..720 {
    built.advance()
    if built.log[minute].jobs.has(:watch) {
      expect built.lookout() == if is_near[minute / 60] { :on_stump } else { :on_foot }
    }
  }
}

test "an eagle or a jackal can catch anyone above ground, but not the babysitter or an infant" {
  var day = Day(Morning { ..morning_of(keen, :dunes, Site { food: 100 }, 1), raids: 0 })
  while day.name_of(:babysit) is none { day.advance() }
  above_ground = day.adults.filter(adult => adult.job != :babysit).map(adult => adult.meerkat.id)
  for predator in Predator.all {
    var caught = Set<Int>()
    for _ in 0..300 {
      caught.add(day.pick_victim(predator)?.id else panic("somebody is exposed"))
    }

    expected: List<Int> = if predator == :cobra { [100] } else { above_ground + [101, 102, 103] }
    expect caught == Set.of(expected)
  }
}

test "a day that's run in two parts is the same day" (seed: u16, pause: u8) {
  morning = morning_of(keen, :riverbed, Site { food: 80 }, seed)
  var day = Day(morning)
  day.run_until(pause)
  day.run_until(5000)
  expect day.log == whole_day(morning).log and day.raids == whole_day(morning).raids
}

fn unwatched(site: Site) -> Int {
  var minutes = 0
  for seed in 0..10 {
    minutes += timeline.total_minutes(
      timeline.gaps(whole_day(morning_of(keen, :dunes, site, seed)).log)
    )
  }

  minutes
}

test "rich ground and a warm burrow each mean a better watch" {
  expect unwatched(Site { food: 90 }) < unwatched(Site { food: 20 })
  expect unwatched(Site { food: 50, burrow: Burrow { chamber: 2 } }) < unwatched(Site { food: 50 })
}

test "a lesson is called off when its pup is taken" {
  var day = Day(Morning { ..morning_of(keen, :dunes, Site { food: 100 }, 1), raids: 0 })
  while not day.adults.any(adult => adult.is_teaching(102)) { day.advance() }
  day.harm(102)
  expect day.pups.size == 3 and not day.adults.any(adult => adult.is_teaching(102))
}

test "the family lies low for 14 minutes after a predator, and is then calm until the next" (
  seed: u16,
) {
  var day = Day(morning_of(keen, :riverbed, Site { food: 80 }, seed))
  for minute in 0..720 {
    day.advance()
    expect day.scare() == day.raids.first_where(raid => raid.minute <= minute < raid.minute + 14)
  }
}

// Two well-fed adults keep the posts, and the third is free to teach. Only Pip ever begs, from the
// minute `begs_at` on.
fn staged_day(seed: Int, begs_at: Int, raid_at: Int, until: Int) -> Day {
  members = [
    meerkat(0, 60, Temper { watching: 5, sitting: 1, teaching: 1 }),
    meerkat(1, 60, Temper { watching: 1, sitting: 5, teaching: 1 }),
    meerkat(2, 60, Temper { watching: 1, sitting: 1, teaching: 4 }),
    meerkat(100, 1, keen[0]),
    Meerkat { ..meerkat(101, 7, keen[0]), name: "Pip" },
  ]

  site = Site { food: 75, stumps: [1, 4] }
  var day = Day(Morning { ground: :dunes, site, members, raids: 0, seed })
  day.raid_minutes = [raid_at]
  for minute in 0..until {
    for edit adult in day.adults { adult.belly = 800 }
    if minute <= begs_at {
      day.pups[1].belly = if minute == begs_at { 400 } else { 1000 }
    }

    day.advance()
  }

  day
}

// The staged day at the end of the minute `at`, with the predator that's asked for.
fn day_with(predator: Predator, raid_at: Int, begs_at: Int, at: Int) -> Day {
  for seed in 0..1000 {
    if staged_day(seed, begs_at, raid_at, raid_at + 1).raids[0].predator == predator {
      return staged_day(seed, begs_at, raid_at, at + 1)
    }
  }

  panic("none of a thousand days has this predator")
}

const nine_o_clock = 180

test "an errand that begins at 09:00 waits out a scare, even one that comes in its last minute" {
  (eagle, lesson) = each((10, 37), (23, 37), (24, 23), (0, 37), (-13, 24), (-14, 23), (60, 23))
  day = day_with(:eagle, nine_o_clock + eagle, nine_o_clock, nine_o_clock + 60)
  expect day.raids.map(raid => raid.ending) == [Ending.alarm]
  expect timeline.shifts(day.log, 2, :teach)[0].start == nine_o_clock
  given = day.lessons[0]
  expect (given.minute, given.pup.id, given.prey) == (nine_o_clock + lesson, 101, :stingless)
}

test "an adult who volunteers during a scare is teaching from then, and sets out when it's over" {
  day = day_with(:cobra, nine_o_clock + 10, nine_o_clock + 15, nine_o_clock + 47)
  expect day.raids.map(raid => raid.ending) == [Ending.driven_off]
  expect timeline.shifts(day.log, 2, :teach) == [timeline.Span { start: 195, end: 228 }]
  expect timeline.minutes_helping(day.log, 2) == 33
  expect day.lessons.map(lesson => lesson.minute) == [nine_o_clock + 47]
}

test "waiting costs a teacher's belly what teaching does, and it gives up if it gets too hungry" {
  var day = day_with(:eagle, nine_o_clock + 10, nine_o_clock, nine_o_clock + 10)
  day.adults[2].belly = 484
  day.advance()
  expect day.adults[2].belly == 480 and day.adults[2].is_teaching(101)
  day.advance()
  expect day.adults[2].job == :dig and day.adults[2].errand is none
  day.run_until(nine_o_clock + 40)
  expect day.lessons.is_empty()
}

test "a lesson comes just when its errand has had 24 minutes outside scares" (
  tempers: [Temper; 6],
  food: Food,
  seed: u16,
) {
  var day = Day(morning_of(tempers, :riverbed, Site { food }, seed))

  // Each adult's pupil, and the calm minutes that it has spent on that pup's errand.
  var errands: List<(Int, Int)?> = List.filled(6, none)
  for minute in 0..720 {
    before = copy day
    day.advance()
    is_calm = not day.raids.any(raid => minute - raid.minute < 14)
    choices = plain_choices.choices(before, day.adults.map(adult => Int(adult.belly)))
    var due = List<(Text, Int)>()
    for i, choice in choices {
      so_far = errands[i].take().map(errand => errand.1) else 0
      pupil = choice.pupil else continue
      if not day.pups.any(pup => pup.meerkat.id == pupil) { continue }
      spent = so_far + if is_calm { 1 } else { 0 }
      if spent == 24 { due.push(("No. {i}", pupil)) } else { errands[i] = (pupil, spent) }
    }

    expect day.lessons[before.lessons.size..].map(lesson => (lesson.teacher, lesson.pup.id)) == due
    expect day.adults.map(adult => adult.errand?.call.pup_id)
      == errands.map(errand => errand.map(pair => pair.0))
  }
}

test "each lesson's prey suits what was heard in the minute that its teacher set out" (
  tempers: [Temper; 6],
  settings: Settings,
  seed: u16,
) {
  morning = morning_of(tempers, :riverbed, Site { food: 100 }, seed)
  var day = Day(Morning { ..morning, recordings: recordings_of(settings) })
  var set_out = Map<Text, Int>()
  for minute in 0..720 {
    before = copy day.adults
    day.advance()
    for i, adult in day.adults {
      if adult.errand is not none and before[i].errand is none {
        set_out[adult.meerkat.name] = minute
      }
    }

    for lesson in day.lessons.filter(lesson => lesson.minute == minute) {
      expect set_out.get(lesson.teacher) == lesson.called_at
      own = [5, 7, 9][lesson.pup.id - 101]
      heard = plain_choices.recorded_age(day, lesson.pup.id, lesson.called_at) else own
      expect lesson.prey == if heard <= 5 { :dead } else if heard <= 8 { :stingless } else { :live }
      expect lesson.pup.own_voice_weeks() == own
    }
  }
}

const bongos_recording = Recording { pup_id: 103, weeks: 7, start_hour: 4 }

fn at(hour: Int, minute: Int) -> Int { (hour - 6) * 60 + minute }

// Pip, Fig and Bongo sound 5, 7 and 9, and Bongo has a 7-week recording from 10:00. One adult keeps
// the watch from a stump. Until the day has reached `minute`, the pups are full and the other two
// adults are too hungry to teach.
fn recorded_day(seed: Int, raid_minutes: List<Int>, minute: Int) -> Day {
  tempers = [5, 1, 1].map(watching => Temper { watching, sitting: 1, teaching: 4 })
  var morning = morning_of(tempers, :dunes, Site { food: 75, stumps: three_stumps }, seed)
  morning.members.retain(member => not member.is_in_nursery())
  var day = Day(Morning { ..morning, recordings: [bongos_recording] })
  day.raid_minutes = raid_minutes
  while day.log.size < minute { stage_minute(edit day, 0, [1000, 1000, 1000]) }
  day
}

// Lives a minute that begins with this many adults full enough to teach, and with these pups'
// bellies.
fn stage_minute(edit day: Day, teachers: Int, bellies: [Belly]) {
  for i in 0..3 {
    day.adults[i].belly = if i <= teachers { 800 } else { 500 }
  }

  for edit pup in day.pups { pup.belly = bellies[pup.meerkat.id - 101] }
  day.advance()
}

// Has one adult set out for a hungry Bongo at this minute, and lives on until its lesson.
fn day_with_errand(begins: Int, raid_minutes: List<Int> = []) -> Day {
  var day = recorded_day(1, raid_minutes, begins)
  while day.lessons.is_empty() { stage_minute(edit day, 1, [1000, 1000, 400]) }
  day
}

test "the prey is settled when the errand begins, though the recording starts or stops meanwhile" {
  (begins, ends, prey) = each(
    (at(9, 59), at(10, 22), Prey.live),
    (at(10, 0), at(10, 23), Prey.stingless),
    (at(13, 59), at(14, 22), Prey.stingless),
    (at(14, 0), at(14, 23), Prey.live),
  )

  day = day_with_errand(begins)
  lesson = day.lessons[0]
  expect records.fetched_by(bongos_recording, day).size == if prey == :stingless { 1 } else { 0 }
  expect (lesson.pup.id, lesson.called_at, lesson.minute, lesson.prey) == (103, begins, ends, prey)
}

test "a hungry pup is answered before a full one's recording, which calls again after its meal" {
  var handled = 0
  for seed in 0..10 {
    var day = recorded_day(seed, [], at(11, 0))
    stage_minute(edit day, 1, [300, 1000, 900])
    expect day.adults.map(adult => adult.errand?.call.pup_id) == [none, some(101), none]
    expect day.log[at(11, 0)].unanswered == [103]
    stage_minute(edit day, 2, [300, 1000, 900])
    expect day.adults.map(adult => adult.errand?.call.pup_id) == [none, some(101), some(103)]
    expect day.log[at(11, 1)].unanswered.is_empty()
    while day.lessons.size < 2 { stage_minute(edit day, 2, [day.pups[0].belly, 1000, 900]) }
    if day.lessons[1].outcome != :learned { continue }
    handled += 1
    expect day.pups[2].belly == 1000 and day.pups[2].meerkat.skill == 52
    stage_minute(edit day, 2, [1000, 1000, 1000])
    expect day.adults.any(adult => adult.is_teaching(103))
  }

  expect handled > 0
}

test "a recording's four hours run on through a scare" {
  day = day_with_errand(at(13, 55), raid_minutes: [at(13, 50)])
  expect day.raids.map(raid => raid.ending) == [Ending.alarm]
  expect (day.lessons[0].minute, day.lessons[0].prey) == (at(14, 27), :stingless)
  expect records.fetched_by(bongos_recording, day) == day.lessons
  expect timeline.played(day.log, 103) == [timeline.Span { start: 240, end: 480 }]
  expect day_with_errand(at(14, 0), raid_minutes: [at(13, 50)]).lessons[0].prey == :live
}

test "no errand is begun for a pup that has been taken, though its recording had hours to run" {
  var day = recorded_day(1, [], at(11, 30))
  stage_minute(edit day, 2, [1000, 1000, 1000])
  expect day.adults.any(adult => adult.is_teaching(103))
  day.harm(103)
  while not day.is_over() {
    stage_minute(edit day, 2, [1000, 1000, 1000])
    expect day.adults.all(adult => adult.errand is none)
  }
}
