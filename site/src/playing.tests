// Steps that the page tests share.
import json
import test_tabs { BrowserTab, css, open_tab }
import ./rules/day { Day }
import ./rules/family { Family }
import ./rules/land { Ground, Level, Patch }
import ./saving { Save }

// These overlook the whole of any ground.
pub const three_stumps: List<Patch> = [4, 1, 6]

// A first morning whose day has what a test needs, such as a gap or an overworked adult. It's
// searched for, so that a change in the rules or in the luck fails only the tests that are about
// it.
pub fn morning_where(
  ground: Ground,
  stumps: [Patch],
  is_wanted: fn(Day) -> Bool,
  chamber: Level = 0,
) -> Save {
  game_where(ground, stumps, game => is_wanted(whole_day(game)), chamber: chamber)
}

pub fn game_where(
  ground: Ground,
  stumps: [Patch],
  is_wanted: fn(Save) -> Bool,
  chamber: Level = 0,
) -> Save {
  for seed in 0..1000 {
    family = Family(u32(seed))
    var plan = family.plan_for(ground)
    for patch in stumps { plan.toggle_stump(patch) }
    for _ in 0..chamber { plan.improve(:chamber) }
    game = Save { family, plan, minutes: 0 }
    if is_wanted(game) { return game }
  }

  panic("none of a thousand families has the kind of day that this test needs")
}

// A first morning at the Red Dunes on which Bongo, who sounds 9, has a 7-week recording from 10:00.
pub fn recorded_morning_where(is_wanted: fn(Day) -> Bool) -> Save {
  for seed in 0..10_000 {
    family = Family(u32(seed))
    var plan = family.plan_for(:dunes)
    plan.set_recording(family.members[8], 7, 4)
    game = Save { family, plan, minutes: 0 }
    if is_wanted(whole_day(game)) { return game }
  }

  panic("none of ten thousand families has the kind of day that this test needs")
}

// Bongo is taken at 11:30, having handled the one prey that its recording fetched.
pub fn morning_when_bongo_is_taken() -> Save {
  recorded_morning_where(day => {
    fetched = day.lessons.filter(lesson => lesson.pup.name == "Bongo" and lesson.called_at >= 240)
    day.raids.any(raid => raid.minute == 330 and raid.victim?.name == "Bongo")
      and fetched.map(lesson => lesson.outcome.name) == ["learned"]
  })
}

// The first morning of a well-sheltered family on which this many pups are out.
pub fn morning_with_pupils(count: Int) -> Save {
  var family = Family(1)
  for _ in 0..200 {
    var plan = family.plan_for(Ground.all[family.week % 4])
    if family.members.count(member => member.is_pupil()) == count and family.work >= count {
      return Save { family, plan, minutes: 0 }
    }

    for patch in three_stumps {
      if not plan.site.stumps.has(patch) { plan.toggle_stump(patch) }
    }

    family.pass_week(plan, whole_day(Save { family, plan, minutes: 0 }))
  }

  panic("in two hundred weeks, this many pups are never out")
}

pub fn whole_day(game: Save) -> Day { Save { ..game, minutes: 720 }.day() }

pub fn open_game(game: Save) -> BrowserTab {
  tab = open_tab("/")
  tab.store(:local, "somebody-has-to-watch", json.encode(game))
  tab.reload()
  tab
}

// Opens a game at dawn, and plays its day.
pub fn at_dusk_of(game: Save) -> BrowserTab {
  tab = open_game(game)
  play_day(tab)
  tab
}

pub fn play_day(tab: BrowserTab) {
  tab.click("Start the day")
  tab.click("Skip to dusk")
}

// Builds as many as it can of three stumps that overlook the whole ground.
pub fn build_stumps(tab: BrowserTab) {
  for patch in [5, 2, 7] {
    button = "Stump on patch {patch}"
    if tab.attribute(button, "aria-pressed") == "false" and not tab.is_disabled(button) {
      tab.click(button)
    }
  }
}

// `hour` is by the clock, from 6 to 14.
pub fn give_recording(tab: BrowserTab, pup: Str, weeks: Int, hour: Int) {
  tab.click("Add a recording for {pup}")
  tab.type("Age of {pup}'s recording", "{weeks} weeks")
  tab.type("Hours of {pup}'s recording", "{hour.zero_pad(2)}:00–{hour + 4}:00")
}

// Reads back this morning's recordings, each as in "Pip, 7 weeks, 08:00–12:00".
pub fn recordings_set(tab: BrowserTab) -> List<Text> {
  var found = List<Text>()
  for pup in tab.texts(css(".recordings strong")) {
    if tab.is_visible("Add a recording for {pup}") { continue }
    weeks = tab.value("Age of {pup}'s recording")
    start = tab.value("Hours of {pup}'s recording")
    hours = tab.texts(css("[aria-label=\"Hours of {pup}'s recording\"] [value=\"{start}\"]"))
    found.push("{pup}, {weeks} weeks, {hours[0]}")
  }

  found
}

// A new family at the end of its first day, for a test that holds however the day went.
pub fn at_dusk() -> BrowserTab {
  tab = open_tab("/")
  play_day(tab)
  tab
}

// Whether all of something is between the top and the bottom of a window that's this high.
pub fn is_in_view(tab: BrowserTab, selector: Str, height: F64) -> Bool {
  box = tab.bounding_box(css(selector))
  box.y >= 0.0 and box.y + box.height <= height
}

// Turns a time such as "07:30" into minutes since dawn.
pub fn minute_of(clock: Str) -> Int {
  (hours, some(minutes)) = clock.cut(':') else panic("a time has a colon")
  ((hours.to_int() else panic("hours")) - 6) * 60 + (minutes.to_int() else panic("minutes"))
}

// Reads back the minutes that some bars cover, which are those that match `selector`.
pub fn covered(tab: BrowserTab, lane: Str, bar: Str) -> Set<Int> {
  var minutes = Set<Int>()
  for child in 1..=tab.count(css("{lane} rect")) {
    selector = css("{lane} rect{bar}:nth-child({child})")
    if tab.count(selector) == 0 { continue }
    start = tab.attribute(selector, "x")?.to_int() else panic("a bar has a start")
    width = tab.attribute(selector, "width")?.to_int() else panic("a bar has a width")
    for minute in start..start + width { minutes.add(minute) }
  }

  minutes
}

// The minutes in which the day's log has nobody on watch, found without the timeline's code.
pub fn unwatched(day: Day) -> Set<Int> {
  var minutes = Set<Int>()
  for minute, entry in day.log {
    if entry.jobs.all(job => job != :watch) { minutes.add(minute) }
  }

  minutes
}
